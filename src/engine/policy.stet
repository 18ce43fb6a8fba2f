// A quota policy, and the units that it's measured in.
pub module

pub type Bytes = Int where it >= 0
pub type Minutes = Int where it >= 0

pub data Policy {
  name: Text,
  soft_limit: Bytes,
  hard_limit: Bytes,
  grace_length: Minutes,
  recovery_window: Minutes,
} where soft_limit <= hard_limit
