// The tests of spans, tallies and shading share this policy.
pub const short_grace = Policy {
  name: "test",
  soft_limit: 10,
  hard_limit: 20,
  grace_length: 3,
  recovery_window: 2,
}
