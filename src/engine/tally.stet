// Counts how a policy treated its users.
pub module

import ./policy { Policy }
import ./replay { Minute }
import ./spans

// A block is an unbroken stretch of minutes in which a user's writes were refused.
pub data Tally {
  blocked_users: Int = 0,
  blocks: Int = 0,
  minutes_refused_for_grace: Int = 0,
  minutes_refused_at_hard_limit: Int = 0,
  minutes_above_soft_limit: Int = 0,
  longest_above_soft_limit: Int = 0,
  resets: Int = 0,
}

pub fn Tally.of_user(policy: Policy, minutes: [Minute]) -> Tally {
  blocks = spans.find(policy, minutes, :refused)
  stays_above = spans.find(policy, minutes, :above_soft_limit).map(span => span.length())
  Tally {
    blocked_users: if blocks.is_empty() { 0 } else { 1 },
    blocks: blocks.size,
    minutes_refused_for_grace: minutes.count(minute => minute.refusal == :grace_ran_out),
    minutes_refused_at_hard_limit: minutes.count(minute => minute.refusal == :hard_limit),
    minutes_above_soft_limit: stays_above.sum(),
    longest_above_soft_limit: stays_above.max() else 0,
    resets: spans.recoveries(policy, minutes).size,
  }
}

pub fn Tally.minutes_refused(self) -> Int {
  @minutes_refused_for_grace + @minutes_refused_at_hard_limit
}

pub fn Tally.add(edit self, other: Tally) {
  @blocked_users += other.blocked_users
  @blocks += other.blocks
  @minutes_refused_for_grace += other.minutes_refused_for_grace
  @minutes_refused_at_hard_limit += other.minutes_refused_at_hard_limit
  @minutes_above_soft_limit += other.minutes_above_soft_limit
  @longest_above_soft_limit = max(@longest_above_soft_limit, other.longest_above_soft_limit)
  @resets += other.resets
}
