// Counts how a policy treated its users.
pub module

import ./minute { Minute }
import ./policy { Policy }
import ./spans { Span }

// A block lasts from a refused write until a write of that user's is accepted in full.
pub data Tally {
  blocked_users: Int = 0,
  blocks: Int = 0,
  minutes_refused_for_grace: Int = 0,
  minutes_refused_at_hard_limit: Int = 0,
  minutes_above_soft_limit: Int = 0,
  longest_above_soft_limit: Int = 0,
  resets: Int = 0,
}

// How a policy treated one user. Only the tally can be added to other users'.
pub data Outcome {
  tally: Tally,
  first_blocked: Size?,  // the first minute of the period with a refused write
}

// Counts just the period's part of a replay. A block counts if it has a refused write there.
pub fn Outcome.of(policy: Policy, history: [Minute], period: Span) -> Outcome {
  require period.start <= period.end <= history.size

  spec counted = history[period.start..period.end]
  claim result.tally.blocked_users
    == if counted.any(minute => minute.refusal is not none) { 1 } else { 0 }
  claim result.tally.blocks
    == range_list(0, counted.size).count(now => spans.starts_block(counted, now))
  claim result.first_blocked
    == counted.find_where(minute => minute.refusal is not none).map(at => period.start + at)
  claim result.tally.minutes_refused_for_grace
    == counted.count(minute => minute.refusal is some(:grace_ran_out))
  claim result.tally.minutes_refused_at_hard_limit
    == counted.count(minute => minute.refusal is some(:hard_limit))
  claim result.tally.minutes_refused_for_grace + result.tally.minutes_refused_at_hard_limit
    == counted.count(minute => minute.refusal is not none)
  claim result.tally.minutes_above_soft_limit
    == counted.count(minute => minute.usage > policy.soft_limit)
  claim is_longest_stay(policy, counted, result.tally.longest_above_soft_limit)
  claim result.tally.resets == spans.reset_count(history, period)
  claim result.tally.is_of_one_user()

  minutes = history[period.start..period.end]
  blocks = spans.blocks(minutes)
  stays_above = spans.find(policy, minutes, :above_soft_limit)
  lengths = stays_above.map(span => span.length())
  longest = lengths.max() else 0

  // The longest stay is one of the spans, or is empty if there are none.
  prove is_stay(policy, minutes, 0, 0)
  prove every span in stays_above { is_stay(policy, minutes, span.start, span.end - span.start) }
  prove longest == 0 or any span in stays_above { span.end - span.start == longest }
  tally = Tally {
    blocked_users: if blocks.is_empty() { 0 } else { 1 },
    blocks: blocks.size,
    minutes_refused_for_grace: minutes.count(minute => minute.refusal == :grace_ran_out),
    minutes_refused_at_hard_limit: minutes.count(minute => minute.refusal == :hard_limit),
    minutes_above_soft_limit: lengths.sum(),
    longest_above_soft_limit: longest,
    resets: spans.resets(history, period).size,
  }

  Outcome { tally, first_blocked: blocks.first().map(block => period.start + block.start) }
}

pub fn Tally.minutes_refused(self) -> Int {
  @minutes_refused_for_grace + @minutes_refused_at_hard_limit
}

pub fn Tally.add(edit self, other: Tally) {
  @blocked_users += other.blocked_users
  @blocks += other.blocks
  @minutes_refused_for_grace += other.minutes_refused_for_grace
  @minutes_refused_at_hard_limit += other.minutes_refused_at_hard_limit
  @minutes_above_soft_limit += other.minutes_above_soft_limit
  @longest_above_soft_limit = max(@longest_above_soft_limit, other.longest_above_soft_limit)
  @resets += other.resets
}

// The user counts as blocked just if they have a block, and has no refusals without one.
pub spec fn Tally.is_of_one_user(self) -> Bool {
  if @blocks > 0 { return @blocked_users == 1 }
  @blocks == 0
    and @blocked_users == 0
    and @minutes_refused_for_grace == 0
    and @minutes_refused_at_hard_limit == 0
}

// Some stay above the soft limit is this long, and none is longer.
spec fn is_longest_stay(policy: Policy, minutes: [Minute], length: Int) -> Bool {
  (any start in 0..minutes.size + 1 { is_stay(policy, minutes, start, length) })
    and every start in 0..minutes.size { not is_stay(policy, minutes, start, length + 1) }
}

spec fn is_stay(policy: Policy, minutes: [Minute], start: Int, length: Int) -> Bool {
  0 <= start <= start + length <= minutes.size
    and every now in start..start + length { minutes[now].usage > policy.soft_limit }
}
