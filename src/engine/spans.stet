// Finds the stretches of a replay that the table counts and the timelines shade.
pub module

import ./minute { Minute, Refusal }
import ./policy { Bytes, Policy }
import ./replay

// The minutes from `start` up to, but not including, `end`. Minute 0 is the first of the run.
pub data Span { start: Size, end: Size }

pub fn Span.length(self) -> Int { @end - @start }

// Returns the span of a whole run that has this many minutes.
pub fn whole(length: Size) -> Span { Span { start: 0, end: length } }

pub type Condition =
  | above_soft_limit
  | in_grace
  | out_of_grace  // grace has run out, and hasn't been reset yet
  | refused_for(Refusal)

// Returns each unbroken stretch in which the condition holds, in order.
pub fn find(policy: Policy, minutes: [Minute], condition: Condition) -> List<Span> {
  claim every span in result { span.start < span.end <= minutes.size }
  claim every at in 1..result.size { result[at - 1].end < result[at].start }
  claim every span in result {
    every now in span.start..span.end { is_met(condition, policy, minutes, now) }
  }

  claim every span in result { not is_met(condition, policy, minutes, span.end) }
  claim every now in 0..minutes.size {
    if is_met(condition, policy, minutes, now) { covers(result, now) }
  }

  claim result.size
    == range_list(0, minutes.size).count(now => begins(condition, policy, minutes, now))
  claim result.sum(span => span.end - span.start)
    == range_list(0, minutes.size).count(now => is_met(condition, policy, minutes, now))

  var spans = List<Span>(), start: Size = 0
  for now, minute in minutes {
    invariant start <= now and not is_met(condition, policy, minutes, start - 1)
    invariant every at in start..now { is_met(condition, policy, minutes, at) }
    invariant spans.size + (if start < now { 1 } else { 0 })
      == range_list(0, now).count(at => begins(condition, policy, minutes, at))
    invariant spans.sum(span => span.end - span.start) + now - start
      == range_list(0, now).count(at => is_met(condition, policy, minutes, at))

    if holds(condition, policy, minute, now) { continue }
    if start < now { spans.push(Span { start, end: now }) }
    start = now + 1
  }

  if start < minutes.size { spans.push(Span { start, end: minutes.size }) }
  spans
}

fn holds(condition: Condition, policy: Policy, minute: Minute, now: Size) -> Bool {
  match condition {
    :above_soft_limit => minute.usage > policy.soft_limit
    :in_grace => minute.grace_start is not none and not minute.is_out_of_grace(policy, now)
    :out_of_grace => minute.is_out_of_grace(policy, now)
    :refused_for(reason) => minute.refusal == reason
  }
}

// Returns each block, in order. A block lasts from a refused write until a write is accepted in
// full, or the run ends.
pub fn blocks(minutes: [Minute]) -> List<Span> {
  claim every span in result { is_block(minutes, span) }
  claim result.size == range_list(0, minutes.size).count(now => starts_block(minutes, now))

  // No lockout is split in two, and no refusal is missed or counted twice.
  claim every later in 0..result.size {
    every earlier in 0..later {
      any now in result[earlier].end..result[later].start { is_accepted_write(minutes, now) }
    }
  }

  claim every now in 0..minutes.size {
    if is_refused(minutes, now) { result.count(span => span.start <= now < span.end) == 1 }
  }

  var spans = List<Span>(), blocked_since: Size? = none
  for now, minute in minutes {
    invariant if blocked_since is some(start) { start < now and is_refused(minutes, start) }
    invariant every at in (blocked_since else now)..now { not is_accepted_write(minutes, at) }
    invariant every span in spans {
      is_block(minutes, span) and span.end < (blocked_since else now)
    }

    invariant every later in 0..spans.size {
      every earlier in 0..later { spans[earlier].end < spans[later].start }
    }

    invariant every at in 0..(blocked_since else now) {
      if is_refused(minutes, at) { covers(spans, at) }
    }

    invariant spans.size + (if blocked_since is not none { 1 } else { 0 })
      == range_list(0, now).count(at => starts_block(minutes, at))

    if minute.refusal is not none {
      blocked_since = blocked_since else now
    } else if blocked_since is some(start) and minute.requested > minutes[now - 1].usage {
      spans.push(Span { start, end: now })
      blocked_since = none
    }
  }

  if blocked_since is some(start) { spans.push(Span { start, end: minutes.size }) }
  spans
}

// Returns each minute of the period in which grace resets, however early its recovery began.
pub fn resets(minutes: [Minute], period: Span) -> List<Size> {
  require period.end <= minutes.size
  claim every now in result { period.start <= now < period.end and is_reset(minutes, now) }
  claim every now in period.start..period.end {
    if is_reset(minutes, now) { result.has(now) }
  }

  claim every at in 1..result.size { result[at - 1] < result[at] }
  claim result.size == reset_count(minutes, period)

  var found = List<Size>()
  for now in period.start..period.end {
    if now > 0 and minutes[now - 1].grace_start is not none and minutes[now].grace_start is none {
      found.push(now)
    }
  }

  found
}

// Returns each recovery window that was completed. Grace resets at the end of each.
pub fn recoveries(policy: Policy, minutes: [Minute]) -> List<Span> {
  claim every span in result {
    is_reset(minutes, span.end - 1) and span.end - span.start == max(policy.recovery_window, 1)
  }

  claim every at in 1..result.size { result[at - 1].end < result[at].end }
  claim every now in 0..minutes.size {
    if is_reset(minutes, now) {
      any span in result { span.end == now + 1 }
    }
  }

  claim result.size == reset_count(minutes, whole(minutes.size))

  resets(minutes, whole(minutes.size))
    .map(now => Span { start: now + 1 - max(policy.recovery_window, 1), end: now + 1 })
}

// Returns the part of each span that's in the period.
pub fn crop(spans: [Span], period: Span) -> List<Span> {
  claim every part in result { period.start <= part.start < part.end <= period.end }
  claim every now in period.start..period.end { covers(result, now) == covers(spans, now) }

  var parts = List<Span>()
  for span in spans {
    start = max(span.start, period.start)
    end = min(span.end, period.end)
    if start < end { parts.push(Span { start, end }) }
  }

  parts
}

// What follows says what the spans mean, and shares no logic with the code above.

spec fn covers(spans: [Span], now: Int) -> Bool {
  any span in spans { span.start <= now < span.end }
}

// No condition is met before the first minute, or after the last.
spec fn is_met(condition: Condition, policy: Policy, minutes: [Minute], now: Int) -> Bool {
  minute = minutes.get(now) else return false
  match condition {
    :above_soft_limit => policy.soft_limit < minute.usage
    :in_grace => minute.grace_start is some(start) and now < start + policy.grace_length
    :out_of_grace => minute.grace_start is some(start) and start + policy.grace_length <= now
    :refused_for(reason) => minute.refusal is some(given) and given == reason
  }
}

spec fn begins(condition: Condition, policy: Policy, minutes: [Minute], now: Int) -> Bool {
  is_met(condition, policy, minutes, now) and not is_met(condition, policy, minutes, now - 1)
}

spec fn is_refused(minutes: [Minute], now: Int) -> Bool {
  0 <= now < minutes.size and minutes[now].refusal is not none
}

// The user asked for more than they held, and none of it was refused.
spec fn is_accepted_write(minutes: [Minute], now: Int) -> Bool {
  minute = minutes.get(now) else return false
  held = if now == 0 { 0 } else { minutes[now - 1].usage }
  minute.requested > held and minute.refusal is none
}

// A write is refused, and since each earlier refusal a write has been accepted in full.
internal spec fn starts_block(minutes: [Minute], now: Int) -> Bool {
  is_refused(minutes, now) and every earlier in 0..now {
    if is_refused(minutes, earlier) {
      any between in earlier + 1..now { is_accepted_write(minutes, between) }
    }
  }
}

// The span starts with a refused write, and lasts just until the next accepted one or the end.
spec fn is_block(minutes: [Minute], span: Span) -> Bool {
  span.start < span.end
    and is_refused(minutes, span.start)
    and (span.end == minutes.size or is_accepted_write(minutes, span.end))
    and every now in span.start..span.end { not is_accepted_write(minutes, now) }
}

// Grace had started by the minute before, and is gone in this one.
spec fn is_reset(minutes: [Minute], now: Int) -> Bool {
  0 < now < minutes.size
    and minutes[now - 1].grace_start is not none
    and minutes[now].grace_start is none
}

internal spec fn reset_count(minutes: [Minute], period: Span) -> Int {
  range_list(period.start, period.end).count(now => is_reset(minutes, now))
}

// A reader is never misled about why a write was refused, or whether grace had started.
pub proof fn spans_explain_replay(policy: Policy, demand: [Bytes], now: Size) {
  require now < demand.size

  spec minutes = replay.replay(policy, demand)
  spec was_cut_short = minutes[now].usage != minutes[now].requested
  spec is_in_grace = covers(find(policy, minutes, :in_grace), now)
  spec has_run_out = covers(find(policy, minutes, :out_of_grace), now)
  spec is_for_grace = covers(find(policy, minutes, :refused_for(:grace_ran_out)), now)
  spec is_at_hard_limit = covers(find(policy, minutes, :refused_for(:hard_limit)), now)
  claim (is_for_grace or is_at_hard_limit) == was_cut_short
  claim not (is_for_grace and is_at_hard_limit) and not (is_in_grace and has_run_out)
  claim if is_for_grace { has_run_out }
  claim if is_at_hard_limit { minutes[now].usage == policy.hard_limit }
  claim if minutes[now].usage > policy.soft_limit { is_in_grace or has_run_out }
}

// What ends a block is a rise in demand that the user kept all of, and never a deletion or a minute
// without a write. Any other rise is in a block.
pub proof fn blocks_follow_demand(policy: Policy, demand: [Bytes], now: Size) {
  require now < demand.size

  spec minutes = replay.replay(policy, demand)
  spec rise = demand[now] - (if now == 0 { 0 } else { demand[now - 1] })
  spec gain = minutes[now].usage - (if now == 0 { 0 } else { minutes[now - 1].usage })
  claim is_accepted_write(minutes, now) == (rise > 0 and gain == rise)
  claim is_refused(minutes, now) == (rise > 0 and gain < rise)
}

// Usage was above the soft limit just before the span, and stayed at or below it for one window.
spec fn is_full_recovery(policy: Policy, minutes: [Minute], span: Span) -> Bool {
  0 < span.start < span.end <= minutes.size
    and span.end - span.start == max(policy.recovery_window, 1)
    and minutes[span.start - 1].usage > policy.soft_limit
    and every now in span.start..span.end { minutes[now].usage <= policy.soft_limit }
}

// The recoveries are just what a reader could find from the usage alone, so no brief dip is shown
// as a reset, and no long one is missed.
pub proof fn recoveries_follow_usage(policy: Policy, demand: [Bytes], span: Span) {
  spec minutes = replay.replay(policy, demand)
  claim if recoveries(policy, minutes) returns windows {
    windows.has(span) == is_full_recovery(policy, minutes, span)
  }

  if is_full_recovery(policy, minutes, span) {
    prove every now in span.start - 1..span.end - 1 { minutes[now].grace_start is not none }
    prove is_reset(minutes, span.end - 1)
  }

  if is_reset(minutes, span.end - 1) and span.end - span.start == max(policy.recovery_window, 1) {
    prove every now in span.start..span.end { minutes[now].usage <= policy.soft_limit }
    prove if span.start == 0 {
      every now in 0..span.end { minutes[now].grace_start is none }
    }

    prove span.start > 0
    prove minutes[span.start - 1].usage > policy.soft_limit
  }
}
