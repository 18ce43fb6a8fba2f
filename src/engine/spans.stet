// Finds the stretches of a replay that the table counts and the timelines shade.
pub module

import ./policy { Policy }
import ./replay { Minute, Refusal }

// The minutes from `start` up to, but not including, `end`.
pub data Span { start: Size, end: Size }

pub fn Span.length(self) -> Int { @end - @start }

pub type Condition =
  | above_soft_limit
  | in_grace
  | out_of_grace  // grace has run out, and hasn't been reset yet
  | refused
  | refused_for(Refusal)

// Returns each unbroken stretch in which the condition holds, in order.
pub fn find(policy: Policy, minutes: [Minute], condition: Condition) -> List<Span> {
  claim every span in result { span.start < span.end <= minutes.size }
  claim every at in 1..result.size { result[at - 1].end < result[at].start }
  claim every span in result {
    every now in span.start..span.end { holds(condition, policy, minutes[now], now) }
  }

  claim every now in 0..minutes.size {
    if holds(condition, policy, minutes[now], now) { covers(result, now) }
  }

  var spans = List<Span>(), start: Size = 0
  for now, minute in minutes {
    if holds(condition, policy, minute, now) { continue }
    if start < now { spans.push(Span { start, end: now }) }
    start = now + 1
  }

  if start < minutes.size { spans.push(Span { start, end: minutes.size }) }
  spans
}

spec fn covers(spans: [Span], now: Int) -> Bool {
  any span in spans { span.start <= now < span.end }
}

fn holds(condition: Condition, policy: Policy, minute: Minute, now: Size) -> Bool {
  match condition {
    :above_soft_limit => minute.usage > policy.soft_limit
    :in_grace => minute.grace_start is not none and not minute.is_out_of_grace(policy, now)
    :out_of_grace => minute.is_out_of_grace(policy, now)
    :refused => minute.refusal is not none
    :refused_for(reason) => minute.refusal == reason
  }
}

// Returns each recovery window that was completed. Grace resets at the end of each.
pub fn recoveries(policy: Policy, minutes: [Minute]) -> List<Span> {
  var windows = List<Span>()
  for now in 1..minutes.size {
    if minutes[now - 1].grace_start is not none and minutes[now].grace_start is none {
      windows.push(Span { start: now + 1 - max(policy.recovery_window, 1), end: now + 1 })
    }
  }

  windows
}
