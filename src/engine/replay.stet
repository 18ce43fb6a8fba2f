// Replays one policy over one user, a minute at a time.
pub module

part replay_proofs

import ./behavior {
  Behavior, demand_before, fall_start, is_kept, kept_shrinks, request_follows_demand,
}
import ./minute { Minute, Refusal, empty_account, minute_before }
import ./policy { Bytes, Policy }

// Returns what happens in each minute to a user who, with no quota, would hold `demand`.
pub fn replay(policy: Policy, demand: [Bytes]) -> List<Minute> {
  claim result.size == demand.size
  claim every now in 0..result.size { request_follows_demand(policy, demand, result, now) }
  claim every now in 0..result.size { grace_starts_on_time(policy, result, now) }
  claim every now in 0..result.size { grace_resets_on_recovery(policy, result, now) }
  claim every now in 0..result.size { writes_follow_policy(policy, result, now) }

  // These are the harms that must never happen, whatever the rules above say.
  claim every minute in result { minute.usage <= policy.hard_limit }
  claim every minute in result {
    (minute.refusal is none) == (minute.usage == minute.requested)
  }

  claim every minute in result {
    if minute.requested <= policy.soft_limit { minute.refusal is none }
  }

  claim every now in 0..result.size {
    min(demand[now], policy.soft_limit) <= result[now].usage <= demand[now]
  }

  claim every now in 0..result.size { deleting_works(demand, result, now) }
  claim every now in 0..result.size { had_full_grace(policy, result, now) }

  var minutes = List<Minute>(), previous = empty_account, minutes_within_limit = 0
  var user = Behavior()
  minutes.reserve(demand.size)
  for now, current_demand in demand {
    invariant minutes.size == now and previous == minute_before(minutes, now)
    invariant user.is_up_to(policy, demand, minutes, now)
    invariant previous.usage <= policy.hard_limit  // Without this, the line above is slow to prove.
    invariant is_run_within_limit(policy, minutes, minutes_within_limit)
    invariant if previous.grace_start is some(start) {
      start < now and minutes[start].usage > policy.soft_limit
    }

    invariant every at in 0..now { request_follows_demand(policy, demand, minutes, at) }
    invariant every at in 0..now { grace_starts_on_time(policy, minutes, at) }
    invariant every at in 0..now { grace_resets_on_recovery(policy, minutes, at) }
    invariant every at in 0..now { writes_follow_policy(policy, minutes, at) }
    invariant every at in 0..now { deleting_works(demand, minutes, at) }
    invariant every at in 0..now { had_full_grace(policy, minutes, at) }

    requested = user.request(policy, previous.usage, current_demand)
    (usage, refusal) = admit(policy, previous, now, requested)
    user.record(usage, current_demand)
    minutes_within_limit = if usage > policy.soft_limit { 0 } else { minutes_within_limit + 1 }
    grace_start: Size? = if usage > policy.soft_limit {
      previous.grace_start else now
    } else if minutes_within_limit >= policy.recovery_window {
      none
    } else {
      previous.grace_start
    }

    previous = Minute { requested, usage, grace_start, refusal }
    minutes.push(previous)
  }

  minutes
}

// Returns the usage that the policy accepts, and its reason if that's less than was requested.
fn admit(policy: Policy, previous: Minute, now: Size, requested: Bytes) -> (Bytes, Refusal?) {
  is_locked = previous.usage > policy.soft_limit and previous.is_out_of_grace(policy, now)
  if is_locked and requested > previous.usage { return (previous.usage, :grace_ran_out) }
  if requested > policy.hard_limit { return (policy.hard_limit, :hard_limit) }
  (requested, none)
}

// What follows states the policy's rules in SPEC.md's terms, and the harms that must never happen.
// It shares no logic with the code above.

// Exactly the last `length` minutes were at or below the soft limit.
spec fn is_run_within_limit(policy: Policy, minutes: [Minute], length: Int) -> Bool {
  first = minutes.size - length
  0 <= first <= minutes.size
    and (first == 0 or minutes[first - 1].usage > policy.soft_limit)
    and every at in first..minutes.size { minutes[at].usage <= policy.soft_limit }
}

// Grace starts the first minute usage exceeds the soft limit.
spec fn grace_starts_on_time(policy: Policy, minutes: [Minute], now: Int) -> Bool {
  if minute_before(minutes, now).grace_start is not none { return true }
  if minutes[now].usage <= policy.soft_limit { return minutes[now].grace_start is none }
  minutes[now].grace_start is some(start) and start == now
}

// It resets after usage stays at or below the soft limit for a full recovery window, and until then
// it keeps its start.
spec fn grace_resets_on_recovery(policy: Policy, minutes: [Minute], now: Int) -> Bool {
  start = minute_before(minutes, now).grace_start else return true
  first = now + 1 - max(policy.recovery_window, 1)
  has_recovered = first >= 0
    and every at in first..now + 1 { minutes[at].usage <= policy.soft_limit }
  if has_recovered { minutes[now].grace_start is none } else { minutes[now].grace_start == start }
}

// Once grace has run out, writes are refused until usage returns to the soft limit. Otherwise
// they're accepted, as far as the hard limit.
spec fn writes_follow_policy(policy: Policy, minutes: [Minute], now: Int) -> Bool {
  previous = minute_before(minutes, now)
  minute = minutes[now]
  has_run_out = previous.grace_start is some(start) and now >= start + policy.grace_length
  if has_run_out and previous.usage > policy.soft_limit and minute.requested > previous.usage {
    minute.usage == previous.usage and minute.refusal == :grace_ran_out
  } else if minute.requested > policy.hard_limit {
    minute.usage == policy.hard_limit and minute.refusal == :hard_limit
  } else {
    minute.usage == minute.requested and minute.refusal is none
  }
}

// Unless demand rises, nothing is refused and usage doesn't grow.
spec fn deleting_works(demand: [Bytes], minutes: [Minute], now: Int) -> Bool {
  demand[now] > demand_before(demand, now)
    or (minutes[now].usage == minutes[now].requested
      and minutes[now].usage <= minute_before(minutes, now).usage)
}

// Whoever is refused for lack of grace really was above the soft limit a whole grace length ago, or
// earlier.
spec fn had_full_grace(policy: Policy, minutes: [Minute], now: Int) -> Bool {
  if minutes[now].refusal != :grace_ran_out { return true }
  start = minutes[now].grace_start else return false
  start + policy.grace_length <= now and minutes[start].usage > policy.soft_limit
}
