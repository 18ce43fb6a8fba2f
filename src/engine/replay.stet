// Replays one policy over one user, a minute at a time.
pub module

part replay_proofs

import ./policy { Bytes, Policy }

pub type Refusal = grace_ran_out | hard_limit

// How a minute ended.
pub data Minute {
  requested: Bytes,  // what usage would be if this minute's write or deletion were accepted
  usage: Bytes,
  grace_start: Size?,  // the minute in which grace started, until it resets
  refusal: Refusal?,
}

const empty_account = Minute { requested: 0, usage: 0, grace_start: none, refusal: none }

// Returns what happens in each minute to a user who, with no quota, would hold `demand`.
pub fn replay(policy: Policy, demand: [Bytes]) -> List<Minute> {
  claim result.size == demand.size
  claim every now in 0..result.size { request_follows_demand(policy, demand, result, now) }
  claim every now in 0..result.size { grace_starts_on_time(policy, result, now) }
  claim every now in 0..result.size { grace_resets_on_recovery(policy, result, now) }
  claim every now in 0..result.size { writes_follow_policy(policy, result, now) }

  // These are the harms that must never happen, whatever the rules above say.
  claim every minute in result { minute.usage <= policy.hard_limit }
  claim every minute in result {
    (minute.refusal is none) == (minute.usage == minute.requested)
  }

  claim every minute in result {
    if minute.requested <= policy.soft_limit { minute.refusal is none }
  }

  claim every now in 0..result.size {
    min(demand[now], policy.soft_limit) <= result[now].usage <= demand[now]
  }

  claim every now in 0..result.size { deleting_works(demand, result, now) }
  claim every now in 0..result.size { had_full_grace(policy, result, now) }

  var minutes = List<Minute>(), previous = empty_account, previous_demand: Bytes = 0
  var minutes_within_limit = 0, peak = Peak { held: 0, demand: 0 }
  minutes.reserve(demand.size)
  for now, current_demand in demand {
    invariant minutes.size == now and previous == minute_before(minutes, now)
    invariant previous_demand == demand_before(demand, now) and previous.usage <= previous_demand
    invariant peak.held == minute_before(minutes, fall_start(demand, now)).usage
    invariant peak.demand == demand_before(demand, fall_start(demand, now))
    invariant previous_demand <= peak.demand
    invariant is_kept(policy, previous.usage, peak.held, previous_demand, peak.demand)
    invariant is_run_within_limit(policy, minutes, minutes_within_limit)
    invariant if previous.grace_start is some(start) {
      start < now and minutes[start].usage > policy.soft_limit
    }

    invariant every at in 0..now { request_follows_demand(policy, demand, minutes, at) }
    invariant every at in 0..now { grace_starts_on_time(policy, minutes, at) }
    invariant every at in 0..now { grace_resets_on_recovery(policy, minutes, at) }
    invariant every at in 0..now { writes_follow_policy(policy, minutes, at) }
    invariant every at in 0..now { deleting_works(demand, minutes, at) }
    invariant every at in 0..now { had_full_grace(policy, minutes, at) }

    is_write = current_demand > previous_demand
    requested: Bytes = if is_write {
      previous.usage + (current_demand - previous_demand)
    } else {
      // Nobody deletes data that they still want, and that fits under the soft limit.
      max(peak.share_at(current_demand), min(current_demand, policy.soft_limit))
    }

    if not is_write {
      proof kept_shrinks(
        policy, peak.held, peak.demand, previous_demand, previous.usage, current_demand, requested,
      )
    }

    (usage, refusal) = admit(policy, previous, now, requested)
    if is_write { peak = Peak { held: usage, demand: current_demand } }
    minutes_within_limit = if usage > policy.soft_limit { 0 } else { minutes_within_limit + 1 }
    grace_start: Size? = if usage > policy.soft_limit {
      previous.grace_start else now
    } else if minutes_within_limit >= policy.recovery_window {
      none
    } else {
      previous.grace_start
    }

    previous = Minute { requested, usage, grace_start, refusal }
    previous_demand = current_demand
    minutes.push(previous)
  }

  minutes
}

// What a user held, and their demand, when they last tried to write. A fall is measured from here,
// and not from the minute before, so that its rounding doesn't add up.
type Peak { held: Bytes, demand: Bytes } where held <= demand

// Returns the user's share of what they held, when their demand has fallen to `demand`. They delete
// in proportion, since they can't delete the data that was refused.
fn Peak.share_at(self, demand: Bytes) -> Bytes {
  require demand <= @demand
  claim is_share(result, @held, demand, @demand) and result <= demand

  if demand == @demand { return @held }
  @held.mul_div(demand, @demand, :half_up) else never
}

// Returns the usage that the policy accepts, and its reason if that's less than was requested.
fn admit(policy: Policy, previous: Minute, now: Size, requested: Bytes) -> (Bytes, Refusal?) {
  is_locked = previous.usage > policy.soft_limit and previous.is_out_of_grace(policy, now)
  if is_locked and requested > previous.usage { return (previous.usage, :grace_ran_out) }
  if requested > policy.hard_limit { return (policy.hard_limit, :hard_limit) }
  (requested, none)
}

internal fn Minute.is_out_of_grace(self, policy: Policy, now: Size) -> Bool {
  @grace_start is some(start) and now - start >= policy.grace_length
}

// What follows states the rules in the spec's terms, and shares no logic with the code above.

spec fn minute_before(minutes: [Minute], now: Int) -> Minute {
  if 0 < now <= minutes.size { minutes[now - 1] } else { empty_account }
}

spec fn demand_before(demand: [Bytes], now: Int) -> Int {
  if 0 < now <= demand.size { demand[now - 1] } else { 0 }
}

// Exactly the last `length` minutes were at or below the soft limit.
spec fn is_run_within_limit(policy: Policy, minutes: [Minute], length: Int) -> Bool {
  first = minutes.size - length
  0 <= first <= minutes.size
    and (first == 0 or minutes[first - 1].usage > policy.soft_limit)
    and every at in first..minutes.size { minutes[at].usage <= policy.soft_limit }
}

// A user writes as much as their demand rises, and deletes by the rule of `is_kept` when it falls.
spec fn request_follows_demand(
  policy: Policy,
  demand: [Bytes],
  minutes: [Minute],
  now: Int,
) -> Bool {
  rise = demand[now] - demand_before(demand, now)
  if rise > 0 {
    return minutes[now].requested == minute_before(minutes, now).usage + rise
  }

  start = fall_start(demand, now)
  held = minute_before(minutes, start).usage
  is_kept(policy, minutes[now].requested, held, demand[now], demand_before(demand, start))
}

// The minute after the last one before `now` in which demand rose, or 0 if there's none.
spec fn fall_start(demand: [Bytes], now: Int) -> Int {
  claim 0 <= result <= max(now, 0)

  if now <= 0 { return 0 }
  if demand_before(demand, now) > demand_before(demand, now - 1) { return now }
  fall_start(demand, now - 1)
}

// A user who had `held` at a demand of `whole` keeps their share at a demand of `part`, or the
// lesser of that demand and the soft limit, whichever is more.
spec fn is_kept(policy: Policy, kept: Int, held: Int, part: Int, whole: Int) -> Bool {
  least = min(part, policy.soft_limit)
  (is_share(kept, held, part, whole) and kept >= least)
    or (kept == least and kept * whole > held * part)
}

// `kept` is `held * part / whole` to the nearest byte, with a half rounded up.
spec fn is_share(kept: Int, held: Int, part: Int, whole: Int) -> Bool {
  if whole == 0 { kept == 0 } else { -whole < 2 * (kept * whole - held * part) <= whole }
}

// Grace starts the first minute usage exceeds the soft limit.
spec fn grace_starts_on_time(policy: Policy, minutes: [Minute], now: Int) -> Bool {
  if minute_before(minutes, now).grace_start is not none { return true }
  if minutes[now].usage <= policy.soft_limit { return minutes[now].grace_start is none }
  minutes[now].grace_start is some(start) and start == now
}

// It resets after usage stays at or below the soft limit for a full recovery window, and until then
// it keeps its start.
spec fn grace_resets_on_recovery(policy: Policy, minutes: [Minute], now: Int) -> Bool {
  start = minute_before(minutes, now).grace_start else return true
  first = now + 1 - max(policy.recovery_window, 1)
  has_recovered = first >= 0
    and every at in first..now + 1 { minutes[at].usage <= policy.soft_limit }
  if has_recovered { minutes[now].grace_start is none } else { minutes[now].grace_start == start }
}

// Once grace has run out, writes are refused until usage returns to the soft limit. Otherwise
// they're accepted, as far as the hard limit.
spec fn writes_follow_policy(policy: Policy, minutes: [Minute], now: Int) -> Bool {
  previous = minute_before(minutes, now)
  minute = minutes[now]
  has_run_out = previous.grace_start is some(start) and now >= start + policy.grace_length
  if has_run_out and previous.usage > policy.soft_limit and minute.requested > previous.usage {
    minute.usage == previous.usage and minute.refusal == :grace_ran_out
  } else if minute.requested > policy.hard_limit {
    minute.usage == policy.hard_limit and minute.refusal == :hard_limit
  } else {
    minute.usage == minute.requested and minute.refusal is none
  }
}

// Unless demand rises, nothing is refused and usage doesn't grow.
spec fn deleting_works(demand: [Bytes], minutes: [Minute], now: Int) -> Bool {
  demand[now] > demand_before(demand, now)
    or (minutes[now].usage == minutes[now].requested
      and minutes[now].usage <= minute_before(minutes, now).usage)
}

// Whoever is refused for lack of grace really was above the soft limit a whole grace length ago, or
// earlier.
spec fn had_full_grace(policy: Policy, minutes: [Minute], now: Int) -> Bool {
  if minutes[now].refusal != :grace_ran_out { return true }
  start = minutes[now].grace_start else return false
  start + policy.grace_length <= now and minutes[start].usage > policy.soft_limit
}
