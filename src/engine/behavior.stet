// Our guess at what a user writes and deletes as their demand changes. SPEC.md doesn't give it, and
// a log can't show it. What a policy then accepts is up to replay.stet.
import ./minute { Minute, minute_before }
import ./policy { Bytes, Policy }

// What a user remembers of the minutes so far. `demand` is from the latest one. The methods that a
// replay calls are inline, since it takes the replay's invariants to show that they can't panic.
internal type Behavior { demand: Bytes, peak: Peak }
  claim @demand <= @peak.demand

// What a user held, and their demand, when they last tried to write. A fall is measured from here,
// and not from the minute before, so that its rounding doesn't add up.
type Peak { held: Bytes, demand: Bytes } where held <= demand

internal fn Behavior.new() -> Behavior { Behavior { demand: 0, peak: Peak { held: 0, demand: 0 } } }

// Returns what a user who holds `held` tries to hold in the next minute, which has this demand.
internal inline fn Behavior.request(self, policy: Policy, held: Bytes, demand: Bytes) -> Bytes {
  claim if demand <= @demand and @has_kept(policy, held) { result <= held }

  if demand > @demand { return held + (demand - @demand) }

  kept = @peak.kept_at(policy, demand)
  proof if @has_kept(policy, held) {
    kept_shrinks(policy, @peak.held, @peak.demand, @demand, held, demand, kept)
  }

  kept
}

// Ends a minute, in which the policy let the user hold `usage`. Whatever it refused is lost.
internal inline fn Behavior.record(edit self, usage: Bytes, demand: Bytes) {
  if demand > @demand { @peak = Peak { held: usage, demand } }
  @demand = demand
}

// Returns what the user keeps when their demand has fallen to `demand`. They delete in proportion,
// since they can't delete the data that was refused. But nobody deletes data that they still want,
// and that fits under the soft limit.
fn Peak.kept_at(self, policy: Policy, demand: Bytes) -> Bytes {
  require demand <= @demand
  claim is_kept(policy, result, @held, demand, @demand) and result <= demand

  share = if demand == @demand {
    @held
  } else {
    @held.mul_div(demand, @demand, :half_up) else never
  }

  prove is_share(share, @held, demand, @demand) and share <= demand
  max(share, min(demand, policy.soft_limit))
}

// What follows states the guess again for the claims, and shares no logic with the code above.

// A user writes as much as their demand rises, and deletes by the rule of `is_kept` when it falls.
internal spec fn request_follows_demand(
  policy: Policy,
  demand: [Bytes],
  minutes: [Minute],
  now: Int,
) -> Bool {
  rise = demand[now] - demand_before(demand, now)
  if rise > 0 {
    return minutes[now].requested == minute_before(minutes, now).usage + rise
  }

  start = fall_start(demand, now)
  held = minute_before(minutes, start).usage
  is_kept(policy, minutes[now].requested, held, demand[now], demand_before(demand, start))
}

internal spec fn demand_before(demand: [Bytes], now: Int) -> Int {
  if 0 < now <= demand.size { demand[now - 1] } else { 0 }
}

// The minute after the last one before `now` in which demand rose, or 0 if there's none.
internal spec fn fall_start(demand: [Bytes], now: Int) -> Int {
  claim 0 <= result <= max(now, 0)

  if now <= 0 { return 0 }
  if demand_before(demand, now) > demand_before(demand, now - 1) { return now }
  fall_start(demand, now - 1)
}

// A user who had `held` at a demand of `whole` keeps their share at a demand of `part`, or the
// lesser of that demand and the soft limit, whichever is more.
internal spec fn is_kept(policy: Policy, kept: Int, held: Int, part: Int, whole: Int) -> Bool {
  least = min(part, policy.soft_limit)
  (is_share(kept, held, part, whole) and kept >= least)
    or (kept == least and kept * whole > held * part)
}

// `kept` is `held * part / whole` to the nearest byte, with a half rounded up.
spec fn is_share(kept: Int, held: Int, part: Int, whole: Int) -> Bool {
  if whole == 0 { kept == 0 } else { -whole < 2 * (kept * whole - held * part) <= whole }
}

// The user has been through just the minutes before `now`.
internal spec fn Behavior.is_up_to(
  self,
  policy: Policy,
  demand: [Bytes],
  minutes: [Minute],
  now: Int,
) -> Bool {
  start = fall_start(demand, now)
  held = minute_before(minutes, now).usage
  held <= @demand
    and @demand == demand_before(demand, now)
    and @peak.held == minute_before(minutes, start).usage
    and @peak.demand == demand_before(demand, start)
    and @has_kept(policy, held)
}

// `held` is what the user keeps of their peak, at their latest demand.
spec fn Behavior.has_kept(self, policy: Policy, held: Int) -> Bool {
  is_kept(policy, held, @peak.held, @demand, @peak.demand)
}

// Later in a fall, a user keeps no more. It's in proportion to within a byte, unless they'd then
// hold less than both their demand and the soft limit.
internal proof fn kept_shrinks(
  policy: Policy,
  held: Int,
  whole: Int,
  part: Int,
  kept: Int,
  later_part: Int,
  later_kept: Int,
) {
  require 0 <= held <= whole and 0 <= later_part <= part <= whole
  require is_kept(policy, kept, held, part, whole)
  require is_kept(policy, later_kept, held, later_part, whole)

  spec excess = later_kept * part - kept * later_part
  claim later_kept <= kept
  claim -part <= excess
  claim excess <= part or later_kept == min(later_part, policy.soft_limit)

  if is_share(kept, held, part, whole) and is_share(later_kept, held, later_part, whole) {
    share_shrinks(held, whole, part, kept, later_part, later_kept)
  }
}

// Two shares of the same whole are in order, and in proportion to within a byte.
proof fn share_shrinks(
  held: Int,
  whole: Int,
  part: Int,
  kept: Int,
  later_part: Int,
  later_kept: Int,
) {
  require 0 <= held and 0 <= later_part <= part <= whole
  require is_share(kept, held, part, whole) and is_share(later_kept, held, later_part, whole)
  claim later_kept <= kept
  claim -part <= later_kept * part - kept * later_part <= part

  if whole > 0 {
    prove held * later_part <= held * part
    prove (later_kept - kept) * whole < whole
    spec error = 2 * (kept * whole - held * part)
    spec later_error = 2 * (later_kept * whole - held * later_part)
    spec gap = later_kept * part - kept * later_part
    prove 2 * gap * whole == later_error * part - error * later_part
    prove -whole * part <= later_error * part <= whole * part
    prove -whole * later_part <= error * later_part <= whole * later_part
    prove whole * later_part <= whole * part
    prove -part * whole <= gap * whole <= part * whole
  }
}
