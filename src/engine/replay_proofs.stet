// What follows from the replay's claims, over more than one minute.
part of replay

// However many minutes a fall in demand takes, the user keeps the same share of what they held, to
// within a byte, unless the lesser of their demand and the soft limit is more. So rounding never
// adds up, and deleting is never taken for a write.
pub proof fn falls_keep_share(policy: Policy, demand: [Bytes], first: Size, last: Size) {
  require first <= last < demand.size
  require every now in first..last { demand[now + 1] <= demand[now] }

  spec minutes = replay(policy, demand)
  spec held = minutes[first].usage
  spec kept = minutes[last].usage
  spec excess = kept * demand[first] - held * demand[last]
  claim -demand[first] <= excess
  claim excess <= demand[first] or kept == min(demand[last], policy.soft_limit)
  claim kept <= held
  claim if first < last { minutes[last].refusal is none }

  spec start = fall_start(demand, first + 1)
  spec peak_held = minute_before(minutes, start).usage
  spec peak_demand = demand_before(demand, start)
  follows_peak(policy, demand, first)
  follows_peak(policy, demand, last)
  prove every now in first..last + 1 { fall_start(demand, now + 1) == start }
  prove every now in first..last + 1 { demand[now] <= demand[first] }
  kept_shrinks(policy, peak_held, peak_demand, demand[first], held, demand[last], kept)
}

// A user who is never refused holds just their demand.
pub proof fn usage_is_demand(policy: Policy, demand: [Bytes], now: Size) {
  require now < demand.size
  decreases now

  spec minutes = replay(policy, demand)
  claim if minutes.all(minute => minute.refusal is none) { minutes[now].usage == demand[now] }

  spec start = fall_start(demand, now)
  if now > 0 { usage_is_demand(policy, demand, now - 1) }
  if start > 0 { usage_is_demand(policy, demand, start - 1) }
}

// In every minute, usage is what's kept of what was held after the last write.
proof fn follows_peak(policy: Policy, demand: [Bytes], now: Size) {
  require now < demand.size

  spec minutes = replay(policy, demand)
  spec start = fall_start(demand, now + 1)
  claim demand[now] <= demand_before(demand, start)
  claim is_kept(
    policy,
    minutes[now].usage,
    minute_before(minutes, start).usage,
    demand[now],
    demand_before(demand, start),
  )

  if now > 0 { follows_peak(policy, demand, now - 1) }
}
