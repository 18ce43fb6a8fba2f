// What a replay records for each minute.
pub module

import ./policy { Bytes, Policy }

pub type Refusal = grace_ran_out | hard_limit

// How a minute ended.
pub data Minute {
  requested: Bytes,  // what usage would be if this minute's write or deletion were accepted
  usage: Bytes,
  grace_start: Size?,  // the minute in which grace started, until it resets
  refusal: Refusal?,
}

internal const empty_account = Minute { requested: 0, usage: 0, grace_start: none, refusal: none }

internal fn Minute.is_out_of_grace(self, policy: Policy, now: Size) -> Bool {
  @grace_start is some(start) and now - start >= policy.grace_length
}

internal spec fn minute_before(minutes: [Minute], now: Int) -> Minute {
  if 0 < now <= minutes.size { minutes[now - 1] } else { empty_account }
}
