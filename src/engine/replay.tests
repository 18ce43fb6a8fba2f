import ./policy { Minutes }

fn policy_with(grace_length: Minutes, recovery_window: Minutes) -> Policy {
  Policy { name: "test", soft_limit: 10, hard_limit: 20, grace_length, recovery_window }
}

fn usages(policy: Policy, demand: [Bytes]) -> List<Int> {
  replay(policy, demand).map(minute => Int(minute.usage))
}

// Has a character for each minute, which is the minute in which grace started, or a dot.
fn grace_starts(policy: Policy, demand: [Bytes]) -> Text {
  replay(policy, demand)
    .map(minute => if minute.grace_start is some(start) { "{start}" } else { "." })
    .join("")
}

// Has a character for each minute: G if it's refused for grace, H at the hard limit, or a dot.
fn refusals(policy: Policy, demand: [Bytes]) -> Text {
  var marks = ""
  for minute in replay(policy, demand) {
    marks.add(match minute.refusal {
      some(:grace_ran_out) => "G"
      some(:hard_limit) => "H"
      none => "."
    })
  }

  marks
}

test "grace starts above the soft limit, and not at it" {
  expect grace_starts(policy_with(5, 3), [9, 10, 11, 12]) == "..22"
  expect grace_starts(policy_with(5, 3), [11]) == "0"
  expect grace_starts(policy_with(5, 3), []) == ""
}

test "a brief dip doesn't reset grace, and a full recovery window does" {
  expect grace_starts(policy_with(9, 3), [11, 10, 10, 11, 10, 10, 11]) == "0000000"
  expect grace_starts(policy_with(9, 3), [11, 10, 10, 10, 11]) == "000.4"
}

test "a recovery window of 0 or 1 resets grace at the first dip" {
  expect grace_starts(policy_with(9, each(0, 1)), [11, 11, 10, 11]) == "00.3"
}

test "writes are refused once grace has run out" {
  expect refusals(policy_with(3, 3), [11, 12, 13, 14, 15]) == "...GG"
  expect usages(policy_with(3, 3), [11, 12, 13, 14, 15]) == [11, 12, 13, 13, 13]
}

test "grace keeps running during a dip" {
  expect refusals(policy_with(3, 3), [11, 9, 9, 11, 12]) == "....G"
}

test "writes work again at the soft limit, but crossing it earns no new grace" {
  demand: List<Bytes> = [12, 11, 12, 11, 15, 16]
  expect usages(policy_with(1, 3), demand) == [12, 11, 11, 10, 14, 14]
  expect refusals(policy_with(1, 3), demand) == "..G..G"
}

test "a write that crosses the soft limit after a dip is cut short by the hard limit, not by grace" {
  demand: List<Bytes> = [11, 11, 9, 25, 26]
  expect usages(policy_with(1, 3), demand) == [11, 11, 9, 20, 20]
  expect refusals(policy_with(1, 3), demand) == "...HG"
}

test "with no grace, only the write that crosses the soft limit is accepted" {
  expect refusals(policy_with(0, 3), [10, 11, 12]) == "..G"
}

test "a write stops at the hard limit" {
  expect usages(policy_with(9, 3), [20, 21, 30]) == [20, 20, 20]
  expect refusals(policy_with(9, 3), [20, 21, 30]) == ".HH"
  expect usages(policy_with(9, 3), [40]) == [20]
}

test "a refused write is lost, and a deletion takes its share of what's held" {
  expect usages(policy_with(9, 3), [40, 20, 22, 0, 5]) == [20, 10, 12, 0, 5]
}

test "a user keeps their share, or the lesser of their demand and the soft limit if that's more" {
  policy = Policy { ..policy_with(9, 3), soft_limit: 100, hard_limit: 120 }
  expect usages(policy, [240, 220, 180, 100, 80]) == [120, 110, 100, 100, 80]
}

test "a slow fall in demand deletes the same share as a sudden one" {
  expect usages(policy_with(99, 3), List.filled_by(21, at => Bytes(40 - at))).last() == 10
}

test "the largest numbers don't overflow" {
  most = Int.max_value()
  policy = Policy { ..policy_with(most, most), hard_limit: most }
  expect usages(policy, [most, most - 1, 0, most]) == [most, most - 1, 0, most]
  expect grace_starts(policy, [most, most - 1, 0, most]) == "0000"
}

// Works out each minute's usage from the spec's words. It keeps no state, and finds the start of
// grace, and the top of a fall in demand, by searching the history.
fn model_usages(policy: Policy, demand: [Bytes]) -> List<Int> {
  var history = List<Int>()
  for now, wanted in demand {
    held = history.last() else 0
    wanted_before = if now == 0 { 0 } else { demand[now - 1] }
    var top = now
    while top > 0 and demand[top] <= demand[top - 1] { top -= 1 }
    requested = if top == now or demand[top] == 0 {
      held + wanted - wanted_before
    } else {
      share = (2 * history[top] * wanted + demand[top]) / (2 * demand[top])
      max(share, min(wanted, policy.soft_limit))
    }

    window = max(policy.recovery_window, 1)
    var since_recovery = history[..]
    for end in window..=now {
      if history[end - window..end].all(usage => usage <= policy.soft_limit) {
        since_recovery = history[end..]
      }
    }

    has_run_out = since_recovery.find_where(usage => usage > policy.soft_limit) is some(first)
      and since_recovery.size - first >= policy.grace_length
    ceiling = if has_run_out and held > policy.soft_limit { held } else { policy.hard_limit }
    history.push(min(requested, ceiling))
  }

  history
}

test "agrees with the model on every short history" {
  levels: List<Bytes> = [5, 10, 11, 15, 25]
  policy = policy_with(each(0..4), each(0..4))
  for digits in 0..levels.size.pow(6) {
    demand = List.filled_by(6, at => levels[digits / levels.size.pow(at) % levels.size])
    expect usages(policy, demand) == model_usages(policy, demand)
  }
}

type Small = Int where 0 <= it <= 25

test "agrees with the model on longer histories" (
  grace: Small,
  window: Small,
  levels: List<Small>,
) {
  demand = levels.map(level => Bytes(level))
  policy = policy_with(grace, window)
  expect usages(policy, demand) == model_usages(policy, demand)
}
