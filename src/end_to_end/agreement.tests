// The table, the list and the timelines agree with each other, and with the replay.
import engine/policy { Bytes }
import engine/replay
import plot/picture { Panel, minutes_in, position_of }
import server/scenarios { CommandResult, read_file, write_file }
import ../main { replay_log, replay_made_up, run_tool, with_tool }
import ../policy_file
import ../population { Population, UserNumber }
import ./drawn {
  check_list_matches_timelines, check_row_matches_panels, heading_of, ranked_by_shading,
  refusals_in, timeline_of,
}
import ./inputs { SmallLog, log_of, policy_header, rows_of, small_names, small_policies }
import ./printed { check_list_adds_up, results_of, summary_of }

// These users meet both kinds of refusal under each policy, and have resets.
const compared_policies = "{policy_header}tight,600K,800K,1d,12h\nlonger,700K,900K,2d,0\n"
const compared_options = "--days 12 --seed 3 --scale 1M"
const compared_population = Population { seed: 3, scale: 1 << 20, days: 12 }

// A write that isn't shaded as refused was accepted in full, and only that parts two blocks.
fn blocks_shaded(panel: Panel, user: UserNumber) -> Int {
  demand = compared_population.demand(user)
  refusals = refusals_in(panel).sorted_by(band => band.start)
  var count = min(refusals.size, 1)
  for at in 1..refusals.size {
    gap = demand[refusals[at - 1].end - 1..refusals[at].start]
    if (any now in 1..gap.size { gap[now] > gap[now - 1] }) { count += 1 }
  }

  count
}

// A point's x is rounded to a tenth of a pixel, so it could be any of a few minutes.
fn check_usage_curve(panel: Panel, usage: [Bytes]) {
  plot = panel.plot()
  labels = panel.size_labels()
  points = panel.of_class("usage")[0].points()
  expect points.size >= 360
  for (x, y) in points {
    now = ((x - plot.x()) / plot.number("width") * F64(usage.size)).to_int()
      else panic("it's a number")
    nearby = usage[max(now - 1, 0)..min(now + 3, usage.size)]
    expect nearby.any(bytes => (position_of(F64(bytes), labels) - y).abs() < 0.3)
  }
}

test "a saved timeline is well-formed SVG, and shows a name that has markup in it" with scenarios {
  with_tool(() => {
    stdout = summary_of("""
      1 user over 30 days, at a scale of 14.0 GiB, with seed 1

      R&D <lab>    10.0 GiB    12.0 GiB     1d        2d

      R&D <lab>        0       0             0m          0m     11h 17m     1.6%      7h 24m       2

      Nobody was blocked.
      """)
    expect replay_made_up(
      "{policy_header}R&D <lab>,10G,12G,1d,2d\n",
      "--users 1 --days 30 --scale 14G",
    ) == CommandResult { stdout }
    expect timeline_of(1).panels.map(panel => panel.heading()[0]) == ["R&D <lab>"]
  })
}

test "each user adds to the table just what their timeline shows" with scenarios {
  with_tool(() => {
    write_file("in.csv", compared_policies)
    for user_count in 1..=4 {
      output = run_tool("in.csv --users {user_count} {compared_options}").stdout
      timelines = List.filled_by(user_count, at => timeline_of(at + 1))
      for at, name in ["tight", "longer"] {
        panels = timelines.map(drawing => drawing.panels[at])
        row = results_of(name, output)
        expect panels.all(panel => panel.heading()[0] == name)
        check_row_matches_panels(row, panels)
        expect row.blocks
          == List.filled_by(user_count, index => blocks_shaded(panels[index], index + 1)).sum()
        if user_count == 4 {
          expect row.refused_for_grace != "0m"
            and row.refused_at_hard_limit != "0m"
            and row.resets > 0
        }
      }
    }
  })
}

test "the users who are named and drawn are those whose timelines show most refusals"
    with scenarios {
  with_tool(() => {
    output = replay_made_up(compared_policies, "--users 9 {compared_options}").stdout
    ranked = ranked_by_shading(9)
    names = ranked[..5].map(user => "user {user}").join(", ")
    expect output.ends_with("Blocked longest, over all policies: {names}.\n")

    expect run_tool("in.csv --users 9 {compared_options} --draw 3 --out worst").exit_code == 0
    for place, user in ranked {
      name = "user-000{user}.svg"
      expect read_file("worst/{name}")
        == if place < 3 { read_file("timelines/{name}") } else { none }
    }
  })
}

test "the curves and the time above the soft limit are those of each user's replay" with scenarios {
  with_tool(() => {
    output = replay_made_up(compared_policies, "--users 3 {compared_options}").stdout
    for at, policy in policy_file.parse(compared_policies) {
      var minutes_above = 0, longest_stay = 0
      for user in 1..=3 {
        expect heading_of(user)
          == ["User {user}", "over 12 days, at a scale of 1.0 MiB, with seed 3"]

        usage = replay.replay(policy, compared_population.demand(user)).map(minute => minute.usage)
        check_usage_curve(timeline_of(user).panels[at], usage)
        var stay = 0
        for bytes in usage {
          stay = if bytes > policy.soft_limit { stay + 1 } else { 0 }
          minutes_above += min(stay, 1)
          longest_stay = max(longest_stay, stay)
        }
      }

      row = results_of(policy.name, output)
      expect minutes_above > 0 and minutes_in(row.time_above) == minutes_above
      expect row.share_of_time == "{(F64(minutes_above) / (3.0 * 12.0 * 14.4)).to_fixed(1)}%"
      expect minutes_in(row.longest_stay) == longest_stay
    }
  })
}

test "for each policy, the list adds up to the table" (log: SmallLog) with scenarios {
  with_tool(() => {
    output = replay_log(small_policies, log_of(rows_of(log)), "--draw 0").stdout
    check_list_adds_up(output)
  })
}

test "the list has just the refusals that the timelines show, with the worst users first" (
  log: SmallLog,
) with scenarios {
  with_tool(() => {
    output = replay_log(small_policies, log_of(rows_of(log))).stdout
    names = Set.of(log.map(((user, _), _) => small_names[user])).keys().sorted()
    expect List.filled_by(names.size, at => heading_of(at + 1)[0]) == names
    check_list_matches_timelines(output, names.size)
  })
}
