import ./picture { Panel, named }

const short_grace = Policy {
  name: "short",
  soft_limit: 55,
  hard_limit: 100,
  grace_length: 1,
  recovery_window: 2,
}

test "each policy has a panel with its own usage, beside the demand" {
  tight = Policy { ..short_grace, name: "tight", hard_limit: 55 }
  panels = draw("User 1", "", [short_grace, tight], [0, 100]).split_text("class='panel'").list()
  expect panels.size == 3
  expect panels[1].contains(">short<") and panels[2].contains(">tight<")
  expect panels[1].contains("class='usage' points='0.0,170.0 540.0,15.5'")
  expect panels[2].contains("class='usage' points='0.0,170.0 540.0,85.0'")
  expect not panels[1].contains("class='demand'")
  expect panels[2].contains("class='demand' points='0.0,170.0 540.0,15.5'")
  expect panels[1].contains("class='soft_limit' x2='1080' y1='85.0'")
  expect panels[1].contains("class='hard_limit' x2='1080' y1='15.5'")
}

test "a limit far above the demand doesn't flatten the plot" {
  svg = draw("", "", [short_grace], [30])
  expect svg.contains("class='soft_limit' x2='1080'")
  expect not svg.contains("class='hard_limit' x2='1080'")
  expect svg.contains("hard 100 B")
}

test "a user with no data can be drawn" {
  expect draw("", "", [short_grace], [0]).contains("points='0.0,170.0'")
}

test "a policy's name can't add markup" {
  svg = draw("", "", [Policy { ..short_grace, name: "<b>R&D" }], [1])
  expect svg.contains("&lt;b&gt;R&amp;D")
}

fn panel_of(policy: Policy, demand: [Bytes]) -> Panel {
  picture.parse(draw("", "", [policy], demand)).panels[0]
}

// Works out the shade that a minute should have, from the usage, and why a write was refused.
fn expected_shade(policy: Policy, minutes: [replay.Minute], now: Int) -> Str {
  if minutes[now].refusal == :hard_limit { return "refused_at_hard_limit" }
  if minutes[now].refusal == :grace_ran_out { return "refused_for_grace" }

  is_above = minutes.map(minute => minute.usage > policy.soft_limit)
  window = max(policy.recovery_window, 1)
  var since_reset = 0
  for start in 1..min(now + 1, minutes.size - window + 1) {
    if not is_above[start - 1] or is_above[start..start + window].has(true) { continue }
    if now < start + window { return "recovery" }
    since_reset = start + window
  }

  first_above = is_above[since_reset..now + 1].find(true) else return "plot"
  if now - (since_reset + first_above) < policy.grace_length { "grace" } else { "run_out" }
}

fn shades_seen(panel: Panel, length: Int) -> List<Text> {
  plot = panel.plot()
  List.filled_by(length, now => {
    panel.shade_at(plot.x() + plot.number("width") * (F64(now) + 0.5) / F64(length))
  })
}

test "each panel is shaded for its own policy" {
  loose = Policy { ..short_grace, soft_limit: 150, hard_limit: 200, grace_length: 2 }
  panels = picture.parse(draw("", "", [short_grace, loose], [50, 160, 170, 160, 20, 20, 20])).panels
  expect shades_seen(panels[0], 7) == [
    "plot", "refused_at_hard_limit", "refused_for_grace", "run_out", "recovery", "recovery", "plot",
  ]
  expect shades_seen(panels[1], 7)
    == ["plot", "grace", "grace", "run_out", "recovery", "recovery", "plot"]
}

type Level = Int where 0 <= it <= 6
type Levels = List<Level> where 1 <= it.size <= 100

test "the shade that's seen in each minute is what happened in it" (
  grace_length: Level,
  recovery_window: Level,
  levels: Levels,
) {
  policy = Policy { name: "any", soft_limit: 20, hard_limit: 45, grace_length, recovery_window }
  demand = levels.map(level => Bytes(level * 10))
  minutes = replay.replay(policy, demand)
  panel = panel_of(policy, demand)
  for now, shade in shades_seen(panel, demand.size) {
    expect shade == expected_shade(policy, minutes, now)
  }

  for band in panel.bands() {
    expect band.rect.y() == panel.plot().y()
    expect band.rect.number("height") == panel.plot().number("height")
  }
}

test "one refused minute in 60 days can be seen, even the first or the last" {
  refused = each(0, 43_210, 86_399)
  var demand = List.filled(86_400, Bytes(5))
  demand[refused] = 101
  panel = panel_of(short_grace, demand)
  bands = panel.bands().filter(band => band.label == "Refused: hard limit")
  expect bands.map(band => (band.start, band.end)) == [(refused, refused + 1)]
  for across in [0.05, 0.5, 0.95] {
    expect panel.shade_at(bands[0].rect.x() + across) == "refused_at_hard_limit"
  }
}
