import engine/minute { Minute }
import units/run_clock { clock_from }
import ./picture { Panel, named, position_of }

const minute_of_grace = Policy {
  name: "short",
  soft_limit: 55,
  hard_limit: 100,
  grace_length: 1,
  recovery_window: 2,
}

// Draws all of a made-up user's run.
fn draw_whole(policies: [Policy], demand: [Bytes], title: Str = "", subtitle: Str = "") -> Text {
  draw(title, subtitle, policies, demand, :elapsed, spans.whole(demand.size))
}

test "every user's file is known by its name" (user: Size) { expect is_file_name(file_name(user)) }

test "each policy has a panel with its own usage, beside the demand" {
  tight = Policy { ..minute_of_grace, name: "tight", hard_limit: 55 }
  panels = draw_whole([minute_of_grace, tight], [0, 100]).split_text("class='panel'").list()
  expect panels.size == 3
  expect panels[1].contains(">short<") and panels[2].contains(">tight<")
  expect panels[1].contains("class='usage' points='0.0,170.0 540.0,15.5'")
  expect panels[2].contains("class='usage' points='0.0,170.0 540.0,85.0'")
  expect not panels[1].contains("class='demand'")
  expect panels[2].contains("class='demand' points='0.0,170.0 540.0,15.5'")
  expect panels[1].contains("class='soft_limit' x2='1080' y1='85.0'")
  expect panels[1].contains("class='hard_limit' x2='1080' y1='15.5'")
}

test "a limit far above the demand doesn't flatten the plot" {
  svg = draw_whole([minute_of_grace], [30])
  expect svg.contains("class='soft_limit' x2='1080'")
  expect not svg.contains("class='hard_limit' x2='1080'")
  expect svg.contains("hard 100 B")
}

test "a user with no data can be drawn" {
  expect draw_whole([minute_of_grace], [0]).contains("points='0.0,170.0'")
}

test "a policy's name can't add markup" {
  svg = draw_whole([Policy { ..minute_of_grace, name: "<b>R&D" }], [1])
  expect svg.contains("&lt;b&gt;R&amp;D")
}

fn panel_of(policy: Policy, demand: [Bytes]) -> Panel {
  picture.parse(draw_whole([policy], demand)).panels[0]
}

// Works out the shade that a minute should have, from the usage, and why a write was refused.
fn expected_shade(policy: Policy, minutes: [Minute], now: Int) -> Str {
  if minutes[now].refusal == :hard_limit { return "refused_at_hard_limit" }
  if minutes[now].refusal == :grace_ran_out { return "refused_for_grace" }

  is_above = minutes.map(minute => minute.usage > policy.soft_limit)
  window = max(policy.recovery_window, 1)
  var since_reset = 0
  for start in 1..min(now + 1, minutes.size - window + 1) {
    if not is_above[start - 1] or is_above[start..start + window].has(true) { continue }
    if now < start + window { return "recovery" }
    since_reset = start + window
  }

  first_above = is_above[since_reset..now + 1].find(true) else return "plot"
  if now - (since_reset + first_above) < policy.grace_length { "grace" } else { "run_out" }
}

fn shades_seen(panel: Panel, length: Int) -> List<Text> {
  plot = panel.plot()
  List.filled_by(length, now => {
    panel.shade_at(plot.x() + plot.number("width") * (F64(now) + 0.5) / F64(length))
  })
}

test "a timeline is well-formed SVG, whatever its texts and its history" (
  title: Text,
  subtitle: Text,
  names: List<Text>,
  levels: Levels,
) {
  policies = names.map(name => Policy { ..minute_of_grace, name })
  drawing =
    picture.parse(draw_whole(policies, levels.map(level => Bytes(level * 20)), title, subtitle))
  expect drawing.panels.size == names.size
}

test "a timeline is well-formed SVG, with markup or what XML forbids in a name" {
  name = each("]]>", "<!--", "</svg>", "&nbsp;", "a\u{a0}b", "'\"", "\u{1}", "\u{fffe}\u{ffff}")
  shown = name.replace("\u{1}", "\u{fffd}").replace("\u{fffe}\u{ffff}", "\u{fffd}\u{fffd}")
  expect panel_of(Policy { ..minute_of_grace, name }, [1]).heading()[0] == shown
}

test "each panel is shaded for its own policy" {
  loose = Policy { ..minute_of_grace, soft_limit: 150, hard_limit: 200, grace_length: 2 }
  panels =
    picture.parse(draw_whole([minute_of_grace, loose], [50, 160, 170, 160, 20, 20, 20])).panels
  expect shades_seen(panels[0], 7) == [
    "plot", "refused_at_hard_limit", "refused_for_grace", "run_out", "recovery", "recovery", "plot",
  ]
  expect shades_seen(panels[1], 7)
    == ["plot", "grace", "grace", "run_out", "recovery", "recovery", "plot"]
}

const painting_order: List<Text> = [
  "grace", "run_out", "recovery", "refused_for_grace", "refused_at_hard_limit",
]

type Level = Int where 0 <= it <= 6
type Levels = List<Level> where 1 <= it.size <= 100

// Any short history, under a policy whose limits it can cross.
data Case { grace_length: Level, recovery_window: Level, levels: Levels }

fn Case.policy(self) -> Policy {
  Policy {
    name: "any",
    soft_limit: 20,
    hard_limit: 45,
    grace_length: @grace_length,
    recovery_window: @recovery_window,
  }
}

fn Case.demand(self) -> List<Bytes> { @levels.map(level => Bytes(level * 10)) }

test "the shade that's seen in each minute is what happened in it" (case: Case) {
  policy = case.policy()
  demand = case.demand()
  minutes = replay.replay(policy, demand)
  panel = panel_of(policy, demand)
  for now, shade in shades_seen(panel, demand.size) {
    expect shade == expected_shade(policy, minutes, now)
  }

  for band in panel.bands() {
    expect band.rect.y() == panel.plot().y()
    strips =
      painting_order.find_where(shade => shade == band.rect.class()) else panic("it's no shade")
    expect band.rect.number("height") == panel.plot().number("height") - 3.0 * F64(strips)
  }
}

test "one refused minute in 60 days can be seen, even the first or the last" {
  refused = each(0, 43_210, 86_399)
  var demand = List.filled(86_400, Bytes(5))
  demand[refused] = 101
  panel = panel_of(minute_of_grace, demand)
  bands = panel.bands().filter(band => band.label == "Refused: hard limit")
  expect bands.map(band => (band.start, band.end)) == [(refused, refused + 1)]
  for across in [0.05, 0.5, 0.95] {
    expect panel.shade_at(bands[0].rect.x() + across) == "refused_at_hard_limit"
  }
}

test "both kinds of refusal can be seen when they fall in one pixel" {
  var demand = List.filled(86_400, Bytes(5))
  demand[43_200] = 101
  demand[43_201] = 102
  panel = panel_of(minute_of_grace, demand)
  seen = panel.shades_down(panel.plot().x() + 540.5)
  expect seen.has("refused_at_hard_limit")
  expect seen.has("refused_for_grace")
}

test "no band is hidden by another shade, however many minutes share a pixel" (
  case: Case,
  minutes_per_pixel: Level,
) {
  policy = case.policy()
  var demand = case.demand()
  demand.grow_to(minutes_per_pixel * plot_width, 0)
  panel = panel_of(policy, demand)
  for band in panel.bands() {
    for across in [0.01, 0.5, 0.99] {
      seen = panel.shades_down(band.rect.x() + across * band.rect.number("width"))
      expect seen.count(shade => shade == band.rect.class()) >= 3
    }
  }
}

test "a band that's under a grid line can be pointed at" {
  var demand = List.filled(86_400, Bytes(5))
  demand[14_394] = 101
  drawing = picture.parse(draw_whole([minute_of_grace], demand))
  panel = drawing.panels[0]
  band = panel.of_class("refused_at_hard_limit")[0]
  line = panel.of_class("grid").first_where(line => is_near(line.x("x1"), band.x()))
    else panic("no grid line is there")
  expect drawing.lets_pointer_through(line)
}

test "nothing that's drawn over the bands takes the pointer from them" {
  drawing = picture.parse(draw_whole([minute_of_grace], [50, 160, 170, 160, 20, 20, 20]))
  marks = drawing.panels[0].elements.filter(element => {
    element.tag.name is not "g" | "rect" | "title" | "text" | "tspan"
  })

  expect Set.of(marks.map(mark => copy mark.class()))
    == Set.of(["reset", "grid", "soft_limit", "hard_limit", "demand", "usage"])
  for mark in marks { expect drawing.lets_pointer_through(mark) }
  for band in drawing.panels[0].bands() { expect not drawing.lets_pointer_through(band.rect) }
}

// Positions are written to a tenth of a pixel, and that error grows beyond an axis's last label.
fn is_near(position: F64, expected: F64) -> Bool { (position - expected).abs() < 0.3 }

test "by the time labels, bands and resets are where they happened" {
  length = each(1, 3, 4, 13, 60, 365) * 1440
  eighth = length / 8
  steps: List<Bytes> = [0, 60, 60, 0, 0, 200, 0, 0]
  policy = Policy { ..minute_of_grace, grace_length: eighth, recovery_window: eighth }
  panel = panel_of(policy, List.filled_by(length, now => steps[now / eighth]))
  labels = panel.time_labels()
  expect labels.all(label => is_near(label.position, position_of(label.value, labels)))
  expect is_near(panel.plot().x(), position_of(0.0, labels))
  expect is_near(panel.plot().x() + panel.plot().number("width"), position_of(F64(length), labels))

  expect panel.bands().size == 7
  for band in panel.bands() {
    start = position_of(F64(band.start), labels)
    end = max(position_of(F64(band.end), labels), start + 1.0)
    expect is_near(band.rect.x(), start) and is_near(band.rect.x() + band.rect.number("width"), end)
  }

  [first, second] = panel.of_class("reset") else panic("there should be two resets")
  expect is_near(first.tip(), position_of(F64(4 * eighth), labels))
  expect is_near(second.tip(), position_of(F64(7 * eighth), labels))
}

fn check_sizes(peak: Bytes) {
  policy = Policy { ..minute_of_grace, soft_limit: peak / 3, hard_limit: peak / 2 }
  panel = panel_of(policy, [0, peak])
  labels = panel.size_labels()
  expect labels.all(label => is_near(label.position, position_of(label.value, labels)))
  expect is_near(panel.plot().y() + panel.plot().number("height"), position_of(0.0, labels))

  for (class, limit) in [("soft_limit", policy.soft_limit), ("hard_limit", policy.hard_limit)] {
    line = panel.of_class(class)[0]
    expect line.y("y1") == line.y("y2") and is_near(line.y("y1"), position_of(F64(limit), labels))
  }

  for (class, bytes) in [("usage", policy.hard_limit), ("demand", peak)] {
    (_, y) = panel.of_class(class)[0].points()[1]
    expect y > panel.plot().y() and is_near(y, position_of(F64(bytes), labels))
  }
}

test "by the size labels, limits and curves are at their sizes" {
  unit = 1 << each(0, 10, 30, 50)
  for count in [1, 2, 3, 5, 6, 11, 12, 29, 30, 599, 600, 1023, 1024, 1199, 1200, 1536, 2047, 2048] {
    check_sizes(count * unit)
  }
}

test "a label isn't rounded just above a unit" { check_sizes(each(1500, 1688849860263936000)) }

test "the size labels are right at any size" (peak: Bytes) { check_sizes(max(peak, 1)) }

test "each label has a grid line" {
  panel = panel_of(minute_of_grace, List.filled(1440, Bytes(100)))
  grid = panel.of_class("grid")
  expect grid.filter(line => line.x("x1") == line.x("x2")).map(line => line.x("x1"))
    == panel.time_labels().map(label => label.position)
  expect grid.filter(line => line.y("y1") == line.y("y2")).map(line => line.y("y1"))
    == panel.size_labels().map(label => label.position)
}

test "the panels go down the page in order, and none covers another or the key" {
  policies = List.filled_by(each(1, 2, 5), at => Policy { ..minute_of_grace, name: "policy {at}" })
  drawing = picture.parse(draw_whole(policies, List.filled(1440, Bytes(100))))
  page = drawing.header[0]
  expect page.tag.get("viewbox") == "0 0 {page.number("width")} {page.number("height")}"
  expect drawing.panels.map(panel => panel.heading()[0]) == policies.map(policy => policy.name)

  // A text's position is its baseline, so each needs about this much room above it.
  line_height = 12.0
  var bottom = drawing.key().last()?.1.y() else panic("there's no key")
  for panel in drawing.panels {
    plot = panel.plot()
    [heading, ..] = named(panel.elements, "text") else panic("there's no heading")
    expect bottom + line_height < heading.y() < plot.y()
    expect 0.0 < plot.x() and plot.x() + plot.number("width") < page.number("width")

    bottom = named(panel.elements, "text").last_where(text => text.text == "1d")?.y()
      else panic("the day's end has no label")
    expect plot.y() + plot.number("height") + line_height < bottom < page.number("height")
  }
}

test "the headings say whose timeline it is, and give each policy's own numbers" {
  week = Policy {
    name: "week",
    soft_limit: 1024,
    hard_limit: 3072,
    grace_length: 10080,
    recovery_window: 90,
  }

  drawing = picture.parse(draw_whole([week, minute_of_grace], [1], "User 7", "over a day"))
  expect named(drawing.header, "tspan").map(part => part.text) == ["User 7", "over a day"]
  expect drawing.panels.map(panel => panel.heading()) == [
    ["week", "soft 1.0 KiB · hard 3.0 KiB · grace 7d · recovery 1h 30m"],
    ["short", "soft 55 B · hard 100 B · grace 1m · recovery 2m"],
  ]
}

test "the panels share one scale, which has room for the limits near the demand" {
  roomy = Policy { ..minute_of_grace, soft_limit: 150, hard_limit: 200 }
  panels = picture.parse(draw_whole([minute_of_grace, roomy], [100])).panels
  heights = panels.map(panel => {
    panel.size_labels().map(label => ((label.position - panel.plot().y()).to_fixed(1), label.value))
  })

  expect heights[0] == heights[1]
  expect panels[1].of_class("hard_limit")[0].y("y1") > panels[1].plot().y()
}

test "the key names each shade and line, in a place of its own" {
  drawing = picture.parse(draw_whole([minute_of_grace], [1]))
  key = drawing.key()
  expect key.map(((swatch, label)) => "{swatch.class()}: {label.text}") == [
    "grace: Grace running",
    "run_out: Grace run out",
    "recovery: Recovery, then reset",
    "refused_for_grace: Refused: no grace",
    "refused_at_hard_limit: Refused: hard limit",
    "usage: Usage",
    "demand: Usage with no quota",
    "soft_limit: Soft limit",
    "hard_limit: Hard limit",
  ]

  for at, (_, label) in key {
    right = label.x() + 7.0 * F64(label.text.size)  // That's a wide letter, in pixels.
    expect right < drawing.header[0].number("width")
    expect key[at + 1..].all(((next, _)) => next.y() > label.y() or next.x() > right)
  }
}

test "the key's swatches can be seen, and only the recovery has a reset's marker" {
  drawing = picture.parse(draw_whole([minute_of_grace], [1]))
  for (swatch, label) in drawing.key() {
    length = swatch.number(if swatch.tag.name == "rect" { "width" } else { "x2" })
    expect length > 10.0 and swatch.x() + length < label.x()
    expect swatch.tag.name == "line" or swatch.number("height") > 10.0
  }

  [marker] = named(drawing.header, "path") else panic("there should be one marker")
  recovery = drawing.header.first_where(element => element.class() == "recovery")
    else panic("there's no such swatch")
  expect marker.class() == "reset" and marker.tip() == recovery.x() + recovery.number("width")
}

test "the shades have the colors that README.md gives, and the lines can be told apart" {
  drawing = picture.parse(draw_whole([minute_of_grace], [1]))
  expect drawing.style("grace", "fill") == "#fdeab0"                  // yellow
  expect drawing.style("run_out", "fill") == "#fbcfae"                // orange
  expect drawing.style("refused_for_grace", "fill") == "#f2837c"      // red
  expect drawing.style("refused_at_hard_limit", "fill") == "#b794e0"  // purple
  expect drawing.style("recovery", "fill") == "#c3e9cd"               // green

  strokes = Line.all.filter_map(line => drawing.style(line.name, "stroke"))
  expect Set.of(strokes).size == Line.all.size
}

test "a long curve shows a peak and a dip of one minute, where they happened" {
  minute = each(0, 777, 43_199, 86_398)
  var demand = List.filled(86_400, Bytes(30))
  demand[minute] = 50
  demand[minute + 1] = 10
  panel = panel_of(minute_of_grace, demand)
  points = panel.of_class("usage")[0].points()
  for (now, bytes) in [(minute, 50), (minute + 1, 10)] {
    expect points.any(((x, y)) => {
      is_near(x, position_of(F64(now), panel.time_labels()))
        and is_near(y, position_of(F64(bytes), panel.size_labels()))
    })
  }

  // No stretch of the plot is left without a point.
  xs = [panel.plot().x()]
    + points.map(((x, _)) => x)
    + [panel.plot().x() + panel.plot().number("width")]
  expect (every at in 1..xs.size { 0.0 <= xs[at] - xs[at - 1] < 6.1 })
}

fn dated(start: Str, demand: [Bytes]) -> picture.Picture {
  picture.parse(
    draw("", "", [minute_of_grace], demand, clock_from(start), spans.whole(demand.size))
  )
}

test "a log's bands give dates and times" {
  panel = dated("2027-12-31 23:58", [5, 60, 60, 61, 0, 0]).panels[0]
  expect panel.bands().map(band => band.rect.text) == [
    "Grace running, from 2027-12-31 23:59 to 2028-01-01 00:00",
    "Grace run out, from 2028-01-01 00:00 to 2028-01-01 00:03",
    "Recovery, then reset, from 2028-01-01 00:02 to 2028-01-01 00:04",
    "Refused: no grace, from 2028-01-01 00:01 to 2028-01-01 00:02",
  ]
}

test "a log's last minute can be the last of 9999" {
  panel = dated("9999-12-31 23:59", [60]).panels[0]
  expect panel.time_texts().map(label => label.text) == ["9999-12-31 23:59", "10000-01-01 00:00"]
  expect panel.of_class("grace")[0].text
    == "Grace running, from 9999-12-31 23:59 to 10000-01-01 00:00"
}

test "a log of one minute has curves that can be seen" {
  panel = dated("2027-01-04 09:30", [150]).panels[0]
  for (class, bytes) in [("usage", 100.0), ("demand", 150.0)] {
    points = panel.of_class(class)[0].points()
    expect points.map(((x, _)) => x - panel.plot().x()) == [0.0, panel.plot().number("width")]
    expect points.all(((_, y)) => is_near(y, position_of(bytes, panel.size_labels())))
  }
}

test "a log's labels are exact, and overlap neither each other nor the page's edge" {
  start = each("2027-01-04 00:00", "2028-02-28 23:07")
  length = each(1, 2, 8, 9, 21, 1561, 5760, 5761, 11_519, 20_161, 129_541)
  var demand = List.filled(length, Bytes(5))
  demand[length / 2] = 101
  drawing = dated(start, demand)
  panel = drawing.panels[0]
  plot = panel.plot()
  ends = [
    picture.Label { position: plot.x(), value: F64(picture.time_in(start)) },
    picture.Label {
      position: plot.x() + plot.number("width"),
      value: F64(picture.time_in(start) + length),
    },
  ]

  expect panel.time_labels().size >= 2
  expect panel.time_labels().all(label => is_near(label.position, position_of(label.value, ends)))
  refusal = panel.bands().last() else panic("there are no bands")
  expect refusal.start == picture.time_in(start) + length / 2 and refusal.end == refusal.start + 1
  expect is_near(refusal.rect.x(), position_of(F64(refusal.start), ends))

  // A wide digit takes 8 pixels, and a line of text 15.
  var right = 0.0
  for label in panel.time_texts() {
    half_width = 4.0 * F64(label.text.size)
    expect right < label.x() - half_width
    right = label.x() + half_width
    expect panel.size_labels()[0].position + 4.0 + 15.0 < label.y()
    expect label.y() + 4.0 < drawing.header[0].number("height")
  }

  expect right < drawing.header[0].number("width")
}

// The demand's first minute is 09:00.
fn panel_in(policy: Policy, demand: [Bytes], start: Size, end: Size) -> Panel {
  svg = draw("", "", [policy], demand, clock_from("2027-01-04 09:00"), Span { start, end })
  picture.parse(svg).panels[0]
}

test "bands are cut at the period's ends, and a recovery that's cut short has no marker" {
  panel = panel_in(minute_of_grace, [5, 60, 60, 61, 62, 0, 0], 4, 6)
  expect panel.bands().map(band => band.rect.text) == [
    "Grace run out, from 2027-01-04 09:04 to 2027-01-04 09:06",
    "Recovery, then reset, from 2027-01-04 09:05 to 2027-01-04 09:06",
    "Refused: no grace, from 2027-01-04 09:04 to 2027-01-04 09:05",
  ]
  expect panel.of_class("reset").is_empty()
}

test "the axes and the curves are those of the period alone" {
  panel = panel_in(minute_of_grace, [9000, 0, 10, 20, 9000], 2, 4)
  expect panel.time_texts().map(label => label.text)
    == ["2027-01-04 09:02", "2027-01-04 09:03", "2027-01-04 09:04"]
  expect panel.size_labels().map(label => label.value) == [0.0, 5.0, 10.0, 15.0, 20.0]
  expect panel.of_class("usage")[0].tag.get("points") == "0.0,92.7 540.0,15.5 1080.0,15.5"
  expect panel.of_class("demand").is_empty()
}

test "a write that was refused before the period is still missing in it" {
  panel = panel_in(minute_of_grace, [200, 100], 1, 2)
  expect panel.bands().all(band => not band.label.starts_with("Refused"))
  for (class, bytes) in [("usage", 55.0), ("demand", 100.0)] {
    points = panel.of_class(class)[0].points()
    expect points.all(((_, y)) => is_near(y, position_of(bytes, panel.size_labels())))
  }
}

test "a period shows what happened in each of its minutes, and nothing from outside it" (
  case: Case,
  one: u8,
  other: u8,
) {
  policy = case.policy()
  demand = case.demand()
  minutes = replay.replay(policy, demand)
  start = min(one % demand.size, other % demand.size)
  end = max(one % demand.size, other % demand.size) + 1
  panel = panel_in(policy, demand, start, end)
  for at, shade in shades_seen(panel, end - start) {
    expect shade == expected_shade(policy, minutes, start + at)
  }

  nine = picture.time_in("2027-01-04 09:00")
  expect panel.bands().all(band => nine + start <= band.start < band.end <= nine + end)

  var tips = List<F64>()
  for now in max(start, 1)..end {
    if minutes[now - 1].grace_start is not none and minutes[now].grace_start is none {
      tips.push(panel.plot().x() + 1080.0 * F64(now + 1 - start) / F64(end - start))
    }
  }

  expect panel.of_class("reset").size == tips.size
  for at, marker in panel.of_class("reset") { expect is_near(marker.tip(), tips[at]) }
}
