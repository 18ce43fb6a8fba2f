import engine/policy { Bytes, short_grace }
import engine/replay

fn bands_of(demand: [Bytes]) -> List<Text> {
  frame = Frame { period: spans.whole(demand.size), peak: 30, clock: :elapsed }
  bands(frame, short_grace, replay.replay(short_grace, demand)).map(part => part.xml())
}

fn rect(class: Str, x: Int, width: Int, height: Int, title: Str) -> Text {
  "<rect class=\"{class}\" x=\"{x}.0\" width=\"{width}.0\" height=\"{height}\"><title>{title}</title></rect>\n"
}

test "grace, refusals and resets are shaded where they happened" {
  // Each of the 12 minutes is 90 pixels wide. The dip in minute 2 is too brief to reset grace.
  expect bands_of([5, 11, 10, 12, 13, 14, 7, 7, 7, 30, 31, 31]) == [
    rect("grace", 90, 270, 170, "Grace running, from 1m to 4m"),
    rect("grace", 810, 270, 170, "Grace running, from 9m to 12m"),
    rect("run_out", 360, 270, 167, "Grace run out, from 4m to 7m"),
    rect("recovery", 540, 180, 164, "Recovery, then reset, from 6m to 8m"),
    rect("refused_for_grace", 360, 180, 161, "Refused: no grace, from 4m to 6m"),
    rect("refused_at_hard_limit", 810, 180, 158, "Refused: hard limit, from 9m to 11m"),
    "<path class='reset' d='M720.0 9l-5 -9h10z'/>\n",
  ]
}

test "a user within the soft limit has no shading" { expect bands_of([0, 10, 5]).is_empty() }

test "one refused minute in a long run is still a pixel wide" {
  var demand = List.filled(108_000, Bytes(5))
  demand[54_000] = 25
  expect bands_of(demand).has(
    rect("refused_at_hard_limit", 540, 1, 158, "Refused: hard limit, from 37d 12h to 37d 12h 1m")
  )
}

const style: Str = embed "style.html"

test "every shade and line has a style" {
  for shade in Shade.all { expect style.contains(".{shade.name} \{") }
  for line in Line.all { expect style.contains(".{line.name} \{") }
}
