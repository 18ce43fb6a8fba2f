// The geometry of a panel: where a minute and a size go, and which of them get a tick.
import units { minutes_per_day, minutes_per_hour }
import engine/policy { Bytes }
import engine/spans { Span }
import units/calendar { DateTime }
import units/run_clock { RunClock }

internal const plot_width = 1080
internal const plot_height = 170

// A plot of the period's minutes, with `peak` bytes just below its top. Its origin is its top left.
internal data Frame { period: Span, peak: Bytes, clock: RunClock }
  where period.start < period.end, peak > 0

// The right margin has room for half of a time label, whose baseline is `label_drop` below the
// plot. A date reaches under the size labels, so it goes lower. A log can be so short that its last
// minute is much of the plot, so its curves go on to the end of that minute.
internal table Layout | right_margin: Int | label_drop: Int | curves_reach_end: Bool {
  for_elapsed_time    | 50                | 16              | false
  for_dates           | 70                | 20              | true
}

internal fn Frame.layout(self) -> Layout {
  match @clock {
    :elapsed => :for_elapsed_time
    :dated(_) => :for_dates
  }
}

const headroom = 1.1

// A curve has up to two points in this many pixels.
const column_width = 3

internal fn Frame.x(self, minute: Int) -> F64 {
  F64(plot_width) * F64(minute - @period.start) / F64(@period.length())
}

internal fn Frame.y(self, bytes: Bytes) -> F64 {
  F64(plot_height) * (1.0 - F64(bytes) / (F64(@peak) * headroom))
}

internal fn Frame.time_ticks(self) -> List<Int> {
  match @clock {
    :elapsed => elapsed_ticks(@period)
    :dated(run_start) => date_ticks(run_start, @period)
  }
}

fn elapsed_ticks(period: Span) -> List<Int> {
  length = period.length()
  step = if length <= 3 * minutes_per_day {
    6 * minutes_per_hour
  } else {
    round_step(length / minutes_per_day, 12) * minutes_per_day
  }

  steps(period.start, period.end, step)
}

// A date and time is about 110 pixels wide, so the plot has room for this many steps between them.
const most_date_steps = 8

// These are in minutes, and each divides a day.
const clock_steps = [1, 2, 5, 10, 15, 30, 60, 120, 180, 360, 720]

// Returns the minutes that begin at round times on the clock, or at midnight in a long run.
fn date_ticks(run_start: DateTime, period: Span) -> List<Int> {
  length = period.length()
  step = clock_steps.first_where(step => length <= step * most_date_steps)
    else (round_step(length / minutes_per_day, most_date_steps - 1) * minutes_per_day)
  first = (run_start + period.start).round_up(min(step, minutes_per_day)) - run_start
  steps(first, period.end, step)
}

// A tick has to be exact in the unit that its label uses. One at 1,500 MiB would say "1.5 GiB".
internal fn Frame.size_ticks(self) -> List<Int> {
  var unit = 1
  while @peak / unit >= 1024 { unit *= 1024 }
  step = if unit > 1 and @peak / unit < 2 { unit / 2 } else { round_step(@peak / unit, 5) * unit }
  steps(0, @peak, step)
}

// Returns the first of 1, 2, 5, 10, 20, 50 and so on that fits in `extent` at most `most` times.
fn round_step(extent: Int, most: Int) -> Int {
  var power = 1
  loop {
    for digit in [1, 2, 5] {
      if extent / (digit * power) <= most { return digit * power }
    }

    power *= 10
  }
}

// Returns `first`, and each step after it that doesn't pass `last`.
fn steps(first: Int, last: Int, step: Int) -> List<Int> {
  List.filled_by((last - first) / step + 1, at => first + at * step)
}

// Returns the points of an SVG polyline through a value for each minute of the period.
internal fn Frame.curve(self, values: [Bytes]) -> Text {
  var points =
    extremes(values, plot_width / column_width).map(at => @point(@period.start + at, values[at]))
  if @layout().curves_reach_end { points.push(@point(@period.end, values[values.size - 1])) }
  points.join(" ")
}

fn Frame.point(self, minute: Int, bytes: Bytes) -> Text {
  "{@x(minute).to_fixed(1)},{@y(bytes).to_fixed(1)}"
}

// Splits the values into columns, and returns the positions of each column's lowest and highest, in
// order. That keeps the file small, and unlike sampling or averaging, it loses no brief dip or
// peak.
fn extremes(values: [Bytes], columns: Int) -> List<Int> {
  var positions = List<Int>()
  for column in 0..columns {
    start = values.size * column / columns
    part = values[start..values.size * (column + 1) / columns]
    lowest = part.find_min_by(value => value) else continue
    highest = part.find_max_by(value => value) else panic("a part with a lowest has a highest")
    positions.push(start + min(lowest, highest))
    if lowest != highest { positions.push(start + max(lowest, highest)) }
  }

  positions
}
