// Shades grace periods, refused writes and resets, and draws the key to them.
import markup
import engine/minute { Minute }
import engine/policy { Policy }
import engine/spans { Span }
import ./frame { Frame, plot_height }

// Later shades are painted over earlier ones. A shade's name is its class in the style sheet.
table Shade             | label: Str {
  grace                 | "Grace running"
  run_out               | "Grace run out"
  recovery              | "Recovery, then reset"
  refused_for_grace     | "Refused: no grace"
  refused_at_hard_limit | "Refused: hard limit"
}

// Even a single minute is drawn this wide, so that it can be seen.
const narrowest_band = 1.0

// Each shade stops this far short of the one before it, which leaves every shade a strip at the
// foot of the plot where nothing is painted over it.
const strip_height = 3

fn Shade.height(self) -> Int { plot_height - strip_height * Int(self) }

fn Shade.find(self, policy: Policy, minutes: [Minute]) -> List<Span> {
  match self {
    :grace => spans.find(policy, minutes, :in_grace)
    :run_out => spans.find(policy, minutes, :out_of_grace)
    :recovery => spans.recoveries(policy, minutes)
    :refused_for_grace => spans.find(policy, minutes, :refused_for(:grace_ran_out))
    :refused_at_hard_limit => spans.find(policy, minutes, :refused_for(:hard_limit))
  }
}

// The frame holds just the period. A minute's shade can depend on the history on either side of it.
internal fn bands(frame: Frame, policy: Policy, history: [Minute]) -> List<Html> {
  stretches = Map.of(Shade.all, shade => (shade, shade.find(policy, history)))
  var parts = List<Html>()
  for shade, found in stretches {
    for span in spans.crop(found, frame.period) { parts.push(band(frame, shade, span)) }
  }

  parts + reset_markers(frame, stretches[:recovery])  // They go last, so that no band hides one.
}

// Grace resets at the end of a recovery, so one that the period cuts short has no marker.
fn reset_markers(frame: Frame, recoveries: [Span]) -> List<Html> {
  recoveries
    .filter(span => frame.period.start < span.end <= frame.period.end)
    .map(span => reset_marker(frame.x(span.end)))
}

// A browser shows the title when the pointer rests on the band.
fn band(frame: Frame, shade: Shade, span: Span) -> Html {
  x = frame.x(span.start)
  width = max(frame.x(span.end) - x, narrowest_band)
  title = "{shade.label}, from {frame.clock.format(span.start)} to {frame.clock.format(span.end)}"
  """
    <rect class="{shade.name}" x="{x.to_fixed(1)}" width="{width.to_fixed(1)}" height="{shade.height()}"><title>{title}</title></rect>

    """
}

fn reset_marker(x: F64) -> Html { "<path class='reset' d='M{x.to_fixed(1)} 9l-5 -9h10z'/>\n" }

// Returns the key, as two rows: one for the shades and one for the lines.
internal fn key() -> List<Html> {
  var parts = List<Html>()
  for at, shade in Shade.all {
    marker: Html = if shade is :recovery { reset_marker(24.0) } else { "" }
    swatch: Html = "<rect class='{shade.name}' width='24' height='14'/>{marker}"
    parts.push(key_entry(at, 0, swatch, shade.label))
  }

  for at, line in Line.all {
    parts.push(key_entry(at, 1, "<line class='{line.name}' x2='24' y1='7' y2='7'/>", line.label))
  }

  parts
}

// A line's name is its class in the style sheet.
internal table Line | label: Str {
  usage             | "Usage"
  demand            | "Usage with no quota"
  soft_limit        | "Soft limit"
  hard_limit        | "Hard limit"
}

fn key_entry(column: Int, row: Int, swatch: Html, label: Str) -> Html {
  "<g transform='translate({column * 190} {row * 22})'>{swatch}<text x='34' y='11'>{label}</text></g>\n"
}
