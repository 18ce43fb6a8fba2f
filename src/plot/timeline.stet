// Draws a user's timeline as SVG, with a panel for each policy.
pub module

import markup
import units { format_bytes, format_minutes }
import engine/policy { Bytes, Policy }
import engine/replay
import engine/spans { Span }
import units/run_clock { RunClock }
import ./frame { Frame, plot_height, plot_width }
import ./shading { Line }

const style: Html = embed "style.html"

const left_margin = 80
const header_height = 108
const panel_title_height = 30
const panel_height = panel_title_height + plot_height + 34

pub fn file_name(user_number: Int) -> Text { "user-{user_number.zero_pad(4)}.svg" }

// Returns true if the name has the form that `file_name` gives, whatever its number.
pub fn is_file_name(name: Str) -> Bool {
  digits = name.strip_prefix("user-")?.strip_suffix(".svg") else return false
  digits.size >= 4 and digits.bytes.all(byte => byte.is_digit())
}

// Replays each policy over the whole run's demand, and returns an SVG file that shows the period.
pub fn draw(
  title: Str,
  subtitle: Str,
  policies: [Policy],
  demand: [Bytes],
  clock: RunClock,
  period: Span,
) -> Text {
  require not demand.is_empty()

  frame = Frame { period, peak: highest_to_show(policies, demand[period.start..period.end]), clock }

  var panels = List<Html>()
  for at, policy in policies {
    top = header_height + at * panel_height + panel_title_height
    content = panel(frame, policy, demand)
    panels.push("<g class='panel' transform='translate({left_margin} {top})'>{content}</g>\n")
  }

  page_width = left_margin + plot_width + frame.layout().right_margin
  height = header_height + policies.size * panel_height
  page: Html = """
    <svg xmlns="http://www.w3.org/2000/svg" width="{page_width}" height="{height}" viewBox="0 0 {page_width} {height}">
    <title>{title}</title>
    {style}
    <rect class="page" width="{page_width}" height="{height}"/>
    <text x="{left_margin}" y="36"><tspan class="title">{title}</tspan><tspan dx="14">{subtitle}</tspan></text>
    <g transform="translate({left_margin} 56)">{shading.key()}</g>
    {panels}</svg>

    """
  page.xml()
}

// The panels share a scale, so that they can be compared. A limit that's far above the demand is
// left out, since making room for it would flatten the curves.
fn highest_to_show(policies: [Policy], demand: [Bytes]) -> Bytes {
  peak = demand.max() else 0
  var highest: Bytes = max(peak, 1)
  for policy in policies {
    for limit in [policy.soft_limit, policy.hard_limit] {
      if limit / 2 <= peak { highest = max(highest, limit) }
    }
  }

  highest
}

fn panel(frame: Frame, policy: Policy, all_demand: [Bytes]) -> Html {
  period = frame.period
  history = replay.replay(policy, all_demand)
  usage = history[period.start..period.end].map(minute => minute.usage)
  demand = all_demand[period.start..period.end]

  // If nothing was refused, the usage curve would cover the demand's exactly.
  demand_curve: Html = if usage == demand { "" } else { curve(frame, demand, :demand) }
  """
    <text y="-9"><tspan class="name">{policy.name}</tspan><tspan dx="12">{describe(policy)}</tspan></text>
    <rect class="plot" width="{plot_width}" height="{plot_height}"/>
    {shading.bands(frame, policy, history)}
    {axes(frame)}
    {limit_line(frame, policy.soft_limit, :soft_limit)}
    {limit_line(frame, policy.hard_limit, :hard_limit)}
    {demand_curve}
    {curve(frame, usage, :usage)}
    """
}

fn describe(policy: Policy) -> Text {
  limits = "soft {format_bytes(policy.soft_limit)} · hard {format_bytes(policy.hard_limit)}"
  grace = "grace {format_minutes(policy.grace_length)}"
  "{limits} · {grace} · recovery {format_minutes(policy.recovery_window)}"
}

fn axes(frame: Frame) -> List<Html> {
  baseline = plot_height + frame.layout().label_drop
  var parts = List<Html>()
  for minute in frame.time_ticks() {
    x = frame.x(minute).to_fixed(1)
    parts.push("""
      <line class="grid" x1="{x}" x2="{x}" y2="{plot_height}"/>
      <text x="{x}" y="{baseline}" text-anchor="middle">{frame.clock.format(minute)}</text>
      """)
  }

  for bytes in frame.size_ticks() {
    y = frame.y(bytes).to_fixed(1)
    parts.push("""
      <line class="grid" x2="{plot_width}" y1="{y}" y2="{y}"/>
      <text x="-8" y="{y}" dy="4" text-anchor="end">{format_bytes(bytes)}</text>
      """)
  }

  parts
}

fn curve(frame: Frame, values: [Bytes], line: Line) -> Html {
  "<polyline class='{line.name}' points='{frame.curve(values)}'/>"
}

fn limit_line(frame: Frame, limit: Bytes, line: Line) -> Html {
  if limit > frame.peak { return "" }
  y = frame.y(limit).to_fixed(1)
  "<line class='{line.name}' x2='{plot_width}' y1='{y}' y2='{y}'/>"
}
