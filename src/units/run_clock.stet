// Says when the minutes of a run are. They're counted from 0, at the run's start.
pub module

import engine/spans { Span }
import ./calendar { DateTime }
import ./units { format_minutes }

// Made-up users have only the time since their run began, and a log has dates.
pub type RunClock = elapsed | dated(run_start: DateTime)

// Says when a minute begins.
pub fn RunClock.format(self, minute: Int) -> Text {
  match self {
    :elapsed => format_minutes(minute)
    :dated(run_start) => calendar.format(run_start + minute)
  }
}

// Names the span's first and last minutes.
pub fn RunClock.describe(self, span: Span) -> Text {
  "from {@format(span.start)} to {@format(span.end - 1)}"
}
