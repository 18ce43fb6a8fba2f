// Reads the timelines that a run saved, and compares them with its table.
import plot/picture { Band, Panel, Picture, minutes_in }
import server/scenarios { read_file }
import ./printed { ResultsRow, listed_in }

pub fn timeline_of(user: Int) -> Picture {
  picture.parse(read_file("timelines/user-000{user}.svg") else panic("it wasn't saved"))
}

// Returns the files of the first four users, as they were saved.
pub fn timelines_in(folder: Str) -> List<Text?> {
  List.filled_by(4, at => read_file("{folder}/user-000{at + 1}.svg"))
}

// Returns the user's name, and what's said of the run.
pub fn heading_of(user: Int) -> List<Text> {
  picture.named(timeline_of(user).header, "tspan").map(part => part.text)
}

pub fn refusals_in(panel: Panel) -> List<Band> {
  panel.bands().filter(band => band.label.starts_with("Refused"))
}

// Adds up the bands whose label starts with this.
pub fn minutes_shaded(panel: Panel, label: Str) -> Int {
  panel.bands().filter(band => band.label.starts_with(label)).sum(band => band.end - band.start)
}

// Returns the users with the most minutes shaded as refused first, and by number in a tie.
pub fn ranked_by_shading(user_count: Int) -> List<Int> {
  List.filled_by(user_count, at => at + 1).sorted_by(user => {
    -timeline_of(user).panels.sum(panel => minutes_shaded(panel, "Refused"))
  })
}

// `panels` has each user's panel for the row's policy.
pub fn check_row_matches_panels(row: ResultsRow, panels: [Panel]) {
  expect row.users_blocked == panels.count(panel => minutes_shaded(panel, "Refused") > 0)
  expect minutes_in(row.refused_for_grace)
    == panels.sum(panel => minutes_shaded(panel, "Refused: no grace"))
  expect minutes_in(row.refused_at_hard_limit)
    == panels.sum(panel => minutes_shaded(panel, "Refused: hard limit"))
  expect row.resets == panels.sum(panel => panel.of_class("reset").size)
}

pub fn check_list_matches_timelines(output: Str, user_count: Int) {
  var shown = List<(Text, Text, Int, Int, Text)>()
  for user in ranked_by_shading(user_count) {
    name = heading_of(user)[0]
    for panel in timeline_of(user).panels {
      first = refusals_in(panel).map(band => band.start).min() else continue
      shown.push(
        (name, panel.heading()[0], first, minutes_shaded(panel, "Refused"), "user-000{user}.svg")
      )
    }
  }

  expect listed_in(output).map(row => {
    first = picture.time_in(row.first_blocked)
    (row.user, row.policy, first, minutes_in(row.time_refused), row.timeline)
  }) == shown
}
