// Writes the summary that a test expects, and reads the one that the tool printed. It uses none of
// the tool's own code.
import plot/picture { minutes_in }

const policy_headings: List<Text> = ["Policy", "Soft limit", "Hard limit", "Grace", "Recovery"]

const upper_results_headings: List<Text> = [
  "", "Users", "", "Refused as", "Refused at", "Time above", "Share", "Longest", "Grace",
]

const lower_results_headings: List<Text> = [
  "Policy", "blocked", "Blocks", "grace ran out", "hard limit", "soft limit", "of time",
  "stay above", "resets",
]

const list_headings: List<Text> = [
  "User", "Policy", "First blocked", "Blocks", "Time refused", "Timeline",
]

// Returns a whole summary, given what differs from run to run. That's four paragraphs: the first
// line, the policies' rows, the results' rows, and a last sentence or else the list's rows.
pub fn summary_of(paragraphs: Str) -> Text {
  [first_line, policies, results, ending] =
    paragraphs.split_text("\n\n").list() else panic("there should be four paragraphs")
  """
    {first_line}

    {line_over(policies, policy_headings)}
    {policies}

    {line_over(results, upper_results_headings)}
    {line_over(results, lower_results_headings)}
    {results}

    A block lasts from a refused write until a write is accepted in full. Times are
    totals over all users, apart from the longest stay above the soft limit.

    {if ending.ends_with(".") { "{ending}\n" } else { list_of(ending) }}
    """
}

// Returns the list of blocked users that has these rows.
pub fn list_of(rows: Str) -> Text {
  "{line_over(rows, list_headings, name_columns: 2)}\n{rows}\n"
}

// A heading starts where the name under it starts, or ends where the number under it ends.
fn line_over(rows: Str, headings: [Text], name_columns: Size = 1) -> Text {
  row = rows.lines()[0]
  var line = "", end = 0
  for at, cell in cells_in(row) {
    start = end + (row[end..].find_bytes(cell) else panic("the cell came from this row"))
    end = start + cell.size
    line = line.pad_end(if at < name_columns { start } else { end - headings[at].size })
    line.add(headings[at])
  }

  line
}

// A policy's row in the table of results. The defaults are those of a policy that troubles nobody.
pub data ResultsRow {
  users_blocked: Int = 0,
  blocks: Int = 0,
  refused_for_grace: Text = "0m",
  refused_at_hard_limit: Text = "0m",
  time_above: Text = "0m",
  share_of_time: Text = "0.0%",
  longest_stay: Text = "0m",
  resets: Int = 0,
}

pub fn results_of(policy: Str, output: Str) -> ResultsRow {
  rows = output.lines().map(line => cells_in(line))
  cells = rows.last_where(cells => cells.first() == policy) else panic("there's no such row")
  expect cells.size == lower_results_headings.size
  ResultsRow {
    users_blocked: count_in(cells[1]),
    blocks: count_in(cells[2]),
    refused_for_grace: cells[3],
    refused_at_hard_limit: cells[4],
    time_above: cells[5],
    share_of_time: cells[6],
    longest_stay: cells[7],
    resets: count_in(cells[8]),
  }
}

// A row in the list of blocked users.
pub data ListRow {
  user: Text,
  policy: Text,
  first_blocked: Text,
  blocks: Int,
  time_refused: Text,
  timeline: Text,
}

pub fn listed_in(output: Str) -> List<ListRow> {
  (_, some(list)) = output.cut_text("Timeline\n") else return []
  list.lines().map(row => {
    [user, policy, first_blocked, blocks, time_refused, timeline] =
      cells_in(row) else panic("a row has six cells")
    ListRow { user, policy, first_blocked, blocks: count_in(blocks), time_refused, timeline }
  })
}

// Cells are at least two spaces apart.
fn cells_in(row: Str) -> List<Text> {
  row.split_text("  ").filter(cell => not cell.is_blank()).map(cell => copy cell.trim())
}

fn count_in(cell: Str) -> Int { cell.to_int() else panic("it isn't a number") }

// The run has to have used `small_policies`.
pub fn check_list_adds_up(output: Str) {
  for name in ["wall", "quick", "slow"] {
    total = results_of(name, output)
    rows = listed_in(output).filter(row => row.policy == name)
    expect total.users_blocked == rows.size
    expect total.blocks == rows.sum(row => row.blocks)
    expect minutes_in(total.refused_for_grace) + minutes_in(total.refused_at_hard_limit)
      == rows.sum(row => minutes_in(row.time_refused))
  }
}
