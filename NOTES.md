# Notes

## Open questions
- If a log stops being UTF-8 inside a row of several lines, should the message give the line on
  which that row begins? Today it gives the line that has the bad byte. That's a fault of the file,
  found before any row is read, and after a missing quote the row could begin far above it.

## Rules that always hold
1. Nobody's usage is ever above the hard limit.
2. Grace starts in the first minute that usage is above the soft limit.
3. Grace resets when usage has stayed at or below the soft limit for a full recovery window, and
   never after a shorter dip.
4. Once grace has run out, writes are refused until usage is back at the soft limit.
5. Nobody is refused for any other reason, and deleting always works.
6. Every policy is tried on the same users, and the same command always gives the same results.
7. The table and the timelines show what happened in the replay, down to one refused minute.
8. Between any two blocks of one user, a write of theirs was accepted in full. Every refused write
   is in exactly one block.
9. No file is removed, and the only files written are the timelines that the run draws.
10. Every timeline opens in a browser, so it's well-formed XML with its root in the SVG namespace.
11. Under a policy that refuses nothing, a recorded user holds exactly each reading in its minute,
    and between two readings holds neither more than both nor less than both.
12. Reordering or repeating a log's rows changes no summary or timeline.
13. For each policy, the list of blocked users adds up to the table's users blocked, blocks and
    refused times.
14. No minute outside the dates of `--from` and `--to` is counted or drawn.
15. Dates that cover the whole log give the same summary and timelines as giving none.
16. The dates never change what happens in a minute, or how it's shaded.
17. Nobody ever holds less than the lesser of their demand and the soft limit, or more than their
    demand.
18. Failing to write the summary never costs a timeline.

## Other rules
- Grace of N minutes includes the minute in which it starts, and keeps running during a dip. With
  grace of 0, only the write that crosses the soft limit is accepted.
- Grace resets in the last minute of the recovery window, even if it hadn't run out. A window of 0
  acts as one of 1 minute.
- If grace has run out and usage dips to the soft limit, but not for a full recovery window, the
  write that crosses the limit again is accepted, up to the hard limit. It earns no new grace. If
  it's cut short, the refusal counts under the hard limit.
- A refused write is lost, and isn't tried again. The user doesn't tidy up because of it.
- Growth doesn't level off. Made-up users gain up to 0.5% of the scale a day for the whole run.
- A minute's growth stands for many small writes. If it would pass the hard limit, usage fills to
  the limit and the rest is refused. But if grace has run out and usage is already above the soft
  limit, all of it is refused, and that counts under grace.
- A block starts when a write is refused, wholly or in part. Only a write that's accepted in full
  ends it, or the end of the run: not a minute without a write, a deletion, a reset or a change in
  the reason for refusal. Its minutes without a refused write aren't counted or shaded as refused.
- The share that a user keeps when their demand falls is measured from their last write, accepted or
  not, and rounded to the nearest byte.
- Accounts are empty before the first minute, in which each user writes their starting data.
- With an even number of policies, the median soft limit is the lower of the middle two.
- A policy file needs exactly the five columns, in any order, and at least one policy. Names have to
  be different, and can't be empty or have control characters. Extra spaces, invisible characters and
  the way that an accent was typed don't count towards a name, but its case does.
- A soft limit may equal its hard limit but not exceed it. A limit of 0 allows nothing, and doesn't
  mean "no limit".
- A user's panels share one scale. A limit over about twice the user's peak demand in the dates may
  be off it.
- Every band is at least a pixel wide. Refusals are painted over recovery, and recovery over grace.
  Each shade stops a little short of the one under it, so none is hidden at the foot of the plot.
- Bands are never merged, even if they're less than a pixel apart, so each keeps its exact times.
- An axis's labels are exact. The limits in a heading or the table are printed to one decimal, and
  replayed exactly, so 10G and 10.04G both read "10.0 GiB".
- For made-up users, the summary names up to five who were blocked. For a log, it lists them all,
  with each user's policies in the order given. In a tie, the lower number comes first.
- A run replaces the timelines of the users that it draws, and leaves the folder's other files
  alone, including timelines from earlier runs.
- Once it has saved them all, it counts the other entries directly in the folder that are named
  `user-`, four or more digits and `.svg`, even folders and links. The count has no commas. It says
  nothing if there are none or the folder can't be listed, and with `--draw 0` it doesn't look.
- If the summary is lost and a timeline can't be saved either, one message gives both reasons.
- A log is CSV like the policy file, with exactly its three columns and at least one reading. Its
  names follow the rules for policy names, but repeat. Two spellings of one name are refused, though
  the plain spaces around a cell are no part of its spelling.
- A log's times are real ones from 1970 to 9999, with no zones, clock changes or fractions of a
  second. A user's readings in one minute count once if they're the same size, or else are refused.
- A bad log's or policy file's message gives the line on which its first faulty row begins. Of two
  rows that disagree, that's the later.
- A log that isn't UTF-8 is refused for that first, with the line where it stops being so.
- A log that may be cut short is warned of as soon as it's accepted, so also if the dates are then
  refused. A log that's refused gets no such warning, and nor does a policy file.
- A log's run includes its earliest and latest minutes, and has at most 3,650 days of minutes,
  whatever dates are asked for. Every user counts for all of the dates in the share of time.
- A recorded user's demand is 0 before their first reading, and stays at their last. Between two
  it's the exact straight line, rounded down to a byte, also when it falls.
- `--usage` is refused with `--users`, `--days`, `--seed` or `--scale`, even at their defaults.
- A band's times are the start of its first minute and the end of its last. So a band or an axis
  that lasts to the end of the dates ends a minute after the time in the heading.
- A log's timeline has a whole date and time in each label, and its labels never overlap. Its
  curves go on to the end of the last minute, so that a run of one minute can be seen.
- What happened before `--from` carries into the dates, including grace and refused writes.
- A block counts only if it has a refused write in the dates, and then once, wherever it began.
  "First blocked" is the first refused minute in them, and a stay above the soft limit counts only
  its minutes in them.
- A reset counts, and has its marker, if the last minute of its recovery window is in the dates.
- A band that reaches past the dates is cut there, and so are the times that it gives. So a recovery
  that's completed after the dates is shaded up to their end, and has no marker.
- Spaces around the time of `--from` or `--to` are ignored, as in a log. A bad time is reported
  before the log is read, and a bad log before dates that leave none of its minutes.
