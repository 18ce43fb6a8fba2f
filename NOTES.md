# Notes

## Rules that always hold
1. Nobody holds more than the hard limit or their demand, or less than the lesser of their demand
   and the soft limit.
2. Grace starts in the first minute that usage is above the soft limit.
3. Grace resets when usage has stayed at or below the soft limit for a full recovery window, and
   never after a shorter dip.
4. Once grace has run out, writes are refused until usage is back at the soft limit.
5. Nobody is refused except for that or at the hard limit, and deleting always works.
6. Every policy is tried on the same users, and the same command always gives the same summary and
   timelines, even if a log's rows are reordered or repeated.
7. The table and the timelines show what happened in the replay, down to one refused minute. For
   each policy, the list of blocked users adds up to the table's users blocked, blocks and refused
   times.
8. Between any two blocks of one user, a write of theirs was accepted in full. Every refused write
   is in exactly one block.
9. No file is removed, and the only files written are the timelines that the run draws. Failing to
   write the summary never costs one of them.
10. Every timeline is well-formed SVG, though a very large one may be too much for a browser.
11. Under a policy that refuses nothing, a recorded user holds exactly each reading in its minute,
    and between two readings holds neither more than both nor less than both.
12. No minute outside the period is counted or drawn, and choosing one with `--from` and `--to`
    never changes what happens in a minute or how it's shaded. Dates that cover the whole log give
    the same summary and timelines as giving none.

## Other rules
These are the ones that neither SPEC.md nor README.md gives.

### Grace and refusals
- Grace of N minutes includes the minute in which it starts, and keeps running during a dip. With
  grace of 0, only the write that crosses the soft limit is accepted.
- Grace resets in the last minute of the recovery window, even if it hadn't run out. A window of 0
  acts as one of 1 minute.
- A minute's growth stands for many small writes. If grace has run out and usage is already above
  the soft limit, all of it is refused, and that counts under grace. Otherwise usage fills up to the
  hard limit, and a refusal of the rest counts under that limit. So the write that crosses the soft
  limit again after a brief dip is accepted that far, though it earns no new grace.
- A write that's refused only in part starts a block too. A block goes on through minutes without a
  write, deletions, resets and changes in the reason for refusal.

### Users
- Accounts are empty before the first minute, in which each user writes their starting data.
- A user doesn't try a refused write again, or tidy up because of it.
- The share that a user keeps when their demand falls is measured from their last write, accepted or
  not, and rounded to the nearest byte.
- Made-up users gain up to 0.5% of the scale a day.
- With an even number of policies, the median soft limit is the lower of the middle two.

### Input
- A policy file has exactly its five columns and a log its three, in any order, and each needs at
  least one row under them.
- A name can't be empty or have control characters. Extra spaces, invisible characters and the way
  that an accent was typed don't count towards it, but its case does. Policies need different names.
  A log repeats its names, but is refused if it spells one in two ways, apart from the plain spaces
  around a cell.
- A soft limit may equal its hard limit but not exceed it. A limit of 0 allows nothing, and doesn't
  mean "no limit".
- A time in a log, `--from` or `--to` is a real one from 1970 to 9999, with no fraction of a second.
  Spaces around it are ignored.
- A user's readings in one minute count once if they're the same size, or else are refused.
- A log's limit of 3,650 days counts both its first and its last minute, whatever the period.
- `--usage` is refused with an option for made-up users even if that's given its default.
- A bad log's or policy file's message gives the line on which its first faulty row begins. Of two
  rows that disagree, that's the later. But a log that isn't UTF-8 is refused for that first, and
  its message gives the line with the bad byte, even inside a row of several lines.
- A bad `--from` or `--to` is reported before the log is read, and a bad log before dates that leave
  none of its minutes. The warning that a log may be cut short comes as soon as the log is accepted,
  so also if the dates are then refused. A log that's refused gets no such warning, and nor does a
  policy file.

### The summary
- For made-up users, it names up to five who were blocked. For a log, it lists them all, with each
  user's policies in the order given. In a tie, the lower number comes first.
- Every user counts for all of the period in the share of time.
- A reset counts, and has its marker, if the last minute of its recovery window is in the period.
- The limits in the table, and in a timeline's headings, are printed to one decimal but replayed
  exactly, so 10G and 10.04G both read "10.0 GiB".

### Timelines
- A user's panels share one scale. A limit over about twice the user's peak demand in the period may
  be off it.
- Every band is at least a pixel wide, and bands are never merged. Refusals are painted over
  recovery, and recovery over grace. A block's minutes without a refused write aren't shaded as
  refused.
- A band's times are the start of its first minute in the period and the end of its last. So a band
  or an axis that lasts to the end of the period ends a minute after the time in the heading. A
  recovery that's completed after the period is shaded up to its end.
- An axis's labels are exact. A log's timeline has a whole date and time in each, and they never
  overlap. Its curves go on to the end of the last minute, so that a run of one minute can be seen.
- Once a run has saved them all, it counts as left from earlier runs the other entries directly in
  the folder that are named `user-`, four or more digits and `.svg`, even folders and links. The
  count has no commas. It says nothing if there are none or the folder can't be listed.
- If the summary is lost and a timeline can't be saved either, one message gives both reasons.
