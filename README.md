# graceplot

graceplot shows a storage administrator how quota grace policies would treat their users, before
they choose one. It makes up users whose storage wanders, bursts and slowly grows, or reads a log of
your real ones, and replays every policy over each of them a minute at a time. It prints a table
that compares the policies, and draws an SVG timeline for each user.

## What a policy is
A policy has two limits and two lengths of time.
- The **hard limit** is the most that a user can ever hold.
- The **soft limit** is what they can hold for as long as they like.
- **Grace** is how long they can go on writing after they pass the soft limit. Once it has run out,
  their writes are refused until they're back at that limit.
- The **recovery** window is how long they have to stay at or below the soft limit for grace to
  reset. A shorter dip earns them no new grace.

A user's *demand* is what they would hold with no quota, and their *usage* is what a policy lets
them hold. A *block* lasts from a refused write until a write of theirs is accepted in full.

## Comparing policies
Build the program, and try the example's policies on 100 made-up users:

    stet release -o out/graceplot
    out/graceplot examples/policies.csv --users 100

The policies are a CSV file:

    name,soft,hard,grace,recovery
    classic,10G,15G,7d,0
    steady,10G,15G,7d,2d
    strict,10G,12G,1d,2d
    roomy,12G,20G,3d,12h

Sizes are bytes, or have a unit from K to P, which counts in 1,024s even if it's written as `GB`.
Lengths of time are minutes, or are written as `90m`, `12h` or `1d12h`. The command prints a
summary, which has this table:

               Users             Refused as   Refused at    Time above    Share      Longest   Grace
    Policy   blocked  Blocks  grace ran out   hard limit    soft limit  of time   stay above  resets
    classic       23      48      8d 20h 7m   9d 12h 45m  606d 20h 10m    10.1%  10d 10h 33m     352
    steady        29     144     40d 8h 30m    9d 9h 30m   582d 14h 5m     9.7%      10d 10h     221
    strict        65     544    205d 7h 12m  20d 16h 14m   482d 8h 11m     8.0%   8d 23h 44m     227
    roomy          7       8    10d 19h 15m           0m  130d 13h 59m     2.2%   8d 23h 11m     109

Times are totals over all users, apart from the longest stay, and a minute counts as refused only if
a write was refused in it. The summary ends by naming the users who were refused for the most
minutes, such as user 14.

Open timelines/user-0014.svg in a browser to see a panel for each policy. Grace is yellow, grace
that has run out is orange, refused writes are red or purple, and resets are green. Where these
bands overlap, each shows at the foot of the plot. Point at a band for its exact times. In a long
timeline, bands of one shade can hide each other, and showing fewer days uncovers them.

Made-up users' growth doesn't level off, so long runs outgrow the limits. Over a year, each of the
example's policies blocks over 90 users in 100.

**What users delete is a guess,** since a log can't show what they'd really delete after a refusal.
A refused write is lost. When demand falls by a tenth, a user deletes a tenth of what they hold, but
keeps at least the lesser of their demand and the soft limit. With a soft limit of 100, someone who
holds 120 at a demand of 240 holds 110 at 220, 100 at 180, still 100 at 100, and 80 at 80. So
someone whose demand stays above the soft limit can be blocked again each time that it rises. That
goes for made-up and recorded users alike.

## Replaying your own users
This command replays a log, and draws just the user who was blocked longest:

    out/graceplot examples/policies.csv --usage examples/usage.csv --draw 1 --out timelines/worst

The log is a CSV file, with its columns and rows in any order:

    user,time,used
    ann,2027-01-04,8G
    ann,2027-01-06,14G
    cy,2027-01-04 09:30,4G

A time can have `T` for the space, and seconds, which are dropped. A date alone means 00:00. There
are no zones or clock changes, so log in UTC if you can. The run lasts from the log's first minute
to its last, for up to 3,650 days. A user's demand is 0 before their first reading, follows a
straight line from each reading to the next, and stays at their last. So a user who has left needs a
last reading of 0.

The summary has the same table as before. It ends with a list of whom to warn, with the worst cases
first:

    User  Policy     First blocked  Blocks  Time refused       Timeline
    bob   steady  2027-01-12 00:01       1            6d  user-0002.svg
    bob   strict  2027-01-06 00:01       2   10d 15h 59m  user-0002.svg
    ann   strict  2027-01-05 08:01       1           16h              -

"First blocked" is the first refused minute, and "Time refused" counts refusals both for lack of
grace and at the hard limit. A `-` means that this run didn't draw the user. Users are numbered in
the byte order of their names, so a log with other users can give someone another number. A timeline
has the user's name, and dates and times.

**A log shows neither what happened between readings nor what today's quota refused.** A burst or a
dip between two readings is missed, and a user whom your quota already holds back looks as if they
wanted no more. So a policy may treat people differently from how it does here.

A log that's cut short can still be valid, as when `13G` becomes `13`. So if it doesn't end with a
line break, it's replayed as usual, with a warning on standard error. A log that's cut just after a
line break can't be noticed.

    graceplot: usage.csv: the last line has no line break, so the log may be cut short

A log of 1,000 users, hourly for 90 days, takes about 9 seconds on four cores and 270 MB.

## Showing a period of a log
The *period* is the minutes that are counted and drawn. It's the whole run, unless you narrow it
with `--from` or `--to`:

    out/graceplot examples/policies.csv --usage examples/usage.csv \
      --from 2027-01-10 --to 2027-01-12 --out timelines/period

Times are written as in the log, except that a date alone means 23:59 for `--to`. Both minutes are
included. If either is left out, or reaches past the log, that end of the log is used. Dates that
leave none of its minutes are bad input. The summary starts and ends like this:

    3 users from 2027-01-10 00:00 to 2027-01-12 23:59, as recorded

    User  Policy     First blocked  Blocks  Time refused       Timeline
    bob   steady  2027-01-12 00:01       1       23h 59m  user-0002.svg
    bob   strict  2027-01-10 00:00       2    1d 15h 59m  user-0002.svg

The table, the list, the ranking for `--draw` and the timelines are for the period only. Every user
in the log still counts, and keeps their number.

The whole log is still replayed, so a month takes most of the time that all of it does, and people
enter the period with the grace that they had left. Above, bob's week of grace under `steady` began
on January 5, and `strict` had already locked him out. A block counts if it has a refused write in
the period, and "First blocked" is the first refused minute in it. Bands are cut to the period.

**A blocked user who grows by less than a byte a minute can get a very large timeline.** They're
refused in scattered minutes, and each refusal keeps its own band and exact times. Fewer days make
it smaller: one such timeline was 940 MB for ten years, 8 MB for a month and 310 KB for a day. A
very large timeline may be too much for a browser.

## Options and exit codes
| Option | Default | What it sets |
|-|-|-|
| `--users N` | 100 | How many users there are, up to 100 million |
| `--days N` | 60 | How long they're followed, up to 3,650 days |
| `--seed N` | 1 | Which users are made up |
| `--scale SIZE` | the median soft limit | About what the busier users hold, up to 128P. Give it to keep the same users while you change the soft limits |
| `--usage FILE` | none | A log to replay in place of made-up users. It can't be given with the four options above |
| `--from TIME` | the log's start | The first minute of the log to count and draw. It needs `--usage` |
| `--to TIME` | the log's end | The last minute to count and draw. It needs `--usage` |
| `--out FOLDER` | timelines | Where the timelines go |
| `--draw N` | everyone | Draws only the N users who were blocked longest. With 0, it just prints the table |

An option that's given twice is bad input, in any spelling and even with the same value.

A run removes nothing, though a timeline replaces a file of the same name. So the folder can still
hold timelines that this run didn't draw, which is why each example above has a folder of its own.
If it does, the run says how many on standard error, and still exits with 0:

    graceplot: timelines left from earlier runs: 98

The program exits with 2 for bad input, and with 3 if it can't write its output. If the summary
can't be written in full, as when it's piped into `head`, the timelines are still saved. Then the
run says on standard error that the output is incomplete, and exits with 3.

## What's proved
`stet prove` checks what follows for every input. The proofs cover the calls that return, and
overflow and indexes are checked at run time.

These hold in the replay (src/engine), for every policy and every history of demand:
- Usage is never above the hard limit.
- Nobody ever holds less than the lesser of their demand and the soft limit, or more than their
  demand.
- Grace starts in the first minute above the soft limit. It resets exactly when usage has been at or
  below that limit for a full recovery window, and until then it keeps its start.
- Once grace has run out, writes are refused while usage is above the soft limit. Any other write is
  accepted as far as the hard limit.
- Deleting always works, and so does a write that stays within the soft limit. Nobody is refused for
  lack of grace until a whole grace length has passed since they went above the soft limit.
- When demand falls by some share, the user deletes that share of what they hold, to within a byte,
  however long the fall takes. But they keep the lesser of their demand and the soft limit, if
  that's more.

These hold for a log (src/recording.stet), once each row has been read and filed under its user:
- Each user keeps just their own readings, and the run lasts from the log's earliest to its latest.
  The order of filing makes no difference to the users, their numbers or their readings.
- Demand is 0 before a user's first reading, stays at their last, and between two is the exact
  straight line, rounded down.
- Under a policy that refuses nothing, a user holds exactly each reading in its minute, and between
  two readings holds neither more than both nor less than both.
- The period is exactly the log's minutes from the time of `--from` to that of `--to`, including
  both. So times that cover the whole log choose the same minutes as giving none.

Given a user's demand and the period, these hold for the numbers behind the table and the list, and
for the stretches that the timelines shade:
- The stretches of grace, of grace that has run out and of refusals have exactly the minutes that
  they should. A minute is refused just when a write was cut short, and for only one reason.
- A block starts with a refused write, and lasts just until that user's next write that's accepted
  in full, or the end of the run. So there's such a write between any two blocks, and every refused
  write is in exactly one block.
- The resets are exactly the dips that lasted a full recovery window.
- Cutting stretches to the period keeps just the minutes that they have in it.
- A user is replayed from the start of the run, but only the minutes in the period count towards
  their blocks, first refused minute, time refused, time above the soft limit, longest stay and
  resets. They count as blocked just if a write of theirs was refused in the period.
- Every policy is replayed over the same demand, and its totals count each user once. That assumes
  that Stet's `cores.fold` gives a plain loop's result.
- Users are ranked by their refused minutes under all the policies, and by number in a tie.
- Each row of the list has that user's own numbers under that policy, and at least one block. For
  each policy, the rows add up to the table's users blocked, blocks and refused times.

These hold for the files:
- A policy file that's accepted has at least one policy, and no two with the same name.
- Only timelines are written, and no file is removed.
- The code that draws a user's timeline is given the same demand, policies and period as the code
  that counts them for the table.
- The folder is listed only after the timelines are saved, and never with `--draw 0`.
- Whether or not the summary could be written, the code that writes it goes on to save any
  timelines, and if that works, to look for old ones. It succeeds just if the whole summary was
  written and the saving didn't fail.

## What's only tested
Everything else is only tested, by `stet test --scripts`.

- **Reading the input.** Tests cover reading the options and the policies' values, refusing an
  option that's given twice, and which spellings count as the same name. They cover reading a log's
  rows, names and times, refusing a bad row and giving its line, and the warning that a log may be
  cut short. So it's only tested that a repeated row counts once, and that reordering the file's
  rows changes no summary or timeline.
- **Setting up the replay.** Tests cover the choice of scale and the shape of made-up users' demand.
  They check that the replay is handed the right user's demand and the period that you asked for,
  and that dates which cover the whole log give the same summary and timelines as none. They also
  check that the same command always gives the same table and timelines.
- **The summary.** Tests check that the numbers are printed correctly and beside the right names.
  They cover the share of time, the list's order, and how many of the ranked users are named and
  drawn.
- **The timelines.** Tests read the SVG back, and check the shade that's seen in each minute, that
  no shade is hidden, the key, the headings and the layout. They check the bands, limits and curves
  against the axes' labels, and that a log's dates have room, at 8 pixels a character. They check
  that a timeline draws no minute outside the period, and has the whole log's bands within it. Each
  one that they read has to be well-formed XML with its root in the SVG namespace, by their own
  strict reader. They don't run a browser.
- **That the outputs agree.** Tests check that each user adds to the table just the refusals and
  resets that their timeline shows, and that the list has just the refusals that the timelines show.
- **Saving.** Tests cover the timelines' names, that each chosen user gets a file, and the count of
  those left from earlier runs. They also cover the messages and exit codes.

The tests also compare the replay with a separate, slow model.
