# Reviews

## 2027-01-07, at cb91b8a
**No bug found.**

Tried, with the built tool:
- 3,000 random logs, with random policies, `--from`, `--to` and `--draw`, against a separate model.
  They had sizes and times from 0 to the largest allowed. The table, the list, the files drawn, every
  band's times and the number of reset markers agreed. (A share of exactly 31.25% rounds up.)
- Odd times, sizes, lengths and names, with each timeline read by an XML parser. A BOM, CRLF, UTF-16,
  blank lines, a log given twice over, and both sides of the 3,650-day limit.
- Input from pipes and links. A link or a folder in a timeline's place, a full standard output, and
  two runs into one folder at once. Nothing else was overwritten, and a failed write exited with 3.
- Logs of 2,000 users for two years and of 200,000 for a day, a million made-up users, and 128P for
  3,650 days. I looked at two timelines in Chromium, one with dates.

### For the owner to decide
These follow from README.md or NOTES.md, or they leave it open, but each could hurt a user. The
policies are examples/policies.csv.

1. **A locked-out user who doesn't grow in the dates isn't listed.** This is the second open question
   in NOTES.md. Give ann 11G on 2027-01-04, and 12G on 01-14 and 02-28. With `--from 2027-02-01`,
   the summary says "Nobody was blocked.", though three policies would refuse any write of hers all
   month. A log looks like this when today's quota is already holding someone back.
2. **Data that was refused is forgotten.** Give ann 20G on 2027-01-04 and 02-04, which is far over
   three hard limits. Each lists her as refused for "1m", so she'd rank below anyone who's refused
   for two minutes, and with `--from 2027-01-20` "Nobody was blocked."
3. **A log that's cut short inside its last size is believed.** Give ann 9G on 2027-01-04, 12G on
   01-05 and 13G on 01-20, and all four policies block her. Drop the last two bytes, as when the log
   is still being written, and `13` is 13 bytes: "Nobody was blocked.", with no warning.
4. **An early month of a long log takes minutes.** With 2,000 users, daily for 2025 and 2026,
   `--to "2025-01-31 00:00"` took 129 s, or about 35 s with `--draw 0`. The same log without its later
   rows took 4.5 s. It gave the same summary, and the same timelines apart from the green of
   recoveries that end after `--to`.
5. **A slow grower's timeline may not open.** Give ann 11G on 2025-01-01 and 11811660064 on
   2027-01-01. Her timeline is 214 MB, and headless Chromium hadn't shown it after two minutes. The
   size is as you chose, but rule 10 in NOTES.md says that every timeline opens in a browser.
6. **`--from` a date can list someone for the day before's growth.** With examples/usage.csv and
   `--from 2027-01-06 --to 2027-01-06`, ann is blocked under `strict` for the one minute 00:00, which
   ends January 5's rise. Her usage only falls on the 6th.
7. **A second `--usage` replaces the first, with no warning.** `--usage jan.csv --usage feb.csv`
   replays just feb.csv. Only the summary's first line shows it.

## 2027-01-07, at 1b9c937
**One small bug, in an error message.** I found no wrong number in a table or a list.

Tried, where the last review didn't look:
- 300 random runs of made-up users, at scales from 1 byte to 128P. The table's users blocked, refused
  times and resets agreed with the timelines, and so did the five names. Five seeds gave like totals.
- README.md's release build, which gave the same output as `stet build`, also on one core.
- A log of 1,000 users, hourly for two years (685 MB). Its last month took 32 s and 1.7 GB. Also
  1,000 policies, and a log that was being appended to.
- The line that a bad log's message gives, with blank lines, quotes and cells of several lines.
  Options in other spellings and orders, and odd paths for `--out`.
- Runs that were killed while saving. No timeline was cut short. Some left a hidden `.saving~` file,
  which was gone after the next run.
- In Chromium, Hebrew, Arabic and very long names, ten years of a made-up user, and which bands the
  pointer can reach.

### Bugs
1. **A missing closing quote is blamed on a later row that has nothing wrong with it.** Run
   `graceplot examples/policies.csv --usage usage.csv` on this log:

       user,time,used
       "ann,2027-01-04,1G
       bob,2027-01-04,1G
       "Doe, J",2027-01-04,1G

   The message should give line 2, since NOTES.md says that it "gives the line of its first faulty
   row". It does so if the last row is left out. But the program exits with 2 and says:

       graceplot: usage.csv: there's text after a cell's closing quote, on line 4 (a quote inside a quoted cell has to be doubled)

   In a month's log, a stray quote on line 3 was reported on line 700001, which had the next quoted
   name. A policy file does the same.

### For the owner to decide
The policies are examples/policies.csv.

1. **One old spike can keep a user off the list for years.** Give ann 9G on 2025-01-01, 90G on 01-02
   and 9G on 01-03, and then 9G on 2026-12-01 and 16G on 12-31. With `--from 2026-12-01`, "Nobody
   was blocked." Without the 90G row, all four policies block her for 14 to 24 days. When the spike
   ends she deletes nine tenths of what she holds, including most of the 9G that the log says she
   kept. This follows from the rule for deleting, and bears on the first open question in NOTES.md.
2. **In a long timeline, some bands can't be pointed at.** Give ann 11G on 2025-01-01 and at 09:00 on
   2025-06-01, 12G at 09:10 and 09:20, and 13G at 09:30 and on 2026-12-31. Her two refusals get the
   same place and width, so the first one's times can't be shown at any zoom. For one user logged
   hourly for two years, the pointer missed 277 of 1,654 bands, but none of 221 in one month.
   README.md says "Point at a band for its exact times", and they're why you keep bands apart.
3. **A user who has left the log stays above the soft limit for good.** Give ann only 11G on
   2025-01-01, and bob 1G then and on 2026-12-31. With `--from 2026-12-01`, three policies show 50.0%
   of the time above the soft limit, all of it hers. A deleted or renamed account looks like this.
4. **Two lines of NOTES.md disagree about one refusal.** Give ann 11G on 2027-01-04 and 01-10, 9G at
   01:00 that day, and 13G at 01:01. Under `strict` her grace has run out, and the write after the dip
   counts as refused at the hard limit. That fits the rule for dips, but not "If grace has run out as
   well, the refusal counts under grace."
5. **A very long name pushes a timeline's heading off the page.** With an LDAP name of 78 characters,
   it's cut inside "as recorded". A longer one would cut the dates.
