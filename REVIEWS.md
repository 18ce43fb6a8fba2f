# Reviews

## 2027-01-07, at cb91b8a
**No bug found.**

Tried, with the built tool:
- 3,000 random logs, with random policies, `--from`, `--to` and `--draw`, against a separate model.
  They had sizes and times from 0 to the largest allowed. The table, the list, the files drawn, every
  band's times and the number of reset markers agreed. (A share of exactly 31.25% rounds up.)
- Odd times, sizes, lengths and names, with each timeline read by an XML parser. A BOM, CRLF, UTF-16,
  blank lines, a log given twice over, and both sides of the 3,650-day limit.
- Input from pipes and links. A link or a folder in a timeline's place, a full standard output, and
  two runs into one folder at once. Nothing else was overwritten, and a failed write exited with 3.
- Logs of 2,000 users for two years and of 200,000 for a day, a million made-up users, and 128P for
  3,650 days. I looked at two timelines in Chromium, one with dates.

### For the owner to decide
These follow from README.md or NOTES.md, or they leave it open, but each could hurt a user. The
policies are examples/policies.csv.

1. **A locked-out user who doesn't grow in the dates isn't listed.** This is the second open question
   in NOTES.md. Give ann 11G on 2027-01-04, and 12G on 01-14 and 02-28. With `--from 2027-02-01`,
   the summary says "Nobody was blocked.", though three policies would refuse any write of hers all
   month. A log looks like this when today's quota is already holding someone back.
2. **Data that was refused is forgotten.** Give ann 20G on 2027-01-04 and 02-04, which is far over
   three hard limits. Each lists her as refused for "1m", so she'd rank below anyone who's refused
   for two minutes, and with `--from 2027-01-20` "Nobody was blocked."
3. **A log that's cut short inside its last size is believed.** Give ann 9G on 2027-01-04, 12G on
   01-05 and 13G on 01-20, and all four policies block her. Drop the last two bytes, as when the log
   is still being written, and `13` is 13 bytes: "Nobody was blocked.", with no warning.
4. **An early month of a long log takes minutes.** With 2,000 users, daily for 2025 and 2026,
   `--to "2025-01-31 00:00"` took 129 s, or about 35 s with `--draw 0`. The same log without its later
   rows took 4.5 s. It gave the same summary, and the same timelines apart from the green of
   recoveries that end after `--to`.
5. **A slow grower's timeline may not open.** Give ann 11G on 2025-01-01 and 11811660064 on
   2027-01-01. Her timeline is 214 MB, and headless Chromium hadn't shown it after two minutes. The
   size is as you chose, but rule 10 in NOTES.md says that every timeline opens in a browser.
6. **`--from` a date can list someone for the day before's growth.** With examples/usage.csv and
   `--from 2027-01-06 --to 2027-01-06`, ann is blocked under `strict` for the one minute 00:00, which
   ends January 5's rise. Her usage only falls on the 6th.
7. **A second `--usage` replaces the first, with no warning.** `--usage jan.csv --usage feb.csv`
   replays just feb.csv. Only the summary's first line shows it.
