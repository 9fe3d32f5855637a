# Reviews

## 2027-01-07, at b854236
One small bug, in reading a log. No well-formed log gave a wrong report or history. The examples use the demo's policy, on 2027-01-05 in UTC, with the report at 11:30:00 unless another time is given.

### Bug: ditto marks hide a row whose time is mistyped
Use the demo's temperatures with this handling log. Its last row's time has no seconds.

```text
time,action,lot,room,all_of,part_of,found_grade,note
2027-01-05T10:50:00Z,haul,H1,deck,,,,cod
2027-01-05T11:00:00Z,haul,H2,deck,,,,"
2027-01-05T11:02Z,inspect,H2,,,,Production,"
```

**Right answer:** exit code 1, with a line number. NOTES.md's rule 7 says that no row is left out without a word, and README.md says that a mistake in a file stops the report. Each of the two slips is refused when it's the only one. With neither, H2 is Production, with 564.0001 points.

**What it did:** it exited with 0, printed nothing on standard error, and called H2 Superior, with 90 points. A time with no offset does the same. So does the temperature log, where a reading of 15 °C was lost this way.

### For the owner to decide
These follow the rules as they're written, but could hurt a user.
- **Should an inspection give back a grade?** The ticket says that the lot takes the grade that was found, and SPEC.md says that exposure never decreases. The demo's H2, found to be Superior at 11:25, stays Production. Only standard error says so, and a saved report or history shows nothing of it. This is NOTES.md's open question.
- **Should blocks from a bruised haul be flagged?** If the demo's H1 is found to be Production at 07:10, K1, taken from it at 07:00, is still Superior at 07:30, with no note. The ticket asks for that, so the foreman has to find such lots with `--history` and inspect each.
- **Should a last row with no line ending get a warning?** A log that's cut short, or read while it's being written, can pass for a whole one. A 09:30 reading `deck,15` cut to `deck,1` made that minute's haul Superior (120 points) in place of Standard (360). A `part_of` cut from `H1 H2` to `H1` made a batch Superior in place of Production.
- **Should *Drops in* allow for a reading that runs out?** A haul and one reading of 1 °C, both on deck at 09:00, give "2h02m" at 10:59. If no reading follows, the grade is gone 42 minutes later.
- **Should unlikely readings be believed?** Some sensors give -127 when they fail. On deck, that charged 0.12 points for two hours, where a missing temperature costs 360. A warm reading whose year is mistyped as 2026 has no effect and gets no note, though a date in the future does get one.
- **Is the cautious rate enough for heat above every band?** A minute at 40 °C costs 3 points, just as one at 15 °C does.

### What was tried
- 2,500 generated trips against a new minute-by-minute model: 13,438 reports and histories, with 1,635 inspections that cost a grade. They had many ties, zero rates, limits 0.0001 apart, failed sensors, times around 1970, and every separator, encoding and minus. All agreed.
- Odd numbers, names, times and headers, byte-order marks, line endings and stray quotes. Files that were empty, swapped, doubled, cut short, linked or piped. The highest rate and limit, over the years 0 to 9999.
- 800,000 readings with 200,000 lots that were all tied, in one mix, in one chain or added to one lot, and with 600,000 inspections. No run took over 1.5 s.
- A live feed from another project, with 300,000 hauls and accepted, overruled and refused inspections. It took 3 s.

### What README.md calls proved
It matches the claims, but for one gap, which it now names. A replay isn't claimed to record every mix or to keep the order of its ingredients, so traces and ties are proved from a `Factory`'s calls, and not from a log's rows. In a scratch copy, `journal.apply` skipped an `add` of part of a lot that was no worse, which leaves that lot out of a trace, and all four of its claims were still proved. The committed code doesn't do that.

## 2027-01-07, a second review, at de24354
No new bug. This review looked where the one above didn't. The code hasn't changed since, so the ditto bug is still open. The examples use the demo's policy and temperatures, with the same day and report time as above.

### For the owner to decide
Each follows a written rule, but could hurt a user. The first two can give too good a grade, with no warning.
- **Should text in a column with no heading be refused?** H2 is hauled on deck at 08:00 and H3 at 11:00, and a batch is made from part of both in the bin at 11:25. With `H3 H2` in `part_of`, it's Production, with 500 points. With H2 typed in the next cell, under an empty heading, it's Superior, with 80. Other columns are ignored, so a column called `part_of2` does the same.
- **Should a log that runs newest first get a warning?** Rows may be in any order, but those with the same time apply from the top. H1 is hauled on deck at 06:00, and at 07:00:00 it's found to be Production and then a block is taken from it. The block is Production. With those rows reversed, it's Superior.
- **How should the foreman record spoiled fish?** An inspection can't find `below grade`, since that isn't one of the policy's grades. The worst that it can record is Production, and that's what the lot's later blocks get.
- **Should a history show inspections that are off the worst fish's path?** H3 is hauled on deck at 10:00 and found to be Standard at 10:05. At 10:10 it's batched with H2, on deck since 08:00, which has spent more. The batch's history names H3, but doesn't show that it holds fish that was marked down.
- **Should rule 9 name its exception?** It says that a log gives the same report in either encoding, but a few Windows-1252 files are valid UTF-8 too, and README.md has those read as UTF-8. If the lot `BLÅ–1`, with an en dash, is a log's only text outside ASCII, the report calls it `BLŖ1`, and `--history BLÅ–1` is refused. Its grade is right. Also, one Windows-1252 å added to a UTF-8 log turns an earlier `Blå1` into `BlÃ¥1`.
- **Will anyone want every block's history at once?** Each call of `history.of` goes through the whole trip. On a six-week trip, one took 1.4 ms, all 1,008 pallets took 1.4 s, and all 40,320 blocks took 56 s.

### What was tried
- 60,000 logs with shuffled columns, every separator, mixed offsets and up to three damaged characters, against an independent reader. None caused a panic. Each of the 12,135 that were accepted gave the same report as a tidy copy of what that reader found.
- About 50 odd policies, with exponents, too many digits, huge numbers, nulls, repeated fields, control characters, and one policy inside another. Each was read exactly or refused.
- Columns repeated with spaces around their names, odd spaces between ingredients, leap seconds, both clock changes, odd options, other locales and time zones, closed outputs, and a log that kept being replaced during 200 runs.
- Six-week trips with 1,000 rooms, with 1,000 bands and grades, and with 2.9 million shuffled readings, which took about 3 s at most. A log of 240,000 readings with 300 spare columns took 5 s, or 11 s with a typographic minus.
- A lot that's moved every minute for six weeks. The report and two histories were byte for byte those of the program before inspections (89ad70f), and each took under half a second.
- From another project: README.md's example, changes to a copy of a factory, refused calls, odd names, and seconds passed as minutes.
