# Reviews

## 2027-01-07, at b854236
One small bug, in reading a log. No well-formed log gave a wrong report or history. The examples use the demo's policy, on 2027-01-05 in UTC, with the report at 11:30:00 unless another time is given.

### Bug: ditto marks hide a row whose time is mistyped
Use the demo's temperatures with this handling log. Its last row's time has no seconds.

```text
time,action,lot,room,all_of,part_of,found_grade,note
2027-01-05T10:50:00Z,haul,H1,deck,,,,cod
2027-01-05T11:00:00Z,haul,H2,deck,,,,"
2027-01-05T11:02Z,inspect,H2,,,,Production,"
```

**Right answer:** exit code 1, with a line number. NOTES.md's rule 7 says that no row is left out without a word, and README.md says that a mistake in a file stops the report. Each of the two slips is refused when it's the only one. With neither, H2 is Production, with 564.0001 points.

**What it did:** it exited with 0, printed nothing on standard error, and called H2 Superior, with 90 points. A time with no offset does the same. So does the temperature log, where a reading of 15 °C was lost this way.

### For the owner to decide
These follow the rules as they're written, but could hurt a user.
- **Should an inspection give back a grade?** The ticket says that the lot takes the grade that was found, and SPEC.md says that exposure never decreases. The demo's H2, found to be Superior at 11:25, stays Production. Only standard error says so, and a saved report or history shows nothing of it. This is NOTES.md's open question.
- **Should blocks from a bruised haul be flagged?** If the demo's H1 is found to be Production at 07:10, K1, taken from it at 07:00, is still Superior at 07:30, with no note. The ticket asks for that, so the foreman has to find such lots with `--history` and inspect each.
- **Should a last row with no line ending get a warning?** A log that's cut short, or read while it's being written, can pass for a whole one. A 09:30 reading `deck,15` cut to `deck,1` made that minute's haul Superior (120 points) in place of Standard (360). A `part_of` cut from `H1 H2` to `H1` made a batch Superior in place of Production.
- **Should *Drops in* allow for a reading that runs out?** A haul and one reading of 1 °C, both on deck at 09:00, give "2h02m" at 10:59. If no reading follows, the grade is gone 42 minutes later.
- **Should unlikely readings be believed?** Some sensors give -127 when they fail. On deck, that charged 0.12 points for two hours, where a missing temperature costs 360. A warm reading whose year is mistyped as 2026 has no effect and gets no note, though a date in the future does get one.
- **Is the cautious rate enough for heat above every band?** A minute at 40 °C costs 3 points, just as one at 15 °C does.

### What was tried
- 2,500 generated trips against a new minute-by-minute model: 13,438 reports and histories, with 1,635 inspections that cost a grade. They had many ties, zero rates, limits 0.0001 apart, failed sensors, times around 1970, and every separator, encoding and minus. All agreed.
- Odd numbers, names, times and headers, byte-order marks, line endings and stray quotes. Files that were empty, swapped, doubled, cut short, linked or piped. The highest rate and limit, over the years 0 to 9999.
- 800,000 readings with 200,000 lots that were all tied, in one mix, in one chain or added to one lot, and with 600,000 inspections. No run took over 1.5 s.
- A live feed from another project, with 300,000 hauls and accepted, overruled and refused inspections. It took 3 s.

### What README.md calls proved
It matches the claims, but for one gap, which it now names. A replay isn't claimed to record every mix or to keep the order of its ingredients, so traces and ties are proved from a `Factory`'s calls, and not from a log's rows. In a scratch copy, `journal.apply` skipped an `add` of part of a lot that was no worse, which leaves that lot out of a trace, and all four of its claims were still proved. The committed code doesn't do that.
