# Notes

## Open questions for the owner
None.

## Rules that must always hold
1. On the same records, a lot's exposure never goes down and a lost grade never comes back, however cold the fish gets and whatever an inspection finds.
2. A mix takes the worst exposure among its ingredients, so repacking never hides bad fish.
3. Every minute since hauling is counted exactly once.
4. A minute with no temperature, or in which the sensor failed, is charged at the cautious rate, and no measured minute costs more. An accepted reading below -100 °C is the same failure as an empty one. A cold reading never hides a costlier one from the same minute.
5. The waiting fish that will drop a grade first is listed first, and no waiting fish is left off the list or listed twice.
6. No row of a log, and no text under an empty heading, is left out without a word.
7. A log gives the same report in either encoding, and with either minus. The exception is a Windows-1252 log that's also valid UTF-8, which is read as UTF-8.
8. A history agrees exactly with the report. Its stays follow each other without a gap or an overlap, their points, minutes and missing minutes add up to the lot's, and it lists just the grades that the lot has lost.
9. A trace leaves out no lot that the fish reached, and names none that it didn't. Another lot is made from a haul exactly when that haul went into it, with `--all`.
10. An inspection changes only the lot that it names, and not those already made from it.

## Other rules
- Heat above every band isn't counted as missing, though it costs the cautious rate.
- A minute's last reading goes by time, and then by the order given. In a live feed, that's the order of the calls.
- In a tie between a row's ingredients, those in `all_of` come before those in `part_of`.
- Lots that won't drop, or have no grade left, come last in their table. Every table breaks ties as the waiting list does.
- The five bytes that Windows-1252 leaves undefined are read as Windows reads them, as the control characters with the same numbers.
- A log with no last line ending gets its warning even if it's then refused. So does an empty file, for line 1.
- Rows dated after the report's time must be well formed, but aren't applied, so their lots, rooms and grades aren't looked up. The command says how many there were.
- The report's heading gives its time in UTC, and so does every time in a history.
- A history's path follows the ingredient that the exposure came from. So adding worse fish to a lot replaces its earlier path.
- A visit that was charged no minute has no row in a path, and doesn't split a stay. Nor does a move to the same room, or an add after which the lot keeps its own exposure.
- An inspection is compared with the lot's exposure at the start of its minute, after any earlier rows of that minute.
- An inspection keeps its stay even during a visit that was charged no minute, and two in one minute are two stays. One that changed nothing isn't in a history.
- What's added to a bin after a block was taken from it isn't in that block, even if both rows have the same time.
- Fish may come back to a lot that it once left, but no lot is listed as having gone into itself.
