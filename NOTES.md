# Notes

## Open questions for the owner
- **May a late temperature record lower a charge?** A running `Factory` never revisits a minute. But the command keeps nothing between runs, so if the foreman fills a gap in the temperature file, the next report charges those minutes at the measured rate, and may show a better grade than the last report did. Under the demo's policy, a lot with 90 unrecorded minutes in the hold goes from Standard back to Superior once a reading of -30 turns up. If "never decreases" is meant to forbid that, the command has to save what it has charged.
- **Does a room ever have two sensors?** Of two readings in one minute, the costlier stands until the room's next reading, so a cold probe can't hide a warm one. But if a lone sensor fails at 10:00:05 and gives -30 at 10:00:50, the demo's policy charges up to two hours as missing, which costs a grade. If there's always one sensor, the later reading should take over from the next minute. If there are several, the log should name them, since in different minutes the later one simply wins.
- **Should a forecast allow for a reading that's about to run out?** We assume that readings keep coming. So a lot can be listed last, with 8 hours left, and yet drop first, in 81 minutes, because its sensor has died. The alternative is to forecast at the cautious rate from when the reading runs out, which would make all frozen fish look urgent.
- **Is the cautious rate enough above the warmest band?** We charge it however hot the room is, and count those minutes as measured. The alternative is to refuse a reading that no band covers.
- **May the cautious rate be below a band's rate?** We refuse such a policy, since a dead sensor would then flatter the fish.
- **When is a temperature missing?** The spec doesn't say how long a reading holds, so the policy has to.
- **Do blocks keep their own exposure on a pallet?** We treat a pallet as a mix. It takes its worst block's exposure, and so does whatever is later taken off it. The alternative is to keep each block's own figure, and show the worst for the pallet.
- **Which fish are waiting?** We take it to be every lot outside the freezers and the hold, including frozen fish that was brought out again. Fresh fish in a freezer that has broken down isn't on that list, though it's charged and forecast in the freezers' own. The alternative is to go by temperature.

## Rules that must always hold
1. A lot's exposure never goes down.
2. A lost grade never comes back, however cold the fish gets. On the same files, a later report never shows less exposure or a better grade.
3. A mix takes the worst exposure among its ingredients, so repacking never hides bad fish.
4. Every minute since hauling is counted exactly once.
5. A minute with no temperature is charged at the cautious rate, and never costs less than a measured one.
6. The waiting fish that will drop a grade first is listed first, and no waiting fish is left off the list or listed twice.
7. No row of a log is left out without a word.

## Other rules
- A policy's bands and grade limits must rise strictly, and its grades and rooms need distinct names. Rates needn't rise with temperature.
- Numbers have at most four decimal places. A rate is at most 100,000 and a limit at most 10^14, which keeps every sum exact. A temperature below absolute zero is refused.
- Seconds put rows in order, but time is charged in whole minutes. A minute is charged to the room that the lot ends it in, so a visit that starts and ends within one minute costs nothing.
- Of two readings for a room in one minute, the costlier stands for as long as any reading does, and a missing one wins a tie. Of two measured ones that cost the same, the later is shown.
- If ingredients tie for the worst exposure, the mix takes its haul and minutes from the first, counting `all_of` before `part_of`. A lot that's added to keeps its own.
- Names are compared exactly. A lot's name can't be used again, or given twice in one mix.
- Lots that will drop in the same minute are listed in the order they were made. Lots that won't drop, or have no grade left, come last.
- A log needs all of its columns, even if it has no rows. Other columns are ignored, and a row with too many or too few cells is refused.
- A log's header decides its separator, which may also be a tab or a bar. Only semicolons go with decimal commas, and they need them.
- A quoted cell may have several lines. But if one of them has a time next to a separator, the log is refused, since two stray quotes have probably swallowed a row.
- Rows dated after the report's time must be well formed, but aren't applied. The command says how many there were.
- The report's heading gives its time in UTC.
