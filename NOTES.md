# Notes

## Open questions for the owner
- **May a late temperature record lower a charge?** A running `Factory` never revisits a minute. But the command keeps nothing between runs, so if the foreman fills a gap in the temperature file, the next report charges those minutes at the measured rate, and may show a better grade than the last report did.
- **May the cautious rate be below a band's rate?** We refuse such a policy, since a dead sensor would then flatter the fish.
- **When is a temperature missing?** The spec doesn't say how long a reading holds, so the policy has to.
- **Do blocks keep their own exposure on a pallet?** We treat a pallet as a mix. It takes its worst block's exposure, and so does whatever is later taken off it.
- **Which fish are waiting?** We take it to be every lot outside the freezers and the hold, including frozen fish that was brought out again.

## Rules that must always hold
1. A lot's exposure never goes down.
2. A lost grade never comes back, however cold the fish gets.
3. A mix takes the worst exposure among its ingredients, so repacking never hides bad fish.
4. Every minute since hauling is counted exactly once.
5. A minute with no temperature is charged at the cautious rate, and never costs less than a measured one.
6. The waiting fish that will drop a grade first is listed first, and no waiting fish is left off the list.
