# Notes

## Open questions
- **What is a "workable" height?** The spec doesn't say. Here it's one at which every pad and side slope stays on the survey, since otherwise the totals are incomplete and a balance would be a guess. A height that needs a retaining wall between two pads counts as workable, and the wall is flagged.
- **How close is "really balanced"?** Heights go in thousandths of a foot or meter, so an exact zero is rare. Here the site balances if what's left over, spread across the graded ground, would be at most one thousandth deep. What's left over is always shown.

## Rules that must always hold
1. A suggested height really balances the earth, shrinkage included, by the same totals that I see on the screen.
2. If no workable height balances the site, I'm told so and my pad stays where it was. If one does, it's found.
3. Ground where pads or slopes overlap is counted only once, whatever order I added them in.
4. A side slope runs at its steepness until it meets the ground, and stops there.
5. If a pad or a slope runs off the survey, I'm told that the totals are incomplete.
6. A saved plan comes back as I left it, and a failed save never damages the one I had.
