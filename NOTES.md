# Notes

## Open questions
- **What is a "workable" height?** The spec doesn't say. Here it's one at which every pad and side slope stays on the survey, since otherwise the totals are incomplete and a balance would be a guess. A height that needs a retaining wall between two pads counts as workable, and the wall is flagged.
- **How close is "really balanced"?** Heights go in thousandths of a foot or meter, so an exact zero is rare. Here the site balances if what's left over, spread across the graded ground, would be at most one thousandth deep. Spare cut is measured in the bank, as the haul is, and missing fill once it's compacted. What's left over is always shown.
- **Should small pads on a wide survey be measured exactly?** Here the whole survey has one size of cell, and the totals only say ROUGH when that's too coarse. One shot a mile from a 400 by 300 ft lot can put a volume 15% out at 3:1, and over 30% at 1:1. Finer cells around the pads would mend that.
- **Is a notch in the survey's outline surveyed?** Here it is, since the survey ends at its convex outline. On an L-shaped lot, a pad in the notch gets made-up ground and can say BALANCED with no flag. A boundary in the file, or a limit on the distance between shots, would flag it.
- **May a slope spread sideways behind the line where it met the ground?** Here it follows any ground that it's joined to. One ditch, 4 ft wide, from a slope's foot to a ravine fills the ravine along the whole pad, which took one plan from 1,599 to 3,649 cubic yards. The alternative is to stop each line out from the pad where it first meets the ground.
- **Should a pad inside a lower one be built?** Here the lower wins, so a raised building pad in a sunken yard adds no earth, and nothing warns of it while both are in cut. `b` can then balance by raising the hidden pad until its slopes come out around the yard, which is flagged only as a clash. The smaller pad could win instead.
- **Should a save ask before it replaces another copy's?** Here the later save of one plan wins. The copy that saved first still looks saved and quits without asking, so its pads are lost. Ctrl-C and a closed terminal also drop changes without asking.
- **Is a row such as `#5 rebar,50,50,105` a shot?** Without quotes it's a comment, like a bad shot that was struck out, and is skipped with no message. The program could refuse such rows, or say how many it skipped.

## Rules that must always hold
1. A suggested height really balances the earth, shrinkage included, by the same totals that I see on the screen.
2. If no workable height balances the site, I'm told so and my pad stays where it was. If one does, it's found.
3. Ground where pads or slopes overlap is counted only once, whatever order I added them in.
4. A side slope runs at its steepness until it meets the ground, and stops there.
5. If a pad or a slope runs off the survey, I'm told that the totals are incomplete.
6. A saved plan comes back as I left it, and neither a failed save nor work on another survey damages the one I had.

## Other rules
- Every elevation in range is taken as ground, even a mark for no data such as -9999.
- A survey is refused if it gives one point two elevations, has a line with the wrong number of columns, or encloses no ground. Its numbers are rounded to thousandths.
- So that the arithmetic is exact, coordinates are within ±1,000,000,000, elevations within ±100,000, and a survey or a pad is at most 1,000,000 across.
- A pad is square to north and at least 1 ft or m each way. Its height is that of its center. It tilts by up to 100%, and its side slope is from 0.25:1 to 100:1. Shrinkage is from 0 to 99%.
- A key moves a value to the next multiple of its step. A slide or a resize goes by the size of the site.
- The totals say ROUGH if the cells along the pads' edges could put them out by more than 5% of the larger of cut and fill, and by more than a cubic yard or meter. `b` and BALANCED still go by those totals.
- A slope counts as running off once it reaches the outermost surveyed cell.
- Fill that spills into a hole, or cut that breaks into a bluff, can make the totals jump past a balance. Then `b` says that no height balances, and names the closest.
- A plan file that can't be read, or is in other units than the survey, stops the program from starting. Its lengths are in thousandths.
- A plan knows its survey by the path from the working folder, with links followed. So a corrected survey keeps its plan, and one that has moved needs `--plan` for one save. A plan file that names no survey opens with any of that name.
- `q` asks before it discards changes.
