# Notes

## Open questions
None.

## Rules that must always hold
1. A suggested height really balances the earth, at any depths, whichever pad is selected, with Together on or off and shrinkage included, by the same totals that I see on the screen.
2. If no workable height balances the site, I'm told so and my pads stay where they were. If one does, it's found.
3. Ground where pads or slopes overlap or nest is counted only once. All graded ground is in exactly one row of the quantities, and the rows add up to the totals.
4. The order in which I added the pads doesn't matter to the ground, the totals, the quantities or which pads are carried.
5. A side slope runs at its steepness until it meets the ground, and stops there. Beyond the pad directly around it, an inner pad's slope counts as no flatter than those of the pads in between.
6. If a pad or a slope runs off the survey, I'm told that the totals are incomplete.
7. A saved plan comes back as I left it, and a failed save doesn't damage it. A save never replaces another survey's plan, or changes that I haven't had time to be warned of.
8. A pad inside another is built at its own height.
9. On a level lot, a pad whose slopes all meet the lot changes nothing beyond it.
10. No material is lost or invented. Before rounding, fill, paving and topsoil put back, less cut and topsoil stripped, equal the net volume from the surveyed ground up to the finished surface.
11. Neither topsoil nor paving changes the finished surface, the contours, where slopes end, the wall warning or INCOMPLETE.
12. With Together on, a pad that's carried keeps its exact place and height relative to the selected pad, and the move changes nothing else in the plan.
13. A pad whose sides are whole numbers of cells measures its exact area, wherever it is on the survey. Pads that only abut share no ground and leave no gap.

## Other rules
### Surveys
- A survey is refused if it gives one point two elevations, has a line with the wrong number of columns, or encloses no ground. Its numbers are rounded to thousandths.
- A header is separated by tabs if, split at them alone, it names the easting, northing and elevation. Under it, a line that has tabs is split at them alone, so a cell may be empty or hold spaces or commas. A `units` line reads as in any survey, and a full row of cells whose first is empty isn't a comment, even if the next begins with `#`.
- As a survey opens, the program says how many comments read as shots, and gives the first one's line. A comment does if, without the `#`s that begin it, it has the columns that are expected at that line and its numbers are in range. So a mark for no data that has been commented out isn't counted.
- So that the arithmetic is exact, coordinates are within ±1,000,000,000, elevations within ±100,000, and a survey or a pad is at most 1,000,000 across.

### Pads and keys
- A pad is square to north and at least 1 ft or m each way. Its edges are rounded toward its center to a thousandth, and that decides which pads abut or are inside others. An inner pad may share edges with the pad around it.
- A pad's height is that of its center. It tilts by up to 100%, and its side slope is from 0.25:1 to 100:1. Shrinkage is from 0 to 99%. Topsoil and paving are from 0 to 10 ft or m, and start at 0.
- A key moves a value to the next multiple of its step, but a pad that's carried isn't rounded. A slide or a resize goes by the size of the site. Topsoil and paving go by 0.01, 0.05 or 0.25.
- Together carries every pad that's inside the selected one, however deep, and none that's around it, partly overlaps it or is the same rectangle. One `u` takes back the whole move. Together starts off, is shown on the bottom line, and isn't saved or undone.
- Which pads are carried is judged just before each key. So a lot that slides over a pad picks it up, and the opposite arrow then carries it too, where `u` would leave it.

### Grading
- A cell is a pad's if its center is. A center that's exactly on a west or south edge counts, and one on an east or north edge doesn't.
- Ground where a fill slope and a cut slope offset each other exactly isn't graded, so it isn't stripped. Topsoil is put back at the depth that it was stripped, and never shrinks.
- An innermost pad that's unpaved has no paving, even on a paved lot. Its banks keep the lot's.
- On the ground, rule 5's pads in between are all those that the pad is inside. On a lot, they're the terraces that are inside the lot and around the pad. The pad still shows and saves the side slope that it was given.
- Where the slopes of two inner pads conflict, the steeper is built, or the lower if they're equally steep. If one of the two pads is inside the other, its slope is built. A conflict gets the wall warning, and so does a step that's left at the edge of a lot or a terrace.
- Where a neighbor's slope cuts into a terrace's bank, a steeper pad on the terrace can show beyond it, with the wall warning. Rule 9 is about the ground beyond a lot.
- On an outer pad that tilts more steeply than an inner pad's side slope, that slope may never meet it, and then runs to its edge.
- A slope counts as running off once it reaches the outermost surveyed cell.
- The totals say ROUGH if the cells along the pads' edges could put them out by more than 5% of the larger of cut and fill, and by more than a cubic yard or meter.
- For ROUGH, the step at a paving's edge is the difference between its depth and that of the topsoil or paving beside it. It counts over the ground that the cells put on the wrong side of that edge, so an edge that runs between cells adds nothing.

### Balancing
- A height is workable if every pad and side slope stays on the survey, and every pad that's carried stays within the limit on elevations. One that needs a retaining wall is workable, and the wall is flagged.
- In judging a balance, spare cut is measured in the bank, and missing fill once it's compacted. What's left over is always shown.
- If several heights balance the site, `b` may name any of them. While it works, the quantities are shown from their top, and go back to where they were scrolled afterwards.
- Fill that spills into a hole, or cut that breaks into a bluff, can make the totals jump past a balance. Then `b` says that no height balances, and names the closest.

### Saving
- A plan file that can't be read, or is in other units than the survey, stops the program from starting. Its lengths are in thousandths, and depths that it leaves out are 0. The sample lot's is sample.plan.json.
- A plan knows its survey by the path from the working folder, with links followed. So a corrected survey keeps its plan, and one that has moved needs `--plan` for one save. A plan file that names no survey opens with any of that name.
- A plan file has changed if its bytes have, and one that was deleted is just written again. If it changes again between the warning and `p`, that save is held back too. The quit dialog's save doesn't quit if it's held back.
- The warning's second counts from when the terminal has taken it. An earlier `p` writes nothing and starts the second again, and any other key withdraws the warning.
- Closing the terminal discards changes without asking. `q` doesn't ask either if the plan was saved and another window has replaced it since.

### The screen
- Both maps have a north arrow and a scale bar. The contour map writes no elevations on a level pad. There a pad is gray, one inside it is blue, lighter and darker by turns as they nest, and a slope that runs over a pad is orange.
- That slope is drawn at least one character wide, so it may look wider than it is. One that's less than 0.01 ft or m deep isn't drawn.
- Each pad has a tag such as `P1`, as near its center as it can be, on a part that no inner or overlapping pad takes if there's one. It never hides another tag or a `!`, so it may be just beside a small pad, or be left out of a crowd. The selected pad's tag is yellow, and is placed first.
- On the contour map, a lot's tag is on its own gray where there's room, and a terrace's on its own blue. The depth map has neither, so the tag may be elsewhere there.
- In the section, paving is a light gray band that's at least one character thick. It has `═` along its top, which is red over cut and blue over fill.
- The quantities have a row of area, cut and fill for each depth of paving, with its volume of paving, and then for unpaved pads, side slopes outside every pad, and the total. Below them are the topsoil stripped, put back and spare, and the size of the cells. Spare topsoil is also shown under the totals.
- Areas are measured flat. Each figure is rounded by itself, so a column may not quite add up. A row is listed if it has any ground, even if its area rounds to 0, and takes more lines if it's too wide for one.
- If the warnings don't all fit, each is shortened to one row, which counts the pads that run off if there are several. If even those don't fit, the last settings give way.
- A long survey name is cut short in the heading before "(not saved)" is.
