# Cut and Fill Planner

Place building pads on surveyed ground, in the terminal, and see how much earth has to leave or arrive. Side slopes run out from each pad until they meet the ground, and one key finds the height that balances the site. It allows for topsoil and paving, and lists the quantities to price from.

    stet build                               # writes tmp/main
    tmp/main                                 # a made-up sample lot
    tmp/main examples/ridge.csv              # a survey
    tmp/main examples/ridge.csv --plan bid.json

Press `a` to add a pad and `b` to balance it. It's best in a color terminal of 80 by 24 or more, with a font that has Braille patterns.

| Keys | |
|-|-|
| `a` `x` Tab | add a pad, remove it, select the next |
| arrows | slide the pad |
| `w` `W` `l` `L` | make it wider, narrower, longer, shorter |
| `+` `-` | raise or lower it |
| `g` | turn Together on or off, so that the pad carries those inside it |
| `e` `E` `n` `N` | tilt its east or north side up or down |
| `s` `S` | flatten or steepen its side slopes, shown as run to rise |
| `v` `V` | make its paving thicker or thinner |
| `t` `T` | more or less topsoil on the site |
| `k` `K` | more or less shrinkage |
| `b` | set the pad to the height that balances the site, or say why none does |
| `f` `z` | change the size of a step, zoom in on the pad |
| `1` `2` `3` `4` | contours, cut and fill depths, cross section, quantities |
| PgDn PgUp | scroll the quantities |
| `r` `[` `]` | turn or move the section |
| `u` `p` `q` | undo, save the plan, quit |

While Together is on, the arrows, `+`, `-` and `b` move every pad that's inside the selected one by exactly as much as it moves, however deep the nest. Pads that are around it, partly overlap it or are the same rectangle stay put, and the other settings and `x` apply to the selected pad alone. So `b` finds the height at which the site balances with all of them moved. If a step would take any of the pads past a limit, none moves. One `u` takes back the whole move. Together starts off, is shown on the bottom line, and isn't saved or undone.

Both maps have a north arrow and a scale bar under them. Each pad has a tag such as `P1`, which is yellow for the selected pad. The contour map writes no elevations on a level pad. There a pad is gray, one inside it is blue, lighter and darker by turns as they nest, and a slope that runs over a pad is orange.

In the section, paving is a light gray band with `═` along its top. It's at least one character thick, so it may look thicker than it is, and the `═` is red over cut and blue over fill.

The quantities have a row of area, cut and fill for each depth of paving, with its volume of paving, and then for unpaved pads, side slopes outside every pad, and the total. Below them are the topsoil stripped, put back and spare, and the size of the cells that it was all measured on. Areas are measured flat. Each figure is rounded by itself, so a column may not quite add up. If the figures are too wide for one line, a row takes more.

A plan is saved in the working folder under its survey's name, as in ridge.csv.plan.json or sample.plan.json, unless `--plan` names a file. It's opened from there the next time. If that name already holds the plan of a survey in another folder, the program says so and leaves the file alone. `--plan` opens any plan on any survey in the same units. A survey that isn't an ordinary file, such as a pipe, has no lasting name, so it's refused without `--plan`.

If the plan file has changed or appeared since this window opened or last saved it, a save writes nothing and says so, and the quit dialog's save doesn't quit. To replace the file, leave that warning on the screen for a second, and press `p` as the very next key. An earlier `p` writes nothing and starts the second again, and any other key withdraws the warning. A file that was deleted is just written again.

## Survey files
Each line is an easting, a northing and an elevation, with commas or spaces between them. The points may be scattered and in any order. For other columns or another order, begin with a header that names `easting`, `northing` and `elevation` (or `x`, `y` and `z`), as examples/ridge.csv does. Under a header that's separated by tabs, as a spreadsheet writes it, a line that has tabs is split at them alone, so a cell may be empty or hold spaces or commas. Lengths are in feet and volumes in cubic yards, unless a line says `units meters`. A line that starts with `#` is a comment, so a first column such as `"#5 rebar"` needs its quotes. If any comments would read as shots without their `#`, the program says how many as it opens, and gives the first one's line. An elevation of -9,999 or lower looks like a mark for no data, so a survey that has one is refused by that line's number.

## How the earth is counted
- The ground is flat across the Delaunay triangles between the points, and the survey ends at their convex outline. Volumes are added up over a grid of at most 400,000 square cells, which are a foot wide on the sample lot.
- A cell is a pad's if its center is. A center that's exactly on a west or south edge counts, and one on an east or north edge doesn't. So a pad whose sides are whole numbers of cells has its exact area, and pads that abut share no cell and leave none out.
- Cut and haul are measured in the bank, and fill once it's compacted. At 15% shrinkage, 100 yards of cut make 85 of fill.
- Graded ground is under a pad, or changed by a slope. Topsoil is stripped from all of it, and put back at the same depth wherever it's unpaved. What isn't put back is spare, and is shown under the totals. Topsoil is never cut or fill, doesn't shrink and isn't balanced.
- A place has the paving of the innermost pad over it, even if that's none. If several are innermost, the thickest counts. Paving is bought, and isn't in the haul.
- A pad's height is its finished surface. Cut and fill go from the stripped ground to the subgrade, which is that surface less the paving or the topsoil put back. Both depths go from 0 to 10 ft or m, and are 0 in plans that were saved without them.
- Where slopes overlap, the deepest fill and the deepest cut count, and they offset each other. A pad keeps its surface under any slope, and of two pads that partly overlap or are the same rectangle, the lower wins. Ground where a slope can't have its way is purple, since it may need a wall.
- A pad that lies wholly within another, edges included, is built at its own height and tilt, however deep the nest. Its slopes run over the outer pad until they meet its surface. Cut and fill are still measured from the stripped ground, and not from the outer pad.
- Beyond the pad directly around it, an inner pad's slopes count as if they had been, from its own edge, no flatter than those of each pad in between. On the ground that's every pad that it's inside, and on a lot it's any terrace that's inside the lot and around it. So a building's 20:1 slope doesn't come out through a 2:1 bank. The pad still shows and saves the side slope that it was given. A step that's left at the edge of a lot or a terrace gets the wall warning.
- Where the slopes of two inner pads conflict, the steeper is built, or the lower if they're equally steep, and the wall warning shows. If one of the two pads is inside the other, its slope is the one that's built.
- Where a slope runs off the survey, the map has red `!` marks, and the totals say INCOMPLETE.

## Limits
- **One size of cell.** A wider survey has larger cells all over, even if only one distant shot makes it wide. If they're too coarse for the pads, the totals say ROUGH, and neither they nor a balance should be priced. Crop the survey to the work to get finer cells. ROUGH goes by the total cut and fill, so a small row's area or paving can be further out without it, if a pad's sides aren't whole numbers of cells.
- **The outline is convex.** The notch of an L-shaped lot counts as surveyed, so a pad there gets made-up ground and can say BALANCED with no flag.
- **Slopes spread along joined ground.** A slope that breaks into a ravine or a bluff at one spot fills or cuts all along it, even behind where it has met the ground. That can add a lot of earth.
- **A wrong shot gets no notice,** and nor does a header or a `units` line that's commented out. The survey is then read easting first, or in feet.
- **Either diagonal of a grid survey's square may be taken,** so one more shot can change the totals far from it.
- **On coarse cells, a step between pads can miss its wall warning.**
- **A pad on a tilted lot with gentle banks can add earth beyond the lot,** even if it lies in the lot's own plane.
- **A pad that overhangs a lower one at all isn't built over it,** since the lower wins, and there may be no warning. Slide or shrink it until it's wholly inside, or enlarge the lower one. The contour map then shows it in blue.
- **A plan whose usual name is a link can't be saved,** though it opens. Start with `--plan` and the file that the link leads to.
- **A link that leads out of the working folder can't be opened,** for a survey or a plan, and the program says that access is denied. Name the file by its real path, as in `../shots/ridge.csv`, or copy it into the working folder.
- **Spaces can't mark an empty cell.** In a survey that's separated by spaces, a line with an empty cell and a two-word name or note can be read from the wrong columns, with no notice. The same goes for tabs, unless the header is separated by them too. Export the survey with commas, or with tabs throughout.
- **Keys wait for `b`, and so does Ctrl-C.** The screen says that it's balancing, which can take many seconds on a plan with dozens of pads. Keys pressed meanwhile act afterwards, in order.
- **Ctrl-C quits without asking,** and changes that weren't saved are lost. `q` asks first.

## What's proved, and what's tested
The proofs treat the survey as a grid of cells, and say what an answer is, but not how long it takes. That nothing overflows or is out of range is checked as the program runs.

Proved:
- **A balance is real.** If `b` says that the site balances, the pad is at the height that it names, and nothing runs off the survey. The cut after shrinkage equals the fill, to within a layer 0.001 ft or m deep over the graded ground. The search's answer is checked for this on every call.
- **A balance is found.** If any height of the selected pad balances the site with nothing running off, `b` finds one. That holds with any topsoil, paving or nesting, and with Together on, where the carried pads have to stay within the limit on elevations. Otherwise `b` says that none does, and leaves the plan alone. It changes only the heights of the selected pad and those that it carries.
- **The closest height is the closest.** If no height balances, the search picks the one that leaves least to haul, of those where nothing runs off. That the message names it is only tested.
- **A carried pad keeps its place.** When a pad carries others, each one inside it keeps its exact place and height relative to that pad's center, and all its other settings. No other pad changes, whatever order they're in. If a step would take a carried pad past a limit, nothing moves. A step that's taken is one entry for undo. How far the selected pad steps, and when its own limits stop it, are only tested.
- **The totals are the plan's.** The cut, fill, haul and spare topsoil that are sent to the top of the screen are those of the present plan, with each cell counted once, from the stripped ground to the subgrade. They say BALANCED exactly when there's a pad and the site balances at the plan's shrinkage, and INCOMPLETE exactly when a pad is flagged as running off.
- **Whole cells are measured exactly.** A pad whose sides are whole numbers of cells covers the centers of a block of just that many, wherever it is. Two pads that abut share no point and leave none between them, and a pad inside another covers none beyond it. That the table then gives each pad's exact area is only tested.
- **Paving is the innermost pad's.** A surveyed cell has the thickest paving of the innermost pads over it, and none if no pad is. That depends on neither their heights nor their order.
- **No material is lost or invented.** In the quantities, before rounding, fill, paving and topsoil put back, less cut and topsoil stripped, equal the net volume from the surveyed ground up to the finished surface.
- **The rows add up.** Each graded cell is in the one row for its finish, and no row is empty. The rows add up to the table's total, whose cut, fill and spare topsoil match the totals at the top. The pads' order changes none of it.
- **Overlaps count once.** Where pads overlap and none of them has another inside it, the lowest is built. Off the pads, a cell gets the deepest fill that any one slope needs, less the deepest cut. On a pad that has others inside it, the surface is that of one pad or one slope. Reordering or repeating pads changes no cell, volume or wall warning.
- **A pad inside a pad is built.** It has its own height and tilt, however deep the nest, except under the pads inside it and their slopes. Its slope runs until it meets the outer pad, unless that pad is steeper, or another inner slope needs more or conflicts with it. Neither is promised where pads partly overlap or are the same rectangle, since the lower wins there.
- **A gentle slope is steepened further out.** Beyond the pad directly around it, a pad's slope is the steepest of its own and those of the pads in between. That's the slope that the totals, the flag for running off and `b` go by.
- **Slopes end at the ground.** Taken by itself, a side slope runs at its steepness from the pad's nearest point. It never stops before it meets the ground or the survey's edge, and never jumps to ground that it isn't joined to. It can still spread along a ravine, as Limits says. The step that turns its height into each cell's depth is only tested.
- **Running off is flagged.** A pad is flagged if any of it is off the survey, or if it or its slope moves earth at the survey's edge. That edge is the convex outline, so the notch of an L-shaped lot counts as surveyed.
- **A save is the plan.** What's saved reads back, in the survey's units, as the present plan, and a session starts with what its file holds, or with an empty plan if there's no file. A failed save never marks changes as saved. No file is changed except by one call that replaces it whole.
- **A pipe needs `--plan`.** Without it, no session starts on a survey that was a pipe or a device when the program looked. The message and the exit code are only tested.
- **A save checks the file first.** It only replaces contents that are in this window's record of what it opened, wrote or warned of. Nothing else holds a save back, unless the file can't be read or written, or is another survey's. Keeping that record after each save is only tested, and so is that a warning counts only after a quiet second on the screen, and only for the next key.

Only tested:
- That each key runs its action, and the wording of the reasons why `b` refuses. So is that the screen says when `b` is working, that keys pressed meanwhile act in order, and how long it takes.
- That pads are carried just when Together is on, that only the arrows, `+`, `-` and `b` move a pad's center, and that `u` restores a whole move. So is that Together starts off, is always shown, and isn't saved or undone.
- That an edit marks the plan as not saved, so that `q` asks first.
- That a save goes to the file that was opened, and that survey files with the same name keep their plans apart.
- That paving changes neither the finished surface, the wall warning nor what runs off. Topsoil plays no part in working those out.
- That the table on the screen shows the present plan's quantities, with each figure in its place, rightly rounded and readable at 80 by 24, and gives the size of the cells.
- That on a level lot, a pad whose slopes all meet the lot changes nothing beyond it.
- Which of two conflicting inner slopes is built, and where an inner slope ends on an outer pad that's steeper than it.
- Where cells lie and which are neighbors, which the proofs take as given, and that a pad which stays inside the survey isn't flagged.
- How close the cells come to the true volumes. Unless the totals say ROUGH, a level pad on flat ground is within 5% or a yard of geometry. With paving, that's tested for a pad at grade. On uneven ground and where pads meet, that warning is only an estimate.
- Reading and interpolating surveys, and converting volumes to yards or meters.
- All that's drawn, including the warning that names the pads which run off, and where a wall may be needed.
- That a save leaves a whole plan after a full disk, a kill, or another copy's save, and that a finished one survives a power loss. So is that of two windows which save at once, one is held back. The proofs rely on Stet's `replace_if_unchanged` for these, which can miss an edit that another program makes at the instant of the save.
