# Cut and Fill Planner

This program tells a site contractor how much earth has to leave or arrive. You place building pads on surveyed ground, in the terminal, and side slopes run out from each pad until they meet the ground. One key finds the height that balances the site, and another lists the quantities to price from.

## An example
Build the program, and open the survey that comes with it. Use a color terminal of 80 by 24 or more, with a font that has Braille patterns.

    stet build
    tmp/main examples/ridge.csv

You see a contour map of a ridge. There's no saved plan yet, so the soil is taken to shrink by 15% when it's compacted.

1. Press `a` to add a pad. It's 60 by 45 ft, at east 2180 and north 5125. The totals at the top show that you'd have to bring earth in:

       Cut 3.4 cy   Fill 150.6 cy   Haul in 173.8 cy

2. Press `b` to balance the site. The program says "The site balances with this pad at 655.282 ft.", and the totals become:

       Cut 46.8 cy   Fill 39.8 cy   Haul out 0.0 cy   BALANCED

3. Press `4` for the quantities. They show 2,700 square feet of unpaved pads and 995 of side slopes.
4. Press `p` to save the plan in ridge.csv.plan.json, and `q` to quit. The same command opens it again.

If you name no survey, a made-up sample lot opens.

## The keys
| Keys | What they do |
|-|-|
| `a` `x` Tab | add a pad, remove it, select the next |
| arrows | slide the pad |
| `w` `W` `l` `L` | make it wider, narrower, longer, shorter |
| `+` `-` | raise or lower it |
| `g` | turn Together on or off, so that the arrows, `+`, `-` and `b` also move the pads inside this one |
| `e` `E` `n` `N` | tilt its east or north side up or down |
| `s` `S` | flatten or steepen its side slopes, shown as run to rise |
| `v` `V` | make its paving thicker or thinner |
| `t` `T` | more or less topsoil on the site |
| `k` `K` | more or less shrinkage |
| `b` | set the pad to the height that balances the site, or say why none does |
| `f` `z` | change the size of a step, zoom in on the pad |
| `1` `2` `3` `4` | contours, cut and fill depths, cross section, quantities |
| PgDn PgUp | scroll the quantities |
| `r` `[` `]` | turn or move the section |
| `u` `p` `q` | undo, save the plan, quit |

## Survey files
Each line is a shot: an easting, a northing and an elevation, with commas or spaces between them. The shots may be scattered and in any order. For other columns or another order, begin with a header that names `easting`, `northing` and `elevation` (or `x`, `y` and `z`), as examples/ridge.csv does. A spreadsheet's export with tabs works too, if its header is separated by them.

Lengths are in feet and volumes in cubic yards, unless a line says `units meters`. A line that starts with `#` is a comment, so a first column such as `"#5 rebar"` needs its quotes. An elevation of -9,999 or lower looks like a mark for no data, so the survey is refused by that line's number.

## Saving
A plan is saved in the working folder under its survey's name, unless you name a file, as in `tmp/main examples/ridge.csv --plan bid.json`. That opens any plan on any survey in the same units. You need `--plan` if the survey comes from a pipe, or if a survey of the same name in another folder already has a plan here.

If the plan file has changed or appeared since this window opened or last saved it, a save writes nothing and warns you. To replace the file, leave that warning on the screen for a second, and press `p` as the very next key.

## How the earth is counted
- The ground is flat across the Delaunay triangles between the shots. Volumes are added up over at most 400,000 square cells.
- Cut and haul are measured in the bank, and fill once it's compacted. At 15% shrinkage, 100 yards of cut make 85 of fill.
- Topsoil is stripped from all ground that's under a pad or changed by a slope, and put back wherever that's unpaved. The rest is spare. Neither topsoil nor paving is in the haul.
- A pad's height is its finished surface. Cut and fill go from the stripped ground to the subgrade, which is that surface less the paving or the topsoil put back.
- Where slopes overlap, the deepest fill and the deepest cut count, and they offset each other. A pad keeps its surface under any slope. Of two pads that partly overlap or are the same rectangle, the lower wins.
- A pad that lies wholly within another, as a building does on its lot, is built at its own height. Its slopes run over the outer pad until they meet it.
- Ground where a slope can't have its way is purple, and a warning says that it may need a wall.
- Where a slope runs off the survey, the map has red `!` marks, and the totals say INCOMPLETE.

NOTES.md has the finer rules.

## Limits
- **The whole survey has one size of cell.** A wider survey has larger cells all over, even if only one distant shot makes it wide. If they're too coarse for the pads, the totals say ROUGH, and neither they nor a balance should be priced. Crop the survey to the work to get finer cells. ROUGH goes by the total cut and fill, so a small row's area or paving can be further out without it, if a pad's sides aren't whole numbers of cells.
- **The outline is convex.** The notch of an L-shaped lot counts as surveyed, so a pad there gets made-up ground and can say BALANCED with no flag.
- **Slopes spread along joined ground.** A slope that breaks into a ravine or a bluff at one spot fills or cuts all along it, even behind where it has met the ground. That can add a lot of earth.
- **A wrong shot gets no notice,** and nor does a header or a `units` line that's commented out. Without those lines, the survey is read easting first and in feet.
- **Either diagonal of a grid survey's square may be taken,** so one more shot can change the totals far from it.
- **On coarse cells, a step between pads can miss its wall warning.**
- **A pad on a tilted lot with gentle banks can add earth beyond the lot,** even if it lies in the lot's own plane.
- **A pad that overhangs a lower one at all isn't built over it,** since the lower wins, and there may be no warning. Slide or shrink it until it's wholly inside, or enlarge the lower one. The contour map then shows it in blue.
- **A plan whose usual name is a link can't be saved,** though it opens. Start with `--plan` and the file that the link leads to.
- **A link that leads out of the working folder can't be opened,** for a survey or a plan, and the program says that access is denied. Name the file by its real path, as in `../shots/ridge.csv`, or copy it into the working folder.
- **Spaces can't mark an empty cell.** In a survey that's separated by spaces, a line with an empty cell and a two-word name or note can be read from the wrong columns, with no notice. The same goes for tabs, unless the header is separated by them too. Export the survey with commas, or with tabs throughout.
- **Keys wait for `b`, and so does Ctrl-C.** The screen says that it's balancing, which can take many seconds on a plan with dozens of pads. Keys pressed meanwhile act afterwards, in order.
- **Ctrl-C quits without asking,** and changes that weren't saved are lost. `q` asks first.

## What's proved, and what's tested
The proofs treat the survey as a grid of cells, and say what an answer is, but not how long it takes. That nothing overflows or is out of range is checked as the program runs.

These are proved:
- **A balance is real.** If `b` says that the site balances, the pad is at the height that it names, and nothing runs off the survey. The cut after shrinkage equals the fill, to within a layer 0.001 ft or m deep over the graded ground. The search's answer is checked for this on every call.
- **A balance is found** if any height of the selected pad gives one, with nothing running off and no carried pad past the limit on elevations. That holds with any topsoil, paving or nesting. `b` changes only the heights of the selected pad and those that it carries. If no height will do, it says so and leaves the plan alone, and the search picks the height that leaves least to haul with nothing running off.
- **A carried pad keeps its place** and height relative to the selected pad, and no other pad changes. If a step would take it past a limit, nothing moves.
- **The totals are the present plan's,** with each cell counted once. They say BALANCED exactly when there's a pad and the site balances, and INCOMPLETE exactly when a pad is flagged as running off.
- **Running off is flagged** if any of a pad is off the survey, or if it or its slope moves earth at the survey's edge.
- **Overlaps count once.** Under a pad that has others inside it, a cell's surface is that of one pad or one slope. Any other cell has the lowest pad over it, or else the deepest fill less the deepest cut. Reordering or repeating pads changes no cell, volume or wall warning.
- **A pad inside a pad is built** at its own height and tilt, except under the pads inside it and their slopes. Its slope runs until it meets the outer pad, unless that pad is steeper or another inner slope is in the way. Neither is promised where pads partly overlap or are the same rectangle. Further out, its slope is the steepest of its own and those of the pads in between.
- **Slopes end at the ground.** Taken by itself, a slope runs at its steepness until it meets the ground or the survey's edge, and never jumps to ground that it isn't joined to.
- **Whole cells are measured exactly.** A pad whose sides are whole numbers of cells covers the centers of just that many. Pads that abut share no point and leave no gap.
- **Paving is the innermost pad's,** or the thickest if several pads are innermost.
- **The quantities add up.** Each graded cell is in one row, and before rounding, the rows add up to the totals at the top. No material is lost or invented between the surveyed ground and the finished surface.
- **A save is the plan.** It reads back as the present plan, and a session starts with what its file holds. A file is only ever replaced whole, and a failed save never marks changes as saved. Without `--plan`, no session starts on a survey that was a pipe or a device when the program looked.
- **A save checks the file first.** It only replaces contents that are in this window's record of what it opened, wrote or warned of. Nothing else holds it back, unless the file can't be read or written, or is another survey's.

These are only tested:
- **The keys and the screen.** Tests cover what each key does and how far it steps, undo, turning Together on and off, and asking before quitting. They also cover all that's drawn, the figures in the table, most messages, and how long `b` takes.
- **Reading surveys.** That includes interpolating them, where the cells lie and which are neighbors, and converting volumes to yards or meters.
- **How close the cells come to the true volumes.** Unless the totals say ROUGH, a level pad on flat ground is within 5% or a yard of geometry. With paving, that's tested for a pad at grade. Elsewhere that warning is only an estimate.
- **The finer points of grading.** These are where a wall is needed, which of two conflicting inner slopes is built, where one ends on a steeper outer pad, and the step that turns a slope's height into each cell's depth. Tests also check that a pad which stays inside the survey isn't flagged, that one whose slopes all meet a level lot changes nothing beyond it, and that paving doesn't change the finished surface, the walls or what runs off.
- **The rest of saving.** Tests check that a save goes to the file that was opened, that surveys of one name keep their plans apart, that the window keeps its record, and that a warning counts only after its second. They check that a plan stays whole after a full disk, a kill or a power loss, and that of two windows which save at once, one is held back. The proofs rely on Stet's `replace_if_unchanged` for those, which can miss an edit that another program makes at the instant of the save.
