# Cut and Fill Planner

Place building pads on surveyed ground, in the terminal, and see how much earth has to leave or arrive. Side slopes run out from each pad until they meet the ground, and one key finds the height that balances the site.

    stet build                               # writes tmp/main
    tmp/main                                 # a made-up sample lot
    tmp/main examples/ridge.csv              # a survey
    tmp/main examples/ridge.csv --plan bid.json

Press `a` to add a pad and `b` to balance it. It's best in a color terminal of 80 by 24 or more, with a font that has Braille patterns.

| Keys | |
|-|-|
| `a` `x` Tab | add a pad, remove it, select the next |
| arrows | slide the pad |
| `w` `W` `l` `L` | make it wider, narrower, longer, shorter |
| `+` `-` | raise or lower it |
| `e` `E` `n` `N` | tilt its east or north side up or down |
| `s` `S` | flatten or steepen its side slopes, shown as run to rise |
| `k` `K` | more or less shrinkage |
| `b` | set the pad to the height that balances the site, or say why none does |
| `f` `z` | change the size of a step, zoom in on the pad |
| `1` `2` `3` | contours, cut and fill depths, cross section |
| `r` `[` `]` | turn or move the section |
| `u` `p` `q` | undo, save the plan, quit |

A plan is saved in the working folder under its survey's name, as in ridge.csv.plan.json or sample.plan.json, unless `--plan` names a file. It's opened from there the next time.

## Survey files
Each line is an easting, a northing and an elevation, with commas or spaces between them. The points may be scattered and in any order. For other columns or another order, begin with a header that names `easting`, `northing` and `elevation` (or `x`, `y` and `z`), as examples/ridge.csv does. Lengths are in feet and volumes in cubic yards, unless a line says `units meters`. A line that starts with `#` is a comment.

## How the earth is counted
- The ground is flat across the Delaunay triangles between the points, and the survey ends at their convex outline. Volumes are added up over a grid of at most 400,000 square cells, which are a foot wide on the sample lot.
- Cut and haul are measured in the bank, and fill once it's compacted. At 15% shrinkage, 100 yards of cut make 85 of fill.
- Where slopes overlap, the deepest fill and the deepest cut count, and they offset each other. A pad keeps its surface under any slope, and of two pads the lower wins. Ground where a slope can't have its way is purple, since it may need a wall.
- Where a slope runs off the survey, the map has red `!` marks, and the totals say INCOMPLETE.

## What's proved, and what's tested
The proofs are about calls that return. That nothing overflows or is out of range is checked as it runs.

Proved:
- If `b` moves a pad, the plan's totals are complete, and its cut after shrinkage equals its fill to within 0.001 ft or m over the graded ground. The search's answer is checked for this on every call.
- The totals that the program holds are always those of the present plan, and count each cell once, as cut or as fill.
- Overlapping pads' depths in a cell are never added together, and neither their order nor a repeat changes what the cell gets.
- A side slope never stops before it meets the ground or the survey's edge. A pad that moves earth at that edge is flagged, and any flagged pad makes the totals incomplete.
- A plan's saved text reads back as the same plan.

Only tested:
- That `b` finds a balance whenever there's a workable one, against trying every height.
- The shapes and volumes of pads and slopes, against geometry; that a slope stops once it has met the ground; and that a pad which is itself off the survey is flagged.
- Reading and interpolating surveys, converting volumes to yards or meters, all that's drawn, and that a failed or interrupted save leaves a whole plan.
