# Reviews

The owner has settled every question in the two reviews of 2027-01-07 as built, except for a pad's edge on the cells' centers, which was mended. Their bugs are fixed too, except the two about links, which README.md gives as limits.

## 2027-01-07, at fecb966

I ran the built program in a terminal, and found four bugs. None of them is a wrong volume or a false balance.

Tried, with nothing wrong:
- Together with nests, odd heights, a repeated rectangle, `b` and `u`, and the ticket's first case.
- Six sessions of random keys and window sizes, each saved and opened again.
- Surveys that are empty, doubled, tiny or at the limits, or have odd numbers or line endings. Large ones as a grid of 1.4 million shots, a circle, contours and cross sections, which all balanced where geometry says.
- Plans that are cut short, empty, replaced while open or in a missing folder, odd file names, and two windows on one plan.

### Bugs
Lengths are in feet, and a pad's place is its center.

1. **One piped survey's plan replaces another's.**
   - Input: in bash, run `tmp/main <(cat examples/ridge.csv)`, and press `a` `p` `q`. Then run `tmp/main <(cat other.csv)` on any other survey in feet, and press `x` `a` `p` `q`. Open the first again in the same way.
   - Right answer: the ridge's plan comes back, or the second run is refused as it is for two files of one name. Rule 6 in NOTES.md says that work on another survey never damages a saved plan.
   - What it did: the second run opened the ridge's pad as its own, and saved over it in 63.plan.json without saying whose plan that was. The ridge then opened with the other survey's pad, and its own was gone.

2. **`b` freezes the program for over three minutes on a tilted lot with gently sloped buildings.**
   - Input: a survey of `0,0,100`, `0,1200,100`, `1200,0,172` and `1200,1200,172`, with 15% shrinkage. The lot is 700 wide and 500 long, at 600, 600 and height 137, with a tilt east of 6% and 2:1 slopes. For i from 0 to 5 and j from 0 to 4, a level building is 60 wide and 40 long, at 350 + 100i, 440 + 80j and height 123 + 6.1i + 0.1j, with 20:1 slopes. Select the lot, leave Together off, and press `b`.
   - Right answer: a height within seconds. This plan opens in 1.5 s, and with 3:1 slopes on the buildings, `b` takes 3 s.
   - What it did: it balanced at 118.466 after 195 s. The screen showed no sign of work, and in a second run Ctrl-C did nothing for 221 s. With Together on, it took 27 s.

3. **A plan that's linked under its usual name opens, but can never be saved.**
   - Input: with ridge.csv in the working folder, save a plan by `--plan bid1.json`. Run `ln -s bid1.json ridge.csv.plan.json` and `tmp/main ridge.csv`, and press `a` `p`.
   - Right answer: it's saved in bid1.json, as it is when `--plan` names a link to that file. Or it's refused at the start, before any work is done.
   - What it did: it opened the plan, and then `p`, and `q` `y`, said "The plan wasn't saved: "./ridge.csv.plan.json": access is denied". The file is writable. No key saves elsewhere, so the session's work is lost unless the user guesses that the link is the cause.

4. **A survey or a plan can't be opened through a link that leaves the working folder.**
   - Input: put ridge.csv in ../shots. Run `ln -s ../shots surveys` and `tmp/main surveys/ridge.csv`. A link to the file itself does the same, and so does `--plan surveys/bid.json`.
   - Right answer: it opens, as a survey in ../shots does when it's named directly or by a link that's outside the working folder. NOTES.md says that a survey's links are followed.
   - What it did: it exited with 1 and "access is denied", after advice to edit package.stet, which a contractor can't follow.

### For the owner to decide
These follow the written rules, but could cost a user. Unless it says otherwise, the survey is 400 by 350 and flat at 100, and pads are level with 2:1 slopes.

- **Should a pad that a lower one hides get a warning?** A lot of 200 by 150 at 200, 175 is cut to 95. A building of 80 by 60 at 260, 175 and height 97 is flush with its edge, and the cut is 5,834.3 cy. Make the building 80.5 wide, and it isn't built at all: the cut is 6,223.1, and the wall warning goes away. A building that straddles two abutting cut lots is dropped as silently, though its paving is still counted.
- **Should `q` ask once another window has replaced the plan?** Window A saves, and B replaces the file after its own warning. In A, `p` says "Not saved", but the heading has no "(not saved)", and `q` quits without asking. A's pads are then in no file.
- **Should a slope that never meets its lot regrade it?** The ground rises 6% to the east from 100, and a lot of 300 by 200 at 200, 175 lies on it. A building of 60 by 40 at 100, 175 with 20:1 slopes makes no cut at 107.8, and 1,379.5 cy at 107.79. The warning about a wall is the same for both.
- **Should a suspect shot be pointed out?** One elevation of 0 in a 25 ft grid at 100 gave a pad at grade 2,314.8 cy of fill, with no flag. A file cut off in its last number, with 10 for 100, also opens and says BALANCED.
- **Should `# units meters` get a notice?** It's a comment, so the survey is read in feet, and only the labels show it.
- **Should a lot pick up a pad that it slides over?** With Together on, right, left and left took a lot from 200 to 195, and a pad that had only overlapped its edge from 295 to 285.

The limits in README.md are as it says, and still give no warning. A pad in the notch of an L-shaped survey said BALANCED. One narrow ditch to a ravine took a fill from 3,409 to 5,225 cy. A 5 by 200 walk on 2 ft cells showed 1,200 square feet.

## 2027-01-07, second review, at 9f57989

I ran the built program where the first review hadn't looked, and found two more bugs. The code hasn't changed since that review, so its four still stand.

Tried, with nothing wrong:
- 400 single pads with paving and topsoil, on cells of 1, 2 and 5 ft. The 240 that had no flag were within 5% or a yard of geometry.
- 60 plans of nested, overlapping and tilted pads on rough ground, each also turned, and mirrored at state plane coordinates. The totals, the warnings and `b` were the same each time.
- Subdivisions of 100 and 121 pads. An edit took up to 3 s and `b` up to 23 s. Memory didn't grow over 1,200 edits.
- A save that runs out of room, a working folder that's renamed while open, private and hidden files, and `--plan` in another folder.
- The maps and the section below sea level in meters, the quantities scrolled while pads are removed, pasted text, and screens down to 60 by 6.

### Bugs
Lengths are in feet, and a pad's place is its center. Unless it says otherwise, pads are level with 2:1 slopes, and there's no shrinkage or topsoil.

1. **`p` pressed twice while the program is busy erases another window's saved pads, and the warning is never drawn.**
   - Input: a survey of `0,0,100`, `0,1200,100`, `1200,0,112` and `1200,1200,112`. The saved plan has a lot of 1,000 by 1,000 at 600, 600 and height 106. For i and j from 0 to 4, a building is 50 wide and 40 long, at 220 + 190i, 220 + 190j and height 107. All have 3:1 slopes. Open it in two windows. In A, press `a` `a` `a` `p`. In B, press `g` `b`, which takes about 5 s. Press `p` a second later, and since nothing happens, again a second after that. On the sample lot, `b` `p` `p` at 30 ms apart does the same.
   - Right answer: B says that the file has changed, and A's 29 pads stay until a `p` that's pressed after that. Rule 8 in NOTES.md says that a save never replaces unseen changes until I've been told.
   - What it did: the screen went from "The site balances…" straight to "Saved in ./s.csv.plan.json.", and the file had B's 26 pads. The warning was never sent to the terminal. With a single `p`, it shows and the file is kept.

2. **A tab-separated line with an empty cell can be read from the wrong columns, which gives a false balance.**
   - Input: these lines, with a tab for each `|`, as a spreadsheet exports them: `Point|Northing|Easting|Elevation|Description`, `1|0|0|100|GND`, `2|0|400|100|GND`, `3|350|0|100|GND`, `4|350|400|100|GND` and `CP 5|175|200|100|`. A pad of 100 by 100 is at 200, 175 and height 100.
   - Right answer: every shot is at 100, so there's no cut or fill, as there is none with commas for the tabs. Or the file is refused, since README.md names only commas and spaces.
   - What it did: it opened with no notice, and showed 75,569.3 cy of cut. `b` then said BALANCED at 150.309.
   - With `5|175|200||24 OAK` as the last line, a tree that has no elevation, it took 24 for one. That showed 57,319.4 cy of fill, and balanced at 41.339. With commas, that line is refused.
   - It takes an empty cell and a two-word cell on one line, in a file whose other lines have neither.

### For the owner to decide
These follow the written rules, but could cost a user. Unless it says otherwise, the survey is 400 by 350 and flat at 100, and pads are as above.

- **Should a distant shot change the ground under a pad?** Shots are on a 50 ft grid from 0, 0, at 104 where the easting equals the northing and at 100 elsewhere. A pad of 100 by 100 at 200, 175 and height 100 has 376.9 cy of cut, and balances at 100.959. Add the shot `390,10,100`, on flat ground 180 ft away, and it has 645.2 cy and balances at 101.601. Either diagonal of a grid's square is a Delaunay edge, so both answers are allowed. On gently rolling ground, one such shot took a fill from 126.5 to 162.6 cy.
- **Should rule 9 hold on a tilted lot too?** On a flat survey of 1,200 by 1,200, a lot of 300 by 200 at 600, 600 and height 112 tilts 4% east, with 20:1 slopes. Add a pad of 80 by 180 at 700, 600 and height 116, with that tilt and slope, as one would to mark out paving. It lies in the lot's own plane, 10 ft inside its edges, yet the fill goes from 134,918.2 to 138,921.3 cy, with no warning. With a 5% tilt and 10:1 banks it adds 75 cy, and with 3:1 banks nothing.
- **Should a pad's edge count as on it when it runs through the cells' centers?** On 1 ft cells, a pad that's centered on a whole foot gains a foot in each size that's odd. The 75 by 55 pad that `a` adds shows 4,256 square feet for 4,125, and a 5 by 200 walk shows 1,200. A trench of 3 by 202 at height 96, across a pad of 200 by 200 at grade, both at 200, 175, has 135.3 cy of cut. Half a foot east it has the true 105.6. Neither says ROUGH.
- **Should a pond's banks be paved?** A lot of 200 by 150 at height 105 has 1 ft of paving. In its middle is an unpaved pond of 40 by 40 at 99, with 4:1 slopes. Its banks, about 5,650 square feet, stay in the lot's row, which adds about 210 cy of paving.
- **Should a commented header get a notice?** Under `# Northing,Easting,Elevation`, three columns are read easting first, so the site is mirrored. A pad that balanced without the `#` showed 2,343.1 cy of cut.
- **Should a step between pads get the wall warning on any cells?** Two abutting pads at 105 and 107.4, with 1:1 slopes, get it on a survey that's 1,200 square, and not on one that's 1,500 square, which has 5 ft cells.
- **Should there be a way to save elsewhere?** Open s.csv and b/s.csv at once, before either has a plan, and save the first. The second is then told to use `--plan`, which it can't do without quitting and losing its work.
