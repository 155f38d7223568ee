# Reviews

## 2027-01-07, at fecb966

I ran the built program in a terminal, and found four bugs. None of them is a wrong volume or a false balance.

Tried, with nothing wrong:
- Together with nests, odd heights, a repeated rectangle, `b` and `u`, and the ticket's first case.
- Six sessions of random keys and window sizes, each saved and opened again.
- Surveys that are empty, doubled, tiny or at the limits, or have odd numbers or line endings. Large ones as a grid of 1.4 million shots, a circle, contours and cross sections, which all balanced where geometry says.
- Plans that are cut short, empty, replaced while open or in a missing folder, odd file names, and two windows on one plan.

### Bugs
Lengths are in feet, and a pad's place is its center.

1. **One piped survey's plan replaces another's.**
   - Input: in bash, run `tmp/main <(cat examples/ridge.csv)`, and press `a` `p` `q`. Then run `tmp/main <(cat other.csv)` on any other survey in feet, and press `x` `a` `p` `q`. Open the first again in the same way.
   - Right answer: the ridge's plan comes back, or the second run is refused as it is for two files of one name. Rule 6 in NOTES.md says that work on another survey never damages a saved plan.
   - What it did: the second run opened the ridge's pad as its own, and saved over it in 63.plan.json without saying whose plan that was. The ridge then opened with the other survey's pad, and its own was gone.

2. **`b` freezes the program for over three minutes on a tilted lot with gently sloped buildings.**
   - Input: a survey of `0,0,100`, `0,1200,100`, `1200,0,172` and `1200,1200,172`, with 15% shrinkage. The lot is 700 wide and 500 long, at 600, 600 and height 137, with a tilt east of 6% and 2:1 slopes. For i from 0 to 5 and j from 0 to 4, a level building is 60 wide and 40 long, at 350 + 100i, 440 + 80j and height 123 + 6.1i + 0.1j, with 20:1 slopes. Select the lot, leave Together off, and press `b`.
   - Right answer: a height within seconds. This plan opens in 1.5 s, and with 3:1 slopes on the buildings, `b` takes 3 s.
   - What it did: it balanced at 118.466 after 195 s. The screen showed no sign of work, and in a second run Ctrl-C did nothing for 221 s. With Together on, it took 27 s.

3. **A plan that's linked under its usual name opens, but can never be saved.**
   - Input: with ridge.csv in the working folder, save a plan by `--plan bid1.json`. Run `ln -s bid1.json ridge.csv.plan.json` and `tmp/main ridge.csv`, and press `a` `p`.
   - Right answer: it's saved in bid1.json, as it is when `--plan` names a link to that file. Or it's refused at the start, before any work is done.
   - What it did: it opened the plan, and then `p`, and `q` `y`, said "The plan wasn't saved: "./ridge.csv.plan.json": access is denied". The file is writable. No key saves elsewhere, so the session's work is lost unless the user guesses that the link is the cause.

4. **A survey or a plan can't be opened through a link that leaves the working folder.**
   - Input: put ridge.csv in ../shots. Run `ln -s ../shots surveys` and `tmp/main surveys/ridge.csv`. A link to the file itself does the same, and so does `--plan surveys/bid.json`.
   - Right answer: it opens, as a survey in ../shots does when it's named directly or by a link that's outside the working folder. NOTES.md says that a survey's links are followed.
   - What it did: it exited with 1 and "access is denied", after advice to edit package.stet, which a contractor can't follow.

### For the owner to decide
These follow the written rules, but could cost a user. Unless it says otherwise, the survey is 400 by 350 and flat at 100, and pads are level with 2:1 slopes.

- **Should a pad that a lower one hides get a warning?** A lot of 200 by 150 at 200, 175 is cut to 95. A building of 80 by 60 at 260, 175 and height 97 is flush with its edge, and the cut is 5,834.3 cy. Make the building 80.5 wide, and it isn't built at all: the cut is 6,223.1, and the wall warning goes away. A building that straddles two abutting cut lots is dropped as silently, though its paving is still counted.
- **Should `q` ask once another window has replaced the plan?** Window A saves, and B replaces the file after its own warning. In A, `p` says "Not saved", but the heading has no "(not saved)", and `q` quits without asking. A's pads are then in no file.
- **Should a slope that never meets its lot regrade it?** The ground rises 6% to the east from 100, and a lot of 300 by 200 at 200, 175 lies on it. A building of 60 by 40 at 100, 175 with 20:1 slopes makes no cut at 107.8, and 1,379.5 cy at 107.79. The warning about a wall is the same for both.
- **Should a suspect shot be pointed out?** One elevation of 0 in a 25 ft grid at 100 gave a pad at grade 2,314.8 cy of fill, with no flag. A file cut off in its last number, with 10 for 100, also opens and says BALANCED.
- **Should `# units meters` get a notice?** It's a comment, so the survey is read in feet, and only the labels show it.
- **Should a lot pick up a pad that it slides over?** With Together on, right, left and left took a lot from 200 to 195, and a pad that had only overlapped its edge from 295 to 285.

The limits in README.md are as it says, and still give no warning. A pad in the notch of an L-shaped survey said BALANCED. One narrow ditch to a ravine took a fill from 3,409 to 5,225 cy. A 5 by 200 walk on 2 ft cells showed 1,200 square feet.
