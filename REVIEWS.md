# Reviews

## 2027-01-08, at 5ffba8a
Two small bugs, and neither spoils a jacket. No lost design, panic, slow edit or wrong pattern was found.

### Bugs
1. **At 80 columns, `j` and `t` cut a rounding fault off before its amount.**
   - Input: in a terminal of 80 by 24, open `{"front_diameter":640,"sections":[{"length":1000}],"round_to":1,"tolerance":0.3}` and press `j`, then `t`.
   - Right answer: both flags in full, each ending "the edges differ by 0.38". README.md allows that terminal, and says that `j` shows all that's flagged and that the flag says by how much the edges differ. The fitter needs that amount to choose a tolerance.
   - What it did: it showed "! Barrel 1 misses the tolerance at marks 13-24 when rounded to 1 mm: the e…", and the other flag likewise. The table below gives the unrounded difference, 0.00. The status line has only the first flag and "(+1 more)", and nothing is exported, so the second amount can't be read without a wider terminal.
2. **A figure can leave its nearest multiple when nothing needs that.**
   - Input: export `{"front_diameter":640,"sections":[{"length":1050,"panels":3,"taper":{"rear_diameter":690}}],"round_to":1}`, and read the second row of Cone 1a's Overlap, which is 722.28 across at 0.01.
   - Right answer: 722. The ticket says to take the nearest where you can, and NOTES.md allows the other multiple only to keep an overlap or the tolerance. At 722 the overlap is still its full 25, no edge that meets another changes, and no figures change places. Cone 1b and 1c have 722 there.
   - What it did: it printed 723, and a From last of 26. (Mark 23, at 722.49, does need its 723.) It's rare: at a tolerance of 1, a search of some 2,700 plain boilers found at most three.

### For the owner to decide
These are gaps that README.md or NOTES.md names already.
- **An overlap in inches often stops the export.** README.md warns of that "with many panels", but two are enough. Take a barrel of 870 by 1000, with an overlap of 25.4, rounded to 1. `f` says that it "now has 2 panels, the fewest that fit", and both are at fault, by 1.19. No rounding would mend that. Of 252 engines with overlaps of 12.7, 19.05 or 25.4 and a tolerance of 1, 31 were refused at 0.5 and 67 at 1. Of 348 with overlaps in whole millimeters, one was at each. This bears on the open question in NOTES.md.
- **The search does miss roundings, and a finer Round to can do worse.** A flat-bottomed cone from 410 to 515 over 35, in 2 panels, with an overlap of 20 and a tolerance of 1, exports at 1 but is refused at 0.5. It would be sound with every figure at its nearest, except Cone 1a's Down of 49.48 at 49.0.
- **A command's letter in a typed number changes the design, with no message.** On the sample boiler, `80cm` and Enter as a length adds a cone. `2000x1000` and Enter as the sheet's length removes Barrel 1, and makes the sheet 1000 long. Both are saved, and `u` undoes them only until you quit. NOTES.md says that a command does its usual job, but also that a number with a unit in it is refused.

### What was tried
All of it was on the built program, through a terminal.
- **Rounding:** 600 engines at each Round to, read back for multiples, blanks, From last, marks and unchanged templates. On 1,500 more, the edges and overlaps of every export were measured from its text, and were sound. On 60 at 1, with a tolerance of 1, the tables' lines were at most 1.08 from the templates'.
- **Geometry:** 550 exports against a separate unrolling by triangles, with up to 12 panels, and holes that straddle or just touch seams and rings.
- **Limits:** 3,000 designs from the smallest sizes to the largest, which each opened within a quarter of a second. The slowest export, with 100 pipes at a tolerance of 0.05, took 4 s.
- **Files:** bad, repeated and odd values of `round_to`, an empty file and one cut short, a design and an export reached through links, two copies at once, and signals or a closed terminal just after an edit.
- **Keys:** the ticket's first case, keys pressed during the export's question, and 80 runs of 600 random keys, in terminals of several sizes.

## 2027-01-08, at 7f7804e
The same code again, looking where the first review didn't. Two small bugs. No wrong line or figure was found.

### Bugs
1. **Where a hole bites into an edge, a template prints numbers by the wrong marks, over each other, or off the metal.**
   - Input: in a new design, press Tab twice, type `840` and Enter, which puts the dome just over the first ring, and press `e`. Do the same with `1070` and `850`. Look at Barrel 1's template, where the hole meets the rear edge at 1000 down.
   - Right answer: each number can be read, and is by its own mark, on the piece. The fitter puts like numbers together, and README.md says that each is printed by its own line.
   - What it did, with places given as across and down to a number's middle:
     - At 840, two numbers change places. The ring's 14 is printed at 1089, 986, which is 2 mm from the hole's mark 66 and 14 mm from its own. The 66 is at 1097, 998, which is 9 mm from the ring's mark 14 and 13 mm from its own.
     - At 1070, the ring's 15 and the hole's 77 are printed on top of each other. They're 8 and 7 mm high, and their middles are 2 mm apart.
     - At 850, the hole's 65, 66, 106 and 107 are 8 to 19 mm beyond the rear edge, so they're cut off with the waste.
   - Of the 33 positions from 840 to 1160, in tens, 9 have numbers that change places or overprint, and 12 have some off the barrel's blank. A hole across a seam puts some off the blank too: leave the dome at 550, and make the barrel's seam 20.
2. **A change isn't saved if Ctrl-Z follows it within a second.**
   - Input: from a shell, open `{"front_diameter":640,"sections":[{"length":1000}]}`, type `1234` and Enter, and press Ctrl-Z at once, as someone might for undo. Wait, and start the program again on that file.
   - Right answer: a length of 1234. NOTES.md says that a changed design is saved within a second.
   - What it did: the file still had 1000, and the second copy showed that, with no warning. `fg`, `kill %1` or closing the terminal does save the change. But once the second copy has saved an edit, the first can only print its design.

### For the owner to decide
- **A hole near a panel's corner cuts that corner loose, with no flag.** Export `{"front_diameter":640,"sections":[{"length":1000},{"length":700,"seam":20}],"uprights":[{"kind":"dome","position":1150,"diameter":340,"height":260}]}`. The hole crosses Barrel 2's front edge and its seam, so a chip of 56 by 44 mm, overlap included, falls away when it's cut. It's part of the jacket, and nothing says to keep it. NOTES.md settles only a hole that crosses both seams.
- **An export replaces the last without asking, and doesn't say which design it's from.** A note added to the end of patterns/engine.txt was lost at the next `e`. A design named `engine` replaced the export of `engine.json`, though README.md warns only of two with one file name. Neither file has a name or a date in it, so printed sheets from two exports can't be told apart, and NOTES.md says not to mix them.
- **Removing a cone resizes what's behind it, with no message.** On the sample boiler, add a barrel behind the cone, and remove the cone. That barrel goes from 760 to 640, and the status line stays green. NOTES.md has the rule, but README.md and the help don't.
- **Two warnings that a fitter might expect aren't given,** as NOTES.md says. The template of a barrel of 200 under a dome of 340 doesn't say that it's cut through. Two domes of 300, at 150 and 450 on a barrel of 600, export with no question, though they leave it joined only at points.

### What was tried
All of it was on the built program, through a terminal.
- **Templates:** the place and size of every number, on 495 ordinary engines, and on the sample boiler with its dome moved along and its seam moved round. Of those engines, 18 had overprinted numbers, and 16 had a pair that changed places.
- **Holes:** 397 exports whose upright comes within 0.01 to 10 mm of the boiler's side, with the hole's table compared with the true curve. The worst strayed by 0.78 of the tolerance.
- **Typing:** 20 odd numbers, control keys within a number, and a paste. A paste, Delete and Ctrl-H are ignored.
- **The screen:** the close-up, Tab within the tables, resizing each page from 1 by 1 to 300 by 100, and 8,000 edits followed by 7,999 undos.
- **Saving:** during the export's question, while an arrow is held, and after Ctrl-Z with `fg`, `bg`, `kill` or `exit`.
- **Files:** misspelled keys, three decimals, a byte-order mark, a missing folder, names that aren't UTF-8, and a folder or a device as the design or as `--out`.
