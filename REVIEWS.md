# Reviews

## 2027-01-08, at 5ffba8a
Two small bugs, and neither spoils a jacket. No lost design, panic, slow edit or wrong pattern was found.

### Bugs
1. **At 80 columns, `j` and `t` cut a rounding fault off before its amount.**
   - Input: in a terminal of 80 by 24, open `{"front_diameter":640,"sections":[{"length":1000}],"round_to":1,"tolerance":0.3}` and press `j`, then `t`.
   - Right answer: both flags in full, each ending "the edges differ by 0.38". README.md allows that terminal, and says that `j` shows all that's flagged and that the flag says by how much the edges differ. The fitter needs that amount to choose a tolerance.
   - What it did: it showed "! Barrel 1 misses the tolerance at marks 13-24 when rounded to 1 mm: the e…", and the other flag likewise. The table below gives the unrounded difference, 0.00. The status line has only the first flag and "(+1 more)", and nothing is exported, so the second amount can't be read without a wider terminal.
2. **A figure can leave its nearest multiple when nothing needs that.**
   - Input: export `{"front_diameter":640,"sections":[{"length":1050,"panels":3,"taper":{"rear_diameter":690}}],"round_to":1}`, and read the second row of Cone 1a's Overlap, which is 722.28 across at 0.01.
   - Right answer: 722. The ticket says to take the nearest where you can, and NOTES.md allows the other multiple only to keep an overlap or the tolerance. At 722 the overlap is still its full 25, no edge that meets another changes, and no figures change places. Cone 1b and 1c have 722 there.
   - What it did: it printed 723, and a From last of 26. (Mark 23, at 722.49, does need its 723.) It's rare: at a tolerance of 1, a search of some 2,700 plain boilers found at most three.

### For the owner to decide
These are gaps that README.md or NOTES.md names already.
- **An overlap in inches often stops the export.** README.md warns of that "with many panels", but two are enough. Take a barrel of 870 by 1000, with an overlap of 25.4, rounded to 1. `f` says that it "now has 2 panels, the fewest that fit", and both are at fault, by 1.19. No rounding would mend that. Of 252 engines with overlaps of 12.7, 19.05 or 25.4 and a tolerance of 1, 31 were refused at 0.5 and 67 at 1. Of 348 with overlaps in whole millimeters, one was at each. This bears on the open question in NOTES.md.
- **The search does miss roundings, and a finer Round to can do worse.** A flat-bottomed cone from 410 to 515 over 35, in 2 panels, with an overlap of 20 and a tolerance of 1, exports at 1 but is refused at 0.5. It would be sound with every figure at its nearest, except Cone 1a's Down of 49.48 at 49.0.
- **A command's letter in a typed number changes the design, with no message.** On the sample boiler, `80cm` and Enter as a length adds a cone. `2000x1000` and Enter as the sheet's length removes Barrel 1, and makes the sheet 1000 long. Both are saved, and `u` undoes them only until you quit. NOTES.md says that a command does its usual job, but also that a number with a unit in it is refused.

### What was tried
All of it was on the built program, through a terminal.
- **Rounding:** 600 engines at each Round to, read back for multiples, blanks, From last, marks and unchanged templates. On 1,500 more, the edges and overlaps of every export were measured from its text, and were sound. On 60 at 1, with a tolerance of 1, the tables' lines were at most 1.08 from the templates'.
- **Geometry:** 550 exports against a separate unrolling by triangles, with up to 12 panels, and holes that straddle or just touch seams and rings.
- **Limits:** 3,000 designs from the smallest sizes to the largest, which each opened within a quarter of a second. The slowest export, with 100 pipes at a tolerance of 0.05, took 4 s.
- **Files:** bad, repeated and odd values of `round_to`, an empty file and one cut short, a design and an export reached through links, two copies at once, and signals or a closed terminal just after an edit.
- **Keys:** the ticket's first case, keys pressed during the export's question, and 80 runs of 600 random keys, in terminals of several sizes.
