# Reviews

## 2027-01-09, of commit 7628b85: no bug found

### What was tried
- The 15 given cases and slow/large_rehang.sh, and a look at the example's drawings in a browser
  with a kept lamp.
- 7,400 random venues, each planned and then rehung with random bolted, kept and stray lamps, against
  a separate model of the light. It agreed on which rigs to refuse, and on watts, counts and glare.
  No kept lamp changed, and each saved rig needed no work the next time. In about 4,000 small ones,
  the light and the work were the best that trying every plot gives.
- About 500 venues of 8 to 60 spots that were built from a known answer, with no lamp to spare.
- 2,500 venues with odd names (commas, `kept`, markup, invisible characters). Those that were
  accepted gave well-formed SVG, and rigs that read back with their marks.
- Misspelled and repeated marks, huge and wrapped angles, a venue with no spots, and swapped files.
- The rig through links, `..` and a pipe, a write that fails, and two runs in one folder at once.
- Up to 300 spots, 8,000 positions or 150 kinds of lamp. The slowest plain run took 15 s, and the
  slowest rehang 32 s.

### For the owner to decide
None of these breaks a stated rule, and most are named in README.md or NOTES.md. Each was seen, and
could hurt a user. The worst are first.

1. **Forgetting `--from` loses the kept lamps, with no warning.** A plain run into a folder whose
   rig.txt has the cross's `kept` line exits with 0 and replaces that file. So does a rehang from
   another rig. The angles that took an evening are gone, unless there's another copy, and the new
   cards know nothing of that lamp's position or watts. A hand-written rig.txt goes the same way.
2. **Editing a bar moves its kept lamp on paper.** A rig knows a lamp only by its position's number.
   Keep one at position 4 of a 30 ft bar, and change `positions 7` to `positions 5`. Its card says
   "Leave as it is" at 22.5 ft, though it hangs at 15 ft. Its beam is checked from the wrong place,
   and its real place counts as free.
3. **A lamp that's set by a card's whole degrees can hit a screen.** In feet, hang a 26° lamp at
   `-10 -10`, 18 up, with `spot Pulpit: at 0 0` and
   `screen Lyrics: from 4 8, to 12 8, bottom 5, top 14`. The card says "45° right, 41° down, 0.1°
   clear, aim with care". At just those angles the beam is 0.3° onto the screen, and the program
   itself refuses to keep it there. A kept lamp that's as close gets no warning on its card.
4. **The lamp on the cross can be refused for a screen that's behind the wall.** On a stage 20 ft
   deep, take a 10° lamp at `0 -10`, 18 up, with `pan 0.00, tilt 8.00, kept`. Add
   `screen Foyer: from -4 40, to 4 40, bottom 8, top 13`, and the run exits with 1.
5. **A save that fails has already removed the old files.** When the first write failed, the run
   exited with 3 and left the folder empty, without even its old rig.txt.
6. **With no watts to spare, a spot is often left short that could be lit,** and the reason given is
   "the circuits are too full". Where each circuit had just the watts for a known full plot, that
   happened in 6 of 149 venues with 8 spots, 53 of 72 with 15, and 37 of 38 with 30 or 60. It was
   never more than one spot. It never happened when those circuits had 2,400 W each.
7. **The refusal to replace the rig doesn't say why.** Rehanging into the rig's own folder prints
   `the drawings weren't all saved: "advent/rig.txt": it already exists`. A volunteer could take
   that as a hint to delete the rig.
8. **A rehang drops the rig's comments,** so `# The cross on the back wall.` isn't in the next
   rig.txt. Nothing else records what a kept lamp is for.
9. **With circuits named both `A` and `A, kept`,** a line that ends `circuit A, kept` isn't kept,
   and its lamp can be taken down. Such a name is unlikely.
