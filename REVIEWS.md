# Reviews

## 2027-01-09, second review, of commit 863a164: one bug

### Bug: when positions are tight, it lights two or three spots fewer than it could
NOTES.md allows the search to light "one spot fewer than is possible". This choir of 24 in two rows
has 50 positions, and lamps and watts to spare:

    cat > choir.txt <<END
    units: feet
    stage: width 32, depth 24
    bar Front: from -25 -6, to 25 -6, height 10, positions 50
    lamp LED: beam 36, watts 150, count 100
    circuit A: watts 20000
    END
    for y in 2 6; do for x in $(seq -11 2 11); do
      echo "spot Singer $x/$y: at $x $y"
    done; done >> choir.txt
    tmp/main choir.txt plain

**The right answer** is 24 of 24, with two positions left over, or at worst 23. The program's own
check passes such a plot, since this prints `24 of 24 spots lit from both sides, with 48 lamps`:

    for p in $(seq 50); do echo "hung LED: bar Front, position $p"; done > all.txt
    tmp/main choir.txt full --from all.txt

**The plain run** exits with 0 and prints the lines below, so the leader would think that the church
needs another bar. A rehang from plain/rig.txt also lights 22, and asks for no work.

    22 of 24 spots lit from both sides, with 45 lamps.
    Singer 9/6: No light from the left: the positions that would do are taken.
    Singer 11/6: No light from either side: the positions that would do are taken.

It grows with the choir. With `from -43 -10, to 43 -10, height 12, positions 120`, `count 500`,
`watts 100000` and rows from -29 to 29, it lights 57 of 60, and all 60 can be lit. Nearly every case
was a wide group under a long, low bar. It was also two short in 1 of 800 venues with scattered
spots, and one short in venues with as few as 10 spots.

### What was tried
- About 14,000 venues of 8 to 80 spots that are tight only for positions, against the exact most
  that can be lit. They had no screens.
- About 2,500 rehangs of 4 to 30 spots after a small change with a known repair, such as a lost,
  stray or unplugged lamp. None asked for more work than that repair.
- 1,000 rehangs for new spots, each with the equipment's lines in four orders. Some had bolted lamps,
  or two people in one place. Each saved rig needed no work the next time.
- Printing a plan of two sheets and a card to PDF from Chromium. They kept their scale.
- The drawings for stacked bars, a far balcony and lamps a foot apart.
- Other encodings, trailing comments, odd numbers, a lamp in a screen's plane, a folder in a
  drawing's place, and a full disk for the summary.
- Up to 288 circuits, and spare power that no spot can use. The slowest run took 14 s.

### For the owner to decide
These add to the first review's list. Each was seen, and the worst are first.

1. **When positions are tight, a later spot is often lit in place of an earlier one.** README.md
   says to list the spots that matter most first, and NOTES.md allows exceptions. There was one in 54
   of 472 random venues with 20 to 50 spots, and in none of 328 with 8 or 12. In one, the 12th of 20
   spots was dark and the 16th was lit, though they could have been swapped.
2. **The order of the equipment's lines can change the work.** It did in 15 of those 1,000 rehangs,
   and changed the light in 6, never with plenty of everything. With 6 spots and just 12 lamps, one
   order took down one lamp and hung one, and another took down two and hung two.
3. **On the side view, a kept lamp is covered by any other lamp on its bar.** Keep one at position 4
   and leave one idle at position 1. They show as one gray lamp on a black square, which isn't in
   the key. The plan does the same where one bar is above another, and there two lit lamps show as
   one. The cards are right.
4. **`count 0` gives a misleading reason.** If the only lamp that's wide enough has `count 0`, as
   when borrowed lamps have gone back, a spot's reason is "no lamp is wide enough to cover it".
5. **A hand-copied rig that's cut short loses `kept` with no warning,** since that's the line's last
   word. A line that ends `tilt 8.00,` is accepted, and its lamp is taken down.

## 2027-01-09, of commit 7628b85: no bug found

### What was tried
- The 15 given cases and slow/large_rehang.sh, and a look at the example's drawings in a browser
  with a kept lamp.
- 7,400 random venues, each planned and then rehung with random bolted, kept and stray lamps, against
  a separate model of the light. It agreed on which rigs to refuse, and on watts, counts and glare.
  No kept lamp changed, and each saved rig needed no work the next time. In about 4,000 small ones,
  the light and the work were the best that trying every plot gives.
- About 500 venues of 8 to 60 spots that were built from a known answer, with no lamp to spare.
- 2,500 venues with odd names (commas, `kept`, markup, invisible characters). Those that were
  accepted gave well-formed SVG, and rigs that read back with their marks.
- Misspelled and repeated marks, huge and wrapped angles, a venue with no spots, and swapped files.
- The rig through links, `..` and a pipe, a write that fails, and two runs in one folder at once.
- Up to 300 spots, 8,000 positions or 150 kinds of lamp. The slowest plain run took 15 s, and the
  slowest rehang 32 s.

### For the owner to decide
None of these breaks a stated rule, and most are named in README.md or NOTES.md. Each was seen, and
could hurt a user. The worst are first.

1. **Forgetting `--from` loses the kept lamps, with no warning.** A plain run into a folder whose
   rig.txt has the cross's `kept` line exits with 0 and replaces that file. So does a rehang from
   another rig. The angles that took an evening are gone, unless there's another copy, and the new
   cards know nothing of that lamp's position or watts. A hand-written rig.txt goes the same way.
2. **Editing a bar moves its kept lamp on paper.** A rig knows a lamp only by its position's number.
   Keep one at position 4 of a 30 ft bar, and change `positions 7` to `positions 5`. Its card says
   "Leave as it is" at 22.5 ft, though it hangs at 15 ft. Its beam is checked from the wrong place,
   and its real place counts as free.
3. **A lamp that's set by a card's whole degrees can hit a screen.** In feet, hang a 26° lamp at
   `-10 -10`, 18 up, with `spot Pulpit: at 0 0` and
   `screen Lyrics: from 4 8, to 12 8, bottom 5, top 14`. The card says "45° right, 41° down, 0.1°
   clear, aim with care". At just those angles the beam is 0.3° onto the screen, and the program
   itself refuses to keep it there. A kept lamp that's as close gets no warning on its card.
4. **The lamp on the cross can be refused for a screen that's behind the wall.** On a stage 20 ft
   deep, take a 10° lamp at `0 -10`, 18 up, with `pan 0.00, tilt 8.00, kept`. Add
   `screen Foyer: from -4 40, to 4 40, bottom 8, top 13`, and the run exits with 1.
5. **A save that fails has already removed the old files.** When the first write failed, the run
   exited with 3 and left the folder empty, without even its old rig.txt.
6. **With no watts to spare, a spot is often left short that could be lit,** and the reason given is
   "the circuits are too full". Where each circuit had just the watts for a known full plot, that
   happened in 6 of 149 venues with 8 spots, 53 of 72 with 15, and 37 of 38 with 30 or 60. It was
   never more than one spot. It never happened when those circuits had 2,400 W each.
7. **The refusal to replace the rig doesn't say why.** Rehanging into the rig's own folder prints
   `the drawings weren't all saved: "advent/rig.txt": it already exists`. A volunteer could take
   that as a hint to delete the rig.
8. **A rehang drops the rig's comments,** so `# The cross on the back wall.` isn't in the next
   rig.txt. Nothing else records what a kept lamp is for.
9. **With circuits named both `A` and `A, kept`,** a line that ends `circuit A, kept` isn't kept,
   and its lamp can be taken down. Such a name is unlikely.
