# Notes

## Rules that must always hold
1. No lamp is hung twice, and no hanging position holds two lamps.
2. No circuit carries more than its stated wattage.
3. No beam touches a screen.
4. A side counts as lit only if its lamp is on that side and its beam covers the face.
5. Any spot without light from both sides is named on the plan.
6. The drawings are to scale, and a lamp that's aimed by its card points at the face.
7. Doing just what a rehang's cards say turns RIG into exactly the rig that's drawn and saved.
8. A bolted lamp never comes down, and RIG is never changed.
9. With nothing bolted or kept, a rehang lights at least as many spots from both sides as a plain
   run.
10. No card ever has a kept lamp taken down, re-aimed or replugged.
11. No run saves a rig.txt that drops or changes a kept lamp of the one that it replaces.
12. With lamps and watts to spare, in a plain run or a rehang, no spot lacks a side if moving lamps
    would give it both and cost no spot its pair, or cost only one later spot its pair.

## Other rules
- Everyone faces the congregation. To light a side, a lamp has to be 10° to 90° round from straight
  ahead, and 15° to 70° above the face.
- When there isn't enough, the most spots get both sides, and between equal plots a spot wins over
  all that are listed after it. The same then goes for one side. So the first spot goes dark if that
  lights two others.
- A beam needs no margin from a screen, and lamps have no least spacing.
- With lamps and watts to spare, the light is the best by that order, however tight the positions.
  If a kind of lamp or a circuit can run out, the search can light fewer spots than is possible, or
  favor a later one, and nothing limits by how many.
- The search for less work and better looks stops after a fixed effort. If lamps, watts or positions
  are short, a rehang can ask for more work than is needed.
- A beam is aimed at the center of the face, and nothing blocks it: not people, scenery or other
  lamps. The back of a screen counts as the screen.
- A beam that misses a screen by less than about 0.01° may be rejected as a hit. So may any beam
  from a lamp that all but touches a screen, within a thousandth of the screen's diagonal.
- A beam covers a face if it's as wide as the spot there. One with less than about 0.002% to spare
  may be rejected as too narrow.
- The search prefers beams that clear the screens by 3°, but allows closer ones. The card flags
  those with "aim with care", since it gives whole degrees.
- If no lamp in stock is wide enough for a side from a position at a good angle, but a kind with
  `count 0` is, the reason is "the lamps that are wide enough have a count of 0". That kind isn't
  tried against the screens or circuits. If there's such a position and no `lamp` line, the reason
  is "the venue lists no lamps".
- A lamp serves one side of one spot. Its spill onto another spot doesn't count.
- A spot that can't have both sides still gets one, if that costs no other spot its pair.
- Among plots that light as much, the search prefers lamps about 45° round and 40° up, with beams
  little wider than the spot. Wattage counts only toward circuits, and brightness isn't modeled.
- A circuit is filled up to its stated wattage, with no margin taken off.
- The same files always give the same plot. Without `--from`, a small edit can move many lamps.
- Lamps of one kind are interchangeable, and the cards number them along the bars.
- A spot may be off the stage. Pools are drawn only where they land on the stage's floor.
- Cards from earlier runs are removed before anything is saved. They're known by a name like
  card-7.svg and by their wording. Any file with the name of a new drawing is replaced, whatever it
  holds, unless it's the venue file or RIG, and then nothing is saved, and the message says which
  it is. rig.txt counts as a drawing.
- A drawing is one page, however tall. A long card, or a plan with long lists, prints on several
  sheets and may be cut through a line.
- Two runs that save in one folder take turns, so their drawings are never mixed.
- Two things of one kind can't have the same name, whatever its case, and two hanging positions
  can't be in the same place. A name can't have a colon, nor a comma if a circuit names it.
- A line of the venue ends at any of Unicode's line breaks, such as a lone carriage return.
- Lengths are rounded to a thousandth of the unit, and go up to 1,000 either way. A beam is 1° to
  179°, a bar has up to 1,000 positions, and wattages and counts go up to a million.

### Rehanging
- Light comes first, in the order above. Then come the fewest take-downs plus hangs, then the fewest
  re-aims plus replugs, and then looks.
- A sound rig that lights as much as a fresh search does is left alone, and so is an unchanged
  venue's own.
- A lamp stays if the plot has the same kind at its position. It's re-aimed unless both angles are
  within 0.01° of those wanted, and replugged if its circuit changes. Any other is taken down.
- A lamp that's within 0.01° is still re-aimed if that tiny error puts its beam on a screen, unless
  its angles are the nearest hundredths already.
- A lamp that isn't re-aimed is saved with the angles that it had. Finer angles in RIG are rounded
  to hundredths as they're read, and a pan isn't wrapped, so 315 isn't taken for -45.
- A bolted lamp uses one of its kind's `count`. If it lights no spot and isn't kept, it's idle: it
  keeps its aim and ends up unplugged, which counts as a replug if it was plugged in.
- In a short spot's reason, a position that's bolted to another kind is "taken", and a lamp that's
  bolted somewhere else is "in use".
- Idle lamps are gray on the side view and the cards too, and count in the plan's "3 of 4 hung".
- A rehang's cards number the lamps afresh along the bars, so one that's left can have a new number.
  One that comes down has none.
- Apart from its kept lamps, RIG may hit a screen, overload a circuit, use one that doesn't reach, or
  exceed a `count`.
- A rehang may take about three times as long as a plain run.

### Kept lamps
- A kept lamp may point any way, even up or at the congregation, so long as it misses the screens.
  Nothing stops its beam, not even the wall that it lights.
- Its position, its lamp and its watts are set aside before any spot is lit. In a short spot's
  reason its position is "taken", even for its own kind, and its watts can make the circuits "too
  full".
- One that's both `bolted` and `kept` uses just one of its kind's `count`.
- Kept lamps are numbered with the others, and count in the plan's "3 of 4 hung". Their cards give
  no angles, since nobody is to aim them.
- A kept lamp in the folder's rig.txt may gain or lose `bolted`, and that doesn't count as a change.
- In a rig.txt that can't be read as a rig, `kept` counts even in a comment, inside a longer word or
  in UTF-16. One that can't be opened at all isn't replaced either.
- If the venue has a bar or a circuit with a name like `A, kept`, those words in RIG mean that name,
  even if it has an `A` too. To keep a lamp on that `A`, write `kept` after the angles.
