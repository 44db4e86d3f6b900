# Notes

## Rules that must always hold
1. No lamp is hung twice, and no hanging position holds two lamps.
2. No circuit carries more than its stated wattage.
3. No beam touches a screen.
4. A side counts as lit only if its lamp is on that side and its beam covers the face.
5. Any spot without light from both sides is named on the plan.
6. The drawings are to scale, and a lamp that's aimed by its card points at the face.
7. Doing just what a rehang's cards say turns RIG into exactly the rig that's drawn and saved.
8. A bolted lamp never comes down, and a kept one is never taken down, re-aimed or replugged.
9. No run changes RIG, or saves a rig.txt that drops or changes a kept lamp of the one that it
   replaces.
10. With nothing bolted or kept, a rehang lights at least as many spots from both sides as a plain
    run.
11. With lamps and watts to spare, in a plain run or a rehang, no spot lacks a side if moving lamps
    would give it both and cost no spot its pair, or cost only one later spot its pair.

## Other rules

### Light
- Everyone faces the congregation. To light a side, a lamp has to be 10° to 90° round from straight
  ahead, and 15° to 70° above the face.
- A lamp serves one side of one spot. Its spill onto another spot doesn't count.
- Nothing blocks a beam: not people, scenery, other lamps or the wall that a kept lamp lights. The
  back of a screen counts as the screen.
- Nothing has a margin. A beam may just miss a screen, lamps have no least spacing, and a circuit is
  filled up to its stated wattage.
- A beam that misses a screen by less than about 0.01° may be rejected as a hit. So may any beam
  from a lamp that all but touches a screen, within a thousandth of the screen's diagonal. One with
  less than about 0.002% of its width to spare may be rejected as too narrow.

### Choosing a plot
- When there isn't enough, the most spots get both sides, and between equal plots a spot wins over
  all that are listed after it. So the first spot goes dark if that lights two others. What's left
  then gives one side to the other spots, in the same way.
- For looks, the search prefers lamps about 45° round and 40° up, with beams that are little wider
  than the spot and clear the screens by 3°. The card flags a closer one with "aim with care".
  Wattage counts only toward circuits, and brightness isn't modeled.
- The search stops after a fixed effort, and the same files always give the same plot. Without
  `--from`, a small edit can move many lamps.

### Reasons for a short spot
- If no lamp in stock is wide enough for a side from a position at a good angle, but a kind with
  `count 0` is, the reason is "the lamps that are wide enough have a count of 0". That kind isn't
  tried against the screens or circuits. If there's such a position and no `lamp` line, the reason
  is "the venue lists no lamps".
- A position is "taken" if it has a kept lamp of any kind, or a bolted lamp of another kind. A lamp
  that's bolted or kept somewhere else is "in use", and a kept lamp's watts can make the circuits
  "too full".

### Rehanging
- A sound rig that lights as much as a fresh search does is left alone, and so is an unchanged
  venue's own.
- A lamp stays if the plot has the same kind at its position, and any other is taken down. One that
  stays is replugged if its circuit changes.
- A lamp that stays keeps the angles that it had if both are within 0.01° of those wanted, and is
  re-aimed if not. It's also re-aimed if so tiny an error puts its beam on a screen, unless its
  angles are the nearest hundredths already.
- A lamp that's bolted, kept or both uses just one of its kind's `count`.
- An idle lamp keeps its aim, and unplugging it counts as a replug.
- A kept lamp may point any way that misses the screens, even up or at the congregation.

### Drawings
- Lamps of one kind are interchangeable. Every run numbers them afresh along the bars, so one that's
  left can have a new number, and one that comes down has none.
- Idle and kept lamps are numbered with the others, and count in the plan's "3 of 4 hung". Their
  cards give no angles.
- A spot may be off the stage. Pools are drawn only where they land on the stage's floor.
- A drawing is one page, however tall. A long card, or a plan with long lists, prints on several
  sheets and may be cut through a line.

### Saving
- Cards from earlier runs are removed before anything is saved. They're known by a name like
  card-7.svg and by their wording.
- Any file with the name of a new drawing is replaced, whatever it holds. If a file that would go is
  the venue or RIG, nothing is saved, and the message says which it is.
- A kept lamp in the folder's rig.txt may gain or lose `bolted`, and that doesn't count as a change.
- In a rig.txt that can't be read as a rig, `kept` counts even in a comment, inside a longer word or
  in UTF-16. One that can't be opened at all isn't replaced either.
- Two runs that save in one folder take turns, so their drawings are never mixed.

### Reading the files
- Two things of one kind can't have the same name, whatever its case, and two hanging positions
  can't be in the same place. A name can't have a colon, nor a comma if a circuit names it.
- A line ends at any of Unicode's line breaks, such as a lone carriage return.
- Lengths are rounded to a thousandth of the unit, and go up to 1,000 either way. A beam is 1° to
  179°, a bar has up to 1,000 positions, and wattages and counts go up to a million.
- Angles in RIG are rounded to hundredths, and a pan isn't wrapped, so 315 isn't taken for -45.
- If the venue has a bar or a circuit with a name like `A, kept`, those words in RIG mean that name,
  even if it has an `A` too. To keep a lamp on that `A`, write `kept` after the angles.
