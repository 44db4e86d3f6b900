# Notes

## Open questions about the spec
- **What counts as light from a side?** The spec doesn't say. Here everyone faces the congregation,
  and a lamp has to be 10° to 90° round from straight ahead, and 15° to 70° above the face.
- **Who goes without when there isn't enough?** Here the most spots get both sides, and between
  equal plots the spots that are listed first win.

## Rules that must always hold
1. No lamp is hung twice, and no hanging position holds two lamps.
2. No circuit carries more than its stated wattage.
3. No beam touches a screen.
4. A side counts as lit only if its lamp is on that side and its beam covers the face.
5. Any spot without light from both sides is named on the plan.
6. The drawings are to scale, and a lamp that's aimed by its card points at the face.
