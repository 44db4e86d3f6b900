# Church Stage Lighting Plot

Picks a lamp, a hanging position and a circuit for each side of every spot where someone stands,
keeping the beams off the projection screens. It draws a plan with each lamp's pool, a side view,
and a hanging and aiming card for each bar.

    stet build
    tmp/main examples/christmas.txt tmp/christmas

That saves plan.svg, side.svg, card-1.svg, card-2.svg and so on in tmp/christmas, with the rig in
rig.txt, replacing any earlier ones. Open the drawings in a browser, and print them at 100% to keep
their scale. It also prints:

    7 of 8 spots lit from both sides, with 14 lamps.
    Angel: No light from either side: every beam that covers it would hit Right screen.
    Circuit A: 450 of 1800 W
    Circuit B: 1150 of 1800 W
    Circuit C: 1875 of 2400 W
    Circuit D: 1725 of 2400 W
    Circuit E: 1150 of 1200 W

It exits with 0 once the drawings are saved, even if some spots are short of light. It exits with 1
for a mistake in the venue or the rig, 2 for a wrong command or an unreadable file, and 3 if output
is lost, would replace the venue or the rig, or would lose a kept lamp.

## Describing the venue

    # Lines can be in any order, and one that starts with # is a comment.
    title: Harvest Sunday
    units: feet
    stage: width 40, depth 24
    bar Front pipe: from -18 -8, to 18 -8, height 20, positions 10
    lamp Profile 26: beam 26, watts 575, count 4
    lamp Pin: beam 10, watts 150
    circuit A: watts 1800, bar Front pipe
    circuit B: watts 1800
    screen Lyrics: from -6 23, to 6 23, bottom 10, top 17
    spot Pulpit: at -8 4
    spot Choir: at 3 12, face 7, width 8

Left and right are as the congregation sees them. A place is two numbers: how far right of the
stage's center line, and how far back from its front edge. Heights are above the stage's floor.

| Line | What it gives |
|-|-|
| `units` | `feet` or `meters`. This line and `stage` are required. |
| `bar` | Its positions are evenly spaced, with one at each end, and numbered from `from`. A single one is in the middle. |
| `lamp` | `beam` is the whole cone in degrees. Light beyond it is ignored, so give the maker's wider "field angle". `count` is 1 if it's left out. |
| `circuit` | Repeat `bar` for each bar that it reaches. With none, it reaches them all. |
| `screen` | An upright rectangle between two places. |
| `spot` | `face` is the face's height (5.5 ft or 1.65 m if it's left out), and `width` is how wide the beam has to be there (3 ft or 0.9 m). List the spots that matter most first. |

## Rehanging from what's up

    tmp/main examples/easter.txt tmp/easter --from tmp/christmas/rig.txt

That lights as much as it can, and then looks for the fewest lamps to take down and hang, then the
fewest to re-aim and replug, and only then for looks. It mends a rig that hits a screen, overloads a
circuit, uses one that doesn't reach or exceeds a `count`. Save in another folder than the rig's,
since the rig that you start from is never replaced. Each card gives every lamp's job, and the
summary ends with:

    Work: 1 to take down, 1 to hang, 5 to re-aim, 0 to replug, 8 to leave.

You can also write a rig by hand, with a line for each lamp. An empty file means bare bars.

    # Comments and names are as in a venue.
    hung Profile 26: bar Front pipe, position 4, circuit A, pan -43.27, tilt 41.02
    hung Profile 26: bar Front pipe, position 9, bolted

Leave out `circuit` if the lamp is unplugged, and both angles if its aim is unknown. A negative pan
is leftward, and tilt is down from level. A `bolted` lamp never comes down. If it lights nobody,
it's idle: it's unplugged, drawn in gray and not counted in the first line.

Mark a lamp `kept` if it's on something other than a face, such as the wall cross or a banner:

    hung Pin: bar Front pipe, position 5, circuit A, pan 25.00, tilt 8.00, kept

It stays on, at its position, on its circuit and with its aim, whether or not it's `bolted` too. It
uses one of its kind's `count`, and its watts are in its circuit's total. It never counts as
lighting a spot, and isn't counted in the first line. It's drawn in white on a black square, with no
pool, and its card says that it's kept.

Nothing about a kept lamp is mended, so it's a mistake in the rig if one lacks a circuit or an angle,
hits a screen, or is on a circuit that doesn't reach it. So is keeping more watts than a circuit
has, or keeping and bolting more lamps than a `count`.

If the folder's rig.txt has a kept lamp, a run saves there only if the new rig keeps the same kind at
that position, with that circuit and those angles. Otherwise it changes nothing, and says to use
`--from` and another folder. A rig.txt that can't be read as a rig for this venue is spared if it has
`kept` anywhere, in any case. To let a lamp go, take the word off its line.

A name can have commas, as in `circuit A, stage left`. Where one would seem to end the name, rig.txt
has a colon in its place, so the circuit `A, bar 2` is saved as `circuit A: bar 2`.

## What's proved and what's tested

A search proposes the lights, and each is checked as it's added to the plot, on every run. It's
proved that every plot which passes that check follows these rules:

- No lamp is hung twice, no more are hung than the church has, and no two hang in one place. That
  includes idle and kept lamps.
- No circuit carries more than its stated wattage, or feeds a bar that it doesn't reach. That
  includes kept lamps.
- No beam touches any screen. That takes a spot's beam to be centered on the face, and a kept lamp
  to hang and point just as the rig says.
- Each beam that's for a spot covers its face: it lights all of a disc that's as wide as the spot,
  centered on the face and turned toward the lamp.
- Each such lamp is above its face, not behind it, and on the side that it's counted for. Its pan
  and tilt are within the limits in NOTES.md.

It's also proved that:

- The plot is for the venue as it was read, with no screen, circuit or spot dropped or changed.
- The check refuses no light that follows those rules, unless its beam is only just wide enough or
  is wrongly taken to hit a screen.
- Spacing positions along a bar puts each within half a thousandth of a foot or meter of its true
  place, in each direction. Two bars that have a position in one place agree on where it is.
- The list of short spots has every spot that lacks a side, and no spot that has both. The plan's
  warning writes the name of each.
- The new rig has just the plot's lamps, at the plot's positions and on its circuits.
- A rehang's jobs turn the old rig into the new one, position by position. A lamp stays up if the
  new rig has the same kind there. It's re-aimed only for new angles, and replugged only for a
  change of circuit.
- Saving removes or replaces a file only after finding that it isn't on a list of files to spare.
  That the list has the venue and the old rig is only tested.
- Nor does saving remove or replace a file until the folder's rig.txt has passed the check for kept
  lamps. Comparing two rigs finds just the kept lamps that are dropped or changed. That the check
  reads the file, compares it with the new rig and refuses the run is only tested.

Every rehang also checks that each bolted lamp is still in its place, and that each kept lamp still
has its place, circuit, aim and marks. If not, it stops before it saves anything. Once that check
has passed, it's proved that:

- No job takes down a bolted lamp.
- A kept lamp's only job is "leave", and it's never counted as lighting a spot.

The proofs stop at these places, where tests take over:

- **Trigonometry.** A cone comes from the floating-point sine of the lamp's half angle. It's proved
  to be rounded outward for screens and inward for faces, with a margin. The sine itself is tested
  against a series in whole numbers, at every thousandth of a degree. Working out pan and tilt is
  only tested. So is turning a kept lamp's pan and tilt into an axis, and that its cone is widened
  by enough to allow for rounding that.
- **Beams that are wrongly rejected.** The test for glare is proved never to pass a beam that hits.
  That it passes one that's 0.01° clear is only tested, and NOTES.md has the one exception.
- **The search.** Nothing proves that it proposes only good lights. If the check refused one, the
  run would stop before it saved anything.
- **The drawings.** Tests read the SVG back for random rooms, and compare it with a separate, plain
  model of the light. They measure the pools, the side view's beams and the room by the printed
  scale. They check each card's names, lengths, angles and clearances, and that the warning's names
  are on the page with nothing over them. With random names, they check that no text runs into the
  next column in Helvetica or Arial.
- **A rehang's cards.** Tests read them back for random rigs, do just what they say, and compare the
  result with the new rig. They check that each kept lamp's row says that it's kept.
- **Aiming.** The proofs are about a spot's beam being centered on the face. A card gives whole
  degrees, so a lamp that's set by those alone can be 0.7° off, and hit a screen that it clears by
  less. The angles in rig.txt are only tested, and so is whether a lamp is aimed well enough to be
  left alone.
- **How much a rehang lights.** Tests show that with nothing bolted or kept it lights as much as a
  plain run, and that an unchanged venue's own rig needs no work.
- **Saving.** Simulations cut a run short, and run two at once. No old drawing is left beside a new
  one, but a run that's cut short can leave any of the drawings missing, and rig.txt too.

Reading the venue is only tested too, and so is reading and writing a rig, with its `bolted` and
`kept` marks. So are the printed summary and the reasons why a spot is short. The proofs are about
runs that finish, and don't rule out a crash.

With lamps and watts to spare, the search lights the most spots that the positions allow, and the
earliest, in a plain run or a rehang. That's only tested. Choosing the spots is compared with trying
every set of up to 7, and whole plots of 12 to 24 spots with a plain model of moving lamps.

Where a kind of lamp or a circuit runs short too, the search can miss the best plot. It can then
leave spots short that could have been lit, or light a later one in place of an earlier one, and
nothing limits by how many. In the tests it lights as many spots as trying every plot does in about
450 small venues, and as many as the power allows in two large ones. The example takes well under a
second, and 150 spots with 600 positions take about 10 to 25 seconds.

A rehang isn't guaranteed the least work. In the tests it needs as little as trying every plot does
in 300 small venues, and again with rigs that often have kept lamps. When lamps, power or positions
are short, it can ask for more, and far more in a very large venue. It takes up to about three times
as long as a plain run, or five for a choir of hundreds, and slow/large_rehang.sh tries a large one.
