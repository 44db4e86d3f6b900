# Church Stage Lighting Plot

This program is for the leader of the volunteers who rehang a church's stage lights. You describe
the bars, lamps, circuits and screens, and the spots where people stand. It picks a lamp, a hanging
position and a circuit for each side of every spot, and keeps the beams off the screens. It then
draws a plan with each lamp's pool, a side view, and a hanging and aiming card for each bar.

## Making a plot

Build the program, and give it a venue file and a folder to save in:

    stet build
    tmp/main examples/christmas.txt tmp/christmas

That saves plan.svg, side.svg, card-1.svg, card-2.svg and so on in tmp/christmas, with the rig in
rig.txt, replacing any earlier ones. Open the drawings in a browser, and print them at 100% to keep
their scale. It also prints:

    7 of 8 spots lit from both sides, with 14 lamps.
    Angel: No light from either side: every beam that covers it would hit Right screen.
    Circuit A: 450 of 1800 W
    Circuit B: 1150 of 1800 W
    Circuit C: 1875 of 2400 W
    Circuit D: 1725 of 2400 W
    Circuit E: 1150 of 1200 W

It exits with 0 once the drawings are saved, even if some spots are short of light. It exits with 1
for a mistake in the venue or the rig, 2 for a wrong command or an unreadable file, and 3 if output
is lost, would replace the venue or the rig, or would lose a kept lamp.

## Describing the venue

A venue is a text file with a line for each thing in the room:

    # Lines can be in any order, and one that starts with # is a comment.
    title: Harvest Sunday
    units: feet
    stage: width 40, depth 24
    bar Front pipe: from -18 -8, to 18 -8, height 20, positions 10
    lamp Profile 26: beam 26, watts 575, count 4
    lamp Pin: beam 10, watts 150
    circuit A: watts 1800, bar Front pipe
    circuit B: watts 1800
    screen Lyrics: from -6 23, to 6 23, bottom 10, top 17
    spot Pulpit: at -8 4
    spot Choir: at 3 12, face 7, width 8

Left and right are as the congregation sees them. A place is two numbers: how far right of the
stage's center line, and how far back from its front edge. Heights are above the stage's floor.

| Line | What it gives |
|-|-|
| `units` | `feet` or `meters`. This line and `stage` are required. |
| `bar` | Its positions are evenly spaced, with one at each end, and numbered from `from`. A single one is in the middle. |
| `lamp` | `beam` is the whole cone in degrees. Light beyond it is ignored, so give the maker's wider "field angle". `count` is 1 if it's left out. |
| `circuit` | Repeat `bar` for each bar that it reaches. With none, it reaches them all. |
| `screen` | An upright rectangle between two places. |
| `spot` | `face` is the face's height (5.5 ft or 1.65 m if it's left out), and `width` is how wide the beam has to be there (3 ft or 0.9 m). List the spots that matter most first. |

## Rehanging from what's up

For the next holiday, give `--from` the rig that was saved last time:

    tmp/main examples/easter.txt tmp/easter --from tmp/christmas/rig.txt

That lights as much as it can, and then looks for the fewest lamps to take down and hang, then the
fewest to re-aim and replug, and only then for looks. It mends a rig that hits a screen, overloads a
circuit, uses one that doesn't reach or exceeds a `count`. Save in another folder than the rig's,
since the rig that you start from is never replaced. Each card gives every lamp's job, and the
summary ends with:

    Work: 1 to take down, 1 to hang, 5 to re-aim, 0 to replug, 8 to leave.

You can also write a rig by hand, with a line for each lamp. An empty file means bare bars. These
lines are for the venue that's shown above:

    # Comments and names are as in a venue.
    hung Profile 26: bar Front pipe, position 4, circuit A, pan -43.27, tilt 41.02
    hung Profile 26: bar Front pipe, position 9, bolted

Leave out `circuit` if the lamp is unplugged, and both angles if its aim is unknown. A negative pan
is leftward, and tilt is down from level. A `bolted` lamp never comes down. If it lights nobody,
it's idle: it's unplugged, drawn in gray and not counted in the first line.

Mark a lamp `kept` if it's on something other than a face, such as the wall cross or a banner:

    hung Pin: bar Front pipe, position 5, circuit A, pan 25.00, tilt 8.00, kept

It stays on, at its position, on its circuit and with its aim, whether or not it's `bolted` too. It
uses one of its kind's `count`, and its watts are in its circuit's total. It never counts as
lighting a spot, and isn't counted in the first line. It's drawn in white on a black square, with no
pool, and its card says that it's kept.

Nothing about a kept lamp is mended, so it's a mistake in the rig if one lacks a circuit or an angle,
hits a screen, or is on a circuit that doesn't reach it. So is keeping more watts than a circuit
has, or keeping and bolting more lamps than a `count`.

If the folder's rig.txt has a kept lamp, a run saves there only if the new rig keeps the same kind at
that position, with that circuit and those angles. Otherwise it changes nothing, and says to use
`--from` and another folder. A rig.txt that can't be read as a rig for this venue is spared if it has
`kept` anywhere, in any case. To let a lamp go, take the word off its line.

A name can have commas, as in `circuit A, stage left`. Where one would seem to end the name, rig.txt
has a colon in its place, so the circuit `A, bar 2` is saved as `circuit A: bar 2`.

## Limits to know about

**The search**

- With lamps and watts to spare, it lights the most spots that the positions allow, and the
  earliest. Where a kind of lamp or a circuit runs short too, it can leave spots short that could
  have been lit, or light a later one in place of an earlier one. Nothing limits by how many.
- When lamps, watts or positions are short, a rehang can ask for more work than is needed, and for
  far more in a very large venue.
- The order of the equipment's lines can change a rehang's work, and sometimes its light.
- The examples take well under a second, and 150 spots with 600 positions can take 25 seconds. A
  rehang takes up to about three times as long as a plain run, or five for a choir of hundreds.

**Rigs**

- A rig knows a lamp only by its position's number, so editing a bar's `positions` moves its kept
  lamp on paper. Its beam is then checked from the wrong place, and its real place counts as free.
- A rehang drops the rig's comments, so note somewhere else what a kept lamp is for.
- A rig's line that's cut short at a comma is accepted, and so can lose its `kept`. That lamp can
  then be re-aimed or taken down.
- A run that fails or is cut short while it saves can leave any of the drawings missing, and rig.txt
  too.

**Drawings**

- A card gives whole degrees, so a lamp that's set by those alone can be 0.7° off, and hit a screen
  that it clears by less. Center the beam on the person's face, and look at the screens.
- On the side view, another lamp on the same bar can cover a kept one. Its black square still shows.

## What's proved and what's only tested

The search isn't proved. Each lamp that it proposes is checked on every run, and if one failed, the
run would stop before it saved anything. It's proved that a plot which passes that check is for the
venue as it was read, and follows these rules:

- No lamp is hung twice, no more are hung than the church has, and no two hang in one place.
- No circuit carries more than its stated wattage, or feeds a bar that it doesn't reach.
- No beam touches a screen, so long as a spot's beam is centered on the face and a kept lamp hangs
  and points just as the rig says.
- A spot's lamp is on the side that it's counted for, within the angles in NOTES.md, and its beam is
  as wide as the spot at the face.

These things are proved too:

- The check refuses no lamp that follows those rules, unless its beam is only just wide enough or
  is wrongly taken to hit a screen.
- A bar's positions are evenly spaced, to the nearest thousandth of a foot or meter.
- The short spots are just those that lack a side, and the plan's warning writes the name of each.
- The new rig has just the plot's lamps, at its positions and on its circuits. A rehang's jobs turn
  the old rig into the new one, and leave a lamp up if the new rig has its kind there. Such a lamp
  is re-aimed or replugged only if its angles or its circuit change.
- No job takes down a bolted lamp. A kept lamp's only job is "leave", and it's never counted as
  lighting a spot. This rests on a check of those lamps in every rehang, which stops the run if it
  fails.
- Saving removes or replaces a file only after it has checked that file against a list of inputs,
  and checked the folder's rig.txt for kept lamps. Comparing two rigs finds just the kept lamps that
  were dropped or changed. That the list is right, and that the check reads rig.txt, compares it and
  refuses the run, is only tested.

The proofs are about runs that finish, and don't rule out a crash. Everything else is only tested:

- The search is compared with trying every plot in hundreds of small venues, for light and for work,
  and with a plain model of moving lamps in larger ones. The scripts in test/ and slow/ try very
  large ones.
- The trigonometry is compared with plain models. That covers the sine that each cone comes from,
  pan and tilt, a kept lamp's direction, whether a lamp is aimed well enough to be left, and that a
  beam which is 0.01° clear of a screen isn't rejected.
- The drawings and cards are read back for random rooms, and measured by their printed scale. Tests
  also do just what a rehang's cards say, and compare the result with the new rig.
- Saving is simulated with runs that are cut short and with two runs at once.
- Tests cover reading a venue, reading and writing a rig, the summary and the reasons for a short
  spot.
