// Picks a lamp, a position and a circuit for each side of every spot.
//
// Fitting lamps onto circuits is bin packing, so there's no quick way to the best plot. This search
// keeps forcing one spot's lights into a draft, rehangs whatever that displaced, and keeps the
// change unless it's worse. Its seed is fixed, so the same venue always gives the same plot.
// Sharing out the positions does have an exact answer, which is left to shifting.stet.
import graph
import random { Rng }
import ./choices { Choice, choices_from }
import ./draft { Draft, Packing, Slot, slot_of, spot_of }
import ./effort { Baseline, Effort, new_lamp }
import ./pairs { Needs, best_pairs }
import ./plot { Plot }
import ./rig { Rig, bare_rig, spare_watts }
import ./score { Measure, Score }
import ./venue { Side, Venue }
import ./work { Work }

part rehang, shifting

const base_rounds = 2000
const rounds_per_spot = 400

// A round rehangs a few other spots along with its target, which lets lamps move between circuits.
const max_other_spots = 3

// How often a side is forced to take a random choice, and not just filled with what's free.
const force_target_chance = 0.75
const force_other_chance = 0.15

// How often a forced lamp that's up keeps its own circuit, even if other lamps have to give way.
const keep_circuit_chance = 0.5

// The search has these goals in turn. While it works on one, it ignores the later ones, which would
// otherwise block changes that only pay off a few rounds later.
//
// Spare watts are only of use together, so a change that scatters them and gains nothing is kept
// only by `scatter_chance`. In a rehang, one that adds work and gains nothing is kept only by
// `detour_chance`.
table Goal           | measure: Measure | packing: Packing | scatter_chance: F64 | detour_chance: F64 {
  // The most spots with both sides.
  most_pairs         | :pairs           | :tightest        | 0.03                | 0.01
  // Both sides for those that are listed first, and then one side for the others, in that order.
  most_sides         | :light           | :tightest        | 0.3                 | 0.01
  // Take-downs plus hangs, and then re-aims plus replugs. Only a rehang has these two.
  fewest_moves       | :moves           | :tightest        | 1.0                 | 0.2
  fewest_adjustments | :work            | :tightest        | 1.0                 | 0.0
  best_looks         | :everything      | :roomiest        | 1.0                 | 0.0
}

fn Goal.is_about_light(self) -> Bool { self is :most_pairs | :most_sides }

// Only the goal changes as a search goes on, and with it the order of the choices.
type Search {
  venue: read Venue,
  rig: read Rig,        // Every plot has to allow for its bolted and kept lamps.
  capacity: List<Int>,  // The watts that each circuit has for lighting spots.
  baseline: Baseline,
  choices: List<List<Choice>>,  // For each slot, in the order that the goal prefers.
  goal: Goal = :most_pairs,
}

// It counts work from bare bars, so it takes no notice of the lamps that could come down.
fn Search.new(venue: Venue, rig: Rig) -> Search {
  Search {
    venue,
    rig,
    capacity: spare_watts(venue, rig),
    baseline: Baseline(venue, bare_rig(venue)),
    choices: choices_from(venue, rig),
  }
}

// A plain run is a rehang from bare bars.
pub fn plan(venue: Venue) -> Plot {
  // So the Plot's claims are about the leader's own screens, circuits and spots.
  claim identical(result.venue, venue)

  rehang(venue, bare_rig(venue))
}

// Finds the most light that it can, and then the best looks.
fn Search.start_afresh(edit self) -> Draft {
  var draft = Draft(@venue, @rig), rng = random.new(1)
  for goal in [Goal.most_pairs, :most_sides] {
    @pursue(goal)
    @fill(edit draft, @every_spot())
    draft = @improve(draft, edit rng)
  }

  ideal = @ideal_pairs()
  _ = @shift_lamps(edit draft, ideal)
  @pursue(:best_looks)
  loop {
    @fill(edit draft, @every_spot())
    draft = @improve(draft, edit rng)

    // After this, no dark side could be lit with what's left over.
    @fill(edit draft, @every_spot())

    // Choosing for looks can free a kind of lamp, or a circuit, that a shift was short of.
    if not @shift_lamps(edit draft, ideal) { return draft }
  }
}

fn Search.every_spot(self) -> List<Size> { List.filled_by(@venue.spots.size, spot => spot) }

// While the goal is light, the lamps that draw the least come first. Then come the choices that
// take the least work, and then those that look best.
fn Search.pursue(edit self, goal: Goal) {
  @goal = goal
  for edit list in @choices {
    list.sort_by_int(choice => choice.cost)
    list.sort_by(choice => @baseline.least_effort(choice))
    if goal.is_about_light() { list.sort_by_int(choice => @venue.lamps[choice.lamp].watts) }
  }
}

fn Search.rounds(self) -> Int { base_rounds + rounds_per_spot * @venue.spots.size }

// The draft that the rounds have reached, and what each round needs to know about it.
data Progress { draft: Draft, score: Score, effort: Effort, targets: List<Size> }

fn Search.start_from(self, take draft: Draft) -> Progress {
  score = @score(draft, @goal.measure)
  Progress { score, effort: draft.effort(@baseline), targets: @targets(draft), draft }
}

// Runs the rounds for the current goal, and returns the draft that they end with.
fn Search.improve(self, take start: Draft, edit rng: Rng) -> Draft {
  var progress = @start_from(start)
  for _ in 0..@rounds() {
    target = rng.choice(progress.targets) else break
    _ = @run_round(edit progress, target, edit rng)
  }

  progress.draft
}

// Tries one change around the target, and returns whether it was taken.
fn Search.run_round(self, edit progress: Progress, target: Size, edit rng: Rng) -> Bool {
  var trial = copy progress.draft
  @disturb(edit trial, target, edit rng)

  score = @score(trial, @goal.measure)
  if score < progress.score { return false }

  effort = trial.effort(@baseline)
  if score == progress.score {
    if effort > progress.effort and not rng.chance(@goal.detour_chance) { return false }

    scatters = trial.spare_power() < progress.draft.spare_power()
    if scatters and not rng.chance(@goal.scatter_chance) { return false }
  }

  progress = Progress { score, effort, targets: @targets(trial), draft: trial }
  true
}

fn Search.score(self, draft: Draft, measure: Measure) -> Score { Score(draft, @baseline, measure) }

// The spots that could do better by the current goal.
fn Search.targets(self, draft: Draft) -> List<Size> {
  var spots = List<Size>()
  for spot in 0..@venue.spots.size {
    slots = [slot_of(spot, :left), slot_of(spot, :right)]
    is_target = match @goal {
      :most_pairs => @could_gain_pair(draft, spot)
      :most_sides => slots.any(slot => @is_possible(slot) and not draft.is_lit(slot))
      :fewest_moves | :fewest_adjustments => @could_take_less_work(draft, slots)
      :best_looks => slots.any(slot => @is_possible(slot))
    }

    if is_target { spots.push(spot) }
  }

  spots
}

fn Search.could_gain_pair(self, draft: Draft, spot: Size) -> Bool {
  not draft.has_both_sides(spot)
    and @is_possible(slot_of(spot, :left))
    and @is_possible(slot_of(spot, :right))
}

fn Search.is_possible(self, slot: Slot) -> Bool { not @choices[slot].is_empty() }

// Makes one round's change: it forces some lights in, and fills the gaps that this leaves.
fn Search.disturb(self, edit draft: Draft, target: Size, edit rng: Rng) {
  var others = List<Size>()
  for _ in 0..rng.below(max_other_spots + 1) { others.push(rng.below(@venue.spots.size)) }
  for spot in others {
    for side in Side.all { draft.clear(@venue, slot_of(spot, side)) }
  }

  var disturbed = others + [target]
  for spot in copy disturbed {
    force_chance = if spot == target { force_target_chance } else { force_other_chance }
    for side in Side.all {
      if not rng.chance(force_chance) { continue }
      disturbed.append(@force(edit draft, slot_of(spot, side), edit rng).map(spot_of))
    }
  }

  rng.shuffle(edit disturbed)
  @fill(edit draft, disturbed)
}

// Lights a slot with a random choice, and returns the slots that went dark to allow it.
fn Search.force(self, edit draft: Draft, slot: Slot, edit rng: Rng) -> List<Slot> {
  if not @is_possible(slot) { return [] }

  // For work and looks, the better choices are likelier. For coverage, an unlikely one may be the
  // key.
  choices = @choices[slot]
  reach = if @goal.is_about_light() {
    choices.size
  } else {
    1 + rng.below(1 + rng.below(choices.size))
  }

  choice = choices[rng.below(reach)]
  draft.clear(@venue, slot)

  home = @baseline.home_circuit(choice)
  on = if home is not none and rng.chance(keep_circuit_chance) { home } else { none }
  cleared = draft.make_room(@venue, @capacity, choice, edit rng, on)
  if not draft.try_hang(@venue, slot, choice, @goal.packing, home) { panic("room was just made") }
  cleared
}

// Lights these spots with what's free, giving whole pairs the first chance.
fn Search.fill(self, edit draft: Draft, spots: [Size]) {
  for spot in spots {
    dark_slots = draft.dark_slots(spot)
    for slot in dark_slots { @hang_first_free(edit draft, slot) }
    if draft.has_both_sides(spot) { continue }

    for side in Side.all {
      slot = slot_of(spot, side)
      if @goal is :most_pairs or dark_slots.has(slot) { draft.clear(@venue, slot) }
    }
  }

  if @goal is :most_pairs { return }
  for spot in spots {
    for side in Side.all { @hang_first_free(edit draft, slot_of(spot, side)) }
  }
}

fn Search.hang_first_free(self, edit draft: Draft, slot: Slot) {
  if draft.is_lit(slot) or draft.is_exhausted(@venue) { return }

  // Most of the time is spent here, so a choice is ruled out before any circuit is looked for.
  most_room = draft.most_room()
  for choice in @choices[slot] {
    if @venue.lamps[choice.lamp].watts > most_room or not draft.is_free(choice) { continue }
    if draft.try_hang(@venue, slot, choice, @goal.packing, @baseline.home_circuit(choice)) {
      return
    }
  }
}
