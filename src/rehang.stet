// Finds a plot that takes little work to reach from the rig that's up.
//
// A fresh search shows how much can be lit. Then the lamps that are up are shared among the sides,
// and the usual rounds mend that draft until it lights as much, and go on to cut down its work.
part of search

pub fn rehang(venue: Venue, rig: Rig) -> Plot {
  claim identical(result.venue, venue)

  var search = Search { venue, rig, choices: choices_from(venue, rig) }
  fresh = search.start_afresh()
  draft = if rig.all(place => place is none) { fresh } else { search.save_work(fresh) }
  draft.to_plot(venue, rig)
}

// Returns a draft that lights at least as much as `fresh`.
fn Search.save_work(edit self, fresh: Draft) -> Draft {
  @saves_work = true
  @pursue(:fewest_moves)
  var draft = @reuse_lamps(_ => true), rng = random.new(1)
  draft = @better(draft, @reuse_lamps(slot => fresh.is_lit(slot)))
  for goal in [Goal.most_pairs, :most_sides] {
    enough = @score(fresh, goal)
    if @score(draft, goal) >= enough { continue }

    @pursue(goal)
    @fill(edit draft, @every_spot())
    draft = @refine(draft, enough, edit rng)
  }

  draft = @better(draft, fresh)
  for goal in [Goal.fewest_moves, :fewest_adjustments, :best_looks] {
    @pursue(goal)
    draft = @better(draft, @reuse_lamps(slot => draft.is_lit(slot)))
    if @needs_no_work(draft) { break }

    draft = @refine(draft, none, edit rng)
  }

  @fill(edit draft, @every_spot())
  draft
}

fn Search.needs_no_work(self, draft: Draft) -> Bool {
  Work(@rig, draft.to_plot(@venue, @rig)).after == @rig
}

fn Search.better(self, take first: Draft, take second: Draft) -> Draft {
  if @score(second, :best_looks) > @score(first, :best_looks) { second } else { first }
}

// What one light adds to the work, compared with a plot that has none. There every unbolted lamp
// comes down and every bolted one is unplugged, so a light can also save work.
data Effort { moves: Int, adjustments: Int }

Effort is Ordered

fn effort_of(rig: Rig, choice: Choice, circuit: Size?) -> Effort {
  if not choice.is_up { return Effort { moves: 1, adjustments: 0 } }

  plugged = rig[choice.position]?.circuit
  var adjustments = if choice.is_aimed { 0 } else { 1 }
  if circuit is none or circuit != plugged { adjustments += 1 }
  if not choice.is_bolted { return Effort { moves: -1, adjustments } }
  Effort { moves: 0, adjustments: if plugged is none { adjustments } else { adjustments - 1 } }
}

fn least_effort(venue: Venue, rig: Rig, choice: Choice) -> Effort {
  effort_of(rig, choice, usable_circuit(venue, rig, choice))
}

// The circuit that this choice's lamp is plugged into already, if that could feed it.
fn usable_circuit(venue: Venue, rig: Rig, choice: Choice) -> Size? {
  if not choice.is_up { return none }

  index = try rig[choice.position]?.circuit
  circuit = venue.circuits[index]
  reaches = circuit.bars.has(venue.positions[choice.position].bar)
  if reaches and circuit.watts >= venue.lamps[choice.lamp].watts { index } else { none }
}

fn Search.home_circuit(self, choice: Choice) -> Size? {
  if @saves_work { usable_circuit(@venue, @rig, choice) } else { none }
}

// A spot with one side might be lit from the other for less.
fn Search.could_take_less_work(self, draft: Draft, slots: [Slot]) -> Bool {
  slots.any(slot => draft.is_lit(slot)) and slots.any(slot => {
    easiest = @choices[slot].first() else return false
    pick = draft.pick(slot) else return true
    effort_of(@rig, pick.choice, pick.circuit) > least_effort(@venue, @rig, easiest)
  })
}

const move_weight = 1 << 29
const adjustment_weight = 1 << 16

fn weight(effort: Effort, looks: Int) -> u32 {
  u32(
    (effort.moves + 1) * move_weight
      + (effort.adjustments + 1) * adjustment_weight
      + min(looks, adjustment_weight - 1)
  )
}

// Shares the lamps that are up among these slots in the way that leaves the least work, as if
// there were power and stock for them all. What doesn't fit is left out, and the gaps are filled.
fn Search.reuse_lamps(self, is_wanted: fn(Slot) -> Bool) -> Draft {
  slots = List.filled_by(@choices.size, slot => Size(slot)).filter(slot => is_wanted(slot))
  positions = @rig.size
  var weights = List.filled(slots.size * positions, weight(Effort { moves: 1, adjustments: 0 }, 0))
  for row, slot in slots {
    for choice in @choices[slot] {
      if not choice.is_up { continue }
      weights[row * positions + choice.position] =
        weight(least_effort(@venue, @rig, choice), choice.cost)
    }
  }

  var staying = List<(Slot, Choice)>()
  for row, column in graph.min_cost_assignment(slots.size, positions, weights) {
    position = column else continue
    choice = @choices[slots[row]].first_where(each => each.is_up and each.position == position)
      else continue
    staying.push((slots[row], choice))
  }

  // A lamp that has to be replugged mustn't take the room of one that doesn't.
  var draft = Draft(@venue, @rig)
  for (slot, choice) in staying {
    if @home_circuit(choice) is some(home) and draft.can_feed(@venue, home, choice) {
      _ = draft.try_hang(@venue, slot, choice, @goal.packing, home)
    }
  }

  for (slot, choice) in staying {
    if not draft.is_lit(slot) { _ = draft.try_hang(@venue, slot, choice, @goal.packing) }
  }

  @fill(edit draft, slots.map(spot_of))
  @fill(edit draft, @every_spot())
  draft
}

// Like `improve`, but it seldom takes a tie that adds work, and it returns the best that it saw.
fn Search.refine(self, take start: Draft, enough: Score?, edit rng: Rng) -> Draft {
  var draft = start, score = @score(draft, @goal), full_score = @score(draft, :best_looks)
  var best = copy draft, best_score = copy full_score
  for _ in 0..(base_rounds + rounds_per_spot * @venue.spots.size) * 2 / 3 {
    if enough is some(needed) and score >= needed { break }

    target = rng.choice(@targets(draft)) else break
    var trial = copy draft
    @disturb(edit trial, target, edit rng)

    trial_score = @score(trial, @goal)
    if trial_score < score { continue }

    trial_full_score = @score(trial, :best_looks)
    if trial_score == score {
      adds_work = (trial_full_score.moves, trial_full_score.adjustments)
        < (full_score.moves, full_score.adjustments)
      if adds_work and not rng.chance(0.1) { continue }
      if @goal is :most_pairs | :most_sides and not @takes_tie(trial, draft, edit rng) { continue }
    }

    draft = trial
    score = trial_score
    full_score = trial_full_score
    if full_score > best_score {
      best = copy draft
      best_score = copy full_score
    }
  }

  best
}
