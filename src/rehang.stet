// Finds a plot that takes little work to reach from the rig that's up.
//
// A fresh search shows how much can be lit. If the rig is sound and lights as much, it's left
// alone. Otherwise its lamps are shared among the sides, and the usual rounds mend that draft until
// it lights as much, and go on to cut down its work.
part of search

// While light is short, the spots that the fresh search lit are the likeliest to pay off. This is
// how often a round's target is one of those.
const follow_fresh_chance = 0.75

pub fn rehang(venue: Venue, rig: Rig) -> Plot {
  claim identical(result.venue, venue)

  var from_bare_bars = Search(venue, rig)
  fresh = from_bare_bars.start_afresh()
  if rig.all(place => place is none) { return fresh.to_plot(venue, rig) }

  var from_rig = Search { ..from_bare_bars, baseline: Baseline(venue, rig) }
  from_rig.save_work(fresh).to_plot(venue, rig)
}

// Returns a draft that lights at least as much as `fresh`.
fn Search.save_work(edit self, fresh: Draft) -> Draft {
  @pursue(:fewest_moves)
  present = @as_it_hangs()
  lights_enough = @score(present, :light) >= @score(fresh, :light)
  if lights_enough and Work(@rig, present.to_plot(@venue, @rig)).after == @rig { return present }

  var draft = @better(@reuse_lamps(_ => true), @reuse_lamps(slot => fresh.is_lit(slot)))
  var rng = random.new(1)
  for goal in [Goal.most_pairs, :most_sides] {
    if @score(draft, goal.measure) >= @score(fresh, goal.measure) { continue }

    @pursue(goal)
    @fill(edit draft, @every_spot())
    draft = @refine(draft, fresh, edit rng)
  }

  // This is why a rehang never lights less than a plain run, even if the mending fell short.
  draft = @better(@better(draft, present), fresh)
  for goal in [Goal.fewest_moves, :fewest_adjustments, :best_looks] {
    @pursue(goal)
    draft = @better(draft, @reuse_lamps(slot => draft.is_lit(slot)))
    draft = @refine(draft, fresh, edit rng)
  }

  @fill(edit draft, @every_spot())
  draft
}

fn Search.better(self, take first: Draft, take second: Draft) -> Draft {
  if @score(second, :everything) > @score(first, :everything) { second } else { first }
}

// A spot with one side might be lit from the other for less.
fn Search.could_take_less_work(self, draft: Draft, slots: [Slot]) -> Bool {
  slots.any(slot => draft.is_lit(slot)) and slots.any(slot => {
    easiest = @choices[slot].first() else return false
    pick = draft.pick(slot) else return true
    @baseline.effort_of(pick.choice, pick.circuit) > @baseline.least_effort(easiest)
  })
}

// Works out whom the lamps that are up already light, and fills the gaps. A lamp can point at two
// people who share a place or stand in line, so pairs get the first chance, in the list's order.
fn Search.as_it_hangs(self) -> Draft {
  var holders: List<Slot?> = List.filled(@rig.size, none)
  for spot in @every_spot() {
    var trial = copy holders, tried = Set<Size>()
    has_left = @find_aimed_lamp(slot_of(spot, :left), edit trial, edit tried)
    if has_left and @find_aimed_lamp(slot_of(spot, :right), edit trial, edit tried) {
      holders = trial
    }
  }

  for slot in 0..@choices.size {
    var tried = Set<Size>()
    if not holders.has(slot) { _ = @find_aimed_lamp(slot, edit holders, edit tried) }
  }

  var draft = @draft_from_holders(holders)
  @fill(edit draft, @every_spot())
  draft
}

// Gives a slot a lamp that needs no work. It can take another slot's, if that finds one in turn.
fn Search.find_aimed_lamp(
  self,
  slot: Slot,
  edit holders: List<Slot?>,
  edit tried: Set<Size>,
) -> Bool {
  for choice in @choices[slot] {
    if not choice.is_aimed or @baseline.home_circuit(choice) is none or tried.has(choice.position) {
      continue
    }

    tried.add(choice.position)
    holder = holders[choice.position]
    if holder is some(other) and not @find_aimed_lamp(other, edit holders, edit tried) { continue }

    holders[choice.position] = slot
    return true
  }

  false
}

// Shares the lamps that are up among these slots in the way that leaves the least work, as if there
// were power and stock for them all, and fills the gaps.
fn Search.reuse_lamps(self, is_wanted: fn(Slot) -> Bool) -> Draft {
  slots = List.filled_by(@choices.size, slot => Size(slot)).filter(slot => is_wanted(slot))
  positions = @rig.size
  var weights = List.filled(slots.size * positions, weight(new_lamp, 0))
  for row, slot in slots {
    for choice in @choices[slot] {
      if not @baseline.is_up(choice) { continue }
      weights[row * positions + choice.position] =
        weight(@baseline.least_effort(choice), choice.cost)
    }
  }

  var holders: List<Slot?> = List.filled(positions, none)
  for row, column in graph.min_cost_assignment(slots.size, positions, weights) {
    if column is some(position) { holders[position] = slots[row] }
  }

  var draft = @draft_from_holders(holders)
  @fill(edit draft, slots.map(spot_of))
  @fill(edit draft, @every_spot())
  draft
}

// One number that ranks as the search does: a move outweighs thousands of adjustments, and an
// adjustment outweighs one lamp's looks.
fn weight(effort: Effort, looks: Int) -> u32 {
  u32(((effort.moves + 1) << 29) + ((effort.adjustments + 1) << 16) + min(looks, 0xffff))
}

// Starts a draft in which each position's holder has the lamp that hangs there, where that would do
// and it fits.
fn Search.draft_from_holders(self, holders: [Slot?]) -> Draft {
  var staying = List<(Slot, Choice)>()
  for position, holder in holders {
    slot = holder else continue
    choice = @choices[slot].first_where(each => each.position == position and @baseline.is_up(each))
      else continue
    staying.push((slot, choice))
  }

  // A lamp that has to be replugged mustn't take the room of one that doesn't.
  var draft = Draft(@venue, @rig)
  for (slot, choice) in staying {
    if @baseline.home_circuit(choice) is some(home) and draft.can_feed(@venue, home, choice) {
      _ = draft.try_hang(@venue, slot, choice, @goal.packing, home)
    }
  }

  for (slot, choice) in staying {
    if not draft.is_lit(slot) { _ = draft.try_hang(@venue, slot, choice, @goal.packing) }
  }

  draft
}

// A rehang's rounds for the current goal. They seek no more light than `fresh` has. A tie by the
// goal can still add work, so this returns the best draft that they pass through, and not the last.
fn Search.refine(self, take start: Draft, fresh: Draft, edit rng: Rng) -> Draft {
  enough_light = @score(fresh, @goal.measure)
  var best = copy start, best_score = @score(start, :everything)
  var progress = @start_from(start)
  for _ in 0..@rehang_rounds(fresh) {
    if @goal.is_about_light() and progress.score >= enough_light { break }

    target = @pick_target(progress.targets, fresh, edit rng) else break
    if not @run_round(edit progress, target, edit rng) { continue }

    score = @score(progress.draft, :everything)
    if score > best_score {
      best = copy progress.draft
      best_score = score
    }
  }

  best
}

// This keeps most rehangs within about three plain runs. A plain run that's short of a pair uses
// all three of its goals' rounds, and one that isn't may use only the last's.
fn Search.rehang_rounds(self, fresh: Draft) -> Int {
  is_tight = @every_spot().any(spot => @could_gain_pair(fresh, spot))
  @rounds() * (if is_tight { 4 } else { 2 }) / 3
}

fn Search.pick_target(self, targets: [Size], fresh: Draft, edit rng: Rng) -> Size? {
  if not (@goal.is_about_light() and rng.chance(follow_fresh_chance)) { return rng.choice(targets) }
  rng.choice(targets.filter(spot => fresh.has_both_sides(spot))) else rng.choice(targets)
}
