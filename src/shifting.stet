// Lights more spots, or earlier ones, by moving whole rows of lamps over.
//
// When positions are tight, one more light can need a lamp to take its neighbor's place, and that
// one the next, all the way to a free position. The random rounds seldom find such a chain.
part of search

// The spots that would get both sides if lamps and watts never ran out.
fn Search.ideal_pairs(self) -> List<Size> {
  needs = @every_spot().map(spot => Needs {
    left: @positions_for(slot_of(spot, :left)),
    right: @positions_for(slot_of(spot, :right)),
  })

  best_pairs(needs, @venue.positions.size)
}

fn Search.positions_for(self, slot: Slot) -> List<Size> {
  Set.of(@choices[slot].map(choice => choice.position)).keys()
}

// Changes the draft only for better light, and returns whether it did. With lamps and watts to
// spare, it leaves the best light that there is.
fn Search.shift_lamps(self, edit draft: Draft, ideal: [Size]) -> Bool {
  var trial = @with_pairs(draft, ideal) else @trade_pairs(draft)
  for spot in @every_spot() {
    if not trial.has_both_sides(spot) { _ = @add_side(edit trial, spot) }
  }

  is_better = @score(trial, :light) > @score(draft, :light)
  if is_better { draft = trial }
  is_better
}

fn Search.paired_spots(self, draft: Draft) -> List<Size> {
  @every_spot().filter(spot => draft.has_both_sides(spot))
}

// This is for when the ideal pairs need more lamps or watts than there are. It keeps giving a spot
// both sides where that costs no pair, or one later one.
fn Search.trade_pairs(self, start: Draft) -> Draft {
  var draft = @with_pairs(start, @paired_spots(start)) else panic("those spots have both sides")
  loop {
    before = @paired_spots(draft)
    for spot in @every_spot() {
      if @could_gain_pair(draft, spot) and @trade_for(draft, spot) is some(traded) {
        draft = traded
      }
    }

    if @paired_spots(draft) == before { return draft }
  }
}

fn Search.trade_for(self, draft: Draft, spot: Size) -> Draft? {
  wanted = @paired_spots(draft) + [spot]

  // Most spots are ruled out at once, since they wouldn't fit even if every later one gave way.
  if @with_pairs(draft, wanted.filter(each => each <= spot)) is none { return none }
  if @with_pairs(draft, wanted) is some(larger) { return larger }

  for later in reverse wanted.filter(each => each > spot) {
    if @with_pairs(draft, wanted.filter(each => each != later)) is some(traded) { return traded }
  }

  none
}

// Gives these spots both sides, and the others none.
fn Search.with_pairs(self, start: Draft, spots: [Size]) -> Draft? {
  var draft = copy start
  for spot in @every_spot() {
    if spots.has(spot) { continue }
    for side in Side.all { draft.clear(@venue, slot_of(spot, side)) }
  }

  for spot in spots {
    while not draft.has_both_sides(spot) {
      if not @add_side(edit draft, spot) { return none }
    }
  }

  draft
}

// Lights one more side of a spot, and leaves every other spot as many as it had. If it can't, it
// changes nothing.
fn Search.add_side(self, edit draft: Draft, spot: Size) -> Bool {
  var is_tried = List.filled(@venue.positions.size, false)
  not draft.is_exhausted(@venue) and @find_chain(edit draft, spot, edit is_tried)
}

// A dark side takes a free position, or else that of a spot which finds another in turn.
fn Search.find_chain(self, edit draft: Draft, spot: Size, edit is_tried: List<Bool>) -> Bool {
  dark_slots = draft.dark_slots(spot)
  for slot in dark_slots {
    @hang_first_free(edit draft, slot)
    if draft.is_lit(slot) { return true }
  }

  for slot in dark_slots {
    for choice in @choices[slot] {
      if is_tried[choice.position] { continue }

      holder = draft.holder(choice.position) else continue
      displaced = draft.pick(holder) else panic("a position's holder is lit")
      draft.clear(@venue, holder)
      if draft.try_hang(@venue, slot, choice, @goal.packing) {
        is_tried[choice.position] = true
        if @find_chain(edit draft, spot_of(holder), edit is_tried) { return true }
        draft.clear(@venue, slot)
      }

      is_back = draft.try_hang(@venue, holder, displaced.choice, @goal.packing, displaced.circuit)
      if not is_back { panic("all that it needs was just given back") }
    }
  }

  false
}
