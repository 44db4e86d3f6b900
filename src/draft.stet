// The search's working copy of a plot, which is quick to copy and to change.
import random { Rng }
import ./choices { Choice }
import ./effort { Baseline, Effort }
import ./plot { Fixture, Plot, Role }
import ./rig { Hung, Rig, movable_counts, spare_watts }
import ./venue { Side, Venue }

// When no circuit has room for a lamp, how often replugging is tried before any comes down.
const replug_chance = 0.25

// One side of one spot, as an index. The left sides are even.
pub type Slot = Size

pub fn slot_of(spot: Size, side: Side) -> Slot { 2 * spot + Int(side) }

pub fn spot_of(slot: Slot) -> Size { slot / 2 }

pub data Pick { choice: Choice, circuit: Size }

// Which circuit to use when several have room. The tightest leaves the most room for big lamps.
pub type Packing = tightest | roomiest

pub type Draft {
  picks: List<Pick?>,     // For each slot.
  holders: List<Slot?>,   // For each position.
  lamps_left: List<Int>,  // Bolted and kept lamps are never among these.
  watts_left: List<Int>,  // Nor are the kept lamps' watts.
  has_bolts: Bool,
}

pub fn Draft.new(venue: Venue, rig: Rig) -> Draft {
  Draft {
    picks: List.filled(2 * venue.spots.size, none),
    holders: List.filled(venue.positions.size, none),
    lamps_left: movable_counts(venue, rig),
    watts_left: spare_watts(venue, rig),
    has_bolts: rig.any(place => place?.is_bolted == true),
  }
}

pub fn Draft.spot_count(self) -> Size { @picks.size / 2 }

pub fn Draft.pick(self, slot: Slot) -> Pick? { @picks[slot] }

pub fn Draft.is_lit(self, slot: Slot) -> Bool { @picks[slot] is not none }

pub fn Draft.holder(self, position: Size) -> Slot? { @holders[position] }

pub fn Draft.dark_slots(self, spot: Size) -> List<Slot> {
  [slot_of(spot, :left), slot_of(spot, :right)].filter(slot => not @is_lit(slot))
}

pub fn Draft.has_both_sides(self, spot: Size) -> Bool {
  @is_lit(slot_of(spot, :left)) and @is_lit(slot_of(spot, :right))
}

pub fn Draft.has_light(self, spot: Size) -> Bool {
  @is_lit(slot_of(spot, :left)) or @is_lit(slot_of(spot, :right))
}

// What all of its lights add to the work.
pub fn Draft.effort(self, baseline: Baseline) -> Effort {
  var total = Effort {}
  for place in @picks {
    pick = place else continue
    effort = baseline.effort_of(pick.choice, pick.circuit)
    total.moves += effort.moves
    total.adjustments += effort.adjustments
  }

  total
}

// The lights' costs together. A lower one looks better.
pub fn Draft.cost(self) -> Int { @picks.sum(pick => pick?.choice.cost else 0) }

// This is higher when there are more spare watts, and when they're on fewer circuits.
pub fn Draft.spare_power(self) -> i128 { @watts_left.sum(watts => i128(watts * watts)) }

// The spare watts on the emptiest circuit.
pub fn Draft.most_room(self) -> Int { @watts_left.max() else 0 }

// Whether no circuit has room for any lamp that's left. Any kind might have a bolted one idle.
pub fn Draft.is_exhausted(self, venue: Venue) -> Bool {
  most_room = @most_room()
  for lamp, left in @lamps_left {
    if (left > 0 or @has_bolts) and venue.lamps[lamp].watts <= most_room { return false }
  }

  true
}

pub fn Draft.clear(edit self, venue: Venue, slot: Slot) {
  pick = @picks[slot].take() else return
  @holders[pick.choice.position] = none
  if not pick.choice.is_bolted { @lamps_left[pick.choice.lamp] += 1 }
  @watts_left[pick.circuit] += venue.lamps[pick.choice.lamp].watts
}

// Lights a dark slot with this choice, or returns false if something that it needs is in use. It
// goes on the `preferred` circuit if it can.
pub fn Draft.try_hang(
  edit self,
  venue: Venue,
  slot: Slot,
  choice: Choice,
  packing: Packing,
  preferred: Size? = none,
) -> Bool {
  require not @is_lit(slot)

  if not @is_free(choice) { return false }
  circuit = if preferred is some(wanted) and @can_feed(venue, wanted, choice) {
    wanted
  } else {
    circuit_with_room(venue, @watts_left, choice, packing) else return false
  }

  @picks[slot] = Pick { choice, circuit }
  @holders[choice.position] = slot
  if not choice.is_bolted { @lamps_left[choice.lamp] -= 1 }
  @watts_left[circuit] -= venue.lamps[choice.lamp].watts
  true
}

// Whether nothing else has this choice's position, and there's a lamp left for it.
pub fn Draft.is_free(self, choice: Choice) -> Bool {
  @holders[choice.position] is none and not @lacks_lamp(choice)
}

fn Draft.lacks_lamp(self, choice: Choice) -> Bool {
  not choice.is_bolted and @lamps_left[choice.lamp] == 0
}

pub fn Draft.can_feed(self, venue: Venue, circuit: Size, choice: Choice) -> Bool {
  choice.fits_on(venue, circuit, @watts_left)
}

fn circuit_with_room(venue: Venue, watts_left: [Int], choice: Choice, packing: Packing) -> Size? {
  watts = venue.lamps[choice.lamp].watts
  bar = venue.positions[choice.position].bar
  var best: Size? = none
  for circuit, room in watts_left {
    if room < watts or not venue.circuits[circuit].bars.has(bar) { continue }

    is_better = match (best, packing) {
      (none, _) => true
      (some(other), :tightest) => room < watts_left[other]
      (some(other), :roomiest) => room > watts_left[other]
    }

    if is_better { best = circuit }
  }

  best
}

// Takes down whatever stands in the way of this choice, and returns the slots that went dark. If
// it's to go `on` a certain circuit, that has to be one that could feed it. `capacity` is what
// each circuit would have with no spot lit.
pub fn Draft.make_room(
  edit self,
  venue: Venue,
  capacity: [Int],
  choice: Choice,
  edit rng: Rng,
  on: Size? = none,
) -> List<Slot> {
  var cleared = List<Slot>()
  if @holders[choice.position] is some(holder) {
    cleared.push(@clear_one_of(venue, [holder], edit rng))
  }

  if @lacks_lamp(choice) {
    users = @slots_where(pick => pick.choice.lamp == choice.lamp and not pick.choice.is_bolted)
    cleared.push(@clear_one_of(venue, users, edit rng))
  }

  if on is none {
    if circuit_with_room(venue, @watts_left, choice, :tightest) is not none { return cleared }
    if rng.chance(replug_chance) and @replug_for(venue, capacity, choice) { return cleared }
  }

  // Only one circuit is emptied, since room that's spread over several is of no use.
  circuit =
    on else rng.choice(choice.circuits(venue, capacity)) else panic("every choice has a circuit")
  while @watts_left[circuit] < venue.lamps[choice.lamp].watts {
    cleared.push(@clear_one_of(venue, @slots_where(pick => pick.circuit == circuit), edit rng))
  }

  cleared
}

// Tries to make room for one more lamp by plugging them all in afresh, the largest first. It
// changes nothing if they don't fit that way.
fn Draft.replug_for(edit self, venue: Venue, capacity: [Int], newcomer: Choice) -> Bool {
  if @watts_left.sum() < venue.lamps[newcomer.lamp].watts { return false }

  // The newcomer has no slot yet. It still takes its turn, or smaller lamps would fill its room.
  var lamps: List<(Slot?, Choice)> = [(none, newcomer)]
  for slot, pick in @picks {
    if pick is some(hung) { lamps.push((slot, hung.choice)) }
  }

  lamps.sort_by_int(lamp => -venue.lamps[lamp.1.lamp].watts)
  var room = copy capacity, replugs = List<(Slot, Size)>()
  for (slot, choice) in lamps {
    circuit = circuit_with_room(venue, room, choice, :tightest) else return false
    room[circuit] -= venue.lamps[choice.lamp].watts
    if slot is some(lit) { replugs.push((lit, circuit)) }
  }

  for (slot, circuit) in replugs { @replug(venue, slot, circuit) }
  true
}

fn Draft.replug(edit self, venue: Venue, slot: Slot, circuit: Size) {
  edit pick = @picks[slot] else panic("only a lit slot is replugged")
  watts = venue.lamps[pick.choice.lamp].watts
  @watts_left[pick.circuit] += watts
  @watts_left[circuit] -= watts
  pick.circuit = circuit
}

fn Draft.clear_one_of(edit self, venue: Venue, slots: [Slot], edit rng: Rng) -> Slot {
  slot = rng.choice(slots) else panic("what has run out is in use")
  @clear(venue, slot)
  slot
}

fn Draft.slots_where(self, matches: fn(Pick) -> Bool) -> List<Slot> {
  var slots = List<Slot>()
  for slot, pick in @picks {
    if pick is some(hung) and matches(hung) { slots.push(slot) }
  }

  slots
}

// Numbers the lamps of each kind along the bars, and has the Plot check every one.
pub fn Draft.to_plot(self, venue: Venue, rig: Rig) -> Plot {
  var plot = Plot(venue), numbers = List.filled(venue.lamps.size, 0)
  for position, place in rig {
    (lamp, role) = @lamp_at(position, place) else continue
    numbers[lamp] += 1
    if not plot.hang(Fixture { position, lamp, lamp_number: numbers[lamp], role }) {
      panic("the search proposed a lamp that breaks a rule")
    }
  }

  plot
}

// The kind of lamp that ends up at a position, and its role. `place` is what hangs there now.
fn Draft.lamp_at(self, position: Size, place: Hung?) -> (Size, Role)? {
  if @holders[position] is some(slot) {
    pick = @picks[slot] else panic("a position's holder is lit")
    return (pick.choice.lamp, :light(spot_of(slot), Side.all[slot % 2], pick.circuit))
  }

  hung = try place
  if hung.is_kept {
    (some(circuit), some(angles)) =
      (hung.circuit, hung.angles) else panic("a kept lamp has a circuit and an aim")
    return (hung.lamp, :kept(circuit, angles))
  }

  if hung.is_bolted { (hung.lamp, :idle(hung.angles)) } else { none }
}
