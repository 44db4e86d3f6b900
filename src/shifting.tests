// With lamps and watts to spare, only the positions decide who can be lit. These tests compare the
// search with a plain model of that, in venues that are too large for trying every plot.
import random
import ./lights { lights_of }
import ./plot { Plot }
import ./rig { Angles, Hung, Rig, bare_rig }
import ./samples
import ./search { plan, rehang }
import ./venue { Side, Venue }
import ./venue_file { read_venue }

// People under a long, low bar that has about two positions for each. There are plenty of LEDs.
fn tight(edit rng: random.Rng, spots: Int, more: Str = "") -> Venue {
  reach = spots + rng.between(0, 4)
  var text = "units: feet\nstage: width 60, depth 24\n"
    + "bar Front: from -{reach} -7, to {reach} -7, height 10"
    + ", positions {2 * spots + rng.between(-4, 2)}\n"
    + "lamp LED: beam 36, watts 150, count 100\ncircuit A: watts 100000, bar Front\n"
  for spot in 0..spots {
    text += "spot {spot}: at {rng.between(-spots, spots) * 2 / 3} {rng.between(1, 8)}\n"
  }

  read_venue(text + more)
}

// A few lamps, of which some are bolted and some are kept.
fn sparse_rig(venue: Venue, edit rng: random.Rng) -> Rig {
  bare_rig(venue).map(_ => {
    hung = Hung { lamp: 0, circuit: 0, angles: Angles { pan: 0, tilt: 0 } }
    if rng.chance(0.7) { return none }
    some(Hung { ..hung, is_bolted: rng.chance(0.3), is_kept: rng.chance(0.1) })
  })
}

// The positions from which an LED on circuit A could light each side of a spot.
data Reach { sides: List<List<Size>> }

fn reach_of(venue: Venue, rig: Rig) -> List<Reach> {
  List.filled_by(venue.spots.size, spot => Reach {
    sides: Side.all.map(side => {
      samples.allowed_alone(venue, spot, side)
        .filter(light => light.lamp == 0 and light.circuit == 0)
        .filter(light => rig[light.position]?.is_kept != true)
        .map(light => light.position)
    }),
  })
}

// Whether each of these lists can have a position of its own.
fn can_serve(lists: [List<Size>]) -> Bool {
  var owners = Map<Size, Size>()
  for index in 0..lists.size {
    var seen = Set<Size>()
    if not serve(lists, index, edit owners, edit seen) { return false }
  }

  true
}

fn serve(
  lists: [List<Size>],
  index: Size,
  edit owners: Map<Size, Size>,
  edit seen: Set<Size>,
) -> Bool {
  for position in lists[index] {
    if seen.has(position) { continue }

    seen.add(position)
    if owners.get(position) is some(owner) and not serve(lists, owner, edit owners, edit seen) {
      continue
    }

    owners[position] = index
    return true
  }

  false
}

fn can_pair(reaches: [Reach], spots: [Int]) -> Bool {
  can_serve(spots.flat_map(spot => reaches[spot].sides))
}

fn paired_in(plot: Plot) -> List<Int> {
  short = plot.short_spots()
  List.filled_by(plot.venue.spots.size, spot => spot).filter(spot => not short.has(spot))
}

// The spots that moving LEDs would give both sides, at the cost of no pair or of one later one.
fn wronged_spots(plot: Plot, led_reaches: [Reach]) -> List<Int> {
  // Any other lamp can stay where it is.
  var reaches = copy led_reaches
  for light in lights_of(plot) {
    reaches[light.spot].sides[Int(light.side)].push_unique(light.position)
  }

  paired = paired_in(plot)
  plot.short_spots().filter(spot => {
    can_pair(reaches, paired + [spot]) or paired.any(later => {
      later > spot and can_pair(reaches, paired.filter(each => each != later) + [spot])
    })
  })
}

test "no spot lacks a side that it could have for nothing, or for one later spot's pair" {
  set_time_limit(120s)
  var rng = random.new(each(0..30))
  venue = tight(edit rng, rng.between(12, 24))
  expect wronged_spots(plan(venue), reach_of(venue, bare_rig(venue))) == []
}

test "in a rehang with bolted and kept lamps, no spot lacks a pair that moving lamps would give it" {
  set_time_limit(120s)
  var rng = random.new(each(100..115))
  venue = tight(edit rng, rng.between(12, 24))
  rig = sparse_rig(venue, edit rng)
  expect wronged_spots(rehang(venue, rig), reach_of(venue, rig)) == []
}

test "where another kind or circuit runs out, no spot lacks a pair that moving LEDs would give it" {
  set_time_limit(120s)
  var rng = random.new(each(200..215))
  more = each(
    "lamp Flood: beam 70, watts 100, count 2",
    "bar Side: from -9 -9, to 9 -9, height 11, positions 8\ncircuit B: watts 300, bar Side",
  )

  var venue = tight(edit rng, rng.between(12, 24), more)
  for edit spot in venue.spots {
    if rng.chance(0.3) { spot.width = 10_000 }
  }

  expect wronged_spots(plan(venue), reach_of(venue, bare_rig(venue))) == []
}

// The LEDs draw the least, so they're all hung at first, even where a Pin would do and look better.
test "LEDs that are spare only because other lamps look better still go to spots that lack a pair" {
  set_time_limit(120s)
  var rng = random.new(each(320..340))
  spots = rng.between(12, 24)
  var venue = tight(edit rng, spots, "lamp Pin: beam 15, watts 300, count 100")
  venue.lamps[0].count = spots * 5 / 4
  expect wronged_spots(plan(venue), reach_of(venue, bare_rig(venue))) == []
}

// The most spots that can each have one side beside these pairs, with the earlier ones winning.
fn best_singles(reaches: [Reach], paired: [Int]) -> List<Int> {
  var lists = paired.flat_map(spot => reaches[spot].sides), singles = List<Int>()
  for spot, reach in reaches {
    either = reach.sides[0] + reach.sides[1]
    if not paired.has(spot) and can_serve(lists + [either]) {
      lists.push(either)
      singles.push(spot)
    }
  }

  singles
}

test "the positions that the pairs leave give one side to the most spots, and the earliest" {
  set_time_limit(120s)
  var rng = random.new(each(400..420))
  venue = tight(edit rng, rng.between(12, 24))
  plot = plan(venue)
  singles = plot.short_spots().filter(spot => lights_of(plot).any(light => light.spot == spot))
  expect singles == best_singles(reach_of(venue, bare_rig(venue)), paired_in(plot))
}
