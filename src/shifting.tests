// With lamps and watts to spare, only the positions decide who can be lit. These tests compare the
// search with a plain model of that, in venues that are too large for trying every plot.
import random
import ./plot { Plot }
import ./rig { Angles, Hung, Rig, bare_rig }
import ./samples
import ./search { plan, rehang }
import ./venue { Side, Venue }
import ./venue_file { read_venue }

// People under a long, low bar that has about two positions for each. There are plenty of LEDs.
fn tight(edit rng: random.Rng, spots: Int, more: Str = "") -> Venue {
  reach = spots + rng.between(0, 4)
  var text = "units: feet\nstage: width 60, depth 24\n"
    + "bar Front: from -{reach} -7, to {reach} -7, height 10"
    + ", positions {2 * spots + rng.between(-4, 2)}\n"
    + "lamp LED: beam 36, watts 150, count 100\ncircuit A: watts 100000\n"
  for spot in 0..spots {
    text += "spot {spot}: at {rng.between(-spots, spots) * 2 / 3} {rng.between(1, 8)}\n"
  }

  read_venue(text + more)
}

// A few lamps, of which some are bolted and some are kept.
fn sparse_rig(venue: Venue, edit rng: random.Rng) -> Rig {
  bare_rig(venue).map(_ => {
    hung = Hung { lamp: 0, circuit: 0, angles: Angles { pan: 0, tilt: 0 } }
    if rng.chance(0.7) { return none }
    some(Hung { ..hung, is_bolted: rng.chance(0.3), is_kept: rng.chance(0.1) })
  })
}

// The positions from which an LED could light each side of a spot.
data Needs { sides: List<List<Size>> }

fn needs_of(venue: Venue, rig: Rig) -> List<Needs> {
  List.filled_by(venue.spots.size, spot => Needs {
    sides: Side.all.map(side => {
      samples.allowed_alone(venue, spot, side)
        .filter(light => light.lamp == 0 and rig[light.position]?.is_kept != true)
        .map(light => light.position)
    }),
  })
}

// Whether each of these lists can have a position of its own.
fn can_serve(lists: [List<Size>]) -> Bool {
  var owners = Map<Size, Size>()
  for index in 0..lists.size {
    var seen = Set<Size>()
    if not serve(lists, index, edit owners, edit seen) { return false }
  }

  true
}

fn serve(
  lists: [List<Size>],
  index: Size,
  edit owners: Map<Size, Size>,
  edit seen: Set<Size>,
) -> Bool {
  for position in lists[index] {
    if seen.has(position) { continue }

    seen.add(position)
    if owners.get(position) is some(owner) and not serve(lists, owner, edit owners, edit seen) {
      continue
    }

    owners[position] = index
    return true
  }

  false
}

fn can_pair(needs: [Needs], spots: [Int]) -> Bool {
  can_serve(spots.flat_map(spot => needs[spot].sides))
}

// The spots that moving LEDs would give both sides, at the cost of no pair or of one later one.
fn wronged_spots(plot: Plot, needs: [Needs]) -> List<Int> {
  short = plot.short_spots()
  paired = List.filled_by(needs.size, spot => spot).filter(spot => not short.has(spot))
  short.filter(spot => {
    can_pair(needs, paired + [spot]) or paired.any(later => {
      later > spot and can_pair(needs, paired.filter(each => each != later) + [spot])
    })
  })
}

test "no spot lacks a side that it could have for nothing, or for one later spot's pair" {
  set_time_limit(120s)
  var rng = random.new(each(0..30))
  venue = tight(edit rng, rng.between(12, 24))
  expect wronged_spots(plan(venue), needs_of(venue, bare_rig(venue))) == []
}

test "nor in a rehang, with bolted and kept lamps" {
  set_time_limit(120s)
  var rng = random.new(each(100..115))
  venue = tight(edit rng, rng.between(12, 24))
  rig = sparse_rig(venue, edit rng)
  expect wronged_spots(rehang(venue, rig), needs_of(venue, rig)) == []
}

test "nor when there's also a kind of lamp, or a circuit, that does run out" {
  set_time_limit(120s)
  var rng = random.new(each(200..215))
  more = each("lamp Flood: beam 60, watts 100, count 2", "circuit B: watts 300")
  venue = tight(edit rng, rng.between(12, 24), more)
  expect wronged_spots(plan(venue), needs_of(venue, bare_rig(venue))) == []
}
