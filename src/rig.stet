// What hangs on the bars. Unlike a Plot, it may break any rule about light or power, except with
// its kept lamps, which nothing could mend.
import vectors { Vec3, vec3 }
import ./beam { Aim }
import ./space { Length, Point, max_units, steps_per_unit }
import ./venue { Venue }

// A lamp's pan and tilt, in hundredths of a degree.
pub data Angles { pan: Int, tilt: Int }

// `lamp` and `circuit` are indexes into the venue's lists. An unplugged lamp has no circuit, and
// one whose aim is unknown has no angles. A kept lamp has both.
pub data Hung {
  lamp: Size,
  circuit: Size? = none,
  angles: Angles? = none,
  is_bolted: Bool = false,
  is_kept: Bool = false,
}

// Whether it never comes down.
pub fn Hung.is_fixed(self) -> Bool { @is_bolted or @is_kept }

// What hangs at each of the venue's positions.
pub type Rig = List<Hung?>

pub fn bare_rig(venue: Venue) -> Rig { List.filled(venue.positions.size, none) }

// The kind of lamp that's bolted at a position, if there is one.
pub fn bolted_kind(place: Hung?) -> Size? {
  claim result == if place is some(hung) and hung.is_bolted { some(hung.lamp) } else { none }

  hung = try place
  if hung.is_bolted { hung.lamp } else { none }
}

// The lamp that's kept at a position, if there is one.
pub fn kept_lamp(place: Hung?) -> Hung? {
  claim result == if place is some(hung) and hung.is_kept { place } else { none }

  hung = try place
  if hung.is_kept { hung } else { none }
}

// Whether each kept lamp of `earlier` is kept in `later` too, and unchanged apart from its bolts.
pub fn keeps_all(later: Rig, earlier: Rig) -> Bool {
  require later.size == earlier.size
  claim result == every position, place in earlier {
    if place is some(was) and was.is_kept {
      later[position] is some(now)
        and now.is_kept
        and (now.lamp, now.circuit, now.angles) == (was.lamp, was.circuit, was.angles)
    }
  }

  for position, place in earlier {
    was = kept_lamp(place) else continue
    now = later[position] else return false
    if now != (Hung { ..was, is_bolted: now.is_bolted }) { return false }
  }

  true
}

pub fn fixed_count(rig: Rig, lamp: Size) -> Size {
  rig.count(place => place is some(hung) and hung.is_fixed() and hung.lamp == lamp)
}

// The watts that the kept lamps draw from a circuit.
pub fn kept_watts(venue: Venue, rig: Rig, circuit: Size) -> Int {
  rig.filter_map(kept_lamp)
    .filter(hung => hung.circuit == circuit)
    .sum(hung => Int(venue.lamps[hung.lamp].watts))
}

// The watts that the kept lamps leave on each circuit.
pub fn spare_watts(venue: Venue, rig: Rig) -> List<Int> {
  List.filled_by(venue.circuits.size, index => {
    venue.circuits[index].watts - kept_watts(venue, rig, index)
  })
}

// How many lamps of each kind can be hung anywhere.
pub fn movable_counts(venue: Venue, rig: Rig) -> List<Int> {
  List.filled_by(venue.lamps.size, lamp => venue.lamps[lamp].count - fixed_count(rig, lamp))
}

pub fn to_hundredths(degrees: F64) -> Int? { (degrees * 100.0).round().to_int() }

pub fn in_degrees(hundredths: Int) -> F64 { F64(hundredths) / 100.0 }

pub fn Angles.direction(self) -> Vec3<F64> {
  (pan, tilt) = (in_degrees(@pan).to_radians(), in_degrees(@tilt).to_radians())
  vec3(pan.sin() * tilt.cos(), pan.cos() * tilt.cos(), -tilt.sin())
}

// A far point in that direction from the origin, which gives it to within a millionth of a radian.
pub fn Angles.axis(self) -> Point {
  toward = @direction()
  Point { x: at_full_reach(toward.x), y: at_full_reach(toward.y), z: at_full_reach(toward.z) }
}

fn at_full_reach(part: F64) -> Length {
  reach = max_units * steps_per_unit
  (part * F64(reach)).round().to_int(-reach, reach) else panic("a direction's length is 1")
}

pub fn angles_of(aim: Aim) -> Angles {
  Angles {
    pan: to_hundredths(aim.pan()) else panic("a pan is finite"),
    tilt: to_hundredths(aim.tilt()) else panic("a tilt is finite"),
  }
}
