// What the leader gives: the room, the equipment and the places where people stand.
import ./space { Length, Point, Unit }

pub const max_watts = 1_000_000

pub type Watts = Int where 0 <= it <= max_watts
pub type BeamDegrees = F64 where 1.0 <= it <= 179.0

pub data Venue {
  title: Text,
  unit: Unit,
  stage: Stage,
  bars: List<Bar> = [],
  positions: List<Position> = [],  // Those of every bar, in order.
  lamps: List<Lamp> = [],
  circuits: List<Circuit> = [],
  screens: List<Screen> = [],
  spots: List<Spot> = [],
}

pub data Stage { width: Length, depth: Length }
pub data Bar { name: Text, from: Point, to: Point }

// A place for one lamp. A bar's positions are numbered from 1, starting at its `from` end.
pub data Position { bar: Size, number: Size, at: Point }

// A kind of lamp, of which the church owns `count`. `beam` is the whole angle of its cone.
pub data Lamp { name: Text, beam: BeamDegrees, watts: Watts, count: Size }

// `bars` are those that the circuit can feed.
pub data Circuit { name: Text, watts: Watts, bars: List<Size> }

// An upright rectangle, given by two opposite corners.
pub data Screen { name: Text, low: Point, high: Point }

// `width` is how wide a beam has to be at the face, so that the person can move a little.
pub data Spot { name: Text, face: Point, width: Length }

// A side of a spot, as the congregation sees it.
pub type Side = left | right

// Returns the corners in order around the edge.
pub fn Screen.corners(self) -> [Point; 4] {
  [@low, Point { ..@high, z: @low.z }, @high, Point { ..@low, z: @high.z }]
}
