// The lamps that have been hung. Everything that's drawn or printed comes from a Plot, and a lamp
// gets into one only through `hang`, so the search needs no proofs of its own.
import vectors { Vec3, vec3 }
import ./beam { Aim, Beam }
import ./cone
import ./coverage
import ./glare
import ./rig { Angles }
import ./space { origin }
import ./venue { Side, Venue }

// One lamp on a bar. `position` and `lamp` are indexes into the venue's lists, and so are a role's
// `spot` and `circuit`. `lamp_number` says which lamp of that kind it is, counting from 1.
pub data Fixture { position: Size, lamp: Size, lamp_number: Size, role: Role }

pub type Role =
  // It's centered on the spot's face.
  | light(spot: Size, side: Side, circuit: Size)
  // It's bolted, and lights no spot. It's unplugged, so it has no beam.
  | idle(angles: Angles?)
  // It stays on with the aim that it has. It counts for no spot, even if it points at one.
  | kept(circuit: Size, angles: Angles)

pub type Plot { pub readonly venue: Venue, pub readonly fixtures: List<Fixture> = [] }
  // Every fixture is made of things that the church has.
  claim every fixture in @fixtures { is_from_stock(@venue, fixture) }

  // No lamp is hung twice, and no two lamps hang in one place.
  claim every i, a in @fixtures {
    every b in @fixtures[..i] {
      (a.lamp, a.lamp_number) != (b.lamp, b.lamp_number)
        and @venue.positions[a.position].at != @venue.positions[b.position].at
    }
  }

  // No circuit carries more than its stated wattage, or feeds a bar that it doesn't reach.
  claim every index, circuit in @venue.circuits {
    load_on(@venue, @fixtures, index) <= circuit.watts
  }
  claim every fixture in @fixtures {
    if circuit_of(fixture) is some(circuit) {
      @venue.circuits[circuit].bars.has(@venue.positions[fixture.position].bar)
    }
  }

  // No beam lights any point of any screen.
  claim every fixture in @fixtures {
    if fixture.role is :light(spot, _, _) {
      Beam { aim, degrees } = beam_of(@venue, fixture, spot)
      every screen in @venue.screens {
        glare.stays_dark(screen, aim.from, cone.ray(aim.from, aim.to), cone.opening(degrees))
      }
    }
  }
  claim every fixture in @fixtures {
    if fixture.role is :kept(_, angles) {
      (at, degrees) = (@venue.positions[fixture.position].at, @venue.lamps[fixture.lamp].beam)
      every screen in @venue.screens {
        glare.stays_dark(screen, at, cone.ray(origin, angles.axis()), cone.padded_opening(degrees))
      }
    }
  }

  // Each light's beam lights its face, and all around it to the spot's width.
  claim every fixture in @fixtures {
    if fixture.role is :light(spot, _, _) {
      beam = beam_of(@venue, fixture, spot)
      coverage.lights_disc(beam.aim, @venue.spots[spot].width, cone.inner_opening(beam.degrees))
    }
  }

  // Each light is on the side that it's counted for, and at a good angle.
  claim every fixture in @fixtures {
    if fixture.role is :light(spot, side, _) {
      is_well_placed(beam_of(@venue, fixture, spot).aim, side)
    }
  }

// The lamp is above the face and not behind it. The limits are those in NOTES.md.
spec fn is_well_placed(aim: Aim, side: Side) -> Bool {
  aim.from.z > aim.to.z
    and aim.from.y <= aim.to.y
    and (if side == :left { aim.from.x < aim.to.x } else { aim.from.x > aim.to.x })
    and aim.pan().abs() >= 10.0
    and 15.0 <= aim.tilt() <= 70.0
}

// Whether one more fixture can join these.
spec fn is_allowed(venue: Venue, others: [Fixture], fixture: Fixture) -> Bool {
  is_from_stock(venue, fixture)
    and (every other in others { not clash(venue, other, fixture) })
    and has_power(venue, others, fixture)
    and has_good_beam(venue, fixture)
}

spec fn is_from_stock(venue: Venue, fixture: Fixture) -> Bool {
  fixture.position < venue.positions.size
    and fixture.lamp < venue.lamps.size
    and 1 <= fixture.lamp_number <= venue.lamps[fixture.lamp].count
    and match fixture.role {
      :light(spot, _, circuit) => spot < venue.spots.size and circuit < venue.circuits.size
      :idle(_) => true
      :kept(circuit, _) => circuit < venue.circuits.size
    }
}

// Whether two fixtures are the very same lamp, or hang in one place.
spec fn clash(venue: Venue, a: Fixture, b: Fixture) -> Bool {
  (a.lamp == b.lamp and a.lamp_number == b.lamp_number)
    or venue.positions.get(a.position)?.at == venue.positions.get(b.position)?.at
}

// Whether its circuit, if it has one, reaches it and has room for it beside the others.
spec fn has_power(venue: Venue, others: [Fixture], fixture: Fixture) -> Bool {
  require is_from_stock(venue, fixture)

  index = circuit_of(fixture) else return true
  circuit = venue.circuits[index]
  circuit.bars.has(venue.positions[fixture.position].bar)
    and load_on(venue, others, index) + venue.lamps[fixture.lamp].watts <= circuit.watts
}

// Whether a beam misses a screen is left to glare.stet, which is proved never to pass one that
// hits, but only tested to pass those that don't.
spec fn has_good_beam(venue: Venue, fixture: Fixture) -> Bool {
  require is_from_stock(venue, fixture)

  match fixture.role {
    :light(spot, side, _) => {
      beam = beam_of(venue, fixture, spot)
      width = venue.spots[spot].width
      is_well_placed(beam.aim, side)
        and coverage.is_wide_enough(beam.aim, width, cone.inner_opening(beam.degrees))
        and (every screen in venue.screens { glare.misses(beam, screen) })
    }
    :idle(_) => true
    :kept(_, angles) => {
      (at, degrees) = (venue.positions[fixture.position].at, venue.lamps[fixture.lamp].beam)
      every screen in venue.screens { glare.misses_along(at, angles.axis(), degrees, screen) }
    }
  }
}

spec fn circuit_of(fixture: Fixture) -> Size? {
  match fixture.role {
    :light(_, _, circuit) | :kept(circuit, _) => circuit
    :idle(_) => none
  }
}

spec fn load_on(venue: Venue, fixtures: [Fixture], circuit: Int) -> Int {
  fixtures.sum(fixture => watts_on(venue, fixture, circuit))
}

spec fn watts_on(venue: Venue, fixture: Fixture, circuit: Int) -> Int {
  is_on_circuit = circuit_of(fixture) is some(plugged_into) and plugged_into == circuit
  if is_on_circuit and fixture.lamp < venue.lamps.size {
    venue.lamps[fixture.lamp].watts
  } else {
    0
  }
}

// It's none for an idle lamp.
pub fn Fixture.circuit(self) -> Size? {
  claim result == circuit_of(self)

  match @role {
    :light(_, _, circuit) | :kept(circuit, _) => circuit
    :idle(_) => none
  }
}

// The way that it points, or zero if that's unknown.
pub fn Fixture.direction(self, venue: Venue) -> Vec3<F64> {
  match @role {
    :light(spot, _, _) => beam_of(venue, self, spot).aim.offset()
    :idle(some(angles)) | :kept(_, angles) => angles.direction()
    :idle(none) => vec3(0.0, 0.0, 0.0)
  }
}

// The beam that a fixture casts when it's centered on this spot's face.
pub fn beam_of(venue: Venue, fixture: Fixture, spot: Size) -> Beam {
  // The claims about a Plot's beams rest on this one.
  claim result.aim.from == venue.positions[fixture.position].at
    and result.aim.to == venue.spots[spot].face
    and result.degrees == venue.lamps[fixture.lamp].beam

  Beam {
    aim: Aim { from: venue.positions[fixture.position].at, to: venue.spots[spot].face },
    degrees: venue.lamps[fixture.lamp].beam,
  }
}

pub fn Plot.new(take venue: Venue) -> Plot {
  claim identical(result.venue, old venue)
  claim result.fixtures.is_empty()

  Plot { venue }
}

// Adds the fixture, or returns false if it would break a rule.
pub fn Plot.hang(edit self, fixture: Fixture) -> Bool {
  claim result == is_allowed(@venue, old @fixtures, fixture)
  claim @fixtures == if result { old @fixtures + [fixture] } else { old @fixtures }
  claim identical(@venue, old @venue)

  if not (@has_parts(fixture) and @is_free(fixture) and @can_power(fixture)) { return false }
  if not @accepts_beam(fixture) { return false }

  @fixtures.push(fixture)
  true
}

fn Plot.has_parts(self, fixture: Fixture) -> Bool {
  claim result == is_from_stock(@venue, fixture)

  if fixture.role is :light(spot, _, _) and spot >= @venue.spots.size { return false }
  if fixture.circuit() is some(circuit) and circuit >= @venue.circuits.size { return false }
  if fixture.position >= @venue.positions.size or fixture.lamp >= @venue.lamps.size { return false }
  1 <= fixture.lamp_number <= @venue.lamps[fixture.lamp].count
}

// Whether no other fixture has its lamp or its place.
fn Plot.is_free(self, fixture: Fixture) -> Bool {
  proved require is_from_stock(@venue, fixture)
  claim result == every other in @fixtures { not clash(@venue, other, fixture) }

  at = @venue.positions[fixture.position].at
  for other in @fixtures {
    if other.lamp == fixture.lamp and other.lamp_number == fixture.lamp_number { return false }
    if @venue.positions[other.position].at == at { return false }
  }

  true
}

fn Plot.can_power(self, fixture: Fixture) -> Bool {
  proved require is_from_stock(@venue, fixture)
  claim result == has_power(@venue, @fixtures, fixture)

  index = fixture.circuit() else return true
  circuit = @venue.circuits[index]
  circuit.bars.has(@venue.positions[fixture.position].bar)
    and @load(index) + @venue.lamps[fixture.lamp].watts <= circuit.watts
}

fn Plot.accepts_beam(self, fixture: Fixture) -> Bool {
  proved require is_from_stock(@venue, fixture)
  claim result == has_good_beam(@venue, fixture)

  match fixture.role {
    :light(spot, side, _) => {
      beam = beam_of(@venue, fixture, spot)
      beam.aim.lights_side(side)
        and coverage.covers(beam, @venue.spots[spot].width)
        and @venue.screens.all(screen => glare.misses(beam, screen))
    }
    :idle(_) => true
    :kept(_, angles) => {
      (at, degrees) = (@venue.positions[fixture.position].at, @venue.lamps[fixture.lamp].beam)
      axis = angles.axis()
      @venue.screens.all(screen => glare.misses_along(at, axis, degrees, screen))
    }
  }
}

pub fn Plot.fixture_at(self, position: Int) -> Fixture? {
  @fixtures.first_where(fixture => fixture.position == position)
}

// How many lamps of a kind are on the bars, whether or not they light a spot.
pub fn Plot.hung_count(self, lamp: Int) -> Int { @fixtures.count(fixture => fixture.lamp == lamp) }

// The watts that a circuit carries.
pub fn Plot.load(self, circuit: Int) -> Int {
  claim result == load_on(@venue, @fixtures, circuit)

  var watts = 0
  for fixture in @fixtures {
    if fixture.circuit() is some(plugged_into) and plugged_into == circuit {
      watts += @venue.lamps[fixture.lamp].watts
    }
  }

  watts
}

pub fn Plot.is_lit(self, spot: Int, side: Side) -> Bool {
  claim result == any fixture in @fixtures {
    fixture.role is :light(lit, from, _) and lit == spot and from == side
  }

  @fixtures.any(fixture => fixture.role is :light(lit, from, _) and lit == spot and from == side)
}

// The spots that don't have light from both sides.
pub fn Plot.short_spots(self) -> List<Int> {
  claim every spot in 0..@venue.spots.size {
    result.has(spot) == not (@is_lit(spot, :left) and @is_lit(spot, :right))
  }

  var spots = List<Int>()
  for spot in 0..@venue.spots.size {
    if not (@is_lit(spot, :left) and @is_lit(spot, :right)) { spots.push(spot) }
  }

  spots
}
