// The lights that have been hung. Everything that's drawn or printed comes from a Plot, and a light
// gets into one only through `hang`, so the search needs no proofs of its own.
import vectors { Vec3, vec3 }
import ./beam { Aim, Beam }
import ./cone
import ./coverage
import ./glare
import ./rig { Angles }
import ./space { origin }
import ./venue { Side, Venue }

// One lamp, hung and aimed. `spot`, `position`, `lamp` and `circuit` are indexes into the venue's
// lists. `lamp_number` says which lamp of that kind it is, counting from 1.
pub data Light {
  spot: Size,
  side: Side,
  position: Size,
  lamp: Size,
  lamp_number: Size,
  circuit: Size,
}

// A bolted lamp that lights no spot. It's unplugged, so it has no beam.
pub data Idle { position: Size, lamp: Size, lamp_number: Size, angles: Angles? }

// The way that it points, or zero if that's unknown.
pub fn Idle.direction(self) -> Vec3<F64> {
  if @angles is some(angles) { angles.direction() } else { vec3(0.0, 0.0, 0.0) }
}

// A lamp that stays on with the aim that it has. It counts for no spot, even if it points at one.
pub data Kept { position: Size, lamp: Size, lamp_number: Size, circuit: Size, angles: Angles }

pub type Plot {
  pub readonly venue: Venue,
  pub readonly lights: List<Light> = [],
  pub readonly idle: List<Idle> = [],
  pub readonly kept: List<Kept> = [],
}
  // Every light is made of things that the church has.
  claim every light in @lights { is_from_stock(@venue, light) }

  // No lamp is hung twice, and no two lamps hang in one place.
  claim every i, a in @lights {
    every b in @lights[..i] {
      (a.lamp, a.lamp_number) != (b.lamp, b.lamp_number)
        and @venue.positions[a.position].at != @venue.positions[b.position].at
    }
  }

  // The same goes for the idle lamps, among themselves and beside the lights.
  claim every idle in @idle { is_owned(@venue, idle) }
  claim every i, a in @idle {
    every b in @idle[..i] { not blocks(@venue, b, a.position, a.lamp, a.lamp_number) }
  }
  claim every light in @lights {
    every idle in @idle {
      not blocks(@venue, idle, light.position, light.lamp, light.lamp_number)
    }
  }

  // And for the kept lamps, among themselves and beside all the others.
  claim every kept in @kept { has_parts(@venue, kept) }
  claim every i, a in @kept {
    every b in @kept[..i] { not reserves(@venue, b, a.position, a.lamp, a.lamp_number) }
  }
  claim every light in @lights {
    every kept in @kept {
      not reserves(@venue, kept, light.position, light.lamp, light.lamp_number)
    }
  }
  claim every idle in @idle {
    every kept in @kept {
      not reserves(@venue, kept, idle.position, idle.lamp, idle.lamp_number)
    }
  }

  // No circuit carries more than its stated wattage, or feeds a bar that it doesn't reach.
  claim every index, circuit in @venue.circuits {
    load_on(@venue, @lights, @kept, index) <= circuit.watts
  }
  claim every light in @lights {
    @venue.circuits[light.circuit].bars.has(@venue.positions[light.position].bar)
  }
  claim every kept in @kept {
    @venue.circuits[kept.circuit].bars.has(@venue.positions[kept.position].bar)
  }

  // No beam lights any point of any screen.
  claim every light in @lights {
    Beam { aim, degrees } = beam_of(@venue, light)
    every screen in @venue.screens {
      glare.stays_dark(screen, aim.from, cone.ray(aim.from, aim.to), cone.opening(degrees))
    }
  }
  claim every kept in @kept {
    (at, degrees) = (@venue.positions[kept.position].at, @venue.lamps[kept.lamp].beam)
    every screen in @venue.screens {
      glare.stays_dark(
        screen,
        at,
        cone.ray(origin, kept.angles.axis()),
        cone.padded_opening(degrees),
      )
    }
  }

  // Each beam lights its face, and all around it to the spot's width.
  claim every light in @lights {
    beam = beam_of(@venue, light)
    coverage.lights_disc(beam.aim, @venue.spots[light.spot].width, cone.inner_opening(beam.degrees))
  }

  // Each lamp is on the side that it's counted for, and at a good angle.
  claim every light in @lights { is_well_placed(beam_of(@venue, light).aim, light.side) }

// The lamp is above the face and not behind it. The limits are those in NOTES.md.
spec fn is_well_placed(aim: Aim, side: Side) -> Bool {
  aim.from.z > aim.to.z
    and aim.from.y <= aim.to.y
    and (if side == :left { aim.from.x < aim.to.x } else { aim.from.x > aim.to.x })
    and aim.pan().abs() >= 10.0
    and 15.0 <= aim.tilt() <= 70.0
}

// Whether one more light can join these. Whether a beam misses a screen is left to `glare.misses`,
// which is proved never to pass one that hits, but only tested to pass those that don't.
spec fn is_allowed(
  venue: Venue,
  lights: [Light],
  idle: [Idle],
  kept: [Kept],
  light: Light,
) -> Bool {
  if not is_from_stock(venue, light) { return false }

  beam = beam_of(venue, light)
  position = venue.positions[light.position]
  circuit = venue.circuits[light.circuit]
  load = load_on(venue, lights, kept, light.circuit)
  is_well_placed(beam.aim, light.side)
    and coverage.is_wide_enough(
      beam.aim,
      venue.spots[light.spot].width,
      cone.inner_opening(beam.degrees),
    )
    and (every screen in venue.screens { glare.misses(beam, screen) })
    and is_unused(venue, lights, idle, kept, light.position, light.lamp, light.lamp_number)
    and circuit.bars.has(position.bar)
    and load + venue.lamps[light.lamp].watts <= circuit.watts
}

// The same for one more kept lamp.
spec fn can_keep(venue: Venue, lights: [Light], idle: [Idle], others: [Kept], kept: Kept) -> Bool {
  if not has_parts(venue, kept) { return false }

  position = venue.positions[kept.position]
  lamp = venue.lamps[kept.lamp]
  circuit = venue.circuits[kept.circuit]
  (every screen in venue.screens {
    glare.misses_along(position.at, kept.angles.axis(), lamp.beam, screen)
  })
    and is_unused(venue, lights, idle, others, kept.position, kept.lamp, kept.lamp_number)
    and circuit.bars.has(position.bar)
    and load_on(venue, lights, others, kept.circuit) + lamp.watts <= circuit.watts
}

// Whether the church has this position and this lamp, and nothing else needs that place or lamp.
spec fn is_unused(
  venue: Venue,
  lights: [Light],
  idle: [Idle],
  kept: [Kept],
  position: Size,
  lamp: Size,
  lamp_number: Size,
) -> Bool {
  position < venue.positions.size
    and lamp < venue.lamps.size
    and 1 <= lamp_number <= venue.lamps[lamp].count
    and (every other in lights { not clash(venue, other, position, lamp, lamp_number) })
    and (every other in idle { not blocks(venue, other, position, lamp, lamp_number) })
    and (every other in kept { not reserves(venue, other, position, lamp, lamp_number) })
}

// Whether a light has this very lamp, or hangs in this place.
spec fn clash(venue: Venue, light: Light, position: Int, lamp: Int, lamp_number: Int) -> Bool {
  (light.lamp == lamp and light.lamp_number == lamp_number)
    or venue.positions.get(light.position)?.at == venue.positions.get(position)?.at
}

// The same for an idle lamp.
spec fn blocks(venue: Venue, idle: Idle, position: Int, lamp: Int, lamp_number: Int) -> Bool {
  (idle.lamp == lamp and idle.lamp_number == lamp_number)
    or venue.positions.get(idle.position)?.at == venue.positions.get(position)?.at
}

// The same for a kept lamp.
spec fn reserves(venue: Venue, kept: Kept, position: Int, lamp: Int, lamp_number: Int) -> Bool {
  (kept.lamp == lamp and kept.lamp_number == lamp_number)
    or venue.positions.get(kept.position)?.at == venue.positions.get(position)?.at
}

spec fn has_parts(venue: Venue, kept: Kept) -> Bool {
  kept.position < venue.positions.size
    and kept.circuit < venue.circuits.size
    and kept.lamp < venue.lamps.size
    and 1 <= kept.lamp_number <= venue.lamps[kept.lamp].count
}

spec fn is_owned(venue: Venue, idle: Idle) -> Bool {
  idle.position < venue.positions.size
    and idle.lamp < venue.lamps.size
    and 1 <= idle.lamp_number <= venue.lamps[idle.lamp].count
}

spec fn load_on(venue: Venue, lights: [Light], kept: [Kept], circuit: Int) -> Int {
  lights.sum(light => watts_on(venue, light.lamp, light.circuit, circuit))
    + kept.sum(each => watts_on(venue, each.lamp, each.circuit, circuit))
}

spec fn watts_on(venue: Venue, lamp: Size, plugged_into: Size, circuit: Int) -> Int {
  if plugged_into == circuit and lamp < venue.lamps.size { venue.lamps[lamp].watts } else { 0 }
}

spec fn is_from_stock(venue: Venue, light: Light) -> Bool {
  light.spot < venue.spots.size
    and light.position < venue.positions.size
    and light.circuit < venue.circuits.size
    and light.lamp < venue.lamps.size
    and 1 <= light.lamp_number <= venue.lamps[light.lamp].count
}

pub fn beam_of(venue: Venue, light: Light) -> Beam {
  // The claims about a Plot's beams rest on this one.
  claim result.aim.from == venue.positions[light.position].at
    and result.aim.to == venue.spots[light.spot].face
    and result.degrees == venue.lamps[light.lamp].beam

  Beam {
    aim: Aim { from: venue.positions[light.position].at, to: venue.spots[light.spot].face },
    degrees: venue.lamps[light.lamp].beam,
  }
}

pub fn Plot.new(take venue: Venue) -> Plot {
  claim identical(result.venue, old venue)
  claim result.lights.is_empty() and result.idle.is_empty() and result.kept.is_empty()

  Plot { venue }
}

// Adds the light, or returns false if it would break a rule.
pub fn Plot.hang(edit self, light: Light) -> Bool {
  claim result == is_allowed(@venue, old @lights, @idle, @kept, light)
  claim @lights == if result { old @lights + [light] } else { old @lights }
  claim identical(@venue, old @venue) and @idle == old @idle and @kept == old @kept

  if light.spot >= @venue.spots.size or light.circuit >= @venue.circuits.size { return false }
  if not @is_free(light.position, light.lamp, light.lamp_number) { return false }

  beam = beam_of(@venue, light)
  if not beam.aim.lights_side(light.side) { return false }
  if not coverage.covers(beam, @venue.spots[light.spot].width) { return false }
  for at, screen in @venue.screens {
    invariant every passed in @venue.screens[..at] { glare.misses(beam, passed) }

    if not glare.misses(beam, screen) { return false }
  }

  position = @venue.positions[light.position]
  circuit = @venue.circuits[light.circuit]
  if not circuit.bars.has(position.bar) { return false }
  if @load(light.circuit) + @venue.lamps[light.lamp].watts > circuit.watts { return false }

  @lights.push(light)
  true
}

// Adds an idle lamp, or returns false if it would break a rule.
pub fn Plot.leave_idle(edit self, idle: Idle) -> Bool {
  claim result
    == is_unused(@venue, @lights, old @idle, @kept, idle.position, idle.lamp, idle.lamp_number)
  claim @idle == if result { old @idle + [idle] } else { old @idle }
  claim identical(@venue, old @venue) and @lights == old @lights and @kept == old @kept

  if not @is_free(idle.position, idle.lamp, idle.lamp_number) { return false }
  @idle.push(idle)
  true
}

// Adds a kept lamp, or returns false if it would break a rule.
pub fn Plot.keep(edit self, kept: Kept) -> Bool {
  claim result == can_keep(@venue, @lights, @idle, old @kept, kept)
  claim @kept == if result { old @kept + [kept] } else { old @kept }
  claim identical(@venue, old @venue) and @lights == old @lights and @idle == old @idle

  if kept.circuit >= @venue.circuits.size { return false }
  if not @is_free(kept.position, kept.lamp, kept.lamp_number) { return false }

  position = @venue.positions[kept.position]
  lamp = @venue.lamps[kept.lamp]
  axis = kept.angles.axis()
  for at, screen in @venue.screens {
    invariant every passed in @venue.screens[..at] {
      glare.misses_along(position.at, axis, lamp.beam, passed)
    }

    if not glare.misses_along(position.at, axis, lamp.beam, screen) { return false }
  }

  circuit = @venue.circuits[kept.circuit]
  if not circuit.bars.has(position.bar) { return false }
  if @load(kept.circuit) + lamp.watts > circuit.watts { return false }

  @kept.push(kept)
  true
}

fn Plot.is_free(self, position: Size, lamp: Size, lamp_number: Size) -> Bool {
  claim result == is_unused(@venue, @lights, @idle, @kept, position, lamp, lamp_number)

  if position >= @venue.positions.size or lamp >= @venue.lamps.size { return false }
  if lamp_number == 0 or lamp_number > @venue.lamps[lamp].count { return false }

  at = @venue.positions[position].at
  for other in @lights {
    if other.lamp == lamp and other.lamp_number == lamp_number { return false }
    if @venue.positions[other.position].at == at { return false }
  }

  for other in @idle {
    if other.lamp == lamp and other.lamp_number == lamp_number { return false }
    if @venue.positions[other.position].at == at { return false }
  }

  for other in @kept {
    if other.lamp == lamp and other.lamp_number == lamp_number { return false }
    if @venue.positions[other.position].at == at { return false }
  }

  true
}

// How many lamps of a kind are on the bars, whether or not they light a spot.
pub fn Plot.hung_count(self, lamp: Int) -> Int {
  @lights.count(light => light.lamp == lamp)
    + @idle.count(idle => idle.lamp == lamp)
    + @kept.count(kept => kept.lamp == lamp)
}

// The watts that a circuit carries.
pub fn Plot.load(self, circuit: Int) -> Int {
  claim result == load_on(@venue, @lights, @kept, circuit)

  var watts = 0
  for light in @lights {
    if light.circuit == circuit { watts += @venue.lamps[light.lamp].watts }
  }

  for kept in @kept {
    if kept.circuit == circuit { watts += @venue.lamps[kept.lamp].watts }
  }

  watts
}

pub fn Plot.is_lit(self, spot: Int, side: Side) -> Bool {
  claim result == any light in @lights { light.spot == spot and light.side == side }

  @lights.any(light => light.spot == spot and light.side == side)
}

// The spots that don't have light from both sides.
pub fn Plot.short_spots(self) -> List<Int> {
  claim every spot in 0..@venue.spots.size {
    result.has(spot) == not (@is_lit(spot, :left) and @is_lit(spot, :right))
  }

  var spots = List<Int>()
  for spot in 0..@venue.spots.size {
    if not (@is_lit(spot, :left) and @is_lit(spot, :right)) { spots.push(spot) }
  }

  spots
}
