// The lights that have been hung. Everything that's drawn or printed comes from a Plot, and a light
// gets into one only through `hang`, so the search needs no proofs of its own.
import ./beam { Aim, Beam }
import ./cone
import ./coverage
import ./glare
import ./venue { Side, Venue }

// One lamp, hung and aimed. `spot`, `position`, `lamp` and `circuit` are indexes into the venue's
// lists. `lamp_number` says which lamp of that kind it is, counting from 1.
pub data Light {
  spot: Size,
  side: Side,
  position: Size,
  lamp: Size,
  lamp_number: Size,
  circuit: Size,
}

pub type Plot { pub readonly venue: Venue, pub readonly lights: List<Light> = [] }
  // Every light is made of things that the church has.
  claim every light in @lights { is_from_stock(@venue, light) }

  // No lamp is hung twice, and no two lamps hang in one place.
  claim every i, a in @lights {
    every b in @lights[..i] {
      (a.lamp, a.lamp_number) != (b.lamp, b.lamp_number)
        and @venue.positions[a.position].at != @venue.positions[b.position].at
    }
  }

  // No circuit carries more than its stated wattage, or feeds a bar that it doesn't reach.
  claim every index, circuit in @venue.circuits {
    @lights.sum(light => watts_on(@venue, light, index)) <= circuit.watts
  }
  claim every light in @lights {
    @venue.circuits[light.circuit].bars.has(@venue.positions[light.position].bar)
  }

  // No beam lights any point of any screen.
  claim every light in @lights {
    every screen in @venue.screens {
      glare.stays_dark(screen, beam_of(@venue, light).aim, cone.opening(beam_of(@venue, light)))
    }
  }

  // Each beam lights its face, and all around it to the spot's width.
  claim every light in @lights {
    beam = beam_of(@venue, light)
    coverage.lights_disc(beam.aim, @venue.spots[light.spot].width, cone.inner_opening(beam))
  }

  // Each lamp is above its face, not behind it, and on the side that it's counted for.
  claim every light in @lights {
    lamp = @venue.positions[light.position].at
    face = @venue.spots[light.spot].face
    lamp.z > face.z
      and lamp.y <= face.y
      and if light.side == :left { lamp.x < face.x } else { lamp.x > face.x }
  }

spec fn watts_on(venue: Venue, light: Light, circuit: Int) -> Int {
  if light.circuit == circuit and light.lamp < venue.lamps.size {
    venue.lamps[light.lamp].watts
  } else {
    0
  }
}

fn is_from_stock(venue: Venue, light: Light) -> Bool {
  light.spot < venue.spots.size
    and light.position < venue.positions.size
    and light.circuit < venue.circuits.size
    and light.lamp < venue.lamps.size
    and 1 <= light.lamp_number <= venue.lamps[light.lamp].count
}

pub fn beam_of(venue: Venue, light: Light) -> Beam {
  Beam {
    aim: Aim { from: venue.positions[light.position].at, to: venue.spots[light.spot].face },
    degrees: venue.lamps[light.lamp].beam,
  }
}

pub fn Plot.new(take venue: Venue) -> Plot { Plot { venue } }

// Adds the light, or returns false if it would break a rule.
pub fn Plot.hang(edit self, light: Light) -> Bool {
  claim @lights == if result { old @lights + [light] } else { old @lights }

  if not is_from_stock(@venue, light) { return false }

  beam = beam_of(@venue, light)
  if not beam.aim.lights_side(light.side) { return false }
  if not coverage.covers(beam, @venue.spots[light.spot].width) { return false }
  for screen in @venue.screens {
    if not glare.misses(beam, screen) { return false }
  }

  position = @venue.positions[light.position]
  for other in @lights {
    if other.lamp == light.lamp and other.lamp_number == light.lamp_number { return false }
    if @venue.positions[other.position].at == position.at { return false }
  }

  circuit = @venue.circuits[light.circuit]
  if not circuit.bars.has(position.bar) { return false }
  if @load(light.circuit) + @venue.lamps[light.lamp].watts > circuit.watts { return false }

  @lights.push(light)
  true
}

// The watts that a circuit carries.
pub fn Plot.load(self, circuit: Int) -> Int {
  claim result == @lights.sum(light => watts_on(@venue, light, circuit))

  var watts = 0
  for light in @lights {
    if light.circuit == circuit { watts += @venue.lamps[light.lamp].watts }
  }

  watts
}

pub fn Plot.is_lit(self, spot: Int, side: Side) -> Bool {
  claim result == any light in @lights { light.spot == spot and light.side == side }

  @lights.any(light => light.spot == spot and light.side == side)
}

// The spots that don't have light from both sides.
pub fn Plot.short_spots(self) -> List<Int> {
  claim every spot in 0..@venue.spots.size {
    result.has(spot) == not (@is_lit(spot, :left) and @is_lit(spot, :right))
  }

  var spots = List<Int>()
  for spot in 0..@venue.spots.size {
    if not (@is_lit(spot, :left) and @is_lit(spot, :right)) { spots.push(spot) }
  }

  spots
}
