// Says which spots lack light from both sides, and what the leader could change.
import ./choices { survey }
import ./plot { Plot }
import ./venue { Side, Spot }

// `reasons` has a sentence for each dark side, or one for both.
pub data Shortfall { spot: Spot, reasons: List<Text> }

pub fn shortfalls(plot: Plot) -> List<Shortfall> {
  // Every spot that lacks a side is listed, and no other.
  claim every index, spot in plot.venue.spots {
    if not (plot.is_lit(index, :left) and plot.is_lit(index, :right)) {
      any short in result { short.spot == spot }
    }
  }

  claim every short in result {
    any index, spot in plot.venue.spots {
      short.spot == spot and not (plot.is_lit(index, :left) and plot.is_lit(index, :right))
    }
  }

  plot.short_spots().map(index => {
    spot = plot.venue.spots[index]
    dark_sides = Side.all.filter(side => not plot.is_lit(index, side))
    causes = dark_sides.map(side => cause(plot, spot, side))
    if causes is [left, right] and left == right {
      return Shortfall { spot, reasons: ["No light from either side: {left}."] }
    }

    reasons: List<Text> =
      List.filled_by(causes.size, at => "No light from the {dark_sides[at].name}: {causes[at]}.")
    Shortfall { spot, reasons }
  })
}

// Names the last obstacle that any position and lamp got as far as. It relies on the search having
// left no side dark that could be lit with what's spare.
fn cause(plot: Plot, spot: Spot, side: Side) -> Text {
  venue = plot.venue
  found = survey(venue, spot, side)
  if not found.has_position { return "no hanging position is at a good angle" }
  if found.choices.is_empty() {
    if found.lacks_power { return "no circuit there can power a lamp that would do" }
    if found.screens_hit.is_empty() {
      if found.lacks_stock { return "the lamps that are wide enough have a count of 0" }
      if venue.lamps.is_empty() { return "the venue lists no lamps" }
      return "no lamp is wide enough to cover it"
    }

    screens = found.screens_hit.keys().sorted().map(screen => venue.screens[screen].name)
    return "every beam that covers it would hit {screens.join(" or ")}"
  }

  // An idle lamp leaves its position free for its own kind, and is spare only there.
  free = found.choices.filter(choice => {
    fixture = plot.fixture_at(choice.position) else return true
    fixture.role is :idle(_) and fixture.lamp == choice.lamp
  })

  if free.is_empty() { return "the positions that would do are taken" }

  has_spare_lamp = free.any(choice => {
    plot.hung_count(choice.lamp) < venue.lamps[choice.lamp].count
      or plot.fixture_at(choice.position)?.role is some(:idle(_))
  })

  if has_spare_lamp { "the circuits are too full" } else { "the lamps that would do are in use" }
}
