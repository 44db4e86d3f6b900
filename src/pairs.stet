// Which spots should get both sides, if only the hanging positions could run out.
//
// That has an exact answer, by matching. Each side of a spot is joined to the positions that would
// do for it, and also to the spot's other side. A spot then adds two edges to a largest matching if
// both its sides get positions, and one if they don't.
import graph

// The positions that would do for each side of a spot.
pub data Needs { left: List<Size>, right: List<Size> }

// Returns the most spots that can have both sides at once. Between sets of that size, a spot wins
// over all that are listed after it.
pub fn best_pairs(needs: [Needs], position_count: Size) -> List<Size> {
  spots = List
    .filled_by(needs.size, spot => Size(spot))
    .filter(spot => not needs[spot].left.is_empty() and not needs[spot].right.is_empty())
  most = most_pairs(needs, position_count, [], spots)

  // Usually it's just the last ones that don't fit, and then there's no need to go one by one.
  if most_pairs(needs, position_count, spots[..most], []) == most { return spots[..most] }

  var chosen = List<Size>()
  for at, spot in spots {
    wanted = chosen + [spot]
    if most_pairs(needs, position_count, wanted, []) == wanted.size
        and most_pairs(needs, position_count, wanted, spots[at + 1..]) == most {
      chosen = wanted
    }
  }

  chosen
}

// The most pairs among these spots that include all of `wanted`, provided that those fit by
// themselves. If they don't, and there are no `others`, it's less than their number.
fn most_pairs(needs: [Needs], position_count: Size, wanted: [Size], others: [Size]) -> Int {
  spots = wanted + others
  sides = 2 * spots.size
  var edges = List<(Int, Int)>()
  for at, spot in spots {
    // Of as many positions as there are sides, one is always free.
    (left, right) = (2 * at, 2 * at + 1)
    for position in needs[spot].left.first_items(sides) { edges.push((left, sides + position)) }
    for position in needs[spot].right.first_items(sides) { edges.push((right, sides + position)) }
    if at >= wanted.size { edges.push((left, right)) }
  }

  network = graph.Network.undirected(sides + position_count, edges)
    else panic("the edges join sides and positions")
  network.maximum_matching().count(partner => partner is not none) / 2 - spots.size
}
