import random

fn fits(needs: [Needs], spots: [Size], taken: [Size]) -> Bool {
  spot = spots.first() else return true
  needs[spot].left.any(left => {
    not taken.has(left) and needs[spot].right.any(right => {
      not taken.has(right) and fits(needs, spots[1..], taken + [left, right])
    })
  })
}

test "the pairs are the best of every set that fits" (seed: u32) {
  var rng = random.new(seed), needs = List<Needs>()
  positions = List.filled_by(rng.between(0, 12), position => Size(position))
  for _ in 0..rng.between(0, 7) {
    useful = positions.filter(_ => rng.chance(0.4))
    left = useful.filter(_ => rng.chance(0.5))
    needs.push(Needs { left, right: useful.filter(position => not left.has(position)) })
  }

  spots = List.filled_by(needs.size, spot => Size(spot))
  sets = List.filled_by(1 << needs.size, bits => spots.filter(spot => (bits >> spot) % 2 == 1))
  best = sets.filter(set => fits(needs, set, [])).min_by(set => (-set.size, set))
  expect best == best_pairs(needs, positions.size)
}

test "the first spot gives way if that lights two others" {
  needs = [(1, 2), (0, 1), (2, 3)].map(((left, right)) => Needs { left: [left], right: [right] })
  expect best_pairs(needs, 4) == [1, 2]
}
