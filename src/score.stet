// How good a draft is.
import ./draft { Draft }
import ./effort { Baseline }

// How much of a Score to work out. Each of these takes in those before it.
pub type Measure = pairs | light | moves | work | everything

// These compare from top to bottom, and higher is better. The lists go by spot, so one that's
// listed earlier outweighs all the later ones together.
pub type Score {
  pairs: Int = 0,
  has_pair: List<Bool> = [],
  sides: Int = 0,
  has_light: List<Bool> = [],
  moves: Int = 0,
  adjustments: Int = 0,
  looks: Int = 0,
}

pub Score is Ordered

pub fn Score.new(draft: Draft, baseline: Baseline, measure: Measure) -> Score {
  var score = Score {}
  spots = draft.spot_count()
  for spot in 0..spots {
    if draft.has_both_sides(spot) { score.pairs += 1 }
  }

  if measure is :pairs { return score }

  score.has_pair = List.filled_by(spots, spot => draft.has_both_sides(spot))
  score.has_light = List.filled_by(spots, spot => draft.has_light(spot))
  score.sides = score.pairs + score.has_light.count(has_light => has_light)
  if measure is :light { return score }

  effort = draft.effort(baseline)
  score.moves = -effort.moves
  if measure is :moves { return score }

  score.adjustments = -effort.adjustments
  if measure is :work { return score }

  score.looks = -draft.cost()
  score
}
