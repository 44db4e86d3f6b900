import ./choices { Choice }
import ./rig { bare_rig }
import ./venue_file { read_venue }

const chapel = """
  units: feet
  stage: width 30, depth 20
  bar Front: from -15 -10, to 15 -10, height 20, positions 4
  lamp Par: beam 20, watts 500, count 4
  circuit A: watts 2000
  spot Pulpit: at 0 2
  spot Altar: at 0 5
  """

// Each of these slots is lit from the position with its number.
fn score_of(slots: [Size], cost: Int, measure: Measure) -> Score {
  venue = read_venue(chapel)
  var draft = Draft(venue, bare_rig(venue))
  for slot in slots {
    expect draft.try_hang(venue, slot, Choice { position: slot, lamp: 0, cost }, :tightest)
  }

  Score(draft, Baseline(venue, bare_rig(venue)), measure)
}

test "a score by pairs ignores which spot has them, and one by light prefers the first" {
  expect score_of([0, 1], 0, :pairs) == score_of([2, 3], 0, :pairs)
  expect score_of([0, 1], 0, :light) > score_of([2, 3], 0, :light)
}

test "only a score by everything counts looks, and they never outweigh light" {
  measure = each(Measure.all)
  expect (score_of([0, 1], 1, measure) > score_of([0, 1], 2, measure)) == (measure is :everything)
  expect score_of([0, 1, 2], 999, :everything) > score_of([0, 1], 0, :everything)
}
