import ./venue_file { read_venue }

const chapel = """
  units: feet
  stage: width 30, depth 20
  bar Front: from -20 -10, to 20 -10, height 20, positions 5
  spot Pulpit: at 0 0
  lamp Par: beam 20, watts 500
  circuit A: watts 500

  """

fn left_of_pulpit(more: Str) -> Survey {
  venue = read_venue(chapel + more)
  survey(venue, venue.spots[0], :left)
}

fn pairs(found: Survey) -> List<(Size, Size)> {
  found.choices.sorted_by(choice => choice.cost).map(choice => (choice.position, choice.lamp))
}

test "only positions on that side are offered, and 45° is the cheapest" {
  expect pairs(left_of_pulpit("")) == [(1, 0), (0, 0)]
}

test "a beam that just covers the face is cheaper than a wider one" {
  expect pairs(left_of_pulpit("lamp Snug: beam 10, watts 500"))[0] == (1, 1)
}

test "a lamp isn't offered if it's too narrow, too strong for the circuits or out of stock" {
  lamp = each("beam 2, watts 9", "beam 20, watts 501", "beam 20, watts 9, count 0")
  expect pairs(left_of_pulpit("lamp Other: {lamp}")) == [(1, 0), (0, 0)]
}

test "a position whose beam would hit a screen is rejected" {
  found = left_of_pulpit("screen Low: from 12 4, to 15 4, bottom 0, top 1")
  expect pairs(found) == [(1, 0)] and found.screens_hit.keys() == [0]
}

test "a beam that grazes a screen is offered, but after one with more room" {
  // Position 1 looks better, but its beam passes this by 0.5°, and position 0's by 2.1°.
  found = left_of_pulpit("screen Low: from -2 10, to 3 10, bottom 0, top 1")
  expect pairs(found) == [(0, 0), (1, 0)]
}
