fn belief_at(x: Int, until: Int) -> Belief {
  Belief { spot: Spot { x, y: 0 }, acorn: x, hider: 0, since: 0, until }
}

fn mind_with(ends: [Int]) -> Mind {
  var mind = Mind()
  for x, until in ends { mind.remember(belief_at(x, until)) }
  mind
}

fn columns(mind: Mind) -> List<Int> { mind.beliefs.map(belief => belief.spot.x).sorted() }

test "a seventh hiding place pushes out the faintest memory" {
  expect columns(mind_with([50, 60, 20, 70, 80, 90, 10])) == [0, 1, 3, 4, 5, 6]
}

test "a memory fades when its time is up" {
  var mind = mind_with([49, 50, 51])
  mind.fade(50)
  expect columns(mind) == [2]
}
