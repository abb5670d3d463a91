import ../life/trials { standing }
import ../rules/acorns { Place, Spot }
import ../rules/mind { Belief }

test "the bright patch shrinks to the jay itself while its head is in a hole" {
  var jay = Jay { ..standing(0, vec2(49.8, 40)), seconds_there: 1 }
  expect alertness(jay) == 1
  jay.plan.errand = :raid(Spot { x: 52, y: 40 })
  expect sight.range * alertness(jay) < 5
}

const spot = Spot { x: 1, y: 2 }
const belief = Belief { spot, acorn: 0, hider: 0, since: 0, until: 9 }

fn line_end(truth: Place?) -> Vec2? {
  moved_to(Insight { belief, kind: :secret, is_right: truth == :buried(spot), truth }, World())
}

test "the pink line leads to the acorn's new hole, to where it lies, or to the jay that has it" {
  expect line_end(:buried(Spot { x: 30, y: 40 })) == vec2(30, 40)
  expect line_end(:fallen(spot)) == vec2(1, 2)
  expect line_end(:carried(5)) == World().flock.jays[5].body()
  expect line_end(:buried(spot)) is none
  expect line_end(none) is none
}
