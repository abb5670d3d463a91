import shading { vec2 }
import ../rules/acorns { Spot }

const spot = Spot { x: 1, y: 2 }
const belief = Belief { spot, acorn: 0, hider: 0, since: 0, until: 9 }

fn line_end(truth: Place?) -> Vec2? { Insight { belief, kind: :secret, truth }.moved_to(World()) }

test "the pink line leads to the acorn's new hole, to where it lies, or to the jay that has it" {
  expect line_end(:buried(Spot { x: 30, y: 40 })) == vec2(30, 40)
  expect line_end(:fallen(spot)) == vec2(1, 2)
  expect line_end(:carried(5)) == World().flock.jays[5].body()
  expect line_end(:buried(spot)) is none
  expect line_end(none) is none
}
