import ../life/trials { standing }
import ../rules/acorns { Spot }

test "the bright patch shrinks to the jay itself while its head is in a hole" {
  var jay = Jay { ..standing(0, vec2(49.8, 40)), seconds_there: 1 }
  expect alertness(jay) == 1
  jay.plan.errand = :raid(Spot { x: 52, y: 40 })
  expect sight.range * alertness(jay) < 5
}
