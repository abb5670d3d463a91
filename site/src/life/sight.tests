import shading { vec2 }
import ../rules/acorns { Spot }
import ./trials { standing }

const hole = vec2(52, 40)

test "distance, a hedge or a head in a hole stops a jay from seeing" {
  var hedges = Hedges()
  expect can_see(standing(1, vec2(76, 40)), hole, hedges)
  expect not can_see(standing(1, vec2(78, 40)), hole, hedges)

  var busy = standing(1, vec2(60, 40))
  busy.plan.errand = :hide(Spot { x: 62, y: 40 })
  expect not can_see(busy, hole, hedges)

  hedges.plant(vec2(60, 35), vec2(60, 45))
  hedges.step(2)
  expect not can_see(standing(1, vec2(76, 40)), hole, hedges)
}

test "a spectator behind a jay's back goes unnoticed, unless it's very close" {
  owner = standing(0, vec2(50, 40))
  (behind, in_front, close) =
    (standing(1, vec2(38, 40)), standing(2, vec2(70, 40)), standing(3, vec2(45, 40)))
  expect noticed(owner, [behind], Hedges()) is none
  expect noticed(owner, [behind, in_front], Hedges()) == in_front
  expect noticed(owner, [behind, in_front, close], Hedges()) == close
}
