import shading { vec2 }
import ../rules/acorns { Spot }
import ./trials { grown_hedge, standing }

const hole = vec2(52, 40)

test "distance, a hedge or a head in a hole stops a jay from seeing" {
  var hedges = Hedges()
  expect can_see(standing(1, vec2(76, 40)), hole, hedges)
  expect not can_see(standing(1, vec2(78, 40)), hole, hedges)

  var busy = standing(1, vec2(59.8, 40))
  busy.plan.errand = :hide(Spot { x: 62, y: 40 })
  expect not can_see(busy, hole, hedges)

  hedges.plant(vec2(60, 35), vec2(60, 45))
  hedges.step(2)
  expect not can_see(standing(1, vec2(76, 40)), hole, hedges)
}

test "a spectator behind a jay's back goes unnoticed, unless it's very close" {
  owner = standing(0, vec2(50, 40))
  (behind, in_front, close) =
    (standing(1, vec2(38, 40)), standing(2, vec2(70, 40)), standing(3, vec2(45, 40)))
  expect noticed(owner, [behind], Hedges()) is none
  expect noticed(owner, [behind, in_front], Hedges()) == in_front
  expect noticed(owner, [behind, in_front, close], Hedges()) == close
}

test "an owner that faces left notices the spectator on its left" {
  owner = Jay { ..standing(0, vec2(50, 40)), facing: -1 }
  (left, right) = (standing(1, vec2(30, 40)), standing(2, vec2(60, 40)))
  expect noticed(owner, [right, left], Hedges()) == left
}

test "a spectator that peeps past a hedge at the hole is noticed only if it can be heard" {
  // The bush screens the owner, but not the hole beside it.
  hedges = grown_hedge(vec2(49, 44), vec2(49, 44))
  owner = standing(0, vec2(50, 40))
  (distant, close) = (standing(1, vec2(52, 49)), standing(2, vec2(52, 48.5)))
  expect onlookers(owner, hole, [owner, distant, close], hedges) == [distant, close]
  expect noticed(owner, [distant], Hedges()) == distant
  expect noticed(owner, [distant], hedges) is none
  expect noticed(owner, [close], hedges) == close
}
