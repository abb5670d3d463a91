import ../life/trials { run_for }

test "a falling acorn goes from its twig to its spot, and never below the ground" {
  fall = Fall { from: vec2(10, 5), to: Spot { x: 14, y: 25 } }
  expect on_the_way(fall) == vec2(10, 5)
  expect (on_the_way(Fall { ..fall, age: fall_seconds }) - vec2(14, 25)).length() < 0.001
  for tenth in 1..10 {
    expect 5 < on_the_way(Fall { ..fall, age: fall_seconds * F32(tenth) / 10 }).y < 25
  }
}

test "the viewer's hole stays open for six seconds, and has faded in nine" {
  var world = World(), opacities = List<F32>()
  run_for(edit world, 90s)
  expect world.turn_out(Spot { x: 111, y: 13 })
  for delay in [0s, 6s, 1.5s, 1.5s] {
    run_for(edit world, delay)
    var figures = List<Figure>()
    add_holes(edit figures, world)
    hole = Mound { center: vec2(111, 13), is_open: true }
    opacities.extend(
      figures.filter(figure => figure.shape == :mound(hole)).map(figure => figure.opacity)
    )
  }

  expect opacities == [1, 1, 0.5]
}
