test "a falling acorn goes from its twig to its spot, and never below the ground" {
  fall = Fall { from: vec2(10, 5), to: Spot { x: 14, y: 25 } }
  expect on_the_way(fall) == vec2(10, 5)
  expect (on_the_way(Fall { ..fall, age: fall_seconds }) - vec2(14, 25)).length() < 0.001
  for tenth in 1..10 {
    expect 5 < on_the_way(Fall { ..fall, age: fall_seconds * F32(tenth) / 10 }).y < 25
  }
}
