import ./trials { run_for }
import ./meadow

test "a shove brings down several acorns, under that oak alone" {
  var world = World()
  oak = world.wood.oaks[2]
  world.shake(oak.id, 1)
  run_for(edit world, 900ms)
  fallen = crop.windfalls(world.hoard)
  expect fallen.size >= 6
  expect fallen.size + crop.laden_twigs(oak, world.hoard).size == 21
  expect fallen.all(spot => meadow.distance(meadow.center_of(spot), oak.root) < 25)
}

test "an oak that's been stripped grows more acorns in the autumn" {
  var world = World()
  for _ in 0..5 {
    world.shake(0, 1)
    run_for(edit world, 1s)
  }

  grown = world.hoard.acorns.grown
  run_for(edit world, 30s)
  expect world.hoard.acorns.grown > grown + 8
}
