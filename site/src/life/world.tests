import ./trials { run_for }
import ./meadow

test "a shove brings down several acorns, under that oak alone" {
  var world = World()
  oak = world.wood.oaks[2]
  world.shake(oak.id, 1)
  run_for(edit world, 900ms)
  fallen = crop.windfalls(world.hoard)
  expect fallen.size >= 6
  expect fallen.size + crop.laden_twigs(oak, world.hoard).size == 21
  expect fallen.all(spot => meadow.distance(meadow.center_of(spot), oak.root) < 25)
}

test "an oak that's been stripped grows more acorns in the autumn" {
  var world = World()
  for _ in 0..5 {
    world.shake(0, 1)
    run_for(edit world, 1s)
  }

  grown = world.hoard.acorns.grown
  run_for(edit world, 30s)
  expect world.hoard.acorns.grown > grown + 8
}

test "a crowd of jays carries off the acorns of a shaken oak, and buries them" {
  var world = World()
  for _ in 0..2 {
    world.shake(0, 1)
    run_for(edit world, 2s)
  }

  run_for(edit world, 6s)
  minds = world.hoard.minds
  expect world.flock.jays.count(jay => minds[jay.id].beliefs.any(belief => belief.hider == jay.id))
    >= 10
  expect world.hoard.acorns.hiding_places().size >= 10
}

test "jays live on their hoard in the winter" {
  var world = World()
  for oak in 0..4 { world.shake(oak, 1) }
  run_for(edit world, 70s)
  (buried, eaten) = (world.hoard.acorns.hiding_places(), world.hoard.acorns.eaten)
  run_for(edit world, 28s)
  expect world.hoard.acorns.eaten >= eaten + 12
  expect buried.count(spot => not world.hoard.acorns.has(:buried(spot))) >= 6
}
