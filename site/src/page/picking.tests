import shading { vec2 }
import ../life/trials { run_for }

test "an acorn is found from 4 paces away, and no further" {
  var world = World()
  run_for(edit world, 6s)
  acorn = world.hoard.acorns.held[:fallen(Spot { x: 25, y: 39 })]
  expect find_at(vec2(25, 43), world) == :acorn(acorn)
  expect find_at(vec2(25, 43.1), world) == :grass
}

test "one of the first oaks is found by its foot or its crown, and never by a hanging acorn" {
  world = World()
  oak = world.wood.oaks[2]
  for at in [oak.root + vec2(0, 4), oak.crown(), oak.bough(3)] {
    expect find_at(at, world) == :first_oak(2)
  }

  expect find_at(world.flock.jays[5].body(), world) == :empty_beak
}

test "each mound, carrier and seedling gives its own acorn, however close the others are" (
  seed: u8,
) {
  set_time_limit(8m)
  var world = World(seed)
  for oak in 0..4 { world.shake(oak, 1) }
  run_for(edit world, 110s)
  for place, acorn in world.hoard.acorns.held {
    if place is :carried(jay) {
      expect find_at(world.flock.jays[jay].body(), world) == :acorn(acorn)
    }

    // An acorn may lie right on a mound, and then only one of the two can be picked.
    if place is :buried(spot) and not world.hoard.acorns.has(:fallen(spot)) {
      expect find_at(center_of(spot), world) == :acorn(acorn)
    }
  }

  for oak in world.wood.oaks {
    is_alone = candidates(world).count(other => other.at == oak.root) == 1
    if is_alone and oak.origin is some(origin) {
      expect find_at(oak.root, world) == :acorn(origin.acorn)
    }
  }
}

test "a young oak's crown gives the acorn that it grew from" {
  var world = World()
  run_for(edit world, 5m)
  oak = world.wood.oaks.last_where(oak => {
    is_clear = candidates(world).all(other => distance(other.at, oak.crown()) > 4)
    is_clear and world.wood.oak_under(oak.crown()) == oak.id
  }) else panic("no crown is clear")

  expect oak.origin is some(origin) and find_at(oak.crown(), world) == :acorn(origin.acorn)
}

test "a mound is dug from 2 paces away, and no further" {
  var world = World()
  expect mound_near(vec2(111, 13), world) is none
  run_for(edit world, 90s)
  expect mound_near(vec2(111, 15), world) == Spot { x: 111, y: 13 }
  expect mound_near(vec2(111, 15.1), world) is none
}

test "of two mounds within reach, the nearer is dug" {
  var world = World(), pairs = 0
  run_for(edit world, 200s)
  mounds = world.hoard.acorns.hiding_places()
  for spot in mounds {
    for other in mounds {
      if 0 < distance(center_of(spot), center_of(other)) < 3.3 {
        expect mound_near(center_of(spot).mix(center_of(other), 0.4), world) == spot
        pairs += 1
      }
    }
  }

  expect pairs > 0
}

test "an oak that has faded out of the picture hides no mound" {
  var world = World()
  run_for(edit world, 752.75s)
  for spot in [Spot { x: 164, y: 39 }, Spot { x: 164, y: 42 }, Spot { x: 176, y: 34 }] {
    expect world.wood.oak_under(center_of(spot)) is not none
    expect thing_at(center_of(spot), world) == :mound(spot)
  }
}
