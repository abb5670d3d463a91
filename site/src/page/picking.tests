import shading { direction, vec2 }
import ../life/trials { run_for }
import ../picture/figure { Figure }

// ## Follow

test "an acorn is found from 4 paces away, and no further" {
  var world = World()
  run_for(edit world, 6s)
  acorn = world.hoard.acorns.held[:fallen(Spot { x: 25, y: 39 })]
  expect follow_pick_at(vec2(25, 43), world) == :acorn(acorn)
  expect follow_pick_at(vec2(25, 43.1), world) == :grass
}

test "one of the first oaks is found by its foot or its crown, and never by a hanging acorn" {
  world = World()
  oak = world.wood.oaks[2]
  for at in [oak.root + vec2(0, 4), oak.crown(), oak.bough(3)] {
    expect follow_pick_at(at, world) == :first_oak(2)
  }

  expect follow_pick_at(world.flock.jays[5].body(), world) == :empty_beak
}

test "each mound, carrier and seedling gives its own acorn, however close the others are" (
  seed: u8,
) {
  set_time_limit(8m)
  var world = World(seed)
  for oak in 0..4 { world.shake(oak, 1) }
  run_for(edit world, 110s)
  for place, acorn in world.hoard.acorns.held {
    if place is :carried(jay) {
      expect follow_pick_at(world.flock.jays[jay].body(), world) == :acorn(acorn)
    }

    // An acorn may lie right on a mound, and then only one of the two can be picked.
    if place is :buried(spot) and not world.hoard.acorns.has(:fallen(spot)) {
      expect follow_pick_at(center_of(spot), world) == :acorn(acorn)
    }
  }

  for oak in world.wood.oaks {
    is_alone = candidates(world).count(other => other.at == oak.root) == 1
    if is_alone and oak.origin is some(origin) {
      expect follow_pick_at(oak.root, world) == :acorn(origin.acorn)
    }
  }
}

test "a young oak's crown gives the acorn that it grew from" {
  var world = World()
  run_for(edit world, 5m)
  oak = world.wood.oaks.last_where(oak => {
    is_clear = candidates(world).all(other => distance(other.at, oak.crown()) > 4)
    is_clear and world.wood.oak_under(oak.crown()) == oak.id
  }) else panic("no crown is clear")

  expect oak.origin is some(origin) and follow_pick_at(oak.crown(), world) == :acorn(origin.acorn)
}

// ## Touch

test "a mound is dug from 2 paces away, and no further" {
  var world = World()
  expect mound_near(vec2(111, 13), world) is none
  run_for(edit world, 90s)
  expect mound_near(vec2(111, 15), world) == Spot { x: 111, y: 13 }
  expect mound_near(vec2(111, 15.1), world) is none
}

test "of two mounds within reach, the nearer is dug" {
  var world = World(), pairs = 0
  run_for(edit world, 200s)
  mounds = world.hoard.acorns.hiding_places()
  for spot in mounds {
    for other in mounds {
      if 0 < distance(center_of(spot), center_of(other)) < 3.3 {
        expect mound_near(center_of(spot).mix(center_of(other), 0.4), world) == spot
        pairs += 1
      }
    }
  }

  expect pairs > 0
}

test "an oak that has faded out of the picture hides no mound" {
  var world = World()
  run_for(edit world, 752.75s)
  for spot in [Spot { x: 164, y: 39 }, Spot { x: 164, y: 42 }, Spot { x: 176, y: 34 }] {
    expect world.wood.oak_under(center_of(spot)) is not none
    expect touch_pick_at(center_of(spot), world) == :mound(spot)
  }
}

// ## What Touch finds round each mound, compared with what the picture paints there

// Near an outline, or while the leaves come and go, it may count either way.
type Cover = clear | doubtful | hidden

// A wide pixel blurs a figure, so that it reaches half a pixel beyond its outline.
fn cover_by(figure: Figure, at: Vec2, weather: Weather) -> Cover {
  if (figure.color_at(at, 0.01, weather)?.a else 0) > 0.9 { return :hidden }
  if figure.color_at(at, 0.6, weather) is none { :clear } else { :doubtful }
}

fn covers_by_oak(oak: Oak, at: Vec2, weather: Weather) -> List<Cover> {
  var figures = List<Figure>()
  trees.add_oak(edit figures, oak, weather, :solid)
  figures.filter(figure => figure.opacity > 0).map(figure => match figure.shape {
    :limb(limb) if oak.root.y - limb.from.y < oak.radius() * 0.2 => cover_by(figure, at, weather)
    :foliage(clump) if clump.fullness > 0.2 and distance(clump.center, at) < clump.radius => {
      is_thick = clump.fullness > 0.3 and distance(clump.center, at) < clump.radius * 0.8
      if is_thick { Cover.hidden } else { :doubtful }
    }
    else => :clear
  })
}

fn cover_at(at: Vec2, world: World) -> Cover {
  weather = Weather(world.time(), world.date().phase)
  by_jays = world.flock.jays.map(jay => {
    bird = Bird(jay, world.hoard.is_carrying(jay.id), weather.time)
    cover_by(Figure { depth: 0, shape: :bird(bird) }, at, weather)
  })

  near = world.wood.oaks.filter(oak => distance(oak.crown(), at) < oak.radius() * 2 + 2)
  covers = by_jays + near.flat_map(oak => covers_by_oak(oak, at, weather))
  covers.max_by(cover => Int(cover)) else :clear
}

fn by_the_wide_targets(at: Vec2, world: World) -> TouchPick {
  match (jay_near(at, world), world.wood.oak_under(at), mound_near(at, world)) {
    (some(jay), _, _) => :jay(jay)
    (_, some(oak), _) => :oak(oak)
    (_, _, some(spot)) => :mound(spot)
    else => :grass
  }
}

test "a mound that shows comes first within 1.5 paces, and otherwise a jay or an oak does" {
  set_time_limit(8m)
  var world = World(each(1, 2)), won = 0, lost = 0
  for _ in 0..70 {
    run_for(edit world, 11.1s)
    mounds = world.hoard.acorns.hiding_places()
    for index, mound in mounds {
      for away in [F32(0), 0.8, 1.45, 1.55, 2.5] {
        at = center_of(mound) + direction(F32(index) + away) * away
        nearest = mounds.min_by(spot => distance(center_of(spot), at)) else mound
        (found, usual) = (touch_pick_at(at, world), by_the_wide_targets(at, world))
        if distance(center_of(nearest), at) > 1.5 {
          expect found == usual
          continue
        }

        match cover_at(at, world) {
          :clear => expect found == :mound(nearest)
          :hidden => expect found == usual
          :doubtful => expect found == usual or found == :mound(nearest)
        }

        if found != usual { won += 1 }
        if found is not :mound(_) { lost += 1 }
      }
    }
  }

  expect won > 500 and lost > 500
}
