import shading { vec2 }
import ../rules/acorns { Place, Spot, Twig }
import ../rules/hoard { Burial }
import ./trials { run_for }
import ./calendar { Season, year_seconds }
import ./meadow

test "a shove brings down several acorns, under that oak alone" {
  var world = World()
  oak = world.wood.oaks[2]
  world.shake(oak.id, 1)
  run_for(edit world, 900ms)
  fallen = crop.windfalls(world.hoard)
  expect fallen.size >= 6
  expect fallen.size + crop.laden_twigs(oak, world.hoard).size == 21
  expect fallen.all(spot => meadow.distance(meadow.center_of(spot), oak.root) < 25)
}

test "an oak that's been stripped grows more acorns in the autumn" {
  var world = World()
  for _ in 0..5 {
    world.shake(0, 1)
    run_for(edit world, 1s)
  }

  grown = world.hoard.acorns.grown
  run_for(edit world, 30s)
  expect world.hoard.acorns.grown > grown + 8
}

test "acorns ripen only in summer and autumn, and the wind rests only in winter" {
  var world = World(), ripening = Set<Season>(), windy = Set<Season>()
  for _ in 0..3 * year_seconds * steps_per_second {
    grown = world.hoard.acorns.grown
    still = world.wood.oaks.filter(oak => oak.lean_speed.abs() < 0.1).map(oak => oak.id)
    world.step()
    if world.hoard.acorns.grown > grown { ripening.add(world.date().season) }
    if world.wood.oaks.any(oak => still.has(oak.id) and oak.lean_speed > 1) {
      windy.add(world.date().season)
    }
  }

  expect ripening == Set.of([Season.summer, :autumn])
  expect windy == Set.of([Season.spring, :summer, :autumn])
}

test "no jay goes for an acorn that's still falling" (seed: u8) {
  var world = World(seed)
  world.shake(0, 1)
  for _ in 0..3 * steps_per_second {
    world.step()
    for fall in world.crop.falls {
      expect world.flock.jays.all(jay => jay.plan.errand != :fetch(fall.to))
    }
  }
}

// The picture would panic at an acorn that hung on no oak.
test "a dead oak stands until it has shed its last acorn" {
  // This one grows up in the shade of the largest, and withers with its twigs full.
  var world = World()
  world.wood.plant(world.wood.oaks[0].root + vec2(1, 0))
  world.wood.grow(8, 1)
  for twig in crop.twigs(world.wood.oaks[4]) { world.hoard.grow(twig) }
  world.wood.thin()
  world.wood.grow(60, 0)
  dead = copy world.wood.oaks[4]
  expect dead.decay == 1 and crop.laden_twigs(dead, world.hoard).size > 6

  for _ in 0..20 {
    run_for(edit world, 1s)
    expect (world.wood.find(dead.id) is none) == crop.laden_twigs(dead, world.hoard).is_empty()
  }

  expect world.wood.find(dead.id) is none
}

test "acorns come down from an oak even if the ground beneath it is covered" {
  var world = World()
  oak = copy world.wood.oaks[3]
  twig = crop.twigs(oak)[0]
  for x in 36..=72 {
    for y in 69..=78 {
      expect world.hoard.drop(twig, Spot { x, y })
      world.hoard.grow(twig)
    }
  }

  world.shake(oak.id, 1)
  run_for(edit world, 900ms)
  expect world.crop.falls.size >= 6
}

test "a crowd of jays carries off the acorns of a shaken oak, and buries them" {
  var world = World()
  for _ in 0..2 {
    world.shake(0, 1)
    run_for(edit world, 2s)
  }

  run_for(edit world, 6s)
  minds = world.hoard.minds
  expect world.flock.jays.count(jay => minds[jay.id].beliefs.any(belief => belief.hider == jay.id))
    >= 10
  expect world.hoard.acorns.hiding_places().size >= 10
}

test "jays live on their hoard in the winter" {
  var world = World()
  for oak in 0..4 { world.shake(oak, 1) }
  run_for(edit world, 70s)
  (buried, eaten) = (world.hoard.acorns.hiding_places(), world.hoard.acorns.eaten)
  run_for(edit world, 28s)
  expect world.hoard.acorns.eaten >= eaten + 12
  expect buried.count(spot => not world.hoard.acorns.has(:buried(spot))) >= 6
}

test "each seedling comes up in the spring, where an acorn lay forgotten" {
  var world = World()
  for oak in 0..4 { world.shake(oak, 1) }
  run_for(edit world, 97s)
  expect world.wood.oaks.size == 4

  forgotten = world.hoard.acorns.hiding_places().filter(spot => not world.hoard.is_remembered(spot))
  expect forgotten.size >= 5
  var roots = List<Vec2>()
  for _ in 0..30 {
    run_for(edit world, 1s)
    roots.extend(world.wood.oaks.map(oak => oak.root))
  }

  expect forgotten.all(spot => roots.has(meadow.center_of(spot)))
}

test "left alone for twenty years, a new woodland replaces the first oaks" {
  set_time_limit(120s)
  var world = World(each(1, 2))
  for _ in 0..20 {
    run_for(edit world, 150s)
    expect world.wood.fruitful().size >= 4 and world.wood.oaks.size < 250
    expect world.hoard.acorns.held.size <= 500
  }

  expect world.wood.oaks.all(oak => oak.id >= 4)
  expect world.wood.fruitful().size >= 15
}

test "left alone for thirty years, the stories don't pile up" {
  set_time_limit(120s)
  var world = World()
  for _ in 0..30 {
    run_for(edit world, 150s)
    expect world.hoard.stories.told.values().sum(story => story.size) < 2000
  }

  expect world.hoard.acorns.grown > 3000
}

// Divides the meadow into fifteen fields.
fn enclose(edit world: World) {
  for y in [F32(26), 52] { expect world.plant_hedge(vec2(0, y), vec2(180, y)) }
  for x in [F32(36), 72, 108, 144] { expect world.plant_hedge(vec2(x, 0), vec2(x, 78)) }
}

// The thefts and the moves in ten minutes of four different worlds.
fn troubles(is_enclosed: Bool) -> (Int, Int) {
  var thefts = 0, moves = 0
  for seed in 1..=4 {
    var world = World(seed)
    if is_enclosed { enclose(edit world) }
    run_for(edit world, 10m)
    thefts += world.flock.chronicle.thefts
    moves += world.flock.chronicle.moves
  }

  (thefts, moves)
}

// Thefts fall by less, since a thief needs to know of only one hiding place to keep busy.
test "hedges make for fewer thefts, and far fewer acorns to move" {
  set_time_limit(120s)
  (thefts, moves) = troubles(false)
  (hedged_thefts, hedged_moves) = troubles(true)
  expect hedged_thefts < thefts * 4 / 5
  expect hedged_moves < moves * 2 / 3
}

// ## Digging up a mound

fn lay_acorn(edit world: World, spot: Spot) {
  twig = Twig { oak: 0, number: 0 }
  world.hoard.grow(twig)
  expect world.hoard.drop(twig, spot)
}

// Buries an acorn at this spot, covers the ground around it, and returns where a dig leaves it.
fn turned_out_under_heap(spot: Spot, heap: [Spot]) -> Place? {
  var world = World()
  lay_acorn(edit world, spot)
  expect world.hoard.pick_up(0, spot) and world.hoard.bury(Burial { hider: 0, spot })
  for other in heap { lay_acorn(edit world, other) }
  before = copy world.hoard.acorns.held
  expect world.turn_out(spot) and world.hoard.acorns.held.size == before.size
  for place, acorn in before {
    expect place == :buried(spot) or world.hoard.acorns.held.get(place) == acorn
  }

  world.hoard.acorns.place_of(before[:buried(spot)])
}

test "an acorn that's dug up lies right there, or at the nearest dry spot that has room" {
  spot =
    each(Spot { x: 60, y: 40 }, Spot { x: 0, y: 0 }, Spot { x: 180, y: 78 }, Spot { x: 143, y: 72 })
  var land = List<Spot>()
  for x in 0..=180 {
    for y in 0..=78 {
      if meadow.is_dry_land(vec2(F32(x), F32(y))) { land.push(Spot { x, y }) }
    }
  }

  land.sort_by(other => squared_distance(other, spot))
  heap = land[..each(0, 1, 5, 12, 400)]
  some(:fallen(room)) = turned_out_under_heap(spot, heap) else panic("it isn't on the ground")
  expect land.has(room) and not heap.has(room)
  expect squared_distance(room, spot) == squared_distance(land[heap.size], spot)
}

fn squared_distance(a: Spot, b: Spot) -> Int { (a.x - b.x).pow(2) + (a.y - b.y).pow(2) }

test "digging where nothing is buried changes nothing" {
  var world = World()
  run_for(edit world, 90s)
  expect world.turn_out(Spot { x: 111, y: 13 })
  var before = copy world
  for x in [110, 111] { expect not world.turn_out(Spot { x, y: 13 }) }
  for _ in 0..2 {
    expect (world.hoard.acorns, world.hoard.minds) == (before.hoard.acorns, before.hoard.minds)
    expect world.hoard.stories == before.hoard.stories and world.flock == before.flock
    run_for(edit world, 30s)
    run_for(edit before, 30s)
  }
}

test "digging up every mound makes no news, and its holes are let go once they've faded" {
  var world = World()
  run_for(edit world, 90s)
  (mounds, events) = (world.hoard.acorns.hiding_places(), copy world.flock.chronicle.events)
  for spot in mounds { expect world.turn_out(spot) }
  expect world.flock.chronicle.events == events and world.flock.chronicle.hiders.is_empty()
  expect world.flock.chronicle.turned_out.map(hole => hole.spot) == mounds

  run_for(edit world, 20s)
  expect world.turn_out(world.hoard.acorns.hiding_places()[0])
  expect world.flock.chronicle.turned_out.size == 1
}

// ## Whatever the viewer does

test "shaking every oak for years fills the meadow with acorns, but only so far" {
  set_time_limit(8m)
  var world = World(), most = 0
  for _ in 0..900 {
    for oak in world.wood.fruitful() { world.shake(oak.id, 1) }
    run_for(edit world, 1s)
    most = max(most, world.hoard.acorns.held.size)
  }

  expect most == 500
}

// The picture begins to fade an oak out at a decay of 0.8.
test "however the oaks are shaken, no acorn hangs on one that has faded or gone" {
  set_time_limit(8m)
  var world = World(each(1, 2))
  seconds_between_shakes = each(2, 30)
  for second in 0..8 * year_seconds {
    if second % seconds_between_shakes == 0 {
      for oak in world.wood.fruitful() { world.shake(oak.id, 1) }
    }

    run_for(edit world, 1s)
    for place, _ in world.hoard.acorns.held {
      if place is :hanging(twig) {
        expect world.wood.find(twig.oak) is some(oak) and oak.decay <= 0.8
      }
    }
  }
}
