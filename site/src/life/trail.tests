import ./trials { run_for }

const sorrel = 3
const tansy = 4
const clover = 9

fn world_at(time: Duration) -> World {
  var world = World()
  run_for(edit world, time)
  world
}

fn buried_at(world: World, x: Int, y: Int) -> Trail {
  Trail.open(world, world.hoard.acorns.held[:buried(Spot { x, y })]) else panic("it has no story")
}

fn follow_for(edit trail: Trail, edit world: World, seconds: Int) {
  for _ in 0..seconds * 60 {
    world.step()
    trail.keep_up(world)
  }
}

test "a jay that remembers two of an acorn's holes is both right and mistaken" {
  world = world_at(34s)
  trail = buried_at(world, 50, 32)
  expect trail.believers(world, true) == [2, sorrel, tansy, 6, 8, 10, 11]
  expect trail.believers(world, false) == [tansy, 5, clover]
  expect trail.leads(world).filter(lead => lead.jay == tansy) == [
    Lead { jay: tansy, spot: Spot { x: 71, y: 51 }, is_right: false },
    Lead { jay: tansy, spot: Spot { x: 50, y: 32 }, is_right: true },
  ]
}

test "a trail keeps its story's last line after the world has let the story go" {
  var world = world_at(65s)
  var trail = Trail.open(world, world.hoard.minds[sorrel].beliefs[1].acorn) else panic("no story")
  follow_for(edit trail, edit world, 5)
  expect trail.story.last()?.happening == :missed(sorrel)

  follow_for(edit trail, edit world, 80)
  expect Trail.open(world, trail.acorn) is none
  expect trail.story.size >= 10 and trail.whereabouts(world) == :eaten
  expect trail.leads(world).is_empty()
}

test "an oak has died just when it has faded from the picture" {
  var world = world_at(110s)
  var trail = buried_at(world, 41, 26)
  follow_for(edit trail, edit world, 15)
  :oak(seedling) = trail.whereabouts(world) else panic("it hasn't sprouted")
  while world.wood.find(seedling.id) is some(oak) {
    expect trail.whereabouts(world) == if oak.decay < 1 { Whereabouts.oak(oak) } else { :dead_oak }
    world.step()
  }

  expect trail.whereabouts(world) == :dead_oak
}

test "each acorn's trail is the same whenever it's opened, and ends as the totals say" (seed: u8) {
  set_time_limit(8m)
  var world = World(seed), trails = Map<AcornId, Trail>()
  for _ in 0..150 * 60 {
    world.step()
    for _, edit trail in trails { trail.keep_up(world) }
    for fall in world.crop.falls {
      acorn = world.hoard.acorns.held[:fallen(fall.to)]
      if not trails.has(acorn) {
        trails[acorn] = Trail.open(world, acorn) else panic("no story")
      }
    }
  }

  for acorn, trail in trails {
    if Trail.open(world, acorn) is some(late) { expect late == trail }
  }

  ends = trails.values().map(trail => trail.whereabouts(world))
  expect ends.count(end => end == :eaten) == world.hoard.acorns.eaten
  expect ends.count(end => end is :oak(_) | :dead_oak) == world.hoard.acorns.sprouted
}
