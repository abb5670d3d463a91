// What Follow and Touch find at a place in the picture.
import shading { Vec2 }
import ../life/meadow { center_of, distance }
import ../life/oak { Oak }
import ../life/world { World }
import ../picture/birds { Bird }
import ../picture/nuts
import ../picture/trees
import ../picture/weather { Weather }
import ../rules/acorns { AcornId, JayId, Spot }

// Every reach here is in paces. With either tool, this one counts as pointing at a jay.
const jay_reach: F32 = 4.5

pub fn jay_near(at: Vec2, world: World) -> JayId? {
  nearest = try world.flock.jays.min_by(jay => distance(jay.body(), at))
  if distance(nearest.body(), at) < jay_reach { nearest.id } else { none }
}

// ## Follow

const follow_reach: F32 = 4

pub type FollowPick = acorn(AcornId) | first_oak(Int) | empty_beak | grass

pub fn follow_pick_at(at: Vec2, world: World) -> FollowPick {
  nearby = candidates(world).filter(candidate => distance(candidate.at, at) <= follow_reach)
  if nearby.min_by(candidate => distance(candidate.at, at)) is some(nearest) { return nearest.pick }
  if world.wood.oak_under(at) is some(id) and world.wood.find(id) is some(oak) {
    return source_of(oak)
  }

  if jay_near(at, world) is none { :grass } else { :empty_beak }
}

data Candidate { at: Vec2, pick: FollowPick }

fn candidates(world: World) -> List<Candidate> {
  var found = List<Candidate>()
  for place, acorn in world.hoard.acorns.held {
    at = nuts.point_of(place, world) else continue
    found.push(Candidate { at, pick: :acorn(acorn) })
  }

  for oak in world.wood.oaks {
    if not oak.has_faded() { found.push(Candidate { at: oak.root, pick: source_of(oak) }) }
  }

  found
}

fn source_of(oak: Oak) -> FollowPick {
  if oak.origin is some(origin) { :acorn(origin.acorn) } else { :first_oak(oak.id) }
}

// ## Touch

const touch_mound_reach: F32 = 2

// This close, a mound that shows comes before a jay or an oak.
const touch_priority_reach: F32 = 1.5

pub type TouchPick = grass | oak(Int) | jay(JayId) | mound(Spot)

// Jays and oaks are wider targets than they look, so a mound that shows gets in ahead of them.
pub fn touch_pick_at(at: Vec2, world: World) -> TouchPick {
  spec buried = world.hoard.acorns.hiding_places()
  spec shows = buried.any(spot => distance(center_of(spot), at) <= 1.5) and not is_hidden(at, world)
  spec is_alone = jay_near(at, world) is none and world.wood.oak_under(at) is none
  claim (result is :mound(_)) == (shows or (is_alone and mound_near(at, world) is not none))
  claim if result is :mound(spot) { mound_near(at, world) == spot }

  mound = mound_near(at, world)
  if mound is some(spot)
      and distance(center_of(spot), at) <= touch_priority_reach
      and not is_hidden(at, world) {
    return :mound(spot)
  }

  if jay_near(at, world) is some(jay) { return :jay(jay) }
  if world.wood.oak_under(at) is some(oak) { return :oak(oak) }
  if mound is some(spot) { :mound(spot) } else { :grass }
}

// Whether a jay, a trunk or a crown in leaf is drawn here.
fn is_hidden(at: Vec2, world: World) -> Bool {
  weather = Weather.of(world)
  world.wood.oaks.any(oak => trees.hides(oak, weather, at))
    or world.flock.jays.any(jay => Bird.of(jay, world, weather).hides(at))
}

pub fn mound_near(at: Vec2, world: World) -> Spot? {
  spec buried = world.hoard.acorns.hiding_places()
  claim (result is none) == buried.all(spot => not (distance(center_of(spot), at) <= 2))
  claim if result is some(spot) { buried.has(spot) and distance(center_of(spot), at) <= 2 }

  mounds = world.hoard.acorns.hiding_places()
  nearby = mounds.filter(spot => distance(center_of(spot), at) <= touch_mound_reach)
  nearby.min_by(spot => distance(center_of(spot), at))
}
