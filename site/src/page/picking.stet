// What Follow and Touch find at a place in the picture.
import shading { Vec2 }
import ../life/meadow { center_of, distance }
import ../life/oak { Oak }
import ../life/world { World }
import ../picture/birds { Bird }
import ../picture/nuts
import ../picture/trees
import ../picture/weather { Weather }
import ../rules/acorns { AcornId, JayId, Spot }

const reach: F32 = 4
const digging_reach: F32 = 2
const on_mound: F32 = 1.5

pub type Find = acorn(AcornId) | first_oak(Int) | empty_beak | grass

pub fn find_at(at: Vec2, world: World) -> Find {
  nearby = candidates(world).filter(candidate => distance(candidate.at, at) <= reach)
  if nearby.min_by(candidate => distance(candidate.at, at)) is some(nearest) { return nearest.find }
  if world.wood.oak_under(at) is some(id) and world.wood.find(id) is some(oak) {
    return source_of(oak)
  }

  if world.flock.jay_near(at) is none { :grass } else { :empty_beak }
}

data Candidate { at: Vec2, find: Find }

fn candidates(world: World) -> List<Candidate> {
  var found = List<Candidate>()
  for place, acorn in world.hoard.acorns.held {
    at = nuts.point_of(place, world) else continue
    found.push(Candidate { at, find: :acorn(acorn) })
  }

  for oak in world.wood.oaks {
    if not oak.has_faded() { found.push(Candidate { at: oak.root, find: source_of(oak) }) }
  }

  found
}

fn source_of(oak: Oak) -> Find {
  if oak.origin is some(origin) { :acorn(origin.acorn) } else { :first_oak(oak.id) }
}

pub type Thing = grass | oak(Int) | jay(JayId) | mound(Spot)

// Jays and oaks are wider targets than they look, so a mound that shows gets in ahead of them.
pub fn thing_at(at: Vec2, world: World) -> Thing {
  spec buried = world.hoard.acorns.hiding_places()
  spec shows = buried.any(spot => distance(center_of(spot), at) <= 1.5) and not is_hidden(at, world)
  spec is_alone = world.flock.jay_near(at) is none and world.wood.oak_under(at) is none
  claim (result is :mound(_)) == (shows or (is_alone and mound_near(at, world) is not none))
  claim if result is :mound(spot) { mound_near(at, world) == spot }

  mound = mound_near(at, world)
  if mound is some(spot)
      and distance(center_of(spot), at) <= on_mound
      and not is_hidden(at, world) {
    return :mound(spot)
  }

  if world.flock.jay_near(at) is some(jay) { return :jay(jay) }
  if world.wood.oak_under(at) is some(oak) { return :oak(oak) }
  if mound is some(spot) { :mound(spot) } else { :grass }
}

// Whether a jay, a trunk or a crown in leaf is drawn here.
fn is_hidden(at: Vec2, world: World) -> Bool {
  weather = Weather.of(world)
  world.wood.oaks.any(oak => trees.hides(oak, weather, at))
    or world.flock.jays.any(jay => Bird.of(jay, world, weather).hides(at))
}

pub fn mound_near(at: Vec2, world: World) -> Spot? {
  spec buried = world.hoard.acorns.hiding_places()
  claim (result is none) == buried.all(spot => not (distance(center_of(spot), at) <= 2))
  claim if result is some(spot) { buried.has(spot) and distance(center_of(spot), at) <= 2 }

  mounds = world.hoard.acorns.hiding_places()
  nearby = mounds.filter(spot => distance(center_of(spot), at) <= digging_reach)
  nearby.min_by(spot => distance(center_of(spot), at))
}
