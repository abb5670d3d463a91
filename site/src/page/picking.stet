// What Follow and Touch find at a place in the picture.
import shading { Vec2 }
import ../life/meadow { center_of, distance }
import ../life/oak { Oak }
import ../life/world { World }
import ../picture/nuts
import ../rules/acorns { AcornId, JayId, Spot }

const reach: F32 = 4
const digging_reach: F32 = 2

pub type Find = acorn(AcornId) | first_oak(Int) | empty_beak | grass

pub fn find_at(at: Vec2, world: World) -> Find {
  nearby = candidates(world).filter(candidate => distance(candidate.at, at) <= reach)
  if nearby.min_by(candidate => distance(candidate.at, at)) is some(nearest) { return nearest.find }
  if world.wood.oak_under(at) is some(id) and world.wood.find(id) is some(oak) {
    return source_of(oak)
  }

  if world.flock.jay_near(at) is none { :grass } else { :empty_beak }
}

data Candidate { at: Vec2, find: Find }

fn candidates(world: World) -> List<Candidate> {
  var found = List<Candidate>()
  for place, acorn in world.hoard.acorns.held {
    at = match place {
      :hanging(_) => continue
      :fallen(spot) => nuts.fallen_at(spot, world)
      :carried(jay) => world.flock.jays[jay].body()
      :buried(spot) => center_of(spot)
    }

    found.push(Candidate { at, find: :acorn(acorn) })
  }

  for oak in world.wood.oaks {
    if not oak.has_faded() { found.push(Candidate { at: oak.root, find: source_of(oak) }) }
  }

  found
}

fn source_of(oak: Oak) -> Find {
  if oak.origin is some(origin) { :acorn(origin.acorn) } else { :first_oak(oak.id) }
}

pub type Thing = grass | oak(Int) | jay(JayId) | mound(Spot)

pub fn thing_at(at: Vec2, world: World) -> Thing {
  if world.flock.jay_near(at) is some(jay) { return :jay(jay) }
  if world.wood.oak_under(at) is some(oak) { return :oak(oak) }
  if mound_near(at, world) is some(spot) { :mound(spot) } else { :grass }
}

pub fn mound_near(at: Vec2, world: World) -> Spot? {
  spec buried = world.hoard.acorns.hiding_places()
  claim (result is none) == buried.all(spot => not (distance(center_of(spot), at) <= 2))
  claim if result is some(spot) { buried.has(spot) and distance(center_of(spot), at) <= 2 }

  mounds = world.hoard.acorns.hiding_places()
  nearby = mounds.filter(spot => distance(center_of(spot), at) <= digging_reach)
  nearby.min_by(spot => distance(center_of(spot), at))
}
