// One acorn as the viewer follows it: its story, where it is and who remembers it. No jay goes by
// any of this.
import ../rules/acorns { AcornId, JayId, Place, Spot, all_jays, jay_count }
import ../rules/hoard { Hoard }
import ../rules/stories { Line }
import ./oak { Oak }
import ./world { World }

// It has its own copy of the story, so the world needn't know what's being followed.
pub type Trail { pub readonly acorn: AcornId, pub readonly story: List<Line> }

// Returns none if the world has let the story go.
pub fn Trail.open(world: World, acorn: AcornId) -> Trail? {
  claim result?.story == world.hoard.stories.told.get(acorn)
  claim if result is some(trail) { trail.acorn == acorn }

  Trail { acorn, story: try world.hoard.stories.told.get(acorn) }
}

// Call this after each step.
pub fn Trail.keep_up(edit self, world: World) {
  claim @acorn == old @acorn and @story == (world.hoard.stories.told.get(@acorn) else old @story)

  if world.hoard.stories.told.get(@acorn) is some(story) { @story = story }
}

pub type Whereabouts = at(Place) | eaten | oak(Oak) | dead_oak

pub fn Trail.whereabouts(self, world: World) -> Whereabouts {
  claim every place: Place {
    (result == :at(place)) == (world.hoard.acorns.held.get(place) == @acorn)
  }

  claim if result is :oak(oak) {
    oak.origin?.acorn == @acorn
      and not oak.has_faded()
      and any other in world.wood.oaks { identical(other, oak) }
  }

  claim if result is not :at(_) {
    (result == :eaten) == @story.any(line => line.happening is :ate(_))
  }

  claim if result == :dead_oak {
    every oak in world.wood.oaks { oak.origin?.acorn != @acorn or oak.has_faded() }
  }

  if world.hoard.acorns.place_of(@acorn) is some(place) { return :at(place) }
  if @story.any(line => line.happening is :ate(_)) { return :eaten }
  oak = world.wood.oaks.first_where(oak => oak.origin?.acorn == @acorn and not oak.has_faded())
    else return :dead_oak
  :oak(oak)
}

// A hole where a jay believes that the acorn is.
pub data Lead { jay: JayId, spot: Spot, is_right: Bool }

pub fn Trail.leads(self, world: World) -> List<Lead> {
  claim every lead: Lead { result.has(lead) == is_lead(lead, @acorn, world.hoard) }

  var found = List<Lead>()
  for jay in 0..jay_count {
    invariant every lead: Lead {
      found.has(lead) == (lead.jay < jay and is_lead(lead, @acorn, world.hoard))
    }

    beliefs = world.hoard.minds[jay].beliefs.filter(belief => belief.acorn == @acorn)
    found.extend(beliefs.map(belief => Lead {
      jay,
      spot: belief.spot,
      is_right: world.hoard.is_right(belief),
    }))
  }

  found
}

spec fn is_lead(lead: Lead, acorn: AcornId, hoard: Hoard) -> Bool {
  lead.is_right == (hoard.acorns.held.get(:buried(lead.spot)) == acorn)
    and any belief in hoard.minds[lead.jay].beliefs {
      belief.acorn == acorn and belief.spot == lead.spot
    }
}

// The jays that are right about one of its holes, or else those that are mistaken about one.
pub fn Trail.believers(self, world: World, are_right: Bool) -> List<JayId> {
  claim every jay: JayId {
    result.has(jay) == any belief in world.hoard.minds[jay].beliefs {
      is_there = world.hoard.acorns.held.get(:buried(belief.spot)) == @acorn
      belief.acorn == @acorn and is_there == are_right
    }
  }

  claim every later in 1..result.size { result[later - 1] < result[later] }

  all_jays.filter(jay => {
    world.hoard.minds[jay].beliefs.any(
      belief => belief.acorn == @acorn and world.hoard.is_right(belief) == are_right
    )
  })
}
