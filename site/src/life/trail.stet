// One acorn as the viewer follows it: its story, where it is and who remembers it. No jay goes by
// any of this.
import ../rules/acorns { AcornId, JayId, Place, Spot, jay_count }
import ../rules/stories { Line }
import ./oak { Oak }
import ./world { World }

// It has its own copy of the story, so the world needn't know what's being followed.
pub type Trail { pub readonly acorn: AcornId, pub readonly story: List<Line> }

// Returns none if the world has let the story go.
pub fn Trail.open(world: World, acorn: AcornId) -> Trail? {
  Trail { acorn, story: try world.hoard.stories.told.get(acorn) }
}

// Call this after each step.
pub fn Trail.keep_up(edit self, world: World) {
  if world.hoard.stories.told.get(@acorn) is some(story) { @story = story }
}

pub type Whereabouts = at(Place) | eaten | oak(Oak) | dead_oak

pub fn Trail.whereabouts(self, world: World) -> Whereabouts {
  if world.hoard.acorns.place_of(@acorn) is some(place) { return :at(place) }
  if @story.any(line => line.happening is :ate(_)) { return :eaten }
  oak = world.wood.oaks.first_where(oak => oak.origin?.acorn == @acorn and not oak.has_faded())
    else return :dead_oak
  :oak(oak)
}

// A hole where a jay believes that the acorn is.
pub data Lead { jay: JayId, spot: Spot, is_right: Bool }

pub fn Trail.leads(self, world: World) -> List<Lead> {
  var found = List<Lead>()
  for jay in 0..jay_count {
    for belief in world.hoard.minds[jay].beliefs {
      if belief.acorn != @acorn { continue }
      is_right = world.hoard.acorns.has(:buried(belief.spot))
      found.push(Lead { jay, spot: belief.spot, is_right })
    }
  }

  found
}

// The jays that are right about one of its holes, or else those that are mistaken about one.
pub fn Trail.believers(self, world: World, are_right: Bool) -> List<JayId> {
  leads = @leads(world)
  var found = List<JayId>()
  for jay in 0..jay_count {
    if leads.any(lead => lead.jay == jay and lead.is_right == are_right) { found.push(jay) }
  }

  found
}
