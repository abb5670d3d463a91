// What the viewer has chosen, and where that is in the picture.
import shading { Vec2 }
import ../life/trail { Trail }
import ../life/world { World }
import ../picture/birds { Bird }
import ../picture/marks { Mark }
import ../picture/nuts
import ../picture/weather { Weather }
import ../rules/acorns { AcornId, JayId }

// One of the first oaks grew from no acorn, so it's chosen for itself.
pub type Choice = nothing | jay(JayId) | acorn(Trail) | first_oak(Int)

// What a card, a name or a line of gossip stands for, or the acorn that Follow has picked.
pub type Offer = jay(JayId) | acorn(AcornId)

// An offer that's ready to be chosen. An acorn's has its story, which the world may then let go.
pub type Opened = Choice where it is :jay(_) | :acorn(_)

// Returns none for an acorn whose story has already gone.
pub fn Offer.open(self, world: World) -> Opened? {
  claim if @can_open(world) {
    result is some(opened) and offer_of(opened) == self
  } else {
    result is none
  }

  match self {
    :jay(jay) => Choice.jay(jay)
    :acorn(acorn) => Choice.acorn(try Trail.open(world, acorn))
  }
}

pub spec fn Offer.can_open(self, world: World) -> Bool {
  if self is :acorn(acorn) { world.hoard.stories.told.has(acorn) } else { true }
}

pub spec fn offer_of(choice: Choice) -> Offer? {
  match choice {
    :jay(jay) => Offer.jay(jay)
    :acorn(trail) => Offer.acorn(trail.acorn)
    :nothing | :first_oak(_) => none
  }
}

// The place for the view to keep in the clear, unless there's nothing left to see.
pub fn Choice.target(self, world: World) -> Vec2? {
  match self {
    :nothing => none
    :jay(jay) => world.flock.jays[jay].body()
    :first_oak(id) => world.wood.oaks.first_where(oak => oak.id == id and not oak.has_faded())?.root
    :acorn(trail) => match trail.whereabouts(world) {
      :at(place) => nuts.point_of(place, world)
      :oak(oak) => oak.root
      :eaten | :dead_oak => none
    }
  }
}

// The ring goes round the target, except that it's round a carried acorn itself.
pub fn Choice.ring(self, world: World) -> Vec2? {
  if self is :jay(_) { return none }
  if self is :acorn(trail) and trail.whereabouts(world) is :at(:carried(jay)) {
    return Bird.of(world.flock.jays[jay], world, Weather.of(world)).acorn()
  }

  @target(world)
}

pub fn Choice.marks(self, world: World) -> List<Mark> {
  var found = if self is :acorn(trail) { marks.of_leads(trail.leads(world), world) } else { [] }
  if @ring(world) is some(at) { found.push(marks.ring(at)) }
  found
}
