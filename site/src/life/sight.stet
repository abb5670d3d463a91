// Who can see what. Jays keep low, so heights don't come into it.
import shading { Vec2 }
import ./hedges { Hedges }
import ./jay { Jay }
import ./meadow { distance }

pub const range: F32 = 25

// Within this distance, a spectator gives itself away even behind a jay's back.
const earshot: F32 = 9

// A jay sees all around it, except while it has its head in a hole.
pub fn can_see(jay: Jay, at: Vec2, hedges: Hedges) -> Bool {
  not jay.is_digging() and is_clear(jay.ground(), at, hedges)
}

pub fn is_clear(from: Vec2, to: Vec2, hedges: Hedges) -> Bool {
  distance(from, to) <= range and not hedges.block(from, to)
}

// The other jays that can see what `actor` is doing at this place.
pub fn onlookers(actor: Jay, at: Vec2, jays: [Jay], hedges: Hedges) -> List<Jay> {
  jays.filter(jay => jay.id != actor.id and can_see(jay, at, hedges))
}

// The onlooker that a jay catches sight of when it looks up from its work.
pub fn noticed(actor: Jay, onlookers: [Jay], hedges: Hedges) -> Jay? {
  conspicuous = onlookers.filter(other => {
    offset = other.ground() - actor.ground()
    is_in_front = offset.x * actor.facing > 0 and not hedges.block(actor.ground(), other.ground())
    is_in_front or offset.length() < earshot
  })

  conspicuous.min_by(other => distance(other.ground(), actor.ground()))
}
