// Who can see what. Jays keep low, so heights don't come into it.
import shading { Vec2 }
import ../rules/acorns { JayId }
import ./hedges { Hedges }
import ./jay { Jay }
import ./meadow { distance }

pub const range: F32 = 25

// Within this distance, a spectator gives itself away even behind a jay's back.
const earshot: F32 = 9

// A jay sees all around it, except while it has its head in a hole.
pub fn can_see(jay: Jay, at: Vec2, hedges: Hedges) -> Bool {
  claim result == has_view(jay, at, hedges)

  not jay.is_digging() and is_clear(jay.ground(), at, hedges)
}

pub fn is_clear(from: Vec2, to: Vec2, hedges: Hedges) -> Bool {
  distance(from, to) <= range and not hedges.block(from, to)
}

// The other jays that can see what `actor` is doing at this place.
pub fn onlookers(actor: Jay, at: Vec2, jays: [Jay], hedges: Hedges) -> List<Jay> {
  claim every onlooker in result {
    any jay in jays { identical(jay, onlooker) }
  }

  claim every id: JayId {
    result.any(jay => jay.id == id)
      == (id != actor.id and jays.any(jay => jay.id == id and has_view(jay, at, hedges)))
  }

  jays.filter(jay => jay.id != actor.id and can_see(jay, at, hedges))
}

// The onlooker that a jay catches sight of when it looks up from its work.
pub fn noticed(actor: Jay, onlookers: [Jay], hedges: Hedges) -> Jay? {
  claim (result is none) == onlookers.all(other => not gives_itself_away(other, actor, hedges))
  claim if result is some(found) {
    any other in onlookers {
      other.id == found.id and gives_itself_away(other, actor, hedges)
    }
  }

  conspicuous = onlookers.filter(other => {
    offset = other.ground() - actor.ground()
    is_in_front = offset.x * actor.facing > 0 and not hedges.block(actor.ground(), other.ground())
    is_in_front or offset.length() < earshot
  })

  conspicuous.min_by(other => distance(other.ground(), actor.ground()))
}

// ## The rules of sight, for claims

pub spec fn has_view(jay: Jay, at: Vec2, hedges: Hedges) -> Bool {
  distance(jay.ground(), at) <= 25 and not hedges.block(jay.ground(), at) and not jay.is_digging()
}

// A hedge stops sight, but not sound.
pub spec fn gives_itself_away(spectator: Jay, owner: Jay, hedges: Hedges) -> Bool {
  if distance(spectator.ground(), owner.ground()) < 9 { return true }
  if hedges.block(owner.ground(), spectator.ground()) { return false }
  (spectator.at.x - owner.at.x) * owner.facing > 0
}
