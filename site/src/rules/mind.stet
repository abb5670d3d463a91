// What one jay believes. A mind knows nothing of where the acorns really are, so it can be wrong.
import ./acorns { AcornId, JayId, Spot }

pub const capacity = 6

// "I saw `hider` bury that acorn at that spot." A jay that hid it itself also remembers any
// `spectator` that it noticed. Times are in seconds since the world began.
pub data Belief {
  spot: Spot,
  acorn: AcornId,
  hider: JayId,
  spectator: JayId? = none,
  since: Int,
  until: Int,
}

pub type Mind { pub readonly beliefs: List<Belief> = [] }
  claim @beliefs.size <= capacity
  // It's never in two minds about one spot.
  claim every later in 0..@beliefs.size {
    every earlier in 0..later { @beliefs[earlier].spot != @beliefs[later].spot }
  }

pub fn Mind.new() -> Mind { Mind {} }

pub fn Mind.knows(self, spot: Spot) -> Bool {
  claim result == (@belief_about(spot) is not none)

  @beliefs.any(belief => belief.spot == spot)
}

pub fn Mind.belief_about(self, spot: Spot) -> Belief? {
  claim every belief in @beliefs { (belief.spot == spot) == (result == belief) }
  claim if result is some(belief) { @beliefs.has(belief) }

  @beliefs.first_where(belief => belief.spot == spot)
}

// In a full mind, a new belief pushes out the one that would have faded first.
pub fn Mind.remember(edit self, news: Belief) {
  require not @knows(news.spot)
  claim learned(old @beliefs, @beliefs, news)
  claim only_makes_room(old @beliefs, @beliefs)

  if @beliefs.size < capacity { @beliefs.push(news) } else { @beliefs[faintest(@beliefs)] = news }
}

// The news is believed, and nothing else is new. It takes the place of one old belief at most.
pub spec fn learned(before: [Belief], after: [Belief], news: Belief) -> Bool {
  after.has(news)
    and after.all(belief => belief == news or before.has(belief))
    and after.size == min(before.size + 1, 6)
}

// A belief is lost only if it's the faintest in a full mind.
pub spec fn only_makes_room(before: [Belief], after: [Belief]) -> Bool {
  every belief in before {
    after.has(belief)
      or (before.size == capacity and before.all(other => belief.until <= other.until))
  }
}

fn faintest(beliefs: [Belief]) -> Int {
  require not beliefs.is_empty()
  claim 0 <= result < beliefs.size
  claim every belief in beliefs { beliefs[result].until <= belief.until }

  var found = 0
  for index, belief in beliefs {
    if belief.until < beliefs[found].until { found = index }
  }

  found
}

pub fn Mind.cross_off(edit self, spot: Spot) {
  claim @beliefs == (old @beliefs).filter(belief => belief.spot != spot)

  @beliefs.retain(belief => belief.spot != spot)
}

pub fn Mind.fade(edit self, now: Int) {
  claim @beliefs == (old @beliefs).filter(belief => belief.until > now)

  @beliefs.retain(belief => belief.until > now)
}
