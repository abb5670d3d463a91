// Where every acorn really is. What the jays believe about that is kept apart, in mind.stet.

pub const jay_count = 12

pub type JayId = Int where 0 <= it < jay_count

pub const all_jays: List<JayId> = List.filled_by(jay_count, jay => JayId(jay))

// Acorns are numbered in the order in which they grow.
pub type AcornId = Int

// A patch of ground that has room for one acorn above the soil, and one below.
pub data Spot { x: Int, y: Int }

pub data Twig { oak: Int, number: Int }

pub type Place = hanging(Twig) | fallen(Spot) | carried(JayId) | buried(Spot)

pub type Fate = eaten | sprouted

pub type Acorns {
  pub readonly held: Map<Place, AcornId> = Map(),
  pub readonly grown: Int = 0,
  pub readonly eaten: Int = 0,
  pub readonly sprouted: Int = 0,
}
  // No acorn is in two places.
  claim every here, acorn in @held {
    every there, other in @held { here == there or acorn != other }
  }
  // No acorn goes missing. Each one that ever grew is somewhere, or was eaten, or has sprouted.
  claim @grown == @held.size + @eaten + @sprouted
  claim every _, acorn in @held { acorn < @grown }

pub fn Acorns.new() -> Acorns { Acorns {} }

pub fn Acorns.has(self, place: Place) -> Bool { @held.has(place) }

pub fn Acorns.hiding_places(self) -> List<Spot> {
  claim every spot: Spot { result.has(spot) == @held.has(:buried(spot)) }

  @held.keys().filter_map(place => if place is :buried(spot) { spot } else { none })
}

// Returns none once the acorn has been eaten or has sprouted.
pub fn Acorns.place_of(self, acorn: AcornId) -> Place? {
  claim every place, other in @held { (other == acorn) == (result == place) }
  claim if result is some(place) { @held.get(place) == acorn }

  for place, other in @held {
    if other == acorn { return place }
  }

  none
}

// Grows a new acorn, unless the twig already has one.
pub fn Acorns.grow(edit self, twig: Twig) {
  claim @has(:hanging(twig))
  claim every place, acorn in old @held { @held.get(place) == acorn }
  claim every place, _ in @held { place == :hanging(twig) or (old @held).has(place) }
  claim if old @has(:hanging(twig)) {
    identical(self, old self)
  } else {
    grew(old self, self, twig)
  }

  if @has(:hanging(twig)) { return }
  @held[:hanging(twig)] = @grown
  @grown += 1
}

// Returns false if there's nothing to move, or no room for it.
pub fn Acorns.move(edit self, from: Place, to: Place) -> Bool {
  claim result == (old @has(from) and not old @has(to))
  claim if result { moved(old self, self, from, to) } else { identical(self, old self) }

  if @has(to) { return false }
  acorn = @held.swap_remove(from) else return false
  @held[to] = acorn
  true
}

// Takes an acorn out of the world. Returns false if there's none in that place.
pub fn Acorns.use_up(edit self, from: Place, fate: Fate) -> Bool {
  claim result == old @has(from)
  claim if result { used_up(old self, self, from, fate) } else { identical(self, old self) }

  if @held.swap_remove(from) is none { return false }
  match fate {
    :eaten => @eaten += 1
    :sprouted => @sprouted += 1
  }

  true
}

// ## The three things that can happen to an acorn
// Each of these also says that nothing else has changed.

pub spec fn grew(before: Acorns, after: Acorns, twig: Twig) -> Bool {
  after.held.get(:hanging(twig)) == before.grown
    and after.grown == before.grown + 1
    and (after.eaten, after.sprouted) == (before.eaten, before.sprouted)
    and every place: Place {
      place == :hanging(twig) or after.held.get(place) == before.held.get(place)
    }
}

pub spec fn moved(before: Acorns, after: Acorns, from: Place, to: Place) -> Bool {
  after.held.get(to) == before.held.get(from)
    and not after.held.has(from)
    and (after.grown, after.eaten, after.sprouted) == (before.grown, before.eaten, before.sprouted)
    and every place: Place {
      place == from or place == to or after.held.get(place) == before.held.get(place)
    }
}

pub spec fn used_up(before: Acorns, after: Acorns, from: Place, fate: Fate) -> Bool {
  not after.held.has(from)
    and after.grown == before.grown
    and after.eaten == before.eaten + (if fate == :eaten { 1 } else { 0 })
    and after.sprouted == before.sprouted + (if fate == :sprouted { 1 } else { 0 })
    and every place: Place {
      place == from or after.held.get(place) == before.held.get(place)
    }
}
