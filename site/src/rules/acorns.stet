// Where every acorn really is. What the jays believe about that is kept apart, in mind.stet.

pub const jay_count = 12

pub type JayId = Int where 0 <= it < jay_count

// Acorns are numbered in the order in which they grow.
pub type AcornId = Int

// A patch of ground that has room for one acorn above the soil, and one below.
pub data Spot { x: Int, y: Int }

pub data Twig { oak: Int, number: Int }

pub type Place = hanging(Twig) | fallen(Spot) | carried(JayId) | buried(Spot)

pub type Fate = eaten | sprouted

pub type Acorns {
  pub readonly held: Map<Place, AcornId> = Map(),
  pub readonly grown: Int = 0,
  pub readonly eaten: Int = 0,
  pub readonly sprouted: Int = 0,
}
  // No acorn is in two places.
  claim every here, acorn in @held {
    every there, other in @held { here == there or acorn != other }
  }
  // No acorn goes missing. Each one that ever grew is somewhere, or was eaten, or has sprouted.
  claim @grown == @held.size + @eaten + @sprouted
  claim every _, acorn in @held { acorn < @grown }

pub fn Acorns.new() -> Acorns { Acorns {} }

pub fn Acorns.has(self, place: Place) -> Bool { @held.has(place) }

pub fn Acorns.hiding_places(self) -> List<Spot> {
  @held.keys().filter_map(place => if place is :buried(spot) { spot } else { none })
}

// Returns none once the acorn has been eaten or has sprouted.
pub fn Acorns.place_of(self, acorn: AcornId) -> Place? {
  claim every place, other in @held { (other == acorn) == (result == place) }
  claim if result is some(place) { @held.get(place) == acorn }

  for place, other in @held {
    if other == acorn { return place }
  }

  none
}

// Grows a new acorn, unless the twig already has one.
pub fn Acorns.grow(edit self, twig: Twig) {
  claim @has(:hanging(twig))
  claim every place, acorn in old @held { @held.get(place) == acorn }
  claim every place, _ in @held { place == :hanging(twig) or (old @held).has(place) }

  if @has(:hanging(twig)) { return }
  @held[:hanging(twig)] = @grown
  @grown += 1
}

// Returns false if there's nothing to move, or no room for it.
pub fn Acorns.move(edit self, from: Place, to: Place) -> Bool {
  claim result == (old @has(from) and not old @has(to))
  claim if result { @held.get(to) == (old @held).get(from) and not @has(from) }
  claim if not result { identical(self, old self) }
  claim every place: Place {
    place == from or place == to or @held.get(place) == (old @held).get(place)
  }

  if @has(to) { return false }
  acorn = @held.swap_remove(from) else return false
  @held[to] = acorn
  true
}

// Takes an acorn out of the world. Returns false if there's none in that place.
pub fn Acorns.use_up(edit self, from: Place, fate: Fate) -> Bool {
  claim result == old @has(from)
  claim not @has(from)
  claim every place: Place { place == from or @held.get(place) == (old @held).get(place) }

  if @held.swap_remove(from) is none { return false }
  match fate {
    :eaten => @eaten += 1
    :sprouted => @sprouted += 1
  }

  true
}
