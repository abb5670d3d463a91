// The acorns on the oaks: how they ripen, and how they're shaken down.
import random { Rng }
import shading { Vec2, vec2 }
import ../rules/acorns { Spot, Twig, moved }
import ../rules/hoard { Hoard }
import ./chance { around, between }
import ./meadow { center_of }
import ./oak { Oak, bough_count }

// The oaks rest while there are this many acorns, so that endless shaking can't bury the meadow.
const glut = 500
const ripening_chance = 0.5
pub const fall_seconds: F32 = 1.1

// In the hoard, an acorn is on the ground as soon as it comes loose. This is its way there from a
// place in the picture.
pub data Fall { from: Vec2, to: Spot, age: F32 = 0 }

pub type Crop { pub readonly falls: List<Fall> = [] }

pub fn Crop.new() -> Crop { Crop {} }

// A young oak bears acorns only on its outermost boughs.
pub fn twigs(oak: Oak) -> List<Twig> {
  claim result.size <= bough_count

  count = (oak.growth.powi(2) * F32(bough_count)).to_int_clamped(0, bough_count)
  List.filled_by(count, index => Twig { oak: oak.id, number: bough_count - 1 - index })
}

pub fn laden_twigs(oak: Oak, hoard: Hoard) -> List<Twig> {
  twigs(oak).filter(twig => hoard.acorns.has(:hanging(twig)))
}

// Call this once a second, while the oak is in fruit.
pub fn ripen(oak: Oak, edit hoard: Hoard, edit rng: Rng) {
  if hoard.acorns.held.size >= glut or not rng.chance(ripening_chance) { return }
  if rng.choice(twigs(oak)) is some(twig) { hoard.grow(twig) }
}

// An acorn that lands on another rolls on until it finds room.
pub fn Crop.drop_one(edit self, oak: Oak, edit hoard: Hoard, edit rng: Rng) {
  // An oak that has acorns always lets one go, whatever lies beneath it.
  spec laden = laden_twigs(oak, old hoard)
  claim if not laden.is_empty() {
    @falls.last() is some(fall) and any twig in laden {
      moved(old hoard.acorns, hoard.acorns, :hanging(twig), :fallen(fall.to))
    }
  }

  twig = rng.choice(laden_twigs(oak, hoard)) else return
  from = oak.bough(twig.number)
  bounce = vec2(between(edit rng, -7, 7), between(edit rng, 1, 12))
  var to = meadow.spot_near(vec2(from.x, oak.root.y) + bounce)
  while hoard.acorns.has(:fallen(to)) {
    to = meadow.spot_near(around(edit rng, center_of(to), 1, 2))
  }

  _ = hoard.drop(twig, to, planter: oak.origin?.planter)
  @falls.push(Fall { from, to })
}

// This spot, or if an acorn lies there, the nearest one that has room.
pub fn room_near(spot: Spot, hoard: Hoard) -> Spot {
  claim not hoard.acorns.has(:fallen(result))
  claim result == spot or hoard.acorns.has(:fallen(spot))

  if not hoard.acorns.has(:fallen(spot)) { return spot }
  var reach = 1
  loop {
    free = meadow.spots_around(spot, reach).filter(other => not hoard.acorns.has(:fallen(other)))
    nearest = free.min_by(other => meadow.distance(center_of(other), center_of(spot)))
    if nearest is some(room) { return room }
    reach += 1
  }
}

pub fn Crop.step(edit self, seconds: F32) {
  for edit fall in @falls { fall.age += seconds }
  @falls.retain(fall => fall.age < fall_seconds)
}

// The spots where acorns lie in the open.
pub fn windfalls(hoard: Hoard) -> List<Spot> {
  hoard.acorns.held.keys().filter_map(place => if place is :fallen(spot) { spot } else { none })
}

// The windfalls that have come to rest, where a jay can pick them up.
pub fn Crop.landed(self, hoard: Hoard) -> List<Spot> {
  windfalls(hoard).filter(spot => @falls.all(fall => fall.to != spot))
}
