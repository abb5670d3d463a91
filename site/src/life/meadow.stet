// The lie of the land. Distances are in paces, and a jay is about five long. x runs to the right
// and y toward the viewer. In a Vec3, z is the height above the ground.
import shading { Vec2, vec2 }
import ../rules/acorns { Spot }

pub const size = vec2(180, 78)
pub const pond_center = vec2(143, 61)
pub const pond_radii = vec2(18, 8.5)

// This is 0 in the middle of the pond, and 1 at its shore.
pub fn from_pond(at: Vec2) -> F32 { ((at - pond_center) / pond_radii).length() }

pub fn is_dry_land(at: Vec2) -> Bool {
  0 <= at.x <= size.x and 0 <= at.y <= size.y and from_pond(at) > 1.15
}

// The spot at this place, or a dry one close by if it's in the pond or outside the meadow.
pub fn spot_near(at: Vec2) -> Spot {
  outward = ((at - pond_center) / pond_radii).normalize() else vec2(0, -1)
  dry = if from_pond(at) < 1.25 { pond_center + outward * pond_radii * 1.25 } else { at }
  inside = dry.max(Vec2.zero()).min(size)
  Spot { x: inside.x.round().to_int_clamped(), y: inside.y.round().to_int_clamped() }
}

// The dry spots that are no more than `reach` from this one, from back to front.
pub fn spots_around(middle: Spot, reach: Int) -> List<Spot> {
  var found = List<Spot>()
  for y in -reach..=reach {
    for x in -reach..=reach {
      spot = Spot { x: middle.x + x, y: middle.y + y }
      if x * x + y * y <= reach * reach and is_dry_land(center_of(spot)) { found.push(spot) }
    }
  }

  found
}

pub fn center_of(spot: Spot) -> Vec2 { vec2(F32(spot.x), F32(spot.y)) }

pub fn distance(a: Vec2, b: Vec2) -> F32 { (a - b).length() }
