// A small picture of what's over each part of the ground, which the ground's shader reads. Red is
// the depth of the shadow, and green is how far the place has become a woodland floor.
import shading { Quad, Rgba, Vec2, rgba, smoothstep, vec2 }
import ../life/world { World }
import ./weather { Weather }

pub data Patch { center: Vec2, radius: F32, shadow: F32 = 0, woodland: F32 = 0 }

pub fn patches(world: World, weather: Weather) -> List<Patch> {
  var found = List<Patch>()
  for oak in world.wood.oaks {
    radius = oak.radius()
    shadow = 0.25 + weather.leaves * 0.55
    found.push(Patch { center: oak.root + vec2(0.2, 0.08) * radius, radius: radius * 1.3, shadow })
    found.push(Patch { center: oak.root, radius: radius * 0.3, shadow: 1 })
    found.push(Patch { center: oak.root, radius: radius * 1.9, woodland: oak.growth })
  }

  for bush in world.hedges.bushes {
    found.push(Patch { center: bush.at + vec2(0.9, 0.6), radius: bush.radius() * 2, shadow: 0.9 })
  }

  for jay in world.flock.jays {
    found.push(Patch { center: jay.ground(), radius: 2.6, shadow: smoothstep(16, 0, jay.at.z) })
  }

  found
}

// The ground is seen from a slant, so a round patch looks flattened.
pub fn Patch.quad(self) -> Quad { Quad.rectangle(@center, vec2(2, 0.95) * @radius, 0) }

pub fn Patch.amounts_at(self, uv: Vec2) -> Rgba {
  reach = (uv - 0.5).length() * 2
  rgba(@shadow * smoothstep(1, 0.55, reach), @woodland * smoothstep(1, 0.3, reach), 0, 0)
}
