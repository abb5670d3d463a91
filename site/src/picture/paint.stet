// Shapes for shaders to paint with. Each gives the distance from a point to its outline, which is
// negative inside it.
import shading { Rgb, Rgba, Vec2, mix, random, saturate, transparent, vec2 }

// One pixel's layers of paint, premultiplied. `pixel` is its width, over which edges are smoothed.
pub data Paint { pixel: F32, color: Rgba = transparent }

pub fn Paint.coat(edit self, shape: F32, color: Rgb, opacity: F32 = 1) {
  @color = @color.mix(color.opaque(), saturate(0.5 - shape / @pixel) * opacity)
}

// Painted with a pixel this wide, a shape reaches a quarter of a pace beyond its outline.
pub const rough_pixel: F32 = 0.5

pub fn circle(at: Vec2, center: Vec2, radius: F32) -> F32 { (at - center).length() - radius }

// This is only close to the true distance near the outline, which is where it matters.
pub fn oval(at: Vec2, center: Vec2, radii: Vec2) -> F32 {
  scaled = (at - center) / radii
  reach = max(scaled.length(), 0.0001)
  (reach - 1) * reach / max((scaled / radii).length(), 0.0001)
}

// A line with round ends, whose radius changes evenly along it.
pub fn stroke(at: Vec2, from: Vec2, to: Vec2, from_radius: F32, to_radius: F32) -> F32 {
  along = saturate((at - from).dot(to - from) / max((to - from).length_squared(), 0.00001))
  (at - from.mix(to, along)).length() - mix(from_radius, to_radius, along)
}

// One of an endless scatter of points, with one in each unit square. `offset` reaches from it to
// the pixel, and `luck` is a random number of its own.
pub data Speck { offset: Vec2, luck: F32 }

// `jitter` is the share of its square in which a point may lie.
pub fn scatter(at: Vec2, jitter: F32) -> Speck {
  corner = vec2(at.x.floor(), at.y.floor())
  luck = random((corner.x + corner.y * 1013).to_int_clamped(-9_000_000, 9_000_000))
  shift = vec2(vary(luck, 61), vary(luck, 397)) - 0.5
  Speck { offset: at - corner - 0.5 - shift * jitter, luck }
}

// Makes another number from 0 to 1 out of a random one, and a different one for each `salt`.
pub fn vary(luck: F32, salt: F32) -> F32 { shading.fract(luck * salt) }
