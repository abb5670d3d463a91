// Oaks, which are put together from limbs and clumps of leaves.
import shading {
  Quad, Rgb, Rgba, Vec2, abs, cos, direction, noise, rgb, saturate, sin, smoothstep, srgb, vec2,
  white,
}
import ../life/oak { Oak, bough_count }
import ./figure { Figure }
import ./paint { Paint, circle, scatter, stroke, vary }
import ./weather { Weather }

const dark_bark = srgb(0x3f2d26)
const light_bark = srgb(0x86644a)
const young_green = srgb(0xa4cf4a)
const old_green = srgb(0x3f9450)
const amber = srgb(0xf2b632)
const rust = srgb(0xd9572b)

pub data Limb { from: Vec2, to: Vec2, from_radius: F32, to_radius: F32 }

// `fullness` is the share of its leaves that the clump has.
pub data Foliage { center: Vec2, radius: F32, color: Rgb, luck: F32, fullness: F32 }

pub fn add_oak(edit figures: List<Figure>, oak: Oak, weather: Weather) {
  breeze = vec2(weather.wind(oak.root) * oak.radius() * 0.05, 0)
  tips =
    List.filled_by(bough_count, number => oak.bough(number) + breeze * (0.4 + oak.luck(number)))
  for limb in limbs(oak, tips) {
    figures.push(Figure { depth: oak.root.y, shape: :limb(limb) })
  }

  for number, tip in reverse tips {
    figures.push(Figure { depth: oak.root.y, shape: :foliage(clump(oak, number, tip, weather)) })
  }
}

data Joint { at: Vec2, radius: F32 }

// Each bough grows from the closest joint that's on its way to the trunk, and bends in the middle.
fn limbs(oak: Oak, tips: [Vec2]) -> List<Limb> {
  girth = 0.08 + oak.radius() * 0.12
  fork = Joint { at: oak.root.mix(oak.crown(), 0.45), radius: girth * 0.8 }
  var joints = List.filled(1, fork)
  var found: List<Limb> = [
    joining(Joint { at: oak.root - vec2(0, girth * 0.7), radius: girth }, fork),
  ]
  for side in [F32(-1), 1] {
    knee = Joint { at: oak.root - vec2(0, girth), radius: girth * 0.8 }
    found.push(joining(knee, Joint {
      at: oak.root + vec2(side * girth * 1.6, 0),
      radius: girth * 0.2,
    }))
  }

  for tip in tips.sorted_by(tip => (tip - fork.at).length()) {
    start = joints.min_by(joint => (tip - joint.at).length() + (joint.at - fork.at).length() * 0.6)
      else fork
    bend = (tip - start.at).perpendicular() * (oak.luck(joints.size + 100) - 0.5) * 0.4
    elbow = Joint { at: start.at.mix(tip, 0.5) + bend, radius: max(start.radius * 0.66, 0.09) }
    end = Joint { at: tip, radius: max(start.radius * 0.48, 0.07) }
    found.extend([
      joining(Joint { ..start, radius: start.radius * 0.88 }, elbow),
      joining(elbow, end),
    ])
    joints.extend([elbow, end])
  }

  // Thick limbs are drawn last, to cover the ends of those that grow from them.
  found.reversed()
}

fn joining(from: Joint, to: Joint) -> Limb {
  Limb { from: from.at, to: to.at, from_radius: from.radius, to_radius: to.radius }
}

fn clump(oak: Oak, number: Int, tip: Vec2, weather: Weather) -> Foliage {
  luck = oak.luck(number + 50)
  sunward = saturate(0.55 - (tip - oak.crown()).dot(vec2(0.3, 0.7)) / max(oak.radius(), 1))
  Foliage {
    center: tip,
    radius: oak.radius() * (0.33 + luck * 0.08),
    color: leaf_color(oak, luck, weather) * rgb(0.55, 0.48, 0.6).mix(rgb(1.1, 1.15, 1), sunward),
    luck,
    fullness: weather.leaves,
  }
}

pub fn leaf_color(oak: Oak, luck: F32, weather: Weather) -> Rgb {
  green = young_green.mix(old_green, min(oak.growth, 1) * (0.25 + oak.luck(2) * 0.55) + luck * 0.2)
  green.mix(amber.mix(rust, oak.luck(3) * 0.7 + luck * 0.45), smoothstep(0, 0.8, weather.gold))
}

pub fn Limb.quad(self) -> Quad { Quad.stroke(@from, @to, @from_radius + 0.3) }

pub fn Limb.color_at(self, at: Vec2, pixel: F32, weather: Weather) -> Rgba {
  outline = stroke(at, @from, @to, @from_radius, @to_radius)
  sideways = (@to - @from).normalize_or_zero().perpendicular()
  across = (at - @from).dot(sideways)
  outward = sideways * (across / @from_radius)
  grain = noise(vec2(across * 4, (at - @from).length() * 0.5))

  var paint = Paint { pixel }
  paint.coat(outline, dark_bark.mix(light_bark, saturate(0.15 + grain * 0.4 - outward.x * 0.4)))
  paint.coat(max(outline, (outward.y + 0.25) * @from_radius), white, weather.snow)
  paint.color
}

pub fn Foliage.quad(self) -> Quad { Quad.square(@center, @radius * 1.25) }

// A clump is a spray of twigs under three layers of leaves, each lighter than the one below.
pub fn Foliage.color_at(self, at: Vec2, pixel: F32, weather: Weather) -> Rgba {
  local = (at - @center) / @radius
  var paint = Paint { pixel: pixel / @radius }
  if @fullness < 1 {
    paint.coat(twigs(local, @luck), dark_bark.mix(light_bark, 0.3))
  }

  shade = @color * rgb(0.5, 0.45, 0.55)
  paint.coat(circle(local, Vec2.zero(), 0.8), shade, smoothstep(0.8, 1, @fullness))

  for layer in 0..3 {
    turn = direction(@luck * 20 + F32(layer) * 2.1)
    leaf = scatter(local.rotate(turn) * 2 + @luck * 90 + F32(layer) * 7.3, 0.1)
    stalk = local - leaf.offset.rotate(vec2(turn.x, -turn.y)) / 2
    is_in_clump = (stalk + vec2(0.05, 0.1) * F32(layer)).length() < 0.98 - F32(layer) * 0.12
    if is_in_clump and leaf.luck < @fullness {
      flutter = sin(weather.time * 2.5 + leaf.luck * 50) * 0.15
      outline = oak_leaf(leaf.offset.rotate(direction(leaf.luck * 40 + flutter)) * 2.1) / 4.2
      light = saturate(0.25 + F32(layer) * 0.22 - stalk.y * 0.3 + vary(leaf.luck, 17) * 0.2)
      paint.coat(outline, shade.mix(@color * 1.2, light))
    }
  }

  paint.color
}

fn twigs(at: Vec2, luck: F32) -> F32 {
  var nearest: F32 = 1
  for twig in 0..3 {
    tip = direction(F32(twig) * 1.1 + luck * 1.2 - 3.3) * 0.75
    side_shoot = tip * 0.5 + tip.rotate(direction(0.8)) * 0.45
    nearest = min(nearest, stroke(at, Vec2.zero(), tip, 0.03, 0.008))
    nearest = min(nearest, stroke(at, tip * 0.5, side_shoot, 0.018, 0.006))
  }

  nearest
}

// A leaf with lobes, which runs from -1 to 1 along x.
pub fn oak_leaf(at: Vec2) -> F32 {
  abs(at.y) - (1 - at.x * at.x) * (0.58 + at.x * 0.14 + cos(at.x * 12) * 0.09)
}
