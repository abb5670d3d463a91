// Oaks, which are put together from limbs and clumps of leaves.
import shading {
  Quad, Rgb, Rgba, Vec2, abs, clamp, cos, direction, noise, rgb, saturate, sin, smoothstep, srgb,
  vec2, white,
}
import ../life/oak { Oak, bough_count, fruiting_growth }
import ./figure { Figure }
import ./paint { Paint, circle, rough_pixel, scatter, stroke, vary }
import ./skeleton { Branch, Joint }
import ./weather { Weather }

const dark_bark = srgb(0x3f2d26)
const light_bark = srgb(0x86644a)
const young_green = srgb(0xa4cf4a)
const old_green = srgb(0x3f9450)
const amber = srgb(0xf2b632)
const rust = srgb(0xd9572b)

// With less than this share of its leaves, more of a crown is gaps than not, so it counts as bare.
const least_in_leaf: F32 = 0.25

// The opacity of each part of a crown. Many clumps of leaves overlap, so each has to be very faint.
pub table Crowns | leaves: F32 | boughs: F32 | acorns: F32 {
  solid          | 1           | 1           | 1
  see_through    | 0.04        | 0.2         | 0.25
}

pub data Limb { from: Vec2, to: Vec2, from_radius: F32, to_radius: F32 }

// `fullness` is the share of its leaves that the clump has.
pub data Foliage { center: Vec2, radius: F32, color: Rgb, luck: F32, fullness: F32 }

pub fn in_the_wind(oak: Oak, weather: Weather) -> Oak {
  Oak { ..oak, lean: oak.lean + weather.wind(oak.root) * 0.035 }
}

pub fn add_oak(edit figures: List<Figure>, upright: Oak, weather: Weather, crowns: Crowns) {
  oak = in_the_wind(upright, weather)
  (depth, opacity) = (oak.root.y, smoothstep(1, 0.8, oak.decay))
  branches = branches_of(oak)
  for limb in boughs(oak, branches) {
    figures.push(Figure { depth, opacity: opacity * crowns.boughs, shape: :limb(limb) })
  }

  for limb in trunk(oak) { figures.push(Figure { depth, opacity, shape: :limb(limb) }) }
  for branch in branches {
    figures.push(Figure {
      depth,
      opacity: opacity * crowns.leaves,
      shape: :foliage(clump(oak, branch, weather)),
    })
  }
}

// Whether its trunk or its leaves are drawn at this place. Each clump of leaves counts as a disc.
pub fn hides(upright: Oak, weather: Weather, at: Vec2) -> Bool {
  oak = in_the_wind(upright, weather)
  if oak.has_faded() { return false }
  if trunk(oak).any(limb => limb.color_at(at, rough_pixel, weather).a > 0) { return true }
  branches_of(oak).any(branch => {
    leaves = clump(oak, branch, weather)
    leaves.fullness >= least_in_leaf and circle(at, leaves.center, leaves.radius * 0.9) < 0
  })
}

fn branches_of(oak: Oak) -> List<Branch> {
  skeleton.forms[oak.form()].filter(branch => extent(oak, branch) > 0)
}

// How much of a branch has grown, from 0 to 1.
fn extent(oak: Oak, branch: Branch) -> F32 {
  saturate(2 + (oak.growth / fruiting_growth).powi(2) * F32(bough_count) - F32(branch.rank))
}

fn grown(oak: Oak, branch: Branch, joint: Joint) -> Joint {
  Joint { ..joint, at: branch.start.at.mix(joint.at, extent(oak, branch)) }
}

fn boughs(oak: Oak, branches: [Branch]) -> List<Limb> {
  var found = List<Limb>()
  for branch in branches {
    elbow = grown(oak, branch, branch.elbow)
    found.push(joining(oak, elbow, grown(oak, branch, branch.tip)))
    found.push(joining(oak, branch.start, elbow))
  }

  found
}

fn trunk(oak: Oak) -> List<Limb> {
  var found = List<Limb>()
  foot = Joint { at: vec2(0, -0.1), radius: 0.125 }
  for side in [F32(-1), 1] {
    found.push(joining(oak, foot, Joint { at: vec2(side * 0.21, 0.01), radius: 0.02 }))
  }

  found.push(joining(oak, foot, skeleton.fork))
  found
}

// A young tree is slender for its height.
fn joining(oak: Oak, from: Joint, to: Joint) -> Limb {
  girth = oak.radius() * min(0.4 + oak.growth * 0.55, 1)
  Limb {
    from: oak.in_picture(from.at),
    to: oak.in_picture(to.at),
    from_radius: from.radius * girth + 0.06,
    to_radius: to.radius * girth + 0.06,
  }
}

fn clump(oak: Oak, branch: Branch, weather: Weather) -> Foliage {
  luck = oak.luck(branch.number + 50)
  sunward = saturate(0.1 - min(oak.growth, 1) * 0.4 - branch.tip.at.dot(vec2(0.3, 0.7)))
  radius = max(oak.radius() * (0.33 + luck * 0.08), min(oak.radius() * 0.6, 1.6))
  Foliage {
    center: oak.in_picture(grown(oak, branch, branch.tip).at),
    radius: radius * max(extent(oak, branch), 0.1),
    color: leaf_color(oak, luck, weather) * rgb(0.55, 0.48, 0.6).mix(rgb(1.1, 1.15, 1), sunward),
    luck,
    fullness: weather.leaves * smoothstep(0.6, 0, oak.decay),
  }
}

pub fn leaf_color(oak: Oak, luck: F32, weather: Weather) -> Rgb {
  green = young_green.mix(old_green, min(oak.growth, 1) * (0.25 + oak.luck(2) * 0.55) + luck * 0.2)
  turned = amber.mix(rust, saturate(oak.luck(3) * 0.8 + luck * 0.45 - 0.1))

  // Some oaks keep a little green right through the autumn.
  green.mix(
    turned,
    smoothstep(0, 0.8, weather.gold) * saturate(0.35 + oak.luck(3) * 2 + luck * 0.3),
  )
}

pub fn Limb.quad(self) -> Quad { Quad.stroke(@from, @to, @from_radius + 0.3) }

pub fn Limb.color_at(self, at: Vec2, pixel: F32, weather: Weather) -> Rgba {
  outline = stroke(at, @from, @to, @from_radius, @to_radius)
  sideways = (@to - @from).normalize_or_zero().perpendicular()
  across = (at - @from).dot(sideways)
  outward = sideways * (across / @from_radius)
  grain = noise(vec2(across * 4, (at - @from).length() * 0.5))

  var paint = Paint { pixel }
  paint.coat(outline, dark_bark.mix(light_bark, saturate(0.15 + grain * 0.4 - outward.x * 0.4)))
  paint.coat(max(outline, (outward.y + 0.25) * @from_radius), white, weather.snow)
  paint.color
}

pub fn Foliage.quad(self) -> Quad { Quad.square(@center, @radius * 1.25) }

// A clump is a spray of twigs under three layers of leaves, each lighter than the one below.
pub fn Foliage.color_at(self, at: Vec2, pixel: F32, weather: Weather) -> Rgba {
  local = (at - @center) / @radius
  var paint = Paint { pixel: pixel / @radius }
  if @fullness < 1 {
    paint.coat(twigs(local, @luck), dark_bark.mix(light_bark, 0.3))
  }

  shade = @color * rgb(0.5, 0.45, 0.55)
  paint.coat(
    circle(local, Vec2.zero(), 0.62 + noise(local * 5 + @luck * 40) * 0.25),
    shade,
    smoothstep(0.8, 1, @fullness),
  )

  for layer in 0..3 {
    turn = direction(@luck * 20 + F32(layer) * 2.1)
    leaf = scatter(local.rotate(turn) * 2 + @luck * 90 + F32(layer) * 7.3, 0.1)
    stalk = local - leaf.offset.rotate(vec2(turn.x, -turn.y)) / 2
    is_in_clump = (stalk + vec2(0.05, 0.1) * F32(layer)).length() < 0.98 - F32(layer) * 0.12
    if is_in_clump and leaf.luck < @fullness {
      flutter = sin(weather.time * 2.5 + leaf.luck * 50) * 0.15
      on_leaf = leaf.offset.rotate(direction(leaf.luck * 40 + flutter)) * 2.1
      vein = smoothstep(0.07, 0, abs(on_leaf.y)) * 0.2
      light = saturate(0.25 + F32(layer) * 0.22 - stalk.y * 0.3 + vary(leaf.luck, 17) * 0.2)
      paint.coat(oak_leaf(on_leaf) / 4.2, shade.mix(@color * 1.2, light - vein))
    }
  }

  paint.color
}

fn twigs(at: Vec2, luck: F32) -> F32 {
  var nearest: F32 = 1
  for twig in 0..3 {
    tip = direction(F32(twig) * 1.1 + luck * 1.2 - 3.3) * 0.75
    side_shoot = tip * 0.5 + tip.rotate(direction(0.8)) * 0.45
    nearest = min(nearest, stroke(at, Vec2.zero(), tip, 0.03, 0.008))
    nearest = min(nearest, stroke(at, tip * 0.5, side_shoot, 0.018, 0.006))
  }

  nearest
}

// A leaf with lobes, which runs from -1 to 1 along x.
pub fn oak_leaf(at: Vec2) -> F32 {
  half_width = 0.44 + clamp(at.x, -1, 1) * 0.12 + abs(cos(at.x * 6 - abs(at.y) * 2.5)) * 0.2
  (vec2(at.x, at.y / half_width).length() - 1) * 0.55
}
