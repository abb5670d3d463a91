// Acorns. Each is drawn where the hoard says that it is.
import math { pi }
import shading {
  Quad, Rgb, Rgba, Vec2, abs, direction, noise, random, sin, smoothstep, srgb, vec2, white,
}
import ../life/chronicle { hole_seconds }
import ../life/crop { Fall, fall_seconds }
import ../life/meadow { center_of }
import ../life/world { World }
import ../rules/acorns { Place, Spot, Twig }
import ./figure { Figure }
import ./paint { Paint, oval, stroke }
import ./trees { Crowns }
import ./weather { Weather }

pub const ripe = srgb(0xc9802f)
const unripe = srgb(0xc4d468)
const cup_color = srgb(0x6b4a2c)
pub const earth = srgb(0x7d5836)
const outline_color = srgb(0x38220f)

pub data Nut { center: Vec2, radius: F32, tilt: F32, color: Rgb }

// The viewer can see the earth over a buried acorn, though it means nothing to a jay.
pub data Mound { center: Vec2, is_open: Bool = false }

pub fn add_acorns(edit figures: List<Figure>, world: World, weather: Weather, crowns: Crowns) {
  for place, acorn in world.hoard.acorns.held {
    match place {
      :hanging(twig) => figures.push(hanging(twig, random(acorn), world, weather, crowns))
      :fallen(spot) => figures.push(fallen(spot, random(acorn), world))
      :buried(spot) => figures.push(buried(spot))
      :carried(_) => continue  // It's painted as part of the bird.
    }
  }
}

// A hole stays open for a while after a jay or the viewer has dug there.
pub fn add_holes(edit figures: List<Figure>, world: World) {
  for dug in world.flock.chronicle.holes() {
    opacity = smoothstep(hole_seconds, 6, F32(world.time() - dug.time))
    if opacity > 0 {
      hole = Mound { center: center_of(dug.spot), is_open: true }
      figures.push(Figure { depth: hole.center.y - 0.6, shape: :mound(hole), opacity })
    }
  }
}

fn hanging(twig: Twig, luck: F32, world: World, weather: Weather, crowns: Crowns) -> Figure {
  upright = world.wood.find(twig.oak) else panic("an acorn has outlived its oak")
  oak = trees.in_the_wind(upright, weather)
  tilt = (luck - 0.5) * 0.8 + oak.lean_speed * 0.5 - weather.wind(oak.root) * 0.3
  color = unripe.mix(ripe, weather.gold)
  Figure {
    depth: oak.root.y,
    opacity: crowns.acorns,
    shape: :nut(Nut {
      center: oak.bough(twig.number),
      radius: 0.6 + oak.growth * 0.2,
      tilt,
      color,
    }),
  }
}

fn fallen(spot: Spot, luck: F32, world: World) -> Figure {
  var nut = Nut { center: fallen_at(spot, world), radius: 1, tilt: luck * 2 - 1, color: ripe }
  if world.crop.falls.first_where(fall => fall.to == spot) is some(fall) {
    nut.tilt += (fall_seconds - fall.age) * 6
  }

  Figure { depth: F32(spot.y), shape: :nut(nut) }
}

// The point in the picture that stands for an acorn's place, once it has left its twig. An acorn
// bobs about in a beak, so there it's the jay's body.
pub fn point_of(place: Place, world: World) -> Vec2? {
  match place {
    :hanging(_) => none
    :fallen(spot) => fallen_at(spot, world)
    :carried(jay) => world.flock.jays[jay].body()
    :buried(spot) => center_of(spot)
  }
}

// A fallen acorn may still be on its way down.
fn fallen_at(spot: Spot, world: World) -> Vec2 {
  world.crop.falls.first_where(fall => fall.to == spot).map(on_the_way) else center_of(spot)
}

fn buried(spot: Spot) -> Figure {
  Figure { depth: F32(spot.y) - 0.5, shape: :mound(Mound { center: center_of(spot) }) }
}

// An acorn drops, and then bounces once.
fn on_the_way(fall: Fall) -> Vec2 {
  (progress, end) = (fall.age / fall_seconds, center_of(fall.to))
  height = if progress < 0.65 {
    (end.y - fall.from.y) * (1 - (progress / 0.65).powi(2))
  } else {
    sin((progress - 0.65) / 0.35 * pi) * 1.8
  }

  vec2(fall.from.mix(end, progress).x, end.y - height)
}

pub fn Nut.quad(self) -> Quad { Quad.square(@center, @radius * 1.4) }

pub fn Nut.color_at(self, at: Vec2, pixel: F32) -> Rgba {
  var paint = Paint { pixel }
  paint_acorn(edit paint, (at - @center).rotate(direction(-@tilt)), @radius, @color)
  paint.color
}

pub fn Mound.quad(self) -> Quad { Quad.square(@center, 1.8) }

pub fn Mound.color_at(self, at: Vec2, pixel: F32, weather: Weather) -> Rgba {
  offset = at - @center
  heap = max(
    oval(offset, vec2(0, 0.25), vec2(1.05, 0.8)),
    oval(offset, vec2(0, -0.5), vec2(1.9, 1)),
  ) + (noise(at * 3) - 0.5) * 0.16

  var paint = Paint { pixel }
  if @is_open {
    paint.coat(oval(offset, Vec2.zero(), vec2(1.2, 0.65)) - noise(at * 3) * 0.3, earth * 1.3)
    paint.coat(oval(offset, Vec2.zero(), vec2(0.85, 0.42)), earth * 0.12)
    return paint.color
  }

  paint.coat(heap, earth * (0.75 - offset.y * 0.6 - offset.x * 0.2 + noise(at * 5) * 0.4))
  paint.coat(max(heap + 0.1, oval(offset, vec2(-0.15, -0.5), vec2(0.6, 0.4))), white, weather.snow)
  paint.color
}

// Paints an acorn whose cup is uppermost. `offset` reaches from its middle to the pixel.
pub fn paint_acorn(edit paint: Paint, offset: Vec2, radius: F32, color: Rgb) {
  at = offset / radius
  nut = min(
    oval(at, vec2(0, 0.12), vec2(0.52, 0.74)),
    stroke(at, vec2(0, 0.6), vec2(0, 0.94), 0.2, 0.03),
  )
  stalk = stroke(at, vec2(0, -0.6), vec2(0.12, -0.98), 0.08, 0.05)
  cup = min(max(oval(at, vec2(0, -0.22), vec2(0.64, 0.5)), at.y + 0.1), stalk)
  scales = abs(sin((at.x + at.y) * 9) * sin((at.x - at.y) * 9))

  paint.coat((min(nut, cup) - 0.11) * radius, outline_color)
  paint.coat(nut * radius, color * (0.65 + smoothstep(0.5, -0.3, at.x) * 0.55))
  paint.coat(oval(at, vec2(-0.2, 0.22), vec2(0.09, 0.24)) * radius, white, 0.5)
  paint.coat(cup * radius, cup_color * (0.8 + scales * 0.6))
}
