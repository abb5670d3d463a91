// Small things in the air: leaves, snow, flying earth and butterflies. None has any state of its
// own, since the time says where each one is.
import shading {
  Quad, Rgb, Rgba, Vec2, abs, direction, fract, mix, modulo, noise, random, sin, smoothstep, srgb,
  vec2, white,
}
import ../life/jay { Jay }
import ../life/meadow
import ../life/oak { Oak }
import ../life/wood { rustle_seconds }
import ../life/world { World }
import ./nuts { earth }
import ./paint { Paint, circle }
import ./trees
import ./weather { Weather }

const snowflakes = 420
const snow_height: F32 = 122  // This is a little more than any window shows.
const butterflies = 9
const brimstone = srgb(0xfff07a)

pub type Kind = speck | leaf | butterfly

// `width` narrows it from 1, as a leaf turns over or a butterfly closes its wings.
pub data Mote {
  kind: Kind,
  center: Vec2,
  radius: F32,
  color: Rgb,
  opacity: F32 = 1,
  tilt: F32 = 0,
  width: F32 = 1,
}

// `top` is the y of the window's top edge.
pub fn in_the_air(world: World, weather: Weather, top: F32) -> List<Mote> {
  var motes = List<Mote>()
  for rustle in world.wood.rustles {
    for leaf in 0..4 {
      motes.push(shed(rustle.oak, rustle.number * 4 + leaf, rustle.age / rustle_seconds, weather))
    }
  }

  for oak in world.wood.fruitful() { add_leaf_fall(edit motes, oak, weather) }
  for jay in world.flock.jays.filter(jay => jay.is_digging()) { add_earth(edit motes, jay) }
  if weather.snow > 0 {
    motes.append(List.filled_by(snowflakes, seed => snowflake(seed, weather, top)))
  }

  if weather.bloom > 0 {
    motes.append(List.filled_by(butterflies, seed => butterfly(seed, weather)))
  }

  motes
}

// A leaf, or in winter a lump of snow, whose `progress` from the crown to the ground runs to 1.
pub fn shed(oak: Oak, seed: Int, progress: F32, weather: Weather) -> Mote {
  luck = random(seed * 2)
  start =
    oak.crown() + direction(luck * 90) * vec2(1.2, 0.6) * oak.radius() * random(seed * 2 + 1).sqrt()
  swing = sin(progress * 9 + luck * 40)
  x = start.x + progress * (luck * 16 - 5) + swing * 1.3
  center = vec2(x, mix(start.y, oak.root.y + fract(luck * 13) * 7, progress))
  opacity = smoothstep(0, 0.05, progress) * smoothstep(1, 0.85, progress)
  if luck >= weather.leaves {
    return Mote {
      kind: :speck,
      center,
      radius: 0.45,
      color: white,
      opacity: opacity * weather.snow,
    }
  }

  color = trees.leaf_color(oak, luck, weather) * 1.15
  Mote {
    kind: :leaf,
    center,
    radius: 0.85,
    color,
    opacity,
    tilt: swing,
    width: 1 - abs(swing) * 0.4,
  }
}

fn add_leaf_fall(edit motes: List<Mote>, oak: Oak, weather: Weather) {
  for leaf in 0..3 {
    falls = weather.time / 6 + oak.luck(leaf + 200)
    mote = shed(oak, oak.id * 97 + falls.to_int_clamped() * 3 + leaf, fract(falls), weather)
    motes.push(Mote { ..mote, opacity: mote.opacity * smoothstep(0, 0.7, weather.gold) })
  }
}

fn add_earth(edit motes: List<Mote>, jay: Jay) {
  for crumb in 0..6 {
    flight = fract(jay.seconds_there * 2.2 + F32(crumb) / 6)
    toss = vec2((random(crumb) - 0.5) * 6 * flight, flight * (flight - 1) * 8)
    center = jay.ground() + vec2(jay.facing * 2.2, 0) + toss
    motes.push(Mote { kind: :speck, center, radius: 0.24, color: earth * 0.7 })
  }
}

// A flake that falls out of the window comes in again at the top, wherever the view has gone.
pub fn snowflake(seed: Int, weather: Weather, top: F32) -> Mote {
  nearness = random(seed * 3)
  x = random(seed * 3 + 1) * 280 - 50 + sin(weather.time * 0.9 + nearness * 70) * 2
  y = fract(random(seed * 3 + 2) + weather.time * (0.03 + nearness * 0.04)) * snow_height - 30
  start = top - 2
  Mote {
    kind: :speck,
    center: vec2(x, start + modulo(y - start, snow_height)),
    radius: 0.18 + nearness * 0.25,
    color: white,
    opacity: weather.snow,
  }
}

pub fn butterfly(seed: Int, weather: Weather) -> Mote {
  own_time = weather.time + F32(seed) * 31
  drift = vec2(noise(vec2(own_time * 0.02, F32(seed))), noise(vec2(F32(seed), own_time * 0.04)))
  Mote {
    kind: :butterfly,
    center: drift * meadow.size + vec2(sin(own_time * 1.7) * 2, sin(own_time * 4.3)),
    radius: 0.9,
    color: brimstone,
    opacity: weather.bloom,
    tilt: sin(own_time * 1.7) * 0.5,
    width: 0.65 + sin(own_time * 22) * 0.35,
  }
}

pub fn Mote.quad(self) -> Quad { Quad.square(@center, @radius * 1.1 + 0.2) }

pub fn Mote.color_at(self, at: Vec2, pixel: F32) -> Rgba {
  local = (at - @center).rotate(direction(@tilt)) / vec2(@width, 1) / @radius
  half = vec2(abs(local.x), local.y)
  outline = match @kind {
    :speck => local.length() - 1
    :leaf => trees.oak_leaf(local)
    :butterfly => min(circle(half, vec2(0.45, -0.25), 0.5), circle(half, vec2(0.32, 0.4), 0.35))
  }

  var paint = Paint { pixel }
  paint.coat(outline * @radius, @color, @opacity)
  paint.color
}
