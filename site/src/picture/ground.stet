// The meadow's floor: grass, flowers, snow and the pond.
import shading { Rgb, Rgba, Vec2, cos, direction, noise, rgb, sin, smoothstep, srgb, vec2, white }
import ../life/meadow
import ./paint { Paint, circle, oval, scatter, stroke, vary }
import ./sky
import ./trees { oak_leaf }
import ./weather { Weather }

const deep_green = srgb(0x4b8a4a)
const bright_green = srgb(0x92bf55)
const deep_olive = srgb(0x647f42)
const straw = srgb(0xb9b258)
const snow_light = srgb(0xf4f6fb)
const snow_shade = srgb(0xd0dcef)
const buttercup = srgb(0xf9cf3c)
const bluebell = srgb(0x8486ee)
const dry_leaf = srgb(0xd9a23f)
const damp_leaf = srgb(0xa8622f)
const shadow_tint = rgb(0.36, 0.45, 0.62)
const mud = srgb(0x9b8a5c)
const deep_water = srgb(0x35788f)
const shallows = srgb(0xa5dde6)
const ice = srgb(0xa3c8e2)

// `cover` is this place's pixel in the picture that cover.stet describes.
pub fn color_at(at: Vec2, pixel: F32, weather: Weather, cover: Rgba) -> Rgb {
  horizon = sin(at.x * 0.035 + 1) * 0.9 - 4.5
  if at.y < horizon - pixel { return sky.color_at(at, pixel, weather) }

  grass = grass_color(at, weather)
  var paint = Paint { pixel, color: grass.opaque() }
  add_tufts(edit paint, at + vec2(40.7, 11.3), 1.7, grass * 1.25, weather)
  if cover.g > 0 { add_litter(edit paint, at, cover.g, weather) }
  add_snow(edit paint, at, weather)
  add_tufts(edit paint, at, 3.1, grass * rgb(0.58, 0.68, 0.7), weather)
  if weather.bloom > 0 { add_flowers(edit paint, at, cover.g, weather) }
  if meadow.from_pond(at) < 1.4 { add_pond(edit paint, at, weather) }

  dapple = 0.75 + noise(at * vec2(0.7, 1.3) + weather.wind(at) * 0.3) * 0.35
  lit = paint.color.rgb() * weather.light(at) * white.mix(shadow_tint, cover.r * dapple)
  land = lit.mix(sky.haze(weather), smoothstep(26, -12, at.y) * 0.3)
  if at.y > horizon { return land }
  land.mix(sky.color_at(at, pixel, weather), (horizon - at.y) / pixel)
}

// Broad, flat patches with ragged edges, like strokes of a wide brush.
fn patches(at: Vec2) -> F32 {
  noise(at * vec2(0.03, 0.075)) * 0.62
    + noise(at * vec2(0.11, 0.33) + 9) * 0.28
    + noise(at * vec2(1.1, 1.3)) * 0.1
}

fn grass_color(at: Vec2, weather: Weather) -> Rgb {
  height = patches(at)
  banded = height * 0.6 + (smoothstep(0.4, 0.42, height) + smoothstep(0.57, 0.59, height)) * 0.17
  deep_green.mix(bright_green, banded).mix(deep_olive.mix(straw, banded), weather.gold)
}

fn add_tufts(edit paint: Paint, at: Vec2, spacing: F32, color: Rgb, weather: Weather) {
  tuft = scatter(at / spacing, 0.45)
  if tuft.luck > 0.5 - weather.snow * 0.42 { return }

  (root, lean) = (vec2(0, 0.22), weather.wind(at) * 0.08)
  for blade in 0..3 {
    side = F32(blade) - 1
    tip = vec2(side * 0.15 + lean, side * side * 0.1 - 0.08 - vary(tuft.luck, 23) * 0.16)
    paint.coat(stroke(tuft.offset, root + vec2(side * 0.05, 0), tip, 0.03, 0.004) * spacing, color)
  }
}

fn add_litter(edit paint: Paint, at: Vec2, woodland: F32, weather: Weather) {
  leaf = scatter((at / vec2(1.6, 1.1)).rotate(direction(0.5)), 0.3)
  if leaf.luck > woodland * weather.gold * 0.55 { return }
  outline = oak_leaf(leaf.offset.rotate(direction(leaf.luck * 300)) * 2.9) / 2.9
  paint.coat(outline, dry_leaf.mix(damp_leaf, vary(leaf.luck, 53)), 0.7)
}

// Snow settles in patches, which spread until they meet.
fn add_snow(edit paint: Paint, at: Vec2, weather: Weather) {
  if weather.snow == 0 { return }
  height = patches(at + 50)
  color = snow_light.mix(snow_shade, height * 0.7 + smoothstep(0.5, 0.52, height) * 0.25)
  paint.coat((height - weather.snow * 1.05) * 6, color, smoothstep(0, 0.3, weather.snow))
}

// Daisies and buttercups grow in the open, and bluebells under the oaks.
fn add_flowers(edit paint: Paint, at: Vec2, woodland: F32, weather: Weather) {
  flower = scatter(at / 2.2, 0.55)
  offset = flower.offset * 2.2
  thickness = smoothstep(0.45, 0.9, noise((at - offset) * vec2(0.06, 0.12) + 20)) * 0.7 + 0.02
  if flower.luck > max(thickness, woodland * 0.8) { return }

  radius = weather.bloom * (0.36 + 0.08 * cos(offset.y.atan2(offset.x) * 5))
  in_the_open = if vary(flower.luck, 131) < 0.7 { white } else { buttercup }
  petals = in_the_open.mix(bluebell, smoothstep(0, 0.1, woodland))
  paint.coat(circle(offset, Vec2.zero(), radius), petals, weather.bloom)
  paint.coat(circle(offset, Vec2.zero(), weather.bloom * 0.14), buttercup * 0.8, weather.bloom)
}

fn add_pond(edit paint: Paint, at: Vec2, weather: Weather) {
  shore = (meadow.from_pond(at) - 1.08 + noise(at * 0.13) * 0.22) * meadow.pond_radii.y
  paint.coat(shore - noise(at * 0.4) * 1.3, mud.mix(snow_shade * 0.85, weather.snow))

  far_side = smoothstep(6, -12, at.y - meadow.pond_center.y)
  water = deep_water
    .mix(ice, weather.snow)
    .mix(shallows, (far_side * 0.5 + smoothstep(-1.6, 0, shore) * 0.2) * (1 - weather.snow))
  paint.coat(shore, water)

  ripples = noise(at * vec2(0.25, 1.7) + vec2(weather.time * 0.2, 0))
    * noise(at * vec2(0.2, 1.1) - vec2(weather.time * 0.15, 7))
  paint.coat(max(shore + 0.6, (0.55 - ripples) * 2), white, 0.35 * (1 - weather.snow))

  sheen = noise(vec2((at.x + at.y * 1.5) * 0.45, 0))
  paint.coat(max(shore + 1, (0.6 - sheen) * 2), white, 0.3 * weather.snow)

  pad = scatter(at / vec2(4, 2.4), 0.35)
  if pad.luck < 0.2 and meadow.from_pond(at - pad.offset * vec2(4, 2.4)) < 0.8 {
    notch = stroke(pad.offset, Vec2.zero(), vec2(0.3, 0.15), 0, 0.08)
    leaf = max(oval(pad.offset, Vec2.zero(), vec2(0.3, 0.24)), -notch) * 3
    paint.coat(leaf, bright_green.mix(straw, weather.gold * 0.5) * 0.8, 1 - weather.snow)
  }
}
