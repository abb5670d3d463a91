// Jays, seen from the side. A jay is painted facing right, about the middle of its body.
import shading { Quad, Rgb, Rgba, Vec2, abs, direction, noise, sin, smoothstep, srgb, vec2 }
import ../life/jay { Jay }
import ../life/world { World }
import ./nuts
import ./paint { Paint, circle, oval, rough_pixel, stroke }
import ./weather { Weather }

const size: F32 = 1.15
const body_to_head = vec2(1.45, -0.42)
const head_to_acorn = vec2(1.4, 0.25)
const back = srgb(0xb9846f)
const breast = srgb(0xf0c3ae)
const chalk = srgb(0xfffaf2)
const soot = srgb(0x1d1b26)
const sky_blue = srgb(0x4db4ff)
const royal_blue = srgb(0x1a56c9)
const leg_color = srgb(0x5c3d30)

// `pitch` tips the beak down, in radians. `wings` runs from -1 for raised to 1 for lowered, and is
// none while they're folded. `crest` runs from 0 for flat to 1.
pub data Bird { center: Vec2, facing: F32, pitch: F32, wings: F32?, crest: F32, is_carrying: Bool }

// Drawing, picking and the ring all go by this, so that a click hits what's drawn.
pub fn Bird.of(jay: Jay, world: World, weather: Weather) -> Bird {
  Bird(jay, world.hoard.is_carrying(jay.id), weather.time)
}

pub fn Bird.new(jay: Jay, is_carrying: Bool, time: F32) -> Bird {
  own_time = time + F32(jay.id) * 3.7
  beat = sin(own_time * 19)
  Bird {
    center: jay.body() - vec2(0, if jay.has_landed() { 0 } else { beat * 0.15 }),
    facing: jay.facing,
    pitch: pitch_of(jay, own_time),
    wings: if jay.has_landed() { none } else { beat },
    crest: if jay.mood is some(:alarmed | :baffled) { 1 } else { 0.2 },
    is_carrying,
  }
}

fn pitch_of(jay: Jay, time: F32) -> F32 {
  if not jay.has_landed() { return smoothstep(2, 18, jay.velocity.length()) * 0.7 - 0.6 }

  stoop: F32 = match jay.plan.errand {
    :rest => smoothstep(0.62, 0.75, noise(vec2(time * 1.3, 0))) * 0.7
    :spy(_) => -0.15
    :ponder => 0.3
    :fetch(_) => 1
    else => 0.85 + sin(time * 17) * 0.2
  }

  stoop * smoothstep(0, 0.25, jay.seconds_there) * 1.3 - 0.45 + sin(time * 2.3) * 0.04
}

// Where the picture shows an acorn that's in its beak.
pub fn Bird.acorn(self) -> Vec2 {
  on_body = body_to_head + head_to_acorn.rotate(direction(-min(@pitch, 0)))
  @center + on_body.rotate(direction(@pitch)) * vec2(@facing, 1) * size
}

pub fn Bird.hides(self, at: Vec2) -> Bool { @color_at(at, rough_pixel).a > 0 }

pub fn Bird.quad(self) -> Quad { Quad.square(@center, 4 * size) }

pub fn Bird.color_at(self, at: Vec2, pixel: F32) -> Rgba {
  upright = (at - @center) * vec2(@facing, 1) / size
  on_body = upright.rotate(direction(-@pitch))

  // The head stays level when the body tips back.
  on_head = (on_body - body_to_head).rotate(direction(min(@pitch, 0)))

  var paint = Paint { pixel: pixel / size }
  if @wings is some(beat) {
    paint_open_wing(edit paint, on_body - vec2(0.45, 0), beat * 0.8 - 0.15, 0.55)
  } else {
    paint_legs(edit paint, upright)
  }

  paint_body(edit paint, on_body)
  if @is_carrying {
    nuts.paint_acorn(edit paint, on_head - head_to_acorn, 0.72, nuts.ripe)
  }

  paint_head(edit paint, on_head, @crest)
  if @wings is some(beat) {
    paint_open_wing(edit paint, on_body, beat, 1)
  } else {
    paint_folded_wing(edit paint, on_body)
  }

  paint.color
}

fn paint_legs(edit paint: Paint, at: Vec2) {
  for leg in 0..2 {
    foot = vec2(F32(leg) * 0.5 - 0.15, 1.62)
    paint.coat(stroke(at, vec2(foot.x - 0.25, 0.7), foot, 0.09, 0.06), leg_color)
    paint.coat(stroke(at, foot - vec2(0.15, 0), foot + vec2(0.3, 0), 0.05, 0.05), leg_color)
  }
}

fn paint_body(edit paint: Paint, at: Vec2) {
  body = min(
    oval(at, Vec2.zero(), vec2(1.5, 0.98)),
    stroke(at, vec2(0.5, 0), vec2(1.35, -0.35), 0.88, 0.66),
  )
  paint.coat(stroke(at, vec2(-1.4, 0), vec2(-3.2, -0.2), 0.22, 0.33), soot)
  paint.coat(body - 0.07, leg_color)
  paint.coat(stroke(at, vec2(-1, 0.1), vec2(-1.85, 0), 0.6, 0.26), chalk)
  paint.coat(max(body, -1.1 - at.x), back.mix(breast, smoothstep(-0.9, 0.6, at.y + at.x * 0.2)))
}

fn paint_head(edit paint: Paint, at: Vec2, crest: F32) {
  crown = stroke(at, vec2(0.15, -0.42), vec2(-0.55, -0.45 - crest * 0.65), 0.3, 0.14)
  streaks = smoothstep(0.3, 0.9, sin((at.y - at.x * crest) * 22))
  paint.coat(circle(at, Vec2.zero(), 0.72), back.mix(breast, 0.6))
  paint.coat(crown, chalk.mix(soot, streaks * 0.8))
  paint.coat(oval(at, vec2(0.3, 0.42), vec2(0.36, 0.28)), chalk)
  paint.coat(stroke(at, vec2(0.5, 0.14), vec2(0.02, 0.42), 0.08, 0.16), soot)
  paint.coat(stroke(at, vec2(0.66, 0.02), vec2(1.25, 0.1), 0.17, 0.03), soot)
  paint.coat(circle(at, vec2(0.24, -0.1), 0.19), chalk)
  paint.coat(circle(at, vec2(0.27, -0.1), 0.12), soot)
}

fn paint_folded_wing(edit paint: Paint, at: Vec2) {
  wing = stroke(at, vec2(0.3, -0.1), vec2(-1.6, -0.2), 0.62, 0.17)
  paint.coat(wing, soot)
  paint.coat(max(wing, circle(at, vec2(-0.5, -0.4), 0.42)), chalk)
  paint.coat(max(wing, circle(at, vec2(0.2, 0.1), 0.78)), barred_blue(at.x + at.y * 0.4))
  paint.coat(max(wing, circle(at, vec2(0.55, -0.85), 0.68)), back)
}

// `light` is lower for the wing on the far side.
fn paint_open_wing(edit paint: Paint, at: Vec2, beat: F32, light: F32) {
  span = (if beat < 0 { F32(-3.1) } else { 2.6 }) * max(abs(beat), 0.25)
  out = (at.y + 0.25) / span
  forward = at.x + out * out * 0.7 - 0.1
  feathers = abs(sin(forward * 6.5)) * smoothstep(0.5, 0.9, out) * 0.2
  wing = oval(vec2(forward, at.y + 0.25), vec2(0, span * 0.46), vec2(1, abs(span) * 0.5)) - feathers

  paint.coat(wing, soot)
  paint.coat(max(wing, (out - 0.55) * abs(span)), chalk * light)
  paint.coat(
    max(wing, max((out - 0.66) * abs(span), -0.35 - forward)),
    barred_blue(out * 2.4) * light,
  )
  paint.coat(max(wing, (out - 0.2) * abs(span)), back * light)
}

fn barred_blue(along: F32) -> Rgb {
  sky_blue.mix(royal_blue, smoothstep(-0.2, 0.6, sin(along * 17)))
}
