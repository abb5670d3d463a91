// What the selected jay can see and what it believes, drawn over the rest of the picture.
import gpu
import graphics { RenderPass }
import math { tau }
import shading { Quad, Rgb, Rgba, Vec2, direction, fract, mix, rgb, smoothstep, srgb, vec2, white }
import ../life/insight { Insight, Kind, insights }
import ../life/jay { Jay }
import ../life/sight
import ../life/world { World }
import ./nuts
import ./paint { Paint, stroke }
import ./palette { ink, paper, pink }
import ./threads { Thread }

const ray_count = 720
const dusk_tint = rgb(0.11, 0.26, 0.42)
const dusk_glow = rgb(0.004, 0.018, 0.11)

// A pin's head is this far from the spot that it marks.
pub const to_pin_head = vec2(0, -3.8)

// These match the cards in mind_panel.css.
table color_of(kind: Kind) -> Rgb {
  :secret  => srgb(0xf2b01e)
  :exposed => srgb(0xe0402c)
  :spied   => srgb(0x3d9df2)
}

data Pin { head: Vec2, color: Rgb, is_right: Bool }

pub fn draw_beliefs(edit pass: RenderPass, jay: Jay, world: World, time: F32, pixel_size: F32) {
  var pins = List<Pin>(), lines = List<Thread>()
  lines.push(Thread { from: jay.body() - vec2(1, 0), to: jay.body(), color: paper, ring: 4.4 })
  for insight in insights(world, jay.id) {
    (head, color) = (insight.believed_at() + to_pin_head, color_of(insight.kind))
    pins.push(Pin { head, color, is_right: insight.is_right })
    lines.push(Thread { from: jay.body(), to: head, color })
    if moved_to(insight, world) is some(to) {
      lines.push(Thread { from: head, to, color: pink, ring: 2.2 })
    }
  }

  threads.draw(edit pass, lines, time, pixel_size)
  pass.draw_quads(
    gpu.Buffer.of(pins),
    :premultiplied,
    pin => Quad.square(pin.head, 4.2),
    (pixel, pin) => pin.color_at(pixel.position_2d(), pixel_size),
  )
}

// Where the picture shows the acorn, if that's not where the jay thinks it is.
pub fn moved_to(insight: Insight, world: World) -> Vec2? {
  if insight.is_right { none } else { nuts.point_of(try insight.truth, world) }
}

// Dims all that the jay can't see.
pub fn draw_veil(edit pass: RenderPass, jay: Jay, world: World) {
  (eye, range) = (jay.ground(), sight.range * alertness(jay))
  nearby = world.hedges.around(eye, range)
  reaches = gpu.Buffer.of(List.filled_by(ray_count + 1, ray => {
    nearby.clear_distance(eye, direction(F32(ray) / F32(ray_count) * tau), range)
  }))

  pass.fill_with_alpha(:multiply, pixel => {
    white.mix(dusk_tint, unseen(pixel.position_2d() - eye, reaches.items())).opaque()
  })

  pass.fill_with_alpha(:add, pixel => {
    dusk_glow.with_alpha(unseen(pixel.position_2d() - eye, reaches.items()))
  })
}

// This is 0 within the reach of the rays on either side of `offset`, and 1 beyond it.
fn unseen(offset: Vec2, reaches: [F32]) -> F32 {
  turn = fract(offset.y.atan2(offset.x + 0.0001) / tau) * F32(ray_count)
  ray = turn.to_int_clamped(0, ray_count - 1)
  smoothstep(-0.3, 0.3, offset.length() - mix(reaches[ray], reaches[ray + 1], fract(turn)))
}

// The view closes in as a jay puts its head into a hole, and opens as it comes up again.
fn alertness(jay: Jay) -> F32 {
  if not jay.is_digging() { return 1 }
  mix(1, 0.17, smoothstep(0, 0.3, min(jay.seconds_there, jay.plan.seconds - jay.seconds_there)))
}

// A pin shows an acorn if it's really there, and a cross if the jay is mistaken.
fn Pin.color_at(self, at: Vec2, pixel: F32) -> Rgba {
  local = at - @head
  outline = min(local.length() - 2.1, stroke(local, vec2(0, 1), -to_pin_head, 1.3, 0.05))

  var paint = Paint { pixel }
  paint.coat(outline - 0.15, ink, 0.7)
  paint.coat(outline, @color)
  paint.coat(local.length() - 1.55, if @is_right { paper } else { ink })
  if @is_right {
    nuts.paint_acorn(edit paint, local, 1.15, nuts.ripe)
  } else {
    paint.coat(stroke(local.abs(), Vec2.zero(), vec2(0.65, 0.65), 0.22, 0.22), pink)
  }

  paint.color
}
