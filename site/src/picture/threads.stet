// Dotted lines, which join a jay to something that it sees or remembers.
import gpu
import graphics { RenderPass }
import shading { Quad, Rgb, Rgba, Vec2, abs, modulo, smoothstep, vec2, white }
import ../life/meadow { center_of }
import ../life/world { World }
import ./paint { Paint, circle }

const glance_seconds: F32 = 1.1

// `ring` is the radius of a ring at its far end.
pub data Thread { from: Vec2, to: Vec2, color: Rgb, ring: F32 = 0, opacity: F32 = 1 }

// For a moment after an acorn is hidden, a line joins it to each jay that saw.
pub fn glances(world: World) -> List<Thread> {
  var found = List<Thread>()
  for event in world.flock.chronicle.events {
    opacity = smoothstep(glance_seconds, glance_seconds / 2, F32(world.time() - event.time))
    if opacity == 0 { continue }
    for onlooker in event.onlookers {
      from = world.flock.jays[onlooker].body()
      found.push(Thread { from, to: center_of(event.spot), color: white, ring: 1.8, opacity })
    }
  }

  found
}

pub fn draw(edit pass: RenderPass, threads: [Thread], time: F32, pixel_size: F32) {
  pass.draw_quads(
    gpu.Buffer.of(threads),
    :premultiplied,
    thread => Quad.stroke(thread.from, thread.to, thread.ring + 0.6),
    (pixel, thread) => thread.color_at(pixel.position_2d(), pixel_size, time),
  )
}

fn Thread.color_at(self, at: Vec2, pixel: F32, time: F32) -> Rgba {
  heading = (@to - @from).normalize_or_zero()
  (along, across) = ((at - @from).dot(heading), (at - @from).cross(heading))
  dots = circle(vec2(modulo(along - time * 2, 1.2), across), vec2(0.6, 0), 0.22)
  past_the_ends = max(-along, along - (@to - @from).length() + @ring)

  var paint = Paint { pixel }
  paint.coat(max(dots, past_the_ends), @color, smoothstep(2, 5, along))
  if @ring > 0 { paint.coat(abs(circle(at, @to, @ring)) - 0.18, @color) }
  paint.color * @opacity
}
