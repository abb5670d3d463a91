// The ring round a followed acorn, and the lines to where jays believe that it is. The meadow stays
// bright, so each has a dark edge to show against snow or leaves.
import gpu
import graphics { RenderPass }
import shading { Quad, Rgb, Rgba, Vec2, abs, srgb, vec2 }
import ../life/meadow { center_of }
import ../life/trail { Lead }
import ../life/world { World }
import ./paint { Paint, stroke }
import ./palette { ink, pink }

pub const ring_radius: F32 = 2.2

// This goes with the names under "Right" in trail_panel.css.
const gold = srgb(0xffd84a)

// A straight stroke, or with a `radius` the outline round one.
pub data Mark { from: Vec2, to: Vec2, color: Rgb, half_width: F32, radius: F32 = 0 }

pub fn ring(at: Vec2) -> Mark {
  Mark { from: at, to: at, color: gold, half_width: 0.25, radius: ring_radius }
}

pub fn of_leads(leads: [Lead], world: World) -> List<Mark> {
  var lines = List<Mark>(), crosses = List<Mark>()
  for lead in leads {
    (from, to) = (world.flock.jays[lead.jay].body(), center_of(lead.spot))
    if lead.is_right {
      // It stops at the ring, so that the mound shows.
      edge = to + (from - to).normalize_or_zero() * ring_radius
      lines.push(Mark { from, to: edge, color: gold, half_width: 0.1 })
      continue
    }

    lines.push(Mark { from, to, color: pink, half_width: 0.1 })
    for arm in [vec2(1.2, 1.2), vec2(1.2, -1.2)] {
      crosses.push(Mark { from: to - arm, to: to + arm, color: pink, half_width: 0.3 })
    }
  }

  lines + crosses
}

// All of the edges go down first, so that strokes that meet make one shape.
pub fn draw(edit pass: RenderPass, marks: [Mark], pixel_size: F32) {
  edges = marks.map(mark => Mark { ..mark, color: ink, half_width: mark.half_width + 0.1 })
  pass.draw_quads(
    gpu.Buffer.of(edges + marks),
    :premultiplied,
    mark => mark.quad(),
    (pixel, mark) => mark.color_at(pixel.position_2d(), pixel_size),
  )
}

fn Mark.quad(self) -> Quad {
  if @radius > 0 { Quad.square(@to, @radius + 0.8) } else { Quad.stroke(@from, @to, 0.8) }
}

fn Mark.color_at(self, at: Vec2, pixel: F32) -> Rgba {
  var paint = Paint { pixel }
  paint.coat(abs(stroke(at, @from, @to, @radius, @radius)) - @half_width, @color)
  paint.color
}
