// The bubble over a jay's head, which shows what it has just seen or felt.
import shading { Quad, Rgba, Vec2, abs, smoothstep, srgb, vec2 }
import ../life/jay { Jay, Mood, mood_seconds }
import ./paint { Paint, circle, oval, stroke }
import ./palette { ink, paper }

const alarm = srgb(0xe0402c)
const iris = srgb(0x2b86de)

pub data Bubble { center: Vec2, radius: F32, mood: Mood }

pub fn Bubble.of(jay: Jay) -> Bubble? {
  mood = try jay.mood
  swell =
    smoothstep(-0.02, 0.2, jay.mood_age) * smoothstep(0.02, -0.25, jay.mood_age - mood_seconds)
  Bubble { center: jay.body() + vec2(jay.facing * 1.2, -4.3), radius: swell * 1.65, mood }
}

pub fn Bubble.quad(self) -> Quad { Quad.square(@center, @radius * 1.5) }

pub fn Bubble.color_at(self, at: Vec2, pixel: F32) -> Rgba {
  local = (at - @center) / @radius
  outline =
    min(circle(local, Vec2.zero(), 1), stroke(local, vec2(0, 0.7), vec2(0, 1.3), 0.36, 0.03))

  var paint = Paint { pixel: pixel / @radius }
  paint.coat(outline - 0.08, ink, 0.55)
  paint.coat(outline, if @mood == :alarmed { alarm } else { paper })
  match @mood {
    :watchful => paint_eye(edit paint, local)
    :alarmed => paint.coat(exclamation_mark(local), paper)
    :baffled => paint.coat(question_mark(local), ink)
    :gleeful => paint.coat(robbers_mask(local), ink)
  }

  paint.color
}

fn paint_eye(edit paint: Paint, at: Vec2) {
  lids = circle(vec2(at.x, abs(at.y)), vec2(0, -0.42), 0.86)
  paint.coat(max(lids, circle(at, Vec2.zero(), 0.38)), iris)
  paint.coat(min(abs(lids) - 0.06, circle(at, Vec2.zero(), 0.17)), ink)
}

fn exclamation_mark(at: Vec2) -> F32 {
  min(stroke(at, vec2(0, -0.5), vec2(0, 0.12), 0.19, 0.11), circle(at, vec2(0, 0.55), 0.15))
}

fn question_mark(at: Vec2) -> F32 {
  ring = abs(circle(at, vec2(0, -0.3), 0.3)) - 0.1
  hook = max(ring, min(-at.x, at.y + 0.3))
  stem = stroke(at, Vec2.zero(), vec2(0, 0.2), 0.1, 0.1)
  min(min(hook, stem), circle(at, vec2(0, 0.57), 0.13))
}

fn robbers_mask(at: Vec2) -> F32 {
  half = vec2(abs(at.x), at.y + abs(at.x) * 0.12 - 0.04)
  max(oval(half, vec2(0.36, 0), vec2(0.48, 0.36)), -oval(half, vec2(0.38, 0), vec2(0.2, 0.13)))
}
