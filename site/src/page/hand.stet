// What the pointer does to the world.
import browser
import shading { Vec2, vec2 }
import extra/gestures
import ./session

pub table Tool | label: Str | hint: Str {
  touch        | "Touch"    | "Shake an oak to bring its acorns down."
  hedge        | "Hedge"    | "Drag to grow a hedge. No jay can see through it."
  shears       | "Shears"   | "Drag over a hedge to cut it down."
}

// A bush's leaves are about this far above its root, and it's those that the viewer points at.
const to_root = vec2(0, 2)

pub var tool = Tool.touch
var pointers = gestures.Pointers.new()

// The oak that the pointer has hold of.
var held_oak: Int? = none

pub fn choose(chosen: Tool) { @tool = chosen }

fn place_at(x: F64, y: F64) -> Vec2 { session.camera.to_meadow(vec2(F32(x), F32(y))) }

pub fn press(event: PointerEvent) {
  if event.button != 0 { return }
  @pointers.press(event)
  @held_oak = if @tool == :touch {
    session.world.wood.oak_under(place_at(event.x, event.y))
  } else {
    none
  }

  if @held_oak is some(oak) { session.shake(oak, 1) }
}

pub fn move(event: PointerEvent) {
  motion = @pointers.move(event) else return
  drag(place_at(motion.x - motion.dx, motion.y - motion.dy), place_at(motion.x, motion.y))
}

pub fn lift(event: PointerEvent) {
  at = place_at(event.x, event.y)
  if @pointers.lift(event) { drag(at, at) }
}

pub fn cancel(event: PointerEvent) { @pointers.cancel(event) }

fn drag(from: Vec2, to: Vec2) {
  match @tool {
    :touch => if @held_oak is some(oak) { session.shake(oak, (to - from).dot(vec2(0.15, 0.1))) }
    :hedge => session.plant_hedge(from + to_root, to + to_root)
    :shears => session.cut_hedge(from + to_root, to + to_root)
  }
}
