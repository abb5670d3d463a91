// What the pointer does to the world.
import browser
import shading { Vec2, vec2 }
import extra/gestures
import ./session

var pointers = gestures.Pointers.new()

// The oak that the pointer has hold of.
var held_oak: Int? = none

fn place_at(x: F64, y: F64) -> Vec2 { session.camera.to_meadow(vec2(F32(x), F32(y))) }

pub fn press(event: PointerEvent) {
  @pointers.press(event)
  @held_oak = session.world.wood.oak_under(place_at(event.x, event.y))
  if @held_oak is some(oak) { session.shake(oak, 1) }
}

pub fn move(event: PointerEvent) {
  motion = @pointers.move(event) else return
  (from, to) = (place_at(motion.x - motion.dx, motion.y - motion.dy), place_at(motion.x, motion.y))
  if @held_oak is some(oak) { session.shake(oak, (to.x - from.x + to.y - from.y) * 0.15) }
}

pub fn lift(event: PointerEvent) { @pointers.lift(event) }

pub fn cancel(event: PointerEvent) { @pointers.cancel(event) }
