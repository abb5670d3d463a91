// One pointer on the meadow.
import browser
import shading { Vec2, vec2 }
import extra/gestures
import ./grip { Grip, drag, grab, may_dig, reach_for, tap }
import ./key_pointer
import ./picking { Thing }
import ./session
import ./tools { Tool }

var pointers = gestures.Pointers.new()
var held = Grip.touching(:grass)
var hovered = Thing.grass
pub live cursor = cursor_for(tools.tool, @hovered)

table cursor_for(chosen: Tool, thing: Thing) -> Literal {
  :touch | :jay(_)   => "pointer"
  :touch | :oak(_)   => "grab"
  :touch | :mound(_) => "pointer"
  :touch | :grass    => "default"
  _      | _         => "crosshair"
}

fn place_at(x: F64, y: F64) -> Vec2 { session.camera.to_meadow(vec2(F32(x), F32(y))) }

pub fn press(event: PointerEvent) {
  claim if event.touch {
    identical(session.world, old session.world) and session.chosen == old session.chosen
  }

  claim if old tools.tool == :follow { identical(session.world, old session.world) }
  claim if old tools.tool == :follow and event.button == 0 { @held is :picking(_) | :pinching }
  claim identical(session.world.hoard, old session.world.hoard)
  claim if old tools.tool != :touch and event.button == 0 { not may_dig(@held) }

  if event.button != 0 { return }
  key_pointer.hide()
  @pointers.press(event)
  @held = if @pointers.count() > 1 { :pinching } else { reach_for(place_at(event.x, event.y)) }
  if not event.touch { @held = grab(@held) }
}

pub fn move(event: PointerEvent) {
  claim if old @held == :pinching {
    @held == :pinching
      and identical(session.world, old session.world)
      and session.chosen == old session.chosen
  }

  claim if old @held is :picking(_) {
    @held == old @held and identical(session.world, old session.world)
  }

  claim identical(session.world.hoard, old session.world.hoard)
  claim if not may_dig(old @held) { not may_dig(@held) }
  claim if may_dig(old @held) {
    identical(session.world, old session.world) and session.chosen == old session.chosen
  }

  @hovered = picking.thing_at(place_at(event.x, event.y), session.world)
  motion = @pointers.move(event) else return
  @held = grab(@held)
  if @held is :picking(_) | :touching(:grass | :mound(_)) {
    session.move_camera(motion)
  } else {
    drag(@held, place_at(motion.x - motion.dx, motion.y - motion.dy), place_at(motion.x, motion.y))
  }
}

// A second finger has landed somewhere on the page, so the gesture is now for pinch.stet to follow.
pub fn let_go() {
  claim @held == :pinching

  @held = :pinching
}

pub fn turn_wheel(event: PointerEvent) {
  event.prevent_default()
  session.move_camera(gestures.wheel(event, always_zooms: true))
}

pub fn lift(event: PointerEvent) {
  claim if old @held == :pinching {
    @held == :pinching
      and identical(session.world, old session.world)
      and session.chosen == old session.chosen
  }

  claim if old @held is :picking(_) { identical(session.world, old session.world) }
  claim if not may_dig(old @held) { identical(session.world.hoard, old session.world.hoard) }

  if @pointers.lift(event) { tap(grab(@held), place_at(event.x, event.y)) }
}

pub fn cancel(event: PointerEvent) { @pointers.cancel(event) }
