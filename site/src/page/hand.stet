// The mouse and the fingers. One pointer on the meadow uses the tool, and two fingers anywhere on
// the page are a pinch, which only moves the view.
import browser
import shading { Vec2, vec2 }
import extra/gestures
import ./grip { Grip, drag, grab, may_dig, reach_for, tap }
import ./key_pointer
import ./picking { TouchPick }
import ./session
import ./tools { Tool }

// ## One pointer on the meadow

var pointers = gestures.Pointers.new()

// What the latest press reached for, or none once a second pointer or a pinch has ended its work.
var held: Grip? = none

var hovered = TouchPick.grass
pub live cursor = cursor_for(tools.tool, @hovered)

table cursor_for(chosen: Tool, pick: TouchPick) -> Literal {
  :touch | :jay(_)   => "pointer"
  :touch | :oak(_)   => "grab"
  :touch | :mound(_) => "pointer"
  :touch | :grass    => "default"
  _      | _         => "crosshair"
}

spec fn holds_mound(held: Grip?) -> Bool { held is some(grip) and may_dig(grip) }

spec fn only_looks(held: Grip?) -> Bool { held is none | some(:following(_)) }

fn place_at(x: F64, y: F64) -> Vec2 { session.camera.to_meadow(vec2(F32(x), F32(y))) }

pub fn press(event: PointerEvent) {
  claim identical(session.world.hoard, old session.world.hoard)
  claim if event.touch { session.chosen == old session.chosen }
  claim if event.touch or old tools.tool == :follow { identical(session.world, old session.world) }
  claim if event.button == 0 and old tools.tool == :follow { only_looks(@held) }
  claim if event.button == 0 and old tools.tool != :touch { not holds_mound(@held) }

  if event.button != 0 { return }
  key_pointer.hide()
  @pointers.press(event)
  if @pointers.count() > 1 {
    // Even if one of the two is a mouse, and they make no pinch, neither uses the tool.
    @held = none
    return
  }

  reached = reach_for(place_at(event.x, event.y))
  @held = if event.touch { reached } else { grab(reached) }
}

pub fn move(event: PointerEvent) {
  claim identical(session.world.hoard, old session.world.hoard)
  claim holds_mound(@held) == holds_mound(old @held)
  claim if only_looks(old @held) { @held == old @held }
  claim if only_looks(old @held) or holds_mound(old @held) {
    identical(session.world, old session.world) and session.chosen == old session.chosen
  }

  @hovered = picking.touch_pick_at(place_at(event.x, event.y), session.world)
  motion = @pointers.move(event) else return
  gripped = grab(@held else return)
  if gripped is :following(_) | :touching(:grass | :mound(_)) {
    session.move_camera(motion)
  } else {
    from = place_at(motion.x - motion.dx, motion.y - motion.dy)
    drag(gripped, from, place_at(motion.x, motion.y))
  }

  @held = gripped
}

pub fn lift(event: PointerEvent) {
  claim if not holds_mound(old @held) { identical(session.world.hoard, old session.world.hoard) }
  claim if only_looks(old @held) { identical(session.world, old session.world) }
  claim if old @held is none { @held is none and session.chosen == old session.chosen }

  if @pointers.lift(event) { tap(grab(@held else return), place_at(event.x, event.y)) }
}

pub fn cancel(event: PointerEvent) { @pointers.cancel(event) }

pub fn turn_wheel(event: PointerEvent) {
  event.prevent_default()
  session.move_camera(gestures.wheel(event, always_zooms: true))
}

// ## A pinch
// This goes by touch events, because a browser sends no more pointer events once a finger has begun
// to scroll.

// This lasts from when a second finger lands until the last one lifts.
pub var is_pinching = false

// Where the fingers are, to work out how a pinch moves the view.
var fingers = gestures.Pointers.new()

// A finger's events go to the element that it landed on, even once that has left the page.
var touched: List<Element> = []

task listen {
  restart on @touched.size

  document.on_touchstart(land_fingers, capture: true, passive: false)
  for element in @touched {
    element.on_touchmove(move_fingers, passive: false)
    element.on_touchend(lift_fingers)
    element.on_touchcancel(lift_fingers)
  }
}

// A browser sends this after the same finger's `press`, so a pinch has the last word.
fn land_fingers(event: TouchEvent) {
  for touch in event.changed_touches {
    @fingers.press(as_pointer(touch))
    if touch.target.as<Element>() is some(element) { @touched.push(element) }
  }

  if event.touches.size > 1 { begin_pinch() }
  keep_from_browser(event)
}

fn begin_pinch() {
  claim @is_pinching and @held is none

  (@is_pinching, @held) = (true, none)
}

fn move_fingers(event: TouchEvent) {
  is_on_meadow = event.touches.any(touch => touch.target.as<HTMLCanvasElement>() is not none)
  for touch in event.changed_touches { move_finger(as_pointer(touch), is_on_meadow) }
  keep_from_browser(event)
}

fn move_finger(finger: PointerEvent, is_on_meadow: Bool) {
  claim identical(session.world, old session.world) and session.chosen == old session.chosen

  motion = @fingers.move(finger) else return
  if @is_pinching and is_on_meadow { session.move_camera(motion) }
}

fn lift_fingers(event: TouchEvent) {
  for touch in event.changed_touches { @fingers.cancel(as_pointer(touch)) }
  keep_from_browser(event)
  if event.touches.is_empty() { (@is_pinching, @touched) = (false, []) }
}

// The browser then makes no scroll or click of a pinch.
fn keep_from_browser(event: TouchEvent) {
  if @is_pinching and event.cancelable { event.prevent_default() }
}

fn as_pointer(touch: Touch) -> PointerEvent {
  PointerEvent { id: touch.identifier, x: touch.client_x, y: touch.client_y, touch: true }
}
