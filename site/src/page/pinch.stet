// Two fingers at once, wherever on the page each lands. This goes by touch events, because a
// browser sends no more pointer events once a finger has begun to scroll.
import browser
import extra/gestures
import ./hand
import ./session

var fingers = gestures.Pointers.new()

// This lasts from when a second finger lands until the last one lifts.
pub var is_under_way = false

// A finger's events go to the element that it landed on, even once that has left the page.
var touched: List<Element> = []

task listen {
  restart on @touched.size

  document.on_touchstart(press, capture: true, passive: false)
  for element in @touched {
    element.on_touchmove(move, passive: false)
    element.on_touchend(lift)
    element.on_touchcancel(lift)
  }
}

fn press(event: TouchEvent) {
  for touch in event.changed_touches {
    @fingers.press(as_pointer(touch))
    if touch.target.as<Element>() is some(element) { @touched.push(element) }
  }

  if event.touches.size > 1 {
    @is_under_way = true
    hand.let_go()
  }

  keep_from_browser(event)
}

fn move(event: TouchEvent) {
  is_on_meadow = event.touches.any(touch => touch.target.as<HTMLCanvasElement>() is not none)
  for touch in event.changed_touches { follow(as_pointer(touch), is_on_meadow) }
  keep_from_browser(event)
}

fn follow(finger: PointerEvent, is_on_meadow: Bool) {
  claim identical(session.world, old session.world) and session.chosen == old session.chosen

  motion = @fingers.move(finger) else return
  if @is_under_way and is_on_meadow { session.move_camera(motion) }
}

fn lift(event: TouchEvent) {
  for touch in event.changed_touches { @fingers.cancel(as_pointer(touch)) }
  keep_from_browser(event)
  if event.touches.is_empty() { (@is_under_way, @touched) = (false, []) }
}

// The browser then makes no scroll or click of a pinch.
fn keep_from_browser(event: TouchEvent) {
  if @is_under_way and event.cancelable { event.prevent_default() }
}

fn as_pointer(touch: Touch) -> PointerEvent {
  PointerEvent { id: touch.identifier, x: touch.client_x, y: touch.client_y, touch: true }
}
