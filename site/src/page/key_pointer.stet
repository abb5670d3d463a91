// The keyboard's stand-in for the pointer, which the arrow keys move. The viewer sees a white ring.
import shading { Vec2 }
import extra/gestures { Motion }
import ./grip { grab, reach_for }
import ./session
import ./tools

// These are in the page's pixels. It shows from the first key until a real pointer is pressed.
const step: F32 = 16
var placed: Vec2? = none
pub live pixel = @placed.map(at => session.camera.inside(at, step))

pub fn hide() { @placed = none }

fn show() -> Vec2 {
  at = @pixel else session.camera.middle()
  @placed = at
  at
}

pub fn tap() {
  claim if old tools.tool == :follow { identical(session.world, old session.world) }
  claim if old tools.tool != :touch { identical(session.world.hoard, old session.world.hoard) }

  at = session.camera.to_meadow(show())
  grip.tap(grab(reach_for(at)), at)
}

// At the window's edge, the view moves in its place.
pub fn move(heading: Vec2) {
  claim identical(session.world, old session.world) and tools.tool == old tools.tool

  wanted = show() + heading * step
  inside = session.camera.inside(wanted, step)
  @placed = inside
  (at, push) = (inside.to_f64(), (inside - wanted).to_f64())
  session.move_camera(Motion { x: at.x, y: at.y, dx: push.x, dy: push.y })
}

pub fn drag(heading: Vec2) {
  claim if old tools.tool == :follow { identical(session.world, old session.world) }
  claim identical(session.world.hoard, old session.world.hoard)

  from = session.camera.to_meadow(show())
  move(heading)
  grip.drag(grab(reach_for(from)), from, session.camera.to_meadow(show()))
}

pub fn zoom(scale: F64) {
  at = show().to_f64()
  session.move_camera(Motion { x: at.x, y: at.y, scale })
}
