import test_tabs { css }
import ../life/world { World, steps_per_second }
import ../rules/acorns { jay_count }
import ../viewer { Viewer, is_brown }

test "zooming keeps the same place under the pointer" {
  var camera = Camera()
  before = camera.to_meadow(vec2(300, 400))
  camera.pan_and_zoom(Motion { x: 300, y: 400, scale: 2 })
  expect camera.size().y == 58.5
  expect (camera.to_meadow(vec2(300, 400)) - before).length() < 0.001
}

test "a phone can be dragged to the edge of the meadow, and no further" {
  var camera = Camera()
  camera.resize(vec2(390, 800), Band { top: 0, bottom: 745 })
  camera.pan_and_zoom(Motion { x: 200, y: 400, dx: 9000, dy: 50 })
  expect (camera.visible().top_left - vec2(-3, -28)).length() < 0.001
}

test "tracking brings a jay in the far corner into view" {
  var camera = Camera()
  camera.pan_and_zoom(Motion { x: 0, y: 0, scale: 99 })
  for _ in 0..120 { camera.track(meadow.size) }
  at = camera.to_window(meadow.size)
  expect 0 < at.x < 960 and 0 < at.y < 600
}

// Any window, at any zoom, with cards that reach as far down as its middle.
data Screen { width: u8, height: u8, cards: u8, zoom: u8, looks_at: (u8, u8) }

fn Screen.window(self) -> Vec2 { vec2(F32(@width) * 8, F32(@height) * 4) + 360 }

fn Screen.top(self) -> F32 { @window().y / 2 * (1 - F32(@cards) / 300) }

fn Screen.bottom(self) -> F32 { @window().y - 55 }

fn Screen.camera(self) -> Camera {
  var camera = Camera()
  camera.resize(@window(), Band { top: @top(), bottom: @bottom() })
  at = (vec2(F32(@looks_at.0), F32(@looks_at.1)) / 255 * @window()).to_f64()
  camera.pan_and_zoom(Motion { x: at.x, y: at.y, scale: 1.0 + F64(@zoom) / 85.0 })
  camera
}

// A jay reaches 3 paces from the middle of its body.
fn Screen.shows(self, camera: Camera, body: Vec2) -> Bool {
  [body - 3, body + 3]
    .map(corner => camera.to_window(corner))
    .all(pixel => 0 <= pixel.x <= @window().x and @top() <= pixel.y <= @bottom())
}

// A jay can perch well beyond the meadow's edges.
fn perch(x: u8, y: u8) -> Vec2 { vec2(F32(x) - 35, F32(y) / 2 - 45) }

test "the view catches up with a jay anywhere, and has it in the clear" (
  screen: Screen,
  x: u8,
  y: u8,
) {
  var jumped = screen.camera(), eased = screen.camera()
  jumped.jump_to(perch(x, y))
  for _ in 0..2 * steps_per_second { eased.track(perch(x, y)) }
  expect screen.shows(jumped, perch(x, y)) and screen.shows(eased, perch(x, y))
}

test "once the view has caught up, a jay can't fly out of the clear" {
  screen = Screen { width: 4, height: 105, cards: 60, zoom: each(0, 255), looks_at: (0, 0) }
  var world = World(), camera = screen.camera()
  for id in 0..jay_count {
    for step in 0..12 * steps_per_second {
      world.step()
      body = world.flock.jays[id].body()
      camera.track(body)
      if step >= 2 * steps_per_second { expect screen.shows(camera, body) }
    }
  }
}

test "a zoom about any point keeps a chosen jay in the clear" (
  screen: Screen,
  x: u8,
  y: u8,
  zooms: List<(u8, u8, u8)>,
) {
  var camera = screen.camera()
  camera.jump_to(perch(x, y))
  for (across, down, amount) in zooms {
    camera.pan_and_zoom(Motion {
      x: F64(across) * 8.0,
      y: F64(down) * 4.0,
      scale: (F64(amount) + 0.5) / 64.0,
    })

    expect screen.shows(camera, perch(x, y))
  }
}

test "the view passes the scene's top only as far as a jay needs, and not at all without one" (
  screen: Screen,
  x: u8,
  y: u8,
) {
  var camera = screen.camera()
  camera.jump_to(perch(x, y))
  camera.pan_and_zoom(Motion { x: 0, y: 0, dy: 9000 })
  if camera.visible().top_left.y < -28.01 {
    expect (camera.to_meadow(vec2(0, screen.top())).y + 6 - perch(x, y).y).abs() < 1.2
  }

  camera.leave_target()
  expect (camera.visible().top_left.y + 28).abs() < 0.01
}

test "a view that loses its target stays put, however the panel grows, until it's left" (
  screen: Screen,
  x: u8,
  y: u8,
) {
  var camera = screen.camera()
  camera.jump_to(perch(x, y))
  before = camera.visible().top_left
  for top in [screen.top(), 0, screen.window().y / 2] {
    camera.lose_target()
    camera.resize(screen.window(), Band { top, bottom: screen.bottom() })
    camera.uncover_target()
    expect (camera.visible().top_left - before).length() < 0.001
  }

  camera.leave_target()
  expect camera.visible().top_left.y > -28.01
}

test "the wheel zooms in on the great oak" with test_tabs {
  set_time_limit(8m)
  var viewer = Viewer()
  for _ in 0..8 { viewer.tab.scroll_by(css("canvas"), 0.0, -100.0) }
  viewer.camera.pan_and_zoom(Motion { x: 480, y: 300, scale: 4 })
  viewer.look()

  trunk = viewer.twin.wood.oaks[0].root - vec2(0, 3)
  expect is_brown(viewer.color_at(trunk)) and not is_brown(viewer.color_at(trunk + vec2(3, 0)))
}
