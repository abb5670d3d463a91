import test_tabs { css }
import ../viewer { Viewer, is_brown }

test "zooming keeps the same place under the pointer" {
  var camera = Camera()
  before = camera.to_meadow(vec2(300, 400))
  camera.follow(Motion { x: 300, y: 400, scale: 2 })
  expect camera.size().y == 58.5
  expect (camera.to_meadow(vec2(300, 400)) - before).length() < 0.001
}

test "a phone can be dragged to the edge of the meadow, and no further" {
  var camera = Camera()
  camera.resize(vec2(390, 800))
  camera.follow(Motion { x: 200, y: 400, dx: 9000, dy: 50 })
  expect (camera.visible().top_left - vec2(-3, -28)).length() < 0.001
}

test "tracking brings a jay in the far corner into view" {
  var camera = Camera()
  camera.follow(Motion { x: 0, y: 0, scale: 99 })
  for _ in 0..120 { camera.track(meadow.size) }
  at = camera.to_window(meadow.size)
  expect 0 < at.x < 960 and 0 < at.y < 600
}

test "the wheel zooms in on the great oak" with test_tabs {
  set_time_limit(8m)
  var viewer = Viewer()
  for _ in 0..8 { viewer.tab.scroll_by(css("canvas"), 0.0, -100.0) }
  viewer.camera.follow(Motion { x: 480, y: 300, scale: 4 })
  viewer.look()

  trunk = viewer.twin.wood.oaks[0].root - vec2(0, 3)
  expect is_brown(viewer.color_at(trunk)) and not is_brown(viewer.color_at(trunk + vec2(3, 0)))
}
