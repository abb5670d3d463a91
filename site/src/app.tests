import test_tabs { open_tab }
import ./life/crop
import ./life/meadow { center_of }
import ./viewer { Viewer, is_blue, is_brown, is_golden, is_green, is_white }

with test_tabs

const open_grass = vec2(95, 84)

test "a browser with no GPU is told what it needs" {
  expect open_tab("/").is_visible("This page needs WebGPU.")
}

test "the meadow has a sky and a pond, is white in winter and is green in spring" {
  set_time_limit(180s)
  var viewer = Viewer()
  viewer.look()
  expect is_blue(viewer.color_at(meadow.pond_center))
  expect viewer.color_at(vec2(110, -27)).b > 200
  expect not is_white(viewer.color_at(open_grass))

  viewer.pass(85s)
  viewer.look()
  expect is_white(viewer.color_at(open_grass))

  viewer.pass(30s)
  viewer.look()
  expect is_green(viewer.color_at(open_grass))
}

test "an oak has a trunk, a crown and a shadow, and a click brings its acorns down" {
  set_time_limit(120s)
  var viewer = Viewer()
  oak = viewer.twin.wood.oaks[0]
  viewer.look()
  expect is_brown(viewer.color_at(oak.root - vec2(0, 3)))
  expect is_golden(viewer.color_at(oak.crown()))
  expect viewer.color_at(oak.root + vec2(5, 2)).g + 15 < viewer.color_at(oak.root + vec2(5, 13)).g

  viewer.click_at(oak.root - vec2(0, 3))
  viewer.twin.shake(oak.id, 1)
  viewer.pass(1.5s)
  viewer.look()
  landed =
    crop.windfalls(viewer.twin.hoard).filter(spot => not viewer.twin.crop.is_falling_to(spot))
  expect landed.size >= 5
  for spot in landed {
    expect is_golden(viewer.color_at(center_of(spot) + vec2(0, 0.2)))
  }
}
