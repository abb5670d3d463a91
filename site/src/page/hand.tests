import test_tabs { css }
import ../viewer { Viewer, is_blue, is_holly }

with test_tabs

const on_hedge = vec2(95, 64)
const on_grass = vec2(10, 60)

fn hedged_viewer() -> Viewer {
  var viewer = Viewer()
  viewer.tab.click("Hedge")
  viewer.click_at(on_hedge)
  viewer.twin.plant_hedge(on_hedge + to_root, on_hedge + to_root)
  viewer
}

// The fingers close, which can't zoom out any further. The last one slips as it's lifted.
pub fn pinch(viewer: Viewer, places: [Vec2; 2], last: Int = 0) {
  for finger, at in places { viewer.finger_down(finger + 1, at) }
  first = 1 - last
  viewer.finger_move(first + 1, places[first].mix(places[last], 0.2))
  viewer.tab.finger_up(finger: first + 1)
  viewer.finger_move(last + 1, places[last] + vec2(0.4, 0))
  viewer.tab.finger_up(finger: last + 1)
}

test "a pinch over a hedge doesn't cut it down" {
  set_time_limit(8m)
  var viewer = hedged_viewer()
  viewer.tab.click("Shears")
  pinch(viewer, [on_hedge, on_grass])
  viewer.pass(1s)
  viewer.look()
  expect viewer.finds(on_hedge, 0.6, is_holly)
}

// Any shake would have sent the jays elsewhere by now. Call `look` first.
fn expect_as_twin(viewer: Viewer) {
  expect viewer.tab.is_visible("{viewer.twin.hoard.acorns.hiding_places().size} hidden")
  jays = viewer.twin.flock.jays
  alone = jays.filter(jay => jays.count(other => (other.body() - jay.body()).length() < 7) == 1)
  expect alone.size >= 3
  for jay in alone {
    expect viewer.finds(jay.body(), 1.2, is_blue) or viewer.finds(jay.body(), 0.5, is_blue)
  }
}

test "a pinch that begins on an oak or a jay leaves both alone" {
  set_time_limit(8m)
  var viewer = Viewer()
  pinch(viewer, [viewer.twin.wood.oaks[0].crown(), on_grass])
  pinch(viewer, [viewer.twin.flock.jays[5].body(), on_grass])
  expect viewer.tab.count(css(".mind")) == 0
  viewer.pass(10s)
  viewer.look()
  expect_as_twin(viewer)
}

test "a pinch changes nothing in the world, whatever the tool and wherever each finger lands" {
  set_time_limit(8m)
  var viewer = hedged_viewer()
  viewer.tab.click(each("Touch", "Hedge", "Shears", "Follow"))
  places = [on_grass, on_hedge, viewer.twin.wood.oaks[0].crown(), viewer.twin.flock.jays[5].body()]
  for first in places {
    for second in places.filter(at => at != first) {
      for last in 0..2 { pinch(viewer, [first, second], last: last) }
    }
  }

  expect viewer.tab.count(css(".mind, .trail")) == 0
  viewer.pass(9s)
  viewer.look()
  expect viewer.finds(on_hedge, 0.6, is_holly) and not viewer.finds(on_grass, 0.6, is_holly)
  expect_as_twin(viewer)
}

test "one finger shakes an oak by a tap or a drag, and the mouse does as it's pressed" {
  set_time_limit(8m)
  var viewer = Viewer()
  crowns = viewer.twin.wood.oaks.map(oak => oak.crown())
  viewer.finger_down(1, crowns[0])
  viewer.tab.finger_up()
  viewer.twin.shake(0, 1)

  viewer.finger_down(1, crowns[1])
  viewer.finger_move(1, crowns[1] + vec2(4, 0))
  viewer.tab.finger_up()
  for force in [F32(1), 0.6] { viewer.twin.shake(1, force) }

  viewer.point_at(crowns[3])
  viewer.tab.pointer_down()
  viewer.twin.shake(3, 1)
  viewer.pass(10s)
  viewer.look()
  expect_as_twin(viewer)
}

test "a tap picks the jay that the finger landed on, even if it has flown on" {
  set_time_limit(8m)
  var viewer = Viewer()
  viewer.shake_oak()
  landed_at = viewer.twin.flock.jays[5].body()
  viewer.finger_down(1, landed_at)
  viewer.pass(6s)
  expect viewer.twin.flock.jay_near(landed_at) != 5 and viewer.tab.count(css(".mind")) == 0
  viewer.tab.finger_up()
  expect viewer.tab.has_text(css(".mind h2"), "Juniper")
}

test "a drag goes on with the tool that it began with" {
  set_time_limit(8m)
  var viewer = hedged_viewer()
  viewer.tab.press("1")
  viewer.point_at(on_grass)
  viewer.tab.pointer_down()
  viewer.tab.press("3")
  viewer.point_at(on_hedge)
  viewer.tab.pointer_up()
  viewer.pass(1s)
  viewer.look()
  expect viewer.finds(on_hedge, 0.6, is_holly)
}

test "a pinch zooms in, and a drag on the grass then moves the view" {
  set_time_limit(8m)
  var viewer = hedged_viewer()
  canvas = css("canvas")
  viewer.tab.click("Touch")
  viewer.tab.finger_down(canvas, 600, 500, finger: 1)
  viewer.tab.finger_down(canvas, 700, 500, finger: 2)
  viewer.tab.finger_move(canvas, 800, 500, finger: 2)
  for finger in 1..=2 { viewer.tab.finger_up(finger: finger) }
  viewer.camera.follow(gestures.Motion { x: 600, y: 500, scale: 2 })

  viewer.drag(viewer.camera.to_meadow(vec2(600, 500)), viewer.camera.to_meadow(vec2(700, 460)))
  viewer.camera.follow(gestures.Motion { x: 700, y: 460, dx: 100, dy: -40 })
  viewer.pass(1s)
  viewer.look()
  expect viewer.finds(on_hedge, 0.6, is_holly)
  expect not viewer.finds(on_hedge + vec2(0, 8), 0.6, is_holly)
}
