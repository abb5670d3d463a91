import test_tabs { css }
import ../viewer { Viewer, is_holly }

with test_tabs

const on_hedge = vec2(95, 64)
const on_grass = vec2(10, 60)

fn hedged_viewer() -> Viewer {
  var viewer = Viewer()
  viewer.tab.click("Hedge")
  viewer.click_at(on_hedge)
  viewer.twin.plant_hedge(on_hedge + to_root, on_hedge + to_root)
  viewer
}

// The fingers close, which can't zoom out any further. The last one slips as it's lifted.
fn pinch(viewer: Viewer, places: [Vec2; 2], last: Int = 0) {
  for finger, at in places { viewer.finger_down(finger + 1, at) }
  first = 1 - last
  viewer.finger_move(first + 1, places[first].mix(places[last], 0.2))
  viewer.tab.finger_up(finger: first + 1)
  viewer.finger_move(last + 1, places[last] + vec2(0.4, 0))
  viewer.tab.finger_up(finger: last + 1)
}

test "a pinch over a hedge doesn't cut it down" {
  set_time_limit(8m)
  var viewer = hedged_viewer()
  viewer.tab.click("Shears")
  pinch(viewer, [on_hedge, on_grass])
  viewer.pass(1s)
  viewer.look()
  expect viewer.finds(on_hedge, 0.6, is_holly)
}
