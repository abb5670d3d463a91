// One pointer on the meadow. pinch.tests has two at once.
import test_tabs { css }
import ../viewer { Viewer, is_holly, paused_at }

with test_tabs

test "one finger shakes an oak by a tap or a drag, and the mouse does as it's pressed" {
  set_time_limit(8m)
  var viewer = Viewer()
  crowns = viewer.twin.wood.oaks.map(oak => oak.crown())
  viewer.finger_down(1, crowns[0])
  viewer.tab.finger_up()
  viewer.twin.shake(0, 1)

  viewer.finger_down(1, crowns[1])
  viewer.finger_move(1, crowns[1] + vec2(4, 0))
  viewer.tab.finger_up()
  for force in [F32(1), 0.6] { viewer.twin.shake(1, force) }

  viewer.point_at(crowns[3])
  viewer.tab.pointer_down()
  viewer.twin.shake(3, 1)
  viewer.pass(10s)
  viewer.look()
  viewer.expect_jays_as_twin()
}

test "a tap picks the jay that the finger landed on, even if it has flown on" {
  set_time_limit(8m)
  var viewer = Viewer()
  viewer.shake_oak()
  landed_at = viewer.twin.flock.jays[5].body()
  viewer.finger_down(1, landed_at)
  viewer.pass(6s)
  expect picking.jay_near(landed_at, viewer.twin) != 5 and viewer.tab.count(css(".mind")) == 0
  viewer.tab.finger_up()
  expect viewer.tab.has_text(css(".mind h2"), "Juniper")
}

test "a drag goes on with the tool that it began with" {
  set_time_limit(8m)
  var viewer = Viewer()
  (on_hedge, on_grass) = (vec2(95, 64), vec2(10, 60))
  viewer.plant_bush(on_hedge)
  viewer.tab.press("1")
  viewer.point_at(on_grass)
  viewer.tab.pointer_down()
  viewer.tab.press("3")
  viewer.point_at(on_hedge)
  viewer.tab.pointer_up()
  viewer.pass(1s)
  viewer.look()
  expect viewer.finds(on_hedge, 0.6, is_holly)
}

fn cursor_over(viewer: Viewer, at: Vec2) -> Text? {
  viewer.point_at(at)
  viewer.tab.attribute(css("canvas"), "style")
}

test "the cursor tells what a click would do" {
  set_time_limit(8m)
  viewer = paused_at(70)
  (mound, oak, grass) = (vec2(25, 26), vec2(88, 20), vec2(10, 70))
  expect cursor_over(viewer, mound) == "cursor: pointer;"
  expect cursor_over(viewer, oak) == "cursor: grab;"
  expect cursor_over(viewer, grass) == "cursor: default;"
  viewer.tab.click("Hedge")
  expect cursor_over(viewer, mound) == "cursor: crosshair;"
}
