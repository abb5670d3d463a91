// Digging up a mound, on the page.
import shading { Vec2, vec2 }
import test_tabs { css }
import extra/gestures { Motion }
import ../life/meadow { center_of }
import ../rules/acorns { Spot }
import ../viewer {
  Viewer, hidden, hurried_to, is_brown, is_golden, is_pink, mistaken, paused_at, right, story,
  title, totals,
}
import ./picking

with test_tabs

// At 90 seconds, these are mounds that no jay remembers.
const far_mound = Spot { x: 111, y: 13 }
const near_mound = Spot { x: 138, y: 75 }

fn dig(edit viewer: Viewer, spot: Spot) {
  viewer.click_at(center_of(spot))
  expect viewer.twin.turn_out(spot)
}

// Call `look` before either of these. A hole's rim is wider than a mound or an acorn.
fn shows_acorn(viewer: Viewer, at: Vec2) -> Bool { is_golden(viewer.color_at(at + vec2(0, 0.3))) }

fn shows_hole(viewer: Viewer, at: Vec2) -> Bool {
  [F32(-1.15), 1.15].all(x => is_brown(viewer.color_at(at + vec2(x, 0))))
}

test "a click turns an acorn out of its mound, and a jay takes it before it can sprout" {
  set_time_limit(8m)
  var viewer = paused_at(90)
  (tab, at) = (viewer.tab, center_of(far_mound))
  acorn = viewer.twin.hoard.acorns.held[:buried(far_mound)]
  viewer.look()
  expect totals(tab) == "22 14 12 0 4" and tab.count(css(".hint")) == 1
  expect not shows_acorn(viewer, at) and not shows_hole(viewer, at)

  dig(edit viewer, far_mound)
  expect totals(tab) == "21 14 12 0 4" and tab.count(css(".hint")) == 0
  viewer.look()
  expect shows_acorn(viewer, at) and shows_hole(viewer, at)

  viewer.hurry()
  viewer.pass_until(100)
  expect viewer.twin.hoard.stories.told[acorn].last_where(line => line.happening is :picked_up(_))
      is some(line)
    and line.time >= 90
  viewer.pass_until(109)
  viewer.look()
  expect not shows_acorn(viewer, at) and not shows_hole(viewer, at)
  expect viewer.twin.wood.oaks.all(oak => oak.root != at)
  viewer.expect_totals_as_twin()
}

test "a followed acorn stays chosen as it's dug up, and its story says so at once" {
  set_time_limit(8m)
  var viewer = paused_at(90)
  (tab, at) = (viewer.tab, center_of(near_mound))
  viewer.measure()
  tab.click("Follow")
  viewer.click_at(at)
  viewer.camera.jump_to(at)
  expect title(tab) == "Buried."

  tab.click("Touch")
  viewer.click_at(at)
  expect title(tab) == "On the ground."
  expect story(tab) == [
    "Autumn, year 1",
    "Fell from one of the first oaks.",
    "Moss picked it up.",
    "Moss hid it, unseen.",
    "Winter, year 1",
    "Moss forgot it to make room.",
    "You dug it up.",
  ]
}

// Of the seven jays that remember this mound, Sorrel, Fennel and Burdock have a view of it.
test "a chosen jay stays chosen, and one that missed the dig is mistaken" {
  set_time_limit(8m)
  var viewer = paused_at(34)
  (tab, at) = (viewer.tab, vec2(50, 32))
  viewer.measure()
  for jay in viewer.twin.flock.jays[..3] {
    tab.press("j")
    viewer.camera.jump_to(jay.body())
  }

  viewer.click_at(at)
  viewer.look()
  viewer.measure()
  expect tab.has_text(css(".mind h2"), "Pip") and viewer.finds(at, 2.2, is_pink)
  tab.click(css(".memory small", text: "Really, it's on the ground."))
  expect title(tab) == "On the ground." and right(tab).is_empty()
  expect mistaken(tab) == ["Pip", "Tansy", "Juniper", "Clover", "Teasel", "Yarrow"]
}

test "a mound that goes between the press and the release isn't dug" {
  set_time_limit(8m)
  var viewer = hurried_to(90)
  viewer.finger_down(1, center_of(far_mound))
  viewer.pass_until(110)
  expect not viewer.twin.hoard.acorns.has(:buried(far_mound))
  viewer.tab.finger_up()
  expect viewer.tab.count(css(".hint")) == 1
  viewer.expect_totals_as_twin()
}

test "a click digs from close by but not from 3 paces, and another leaves the acorn lying" {
  set_time_limit(8m)
  var viewer = paused_at(200)
  at = vec2(174, 36)
  expect hidden(viewer.tab) == "53 hidden"
  viewer.click_at(vec2(174, 39))
  expect hidden(viewer.tab) == "53 hidden" and viewer.tab.count(css(".hint")) == 1
  for click in [vec2(174, 37.5), at] {
    viewer.click_at(click)
    viewer.look()
    expect hidden(viewer.tab) == "52 hidden" and shows_acorn(viewer, at)
  }
}

test "a click or a tap digs up a mound on the grass below an oak's leaves, and shakes nothing" {
  set_time_limit(8m)
  var viewer = paused_at(70)
  expect hidden(viewer.tab) == "25 hidden"
  dig(edit viewer, Spot { x: 25, y: 26 })
  viewer.finger_down(1, vec2(22, 26))
  viewer.tab.finger_up()
  expect hidden(viewer.tab) == "23 hidden" and viewer.twin.turn_out(Spot { x: 22, y: 26 })
  viewer.hurry()
  viewer.pass_until(90)
  viewer.expect_totals_as_twin()
}

test "a click digs up a mound that's near a jay, and one on the grass nearer still picks the jay" {
  set_time_limit(8m)
  var viewer = hurried_to(209)
  viewer.stop_hurrying()
  viewer.pass(500ms)
  viewer.pause()
  expect hidden(viewer.tab) == "58 hidden"
  viewer.click_at(vec2(167, 53))
  expect hidden(viewer.tab) == "57 hidden" and viewer.tab.count(css(".mind")) == 0
  viewer.click_at(vec2(168, 57))
  expect viewer.tab.has_text(css(".mind h2"), "Tansy")
}

test "a click or U digs up a mound that shows among bare boughs" {
  set_time_limit(8m)
  viewer = paused_at(540)
  expect hidden(viewer.tab) == "75 hidden"
  for at in [vec2(92, 0), vec2(37, 20)] { viewer.click_at(at) }
  expect hidden(viewer.tab) == "73 hidden"

  // The key pointer moves in steps of 16 pixels from the middle, so it can't reach every mound.
  in_reach = viewer.twin.hoard.acorns.hiding_places().map(center_of).last_where(at => {
    steps = (viewer.camera.to_window(at) - viewer.camera.middle()) / 16
    (steps - vec2(steps.x.round(), steps.y.round())).length() < 0.3
      and viewer.twin.wood.oak_under(at) is not none
  })

  viewer.aim_at(in_reach else panic("no mound under an oak is in the key pointer's reach"))
  viewer.tab.press("u")
  expect hidden(viewer.tab) == "72 hidden"
}

test "a click on an oak shakes it, and leaves the mound behind its crown" {
  set_time_limit(8m)
  var viewer = hurried_to(200)
  at = vec2(89, 10)
  expect picking.mound_near(at, viewer.twin) is not none
  viewer.click_at(at)
  expect hidden(viewer.tab) == "53 hidden" and viewer.tab.count(css(".hint")) == 0
  viewer.twin.shake(0, 1)
  viewer.pass_until(220)
  viewer.expect_totals_as_twin()
}

test "a click on a jay picks it, and leaves the mound that's behind it or beside it" {
  set_time_limit(8m)
  viewer = paused_at(81)
  (mound, hazel) = (Spot { x: 86, y: 57 }, viewer.twin.flock.jays[7])
  expect viewer.twin.hoard.acorns.has(:buried(mound))
  for at in [center_of(mound), hazel.body()] {
    viewer.click_at(at)
    expect viewer.tab.has_text(css(".mind h2"), "Hazel")
    viewer.tab.press("escape")
    expect hidden(viewer.tab) == "28 hidden"
    viewer.expect_totals_as_twin()
  }
}

test "a tap or U digs, but not a drag or another tool" {
  set_time_limit(8m)
  var viewer = paused_at(90)
  (tab, at) = (viewer.tab, center_of(far_mound))
  viewer.drag(at, at + vec2(8, 0))
  viewer.finger_down(1, at)
  viewer.finger_move(1, at + vec2(8, 0))
  tab.finger_up()
  for tool in ["Shears", "Hedge"] {
    tab.click(tool)
    viewer.click_at(at)
  }

  tab.click("Touch")
  viewer.finger_down(1, at)
  expect hidden(viewer.tab) == "22 hidden"
  tab.finger_up()
  expect hidden(viewer.tab) == "21 hidden"

  viewer.aim_at(center_of(near_mound))
  for key in ["shift+left", "shift+right"] { tab.press(key) }
  expect hidden(viewer.tab) == "21 hidden"
  tab.press("u")
  expect hidden(viewer.tab) == "20 hidden"
}

test "a touch that's interrupted digs nothing up, and the next tap does" {
  set_time_limit(8m)
  viewer = paused_at(90, device: :phone)
  tab = viewer.tab
  viewer.finger_down(1, center_of(far_mound))
  tab.cancel_touch()
  expect hidden(tab) == "22 hidden" and tab.count(css(".hint")) == 1
  viewer.finger_down(1, center_of(far_mound))
  tab.finger_up()
  expect hidden(tab) == "21 hidden"
}

test "a right click on a mound digs nothing up" {
  set_time_limit(8m)
  var viewer = paused_at(90)
  (tab, canvas) = (viewer.tab, css("canvas"))

  // A test can right-click only the middle of the canvas, so this brings the mound there.
  for _ in 0..8 { tab.scroll_by(canvas, 0.0, -100.0) }
  viewer.camera.pan_and_zoom(Motion { x: 480, y: 300, scale: 4 })
  (grass, middle) = (vec2(111, 26), viewer.camera.to_meadow(viewer.camera.middle()))
  viewer.drag(grass, grass + middle - center_of(far_mound))

  tab.right_click(canvas)
  expect hidden(tab) == "22 hidden"
  tab.click(canvas)
  expect hidden(tab) == "21 hidden"
}

test "a drag that begins on a mound moves the view" {
  set_time_limit(8m)
  var viewer = paused_at(90)
  at = center_of(far_mound)
  viewer.resize(390, 780)
  viewer.pass(250ms)
  viewer.drag(at, at - vec2(20, 0))
  viewer.camera.pan_and_zoom(Motion { x: 0, y: 0, dx: -20.0 * 780.0 / 117.0 })
  expect hidden(viewer.tab) == "22 hidden"
  viewer.click_at(at)
  expect hidden(viewer.tab) == "21 hidden"
}

test "with nothing dug up, the world plays as it always has" {
  set_time_limit(8m)
  expect totals(hurried_to(150).tab) == "32 18 19 6 9"
}

test "two digs in the first winter give the same totals in the third autumn on every run" {
  set_time_limit(8m)
  var viewer = paused_at(90)
  for mound in [far_mound, near_mound] { dig(edit viewer, mound) }
  viewer.hurry()
  viewer.pass_until(300)
  expect viewer.tab.is_visible("Autumn, year 3") and totals(viewer.tab) == "30 42 51 47 24"
}
