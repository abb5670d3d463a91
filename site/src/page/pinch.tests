// Two fingers at once, on a phone. Places here are in the page's pixels, unless they say otherwise.
import shading { Vec2, vec2 }
import test_tabs { BoundingBox, BrowserTab, css }
import ../viewer { Viewer }

with test_tabs

fn phone_paused_at(seconds: Int) -> Viewer {
  var viewer = Viewer(has_touch_screen: true)
  viewer.hurry()
  viewer.pass_until(seconds)
  viewer.pause()
  viewer.resize(390, 844)
  viewer.pass(250ms)
  viewer
}

fn land(tab: BrowserTab, finger: Int, pixel: Vec2) {
  tab.finger_down(css("html"), F64(pixel.x), F64(pixel.y), finger: finger)
}

fn slide(tab: BrowserTab, finger: Int, pixel: Vec2) {
  tab.finger_move(css("html"), F64(pixel.x), F64(pixel.y), finger: finger)
}

// This leaves both fingers down.
fn spread(tab: BrowserTab, from: [Vec2; 2], to: [Vec2; 2]) {
  for index, pixel in from { land(tab, index + 1, pixel) }
  for index, pixel in to { slide(tab, index + 1, pixel) }
}

fn lift_both(tab: BrowserTab) {
  for finger in 1..=2 { tab.finger_up(finger: finger) }
}

test "a pinch on the cards or the Guide doesn't enlarge them, and one finger scrolls the Guide" {
  set_time_limit(8m)
  tab = phone_paused_at(34).tab
  tab.press("j")
  parts = css(".mind, .buttons button")
  before = tab.bounding_boxes(parts)
  (from, to) = ([vec2(120, 250), vec2(270, 250)], [vec2(70, 250), vec2(320, 250)])
  spread(tab, from, to)
  expect tab.bounding_boxes(parts) == before
  lift_both(tab)
  expect tab.bounding_boxes(parts) == before and tab.has_text(css(".mind h2"), "Bramble")

  tab.click("Guide")
  heading = tab.bounding_box(css("dialog h2"))
  spread(tab, from, to)
  expect tab.bounding_box(css("dialog h2")) == heading
  lift_both(tab)
  land(tab, 1, vec2(200, 600))
  slide(tab, 1, vec2(200, 400))
  tab.finger_up()
  expect tab.bounding_box(css("dialog h2")).y < heading.y - 100.0
}
