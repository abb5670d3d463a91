// Two fingers at once. The helpers here take the page's pixels, unless they say otherwise.
import shading { Vec2, vec2 }
import test_tabs { BrowserTab, css }
import extra/gestures { Motion }
import ../viewer { Viewer, hidden, hints, is_holly, middle_of, paused_at, press_card }

with test_tabs

// While the Guide is open, a step can name nothing that's behind it.
fn on_top(tab: BrowserTab, pixel: Vec2) -> (Text, F64, F64) {
  if tab.count(css("dialog")) == 0 { return (css("html"), F64(pixel.x), F64(pixel.y)) }
  box = tab.bounding_box(css("dialog"))
  (css("dialog"), F64(pixel.x) - box.x, F64(pixel.y) - box.y)
}

fn land(tab: BrowserTab, finger: Int, pixel: Vec2) {
  (target, x, y) = on_top(tab, pixel)
  tab.finger_down(target, x, y, finger: finger)
}

fn slide(tab: BrowserTab, finger: Int, pixel: Vec2) {
  (target, x, y) = on_top(tab, pixel)
  tab.finger_move(target, x, y, finger: finger)
}

// This leaves both fingers down.
fn spread(tab: BrowserTab, from: [Vec2; 2], to: [Vec2; 2]) {
  for index, pixel in from { land(tab, index + 1, pixel) }
  for index, pixel in to { slide(tab, index + 1, pixel) }
}

fn lift_both(tab: BrowserTab) {
  for finger in 1..=2 { tab.finger_up(finger: finger) }
}

// The places are in paces. Closing can't zoom out any further, and the last finger slips as it
// lifts.
fn close_fingers(viewer: Viewer, places: [Vec2; 2], last: Int = 0) {
  for index, at in places { viewer.finger_down(index + 1, at) }
  first = 1 - last
  viewer.finger_move(first + 1, places[first].mix(places[last], 0.2))
  viewer.tab.finger_up(finger: first + 1)
  viewer.finger_move(last + 1, places[last] + vec2(0.4, 0))
  viewer.tab.finger_up(finger: last + 1)
}

fn shows_hedge(viewer: Viewer, at: Vec2) -> Bool { viewer.finds(at, 0.6, is_holly) }

// ## On the meadow

// These are in paces.
const on_hedge = vec2(95, 64)
const on_grass = vec2(10, 60)

test "a pinch over a hedge doesn't cut it down" {
  set_time_limit(8m)
  var viewer = Viewer()
  viewer.plant_bush(on_hedge)
  viewer.tab.click("Shears")
  close_fingers(viewer, [on_hedge, on_grass])
  viewer.pass(1s)
  viewer.look()
  expect shows_hedge(viewer, on_hedge)
}

test "a pinch that begins on an oak or a jay leaves both alone" {
  set_time_limit(8m)
  var viewer = Viewer()
  close_fingers(viewer, [viewer.twin.wood.oaks[0].crown(), on_grass])
  close_fingers(viewer, [viewer.twin.flock.jays[5].body(), on_grass])
  expect viewer.tab.count(css(".mind")) == 0
  viewer.pass(10s)
  viewer.look()
  viewer.expect_jays_as_twin()
}

test "a pinch changes nothing in the world, whatever the tool and wherever each finger lands" {
  set_time_limit(8m)
  var viewer = Viewer()
  viewer.plant_bush(on_hedge)
  viewer.tab.click(each("Touch", "Hedge", "Shears", "Follow"))
  places = [on_grass, on_hedge, viewer.twin.wood.oaks[0].crown(), viewer.twin.flock.jays[5].body()]
  for first in places {
    for second in places.filter(at => at != first) {
      for last in 0..2 { close_fingers(viewer, [first, second], last: last) }
    }
  }

  expect viewer.tab.count(css(".mind, .trail")) == 0
  viewer.pass(9s)
  viewer.look()
  expect shows_hedge(viewer, on_hedge) and not shows_hedge(viewer, on_grass)
  viewer.expect_jays_as_twin()
}

test "a pinch zooms in, and a drag on the grass then moves the view" {
  set_time_limit(8m)
  var viewer = Viewer()
  viewer.plant_bush(on_hedge)
  viewer.tab.click("Touch")
  land(viewer.tab, 1, vec2(600, 500))
  land(viewer.tab, 2, vec2(700, 500))
  slide(viewer.tab, 2, vec2(800, 500))
  lift_both(viewer.tab)
  viewer.camera.pan_and_zoom(Motion { x: 600, y: 500, scale: 2 })

  viewer.drag(viewer.camera.to_meadow(vec2(600, 500)), viewer.camera.to_meadow(vec2(700, 460)))
  viewer.camera.pan_and_zoom(Motion { x: 700, y: 460, dx: 100, dy: -40 })
  viewer.pass(1s)
  viewer.look()
  expect shows_hedge(viewer, on_hedge)
  expect not shows_hedge(viewer, on_hedge + vec2(0, 8))
}

test "a pinch on two mounds digs up neither, and a tap then digs" {
  set_time_limit(8m)
  viewer = paused_at(90)
  for last in 0..2 {
    close_fingers(viewer, [vec2(111, 13), vec2(138, 75)], last: last)
  }

  viewer.finger_down(1, vec2(111, 13))
  expect hidden(viewer.tab) == "22 hidden"
  viewer.tab.finger_up()
  expect hidden(viewer.tab) == "21 hidden"
}

test "a second finger ends a stroke, and the hedge that was drawn before it stands" {
  set_time_limit(8m)
  var viewer = paused_at(0, device: :phone)
  tab = viewer.tab
  (start, end) = (viewer.camera.to_meadow(vec2(60, 600)), viewer.camera.to_meadow(vec2(190, 600)))
  tab.click("Hedge")
  land(tab, 1, vec2(60, 600))
  slide(tab, 1, vec2(190, 600))
  land(tab, 2, vec2(330, 700))
  slide(tab, 1, vec2(250, 600))
  lift_both(tab)

  viewer.camera.pan_and_zoom(Motion { x: 290, y: 650, dx: 30 })
  viewer.look()
  expect (end.x - start.x).round() == 18
  for paces in 0..=18 by 3 { expect shows_hedge(viewer, start + vec2(F32(paces), 0)) }
  for paces in [F32(4), 6, 8] { expect not shows_hedge(viewer, end + vec2(paces, 0)) }
}

test "the last of three fingers still only moves the view, and a tap after it cuts" {
  set_time_limit(8m)
  var viewer = paused_at(0, device: :phone)
  tab = viewer.tab
  (start, end) = (viewer.camera.to_meadow(vec2(60, 600)), viewer.camera.to_meadow(vec2(330, 600)))
  tab.click("Hedge")
  viewer.drag(start, end)
  tab.click("Shears")
  for finger in 1..=3 { land(tab, finger, vec2(F32(finger) * 100, 600)) }
  for finger in [1, 3] { tab.finger_up(finger: finger) }
  slide(tab, 2, vec2(260, 600))
  tab.finger_up(finger: 2)

  viewer.camera.pan_and_zoom(Motion { x: 260, y: 600, dx: 60 })
  viewer.look()
  expect not shows_hedge(viewer, viewer.camera.to_meadow(vec2(60, 600)))
  for twelfths in 0..12 {
    expect shows_hedge(viewer, start.mix(end, F32(twelfths) / 12))
  }

  expect hints(tab) == ["Drag over a hedge to cut it down."]

  land(tab, 1, vec2(200, 600))
  tab.finger_up()
  viewer.look()
  expect not shows_hedge(viewer, viewer.camera.to_meadow(vec2(200, 600)))
  expect shows_hedge(viewer, start) and hints(tab).is_empty()
}

// Hedge's hint would go at the least use of it.
test "a finger on the meadow, or a pinch elsewhere, ends what the mouse was doing" {
  set_time_limit(8m)
  viewer = paused_at(0, device: :phone)
  (tab, on_totals) = (viewer.tab, middle_of(viewer.tab.bounding_box(css(".totals"))))
  tab.click("Hedge")
  for fingers in [List.filled(1, vec2(300, 500)), [on_totals, on_totals + vec2(30, 0)]] {
    viewer.point_at(vec2(80, 55))
    tab.pointer_down()
    for index, pixel in fingers { land(tab, index + 1, pixel) }
    for finger in 1..=fingers.size { tab.finger_up(finger: finger) }
    viewer.point_at(vec2(90, 55))
    tab.pointer_up()
    expect hints(tab).size == 1
  }

  viewer.drag(vec2(80, 55), vec2(90, 55))
  expect hints(tab).is_empty()
}

// ## Anywhere on a phone's page

test "a pinch on the cards or the Guide doesn't enlarge them, and one finger scrolls the Guide" {
  set_time_limit(8m)
  tab = paused_at(34, device: :phone).tab
  tab.press("j")
  parts = css(".mind, .buttons button")
  before = tab.bounding_boxes(parts)
  (from, to) = ([vec2(120, 250), vec2(270, 250)], [vec2(70, 250), vec2(320, 250)])
  spread(tab, from, to)
  expect tab.bounding_boxes(parts) == before
  lift_both(tab)
  expect tab.bounding_boxes(parts) == before and tab.has_text(css(".mind h2"), "Bramble")

  tab.click("Guide")
  heading = tab.bounding_box(css("dialog h2"))
  spread(tab, from, to)
  expect tab.bounding_box(css("dialog h2")) == heading
  lift_both(tab)
  land(tab, 1, vec2(200, 600))
  slide(tab, 1, vec2(200, 400))
  tab.finger_up()
  expect tab.bounding_box(css("dialog h2")).y < heading.y - 100.0
}

test "a pinch with one finger on the cards zooms in, and leaves the hedge that it crosses" {
  set_time_limit(8m)
  var viewer = paused_at(34, device: :phone)
  tab = viewer.tab
  tab.press("j")
  viewer.pass(250ms)
  viewer.measure()
  viewer.camera.jump_to(viewer.twin.flock.jays[0].body())
  (left, right) = (viewer.camera.to_meadow(vec2(60, 480)), viewer.camera.to_meadow(vec2(330, 480)))
  tab.click("Hedge")
  viewer.drag(left, right)
  tab.click("Shears")

  (grass, cards) = each((1, 2), (2, 1))
  for finger in 1..=2 {
    land(tab, finger, vec2(200, if finger == grass { 430 } else { 250 }))
  }

  slide(tab, grass, vec2(200, 560))
  slide(tab, cards, vec2(200, 120))
  lift_both(tab)
  expect tab.is_visible("Drag over a hedge to cut it down.")
  expect tab.has_text(css(".mind h2"), "Bramble")

  viewer.camera.pan_and_zoom(Motion { x: 200, y: 340, scale: 440.0 / 180.0 })
  tab.press("escape")
  viewer.camera.leave_target()
  viewer.look()
  for pixel in [F32(20), 110, 200, 290, 370] {
    at = vec2(viewer.camera.to_meadow(vec2(pixel, 0)).x, left.y)
    expect shows_hedge(viewer, at) and not shows_hedge(viewer, at - vec2(0, 8))
  }
}

test "a pinch from a mound to the buttons digs nothing up, and presses no button" {
  set_time_limit(8m)
  viewer = paused_at(90, device: :phone)
  tab = viewer.tab
  viewer.finger_down(1, vec2(111, 13))
  land(tab, 2, middle_of(tab.bounding_box("Pause")))
  slide(tab, 2, vec2(300, 500))
  lift_both(tab)
  expect hidden(tab) == "22 hidden"
  expect tab.texts(css("[aria-pressed=true]")) == ["Touch", "Pause"]
}

// What each screen has for a finger to land on, besides the meadow.
table Screen | parts: List<Text> {
  totals     | [".totals", ".buttons button:nth-of-type(2)"]
  cards      | [".mind li:nth-child(3)", ".mind header button", ".buttons > :first-child"]
  story      | [".story", "[aria-label=Right] button:first-of-type"]
  guide      | ["dialog h2", "dialog h2 + p"]
}

// This is by the Guide's edge, where it lands on the backdrop if that's open.
const on_meadow = vec2(3, 560)

// Returns a place on each of its parts.
fn open(edit viewer: Viewer, screen: Screen) -> List<Vec2> {
  match screen {
    :totals => {}
    :cards => viewer.tab.press("j")
    :story => press_card(viewer.tab, "Yarrow", 4)
    :guide => viewer.tab.click("Guide")
  }

  viewer.pass(250ms)
  screen.parts.map(part => middle_of(viewer.tab.bounding_box(css(part))))
}

fn far_from(pixel: Vec2) -> Vec2 {
  vec2(if pixel.x < 195 { 388 } else { 2 }, if pixel.y < 422 { 842 } else { 2 })
}

// Zooms all the way out, and returns whether that moved the pins' numbers or the jays' names.
fn was_zoomed(tab: BrowserTab) -> Bool {
  before = tab.bounding_boxes(css(".pin-number, .name-tag"))
  for _ in 0..3 { tab.scroll_by(css("canvas"), 0.0, 2000.0) }
  tab.bounding_boxes(css(".pin-number, .name-tag")) != before
}

// Hedge's hint would go at the least use of it, and each button changes what the page says.
test "wherever its fingers land, a pinch leaves the page as it was, and zooms if it's on the meadow" {
  set_time_limit(8m)
  var viewer = paused_at(34, device: :phone)
  (tab, screen) = (viewer.tab, each(Screen.all))
  tab.click("Hedge")
  places = open(edit viewer, screen) + [on_meadow]
  (words, buttons) = (tab.screen(), tab.bounding_box(css(".buttons")))
  for first in places {
    for second in places {
      for slides in [false, true] {
        land(tab, 1, first)
        land(tab, 2, second + vec2(0, 6))
        if slides { slide(tab, 2, far_from(first)) }
        expect tab.bounding_box(css(".buttons")) == buttons
        lift_both(tab)
        expect tab.screen() == words
      }

      if screen is :cards | :story { expect was_zoomed(tab) == [first, second].has(on_meadow) }
    }
  }
}

// Once a finger is scrolling, the browser sends no more pointer events for any finger.
test "a finger that's scrolling a story joins a pinch, and the story stays where it had got to" {
  set_time_limit(8m)
  var viewer = paused_at(34, device: :phone)
  tab = viewer.tab
  viewer.resize(667, 375)
  tab.click("Hedge")
  press_card(tab, "Yarrow", 4)
  viewer.hurry()
  viewer.pass_until(70)
  viewer.pause()
  (start, at_end) =
    (middle_of(tab.bounding_box(css(".story"))), tab.bounding_boxes(css(".story li")))
  land(tab, 1, start)
  slide(tab, 1, start + vec2(0, 40))
  scrolled = tab.bounding_boxes(css(".story li"))
  expect scrolled != at_end

  land(tab, 2, vec2(start.x, 220))
  slide(tab, 1, start - vec2(0, 40))
  lift_both(tab)
  expect tab.bounding_boxes(css(".story li")) == scrolled
  expect tab.count(css(".hint")) == 1 and was_zoomed(tab)
}

test "a pinch goes on when a card goes from under a finger, and one finger works again after it" {
  set_time_limit(8m)
  var viewer = paused_at(34, device: :phone)
  tab = viewer.tab
  tab.click("Hedge")
  card = open(edit viewer, :cards)[0]
  land(tab, 1, on_meadow)
  land(tab, 2, card)
  for key in ["escape", "j"] { tab.press(key) }
  slide(tab, 2, far_from(on_meadow))
  lift_both(tab)
  expect tab.count(css(".hint")) == 1 and was_zoomed(tab)

  land(tab, 1, on_meadow)
  tab.finger_up()
  expect tab.count(css(".hint")) == 0
  tab.tap("Shears")
  expect tab.texts(css("[aria-pressed=true]")) == ["Shears", "Pause"]
}
