import shading { vec2 }
import test_tabs { css, open_blank_tab, open_tab }
import extra/gestures { Motion }
import ../viewer { Viewer, is_brown, is_holly }

with test_tabs

test "the keys choose tools and jays, and the guide opens and closes" {
  tab = open_tab("/")
  expect tab.is_visible("Shake an oak, dig up a mound, or pick a jay to read its mind.")
  tab.press("3")
  expect tab.is_visible("Drag over a hedge to cut it down.")
  expect tab.texts(css("[aria-pressed=true]")) == ["Shears"]

  for _ in 0..14 { tab.press("j") }
  expect tab.texts(css(".mind h2")) == ["Moss, a born thief"]
  expect tab.count(css(".unused")) == 6
  tab.press("escape")
  expect tab.count(css(".mind")) == 0

  tab.click("Guide")
  expect tab.is_visible("Over a jay's head") and tab.is_visible("Following an acorn")
  expect tab.is_visible("Digging up a mound")
  tab.click("Back to the meadow")
  expect not tab.is_visible("Over a jay's head")
}

test "an oak can be shaken from the keyboard" {
  set_time_limit(8m)
  var viewer = Viewer()
  viewer.tab.press("s")
  viewer.twin.shake(0, 1)
  viewer.pass(10s)
  hidden = viewer.twin.hoard.acorns.hiding_places().size
  expect hidden >= 5 and viewer.tab.is_visible("{hidden} hidden")
}

test "a hedge can be grown from the keyboard" {
  set_time_limit(8m)
  var viewer = Viewer()
  for key in ["2", "u"] { viewer.tab.press(key) }
  viewer.pass(1s)
  viewer.look()
  expect viewer.finds(viewer.camera.to_meadow(vec2(488, 300)), 0.4, is_holly)
}

test "the keys can do with each tool whatever the pointer can" {
  set_time_limit(8m)
  var viewer = Viewer()
  (left, middle, right) = (vec2(80, 64), vec2(95, 64), vec2(110, 64))
  for tool in Tool.all {
    viewer.tab.press("{Int(tool) + 1}")
    match tool {
      :touch => {
        viewer.aim_at(viewer.twin.flock.jays[5].body())
        viewer.tab.press("u")
        expect viewer.tab.has_text(css(".mind h2"), "Juniper")
        for at in [left, viewer.twin.wood.oaks[2].crown()] {
          viewer.aim_at(at)
          viewer.tab.press("u")
        }

        viewer.twin.shake(2, 1)
        viewer.pass(13s)
        expect viewer.tab.is_visible("{viewer.twin.hoard.acorns.hiding_places().size} hidden")
      }
      :hedge => {
        viewer.aim_at(left)
        for _ in 0..10 { viewer.tab.press("shift+right") }
        viewer.pass(1s)
        viewer.look()
        expect [left, middle, right].all(at => viewer.finds(at, 0.6, is_holly))
      }
      :shears => {
        viewer.aim_at(middle)
        viewer.tab.press("u")
        viewer.pass(500ms)
        viewer.look()
        expect viewer.finds(right, 0.6, is_holly) and not viewer.finds(middle, 0.6, is_holly)
      }
      :follow => {
        viewer.aim_at(viewer.twin.wood.oaks[3].crown() - vec2(0, 6))
        viewer.tab.press("u")
        expect viewer.tab.count(css(".trail")) == 1
      }
    }
  }

  viewer.click_at(middle)
  expect viewer.tab.count(css(".key-pointer")) == 0
}

fn strike(viewer: Viewer, key: Str, times: Int, is_held: Bool) {
  if is_held {
    viewer.tab.key_down(key)
    for _ in 1..times { viewer.tab.key_repeat(key) }
    viewer.tab.key_up(key)
  } else {
    for _ in 0..times { viewer.tab.press(key) }
  }
}

test "the keys zoom in on the key pointer, which pushes the view along at the window's edge" {
  set_time_limit(8m)
  var viewer = Viewer()
  is_held = each(false, true)
  strike(viewer, "+", 4, is_held)
  strike(viewer, "-", 2, is_held)
  viewer.camera.pan_and_zoom(Motion { x: 480, y: 300, scale: 1.25 * 1.25 })
  strike(viewer, "left", 39, is_held)
  viewer.camera.pan_and_zoom(Motion { x: 16, y: 300, dx: 160 })
  expect viewer.key_pointer_pixel() == vec2(16, 300)

  viewer.look()
  trunk = viewer.twin.wood.oaks[0].root - vec2(0, 3)
  expect is_brown(viewer.color_at(trunk)) and not is_brown(viewer.color_at(trunk + vec2(3, 0)))
}

test "holding P pauses the world once, and holding H hurries it once" {
  tab = open_tab("/")
  tab.key_down("p")
  for _ in 0..3 {
    tab.key_repeat("p")
    expect tab.texts(css("[aria-pressed=true]")) == ["Touch", "Pause"]
  }

  tab.key_up("p")
  expect tab.texts(css("[aria-pressed=true]")) == ["Touch", "Pause"]
  tab.press("p")
  expect tab.texts(css("[aria-pressed=true]")) == ["Touch"]

  tab.key_down("h")
  tab.key_repeat("h")
  tab.key_up("h")
  expect tab.texts(css("[aria-pressed=true]")) == ["Touch", "Hurry"]
}

// Enter clicks the button that has the focus.
test "no key switches a button on or off by repeating" {
  tab = open_tab("/")
  for button in tab.texts(css(".buttons [aria-pressed]")) {
    for key in ["enter"] + commands.map(command => command.keys.replace("plus", "+")) {
      tab.focus(button)
      tab.key_down(key)
      switched_on = tab.texts(css("[aria-pressed=true]"))
      for _ in 0..2 {
        tab.key_repeat(key)
        expect tab.texts(css("[aria-pressed=true]")) == switched_on
      }

      tab.key_up(key)
      tab.press("escape")
    }
  }

  for is_on in ["true", "false"] {
    tab.press_in("Pause", "enter")
    expect tab.attribute("Pause", "aria-pressed") == is_on
  }
}

test "all eight buttons fit in a row, with a mouse or a touch screen" {
  tab = open_blank_tab()
  if each(false, true) { tab.add_touch_screen() }
  tab.visit("/")
  for width in [320, 360, 390, 701, 761, 861] {
    tab.resize(width, 780)
    boxes = tab.bounding_boxes(css(".buttons button"))
    expect boxes.size == 8 and not tab.overflows_horizontally(css(".buttons"))
    for box in boxes {
      expect 0.0 <= box.x <= F64(width) - box.width and box.y == boxes[0].y and box.width >= 32.0
    }
  }
}
