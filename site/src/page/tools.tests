import shading { vec2 }
import test_tabs { open_tab }
import ../viewer { Viewer, hints, is_holly }

with test_tabs

test "a hint goes once its tool has been used, and returns when a tool is chosen" {
  set_time_limit(8m)
  var viewer = Viewer()
  (tab, sky, grass) = (viewer.tab, vec2(110, -15), vec2(10, 60))

  // The wind has shaken an oak by now.
  viewer.pass(25s)
  viewer.click_at(sky)
  expect not viewer.twin.hoard.acorns.hiding_places().is_empty()
  expect hints(tab) == [Tool.touch.hint]
  viewer.shake_oak()
  expect hints(tab).is_empty()

  for (button, chosen) in [("Hedge", Tool.hedge), ("Shears", Tool.shears)] {
    tab.click(button)
    viewer.click_at(sky)
    for key in ["s", "j", "escape"] { tab.press(key) }
    expect hints(tab) == [chosen.hint]
    viewer.click_at(grass)
    expect hints(tab).is_empty()
  }

  tab.click("Touch")
  expect hints(tab) == [Tool.touch.hint]
}

test "Touch's hint goes when a key shakes an oak or chooses a jay" {
  tab = open_tab("/")
  for key in ["s", "j"] {
    tab.press(key)
    expect hints(tab).is_empty()
    tab.press("1")
    expect hints(tab) == [Tool.touch.hint]
  }
}

test "a hedge stops at the 300th bush, and the hint says so until a tool is chosen" {
  set_time_limit(8m)
  var viewer = Viewer()
  viewer.resize(1280, 760)
  (tab, no_room) = (viewer.tab, "There's no room for more hedge. Cut some down first.")
  rows = [F32(2), 12, 24, 35, 46]
  tab.click("Hedge")
  for index, y in rows {
    viewer.drag(vec2(0, y), vec2(180, y))
    if index < 3 { expect hints(tab).is_empty() } else { expect hints(tab) == [no_room] }
  }

  viewer.pass(1s)
  viewer.look()
  expect rows.map(y => viewer.finds(vec2(3, y), 0.6, is_holly)) == [true, true, true, true, false]
  expect rows.map(y => viewer.finds(vec2(177, y), 0.6, is_holly))
    == [true, true, true, false, false]
  expect hints(tab) == [no_room]

  tab.click("Shears")
  expect hints(tab) == [Tool.shears.hint]
  viewer.drag(vec2(0, rows[0]), vec2(180, rows[0]))
  tab.click("Hedge")
  viewer.drag(vec2(0, rows[4]), vec2(10, rows[4]))
  expect hints(tab).is_empty()
  viewer.pass(1s)
  viewer.look()
  expect rows.map(y => viewer.finds(vec2(3, y), 0.6, is_holly)) == [false, true, true, true, true]
}

test "a hedge behind an oak shows through the leaves with every tool but Touch" {
  set_time_limit(8m)
  var viewer = Viewer()
  crown = viewer.twin.wood.oaks[0].crown()
  places = [F32(-3), -1.5, 0, 1.5, 3].map(x => crown + vec2(x, 0.5))
  viewer.pause()
  viewer.look()
  leaves = places.map(at => viewer.color_at(at))
  viewer.tab.click("Hedge")
  viewer.look()
  grass = places.map(at => viewer.color_at(at))

  viewer.drag(crown - vec2(4, 0), crown + vec2(4, 0))
  for button in ["Hedge", "Shears", "Follow"] {
    viewer.tab.click(button)
    viewer.look()

    // Autumn leaves redden both alike, so it's in green that the hedge is darker than the grass.
    for index, at in places { expect viewer.color_at(at).g < grass[index].g - 25 }
  }

  viewer.tab.click("Touch")
  viewer.look()
  expect places.map(at => viewer.color_at(at)) == leaves
}
