import shading { vec2 }
import test_tabs { css, open_tab }
import ../viewer { Viewer, is_holly }

with test_tabs

test "the keys choose tools and jays, and the guide opens and closes" {
  tab = open_tab("/")
  expect tab.is_visible("Shake an oak for its acorns, or pick a jay to read its mind.")
  tab.press("3")
  expect tab.is_visible("Drag over a hedge to cut it down.")
  expect tab.texts(css("[aria-pressed=true]")) == ["Shears"]

  for _ in 0..14 { tab.press("j") }
  expect tab.texts(css(".mind h2")) == ["Moss, a born thief"]
  expect tab.count(css(".unused")) == 6
  tab.press("escape")
  expect tab.count(css(".mind")) == 0

  tab.click("Guide")
  expect tab.is_visible("Over a jay's head")
  tab.click("Back to the meadow")
  expect not tab.is_visible("Over a jay's head")
}

test "an oak can be shaken from the keyboard" {
  set_time_limit(8m)
  var viewer = Viewer()
  viewer.tab.press("s")
  viewer.twin.shake(0, 1)
  viewer.pass(10s)
  hidden = viewer.twin.hoard.acorns.hiding_places().size
  expect hidden >= 5 and viewer.tab.is_visible("{hidden} hidden")
}

test "a hedge can be grown from the keyboard" {
  set_time_limit(8m)
  var viewer = Viewer()
  for key in ["2", "u"] { viewer.tab.press(key) }
  viewer.pass(1s)
  viewer.look()
  expect viewer.finds(viewer.camera.to_meadow(vec2(488, 300)), 0.4, is_holly)
}
