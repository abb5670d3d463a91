import shading { vec2 }
import test_tabs { BrowserTab, css, open_tab }
import ../viewer { Viewer }

with test_tabs

fn hints(tab: BrowserTab) -> List<Text> { tab.texts(css(".hint")) }

test "a hint goes once its tool has been used, and returns when a tool is chosen" {
  set_time_limit(8m)
  var viewer = Viewer()
  (tab, sky, grass) = (viewer.tab, vec2(110, -15), vec2(10, 60))

  // The wind has shaken an oak by now.
  viewer.pass(25s)
  viewer.click_at(sky)
  expect not viewer.twin.hoard.acorns.hiding_places().is_empty()
  expect hints(tab) == [Tool.touch.hint]
  viewer.shake_oak()
  expect hints(tab).is_empty()

  for (button, chosen) in [("Hedge", Tool.hedge), ("Shears", Tool.shears)] {
    tab.click(button)
    viewer.click_at(sky)
    for key in ["s", "j", "escape"] { tab.press(key) }
    expect hints(tab) == [chosen.hint]
    viewer.click_at(grass)
    expect hints(tab).is_empty()
  }

  tab.click("Touch")
  expect hints(tab) == [Tool.touch.hint]
}

test "Touch's hint goes when a key shakes an oak or chooses a jay" {
  tab = open_tab("/")
  for key in ["s", "j"] {
    tab.press(key)
    expect hints(tab).is_empty()
    tab.press("1")
    expect hints(tab) == [Tool.touch.hint]
  }
}
