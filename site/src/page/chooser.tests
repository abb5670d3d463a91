// Cards, names and gossip that change between a press and its release.
import test_tabs { css }
import ./trail_panel { hurried_to, story, title }

with test_tabs

test "a card that goes while the mouse is down gives the acorn that it showed" {
  set_time_limit(8m)
  var viewer = hurried_to(36)
  tab = viewer.tab
  viewer.stop_hurrying()
  tab.press("j")
  viewer.pass(250ms)
  expect tab.texts(css(".memory q"))[0] == "I saw Moss hide one."
  tab.hover(css(".mind li:first-child button"))
  tab.pointer_down()
  viewer.pass(500ms)
  expect tab.texts(css(".memory q"))[0] == "I saw Hazel hide one."
  tab.pointer_up()
  expect title(tab) == "In Bramble's beak."
  expect story(tab)[1..] == [
    "Fell from one of the first oaks.",
    "Moss picked it up.",
    "Moss hid it, seen by Bramble.",
    "Bramble stole it from Moss.",
  ]
}
