// The Follow tool, on the page.
import shading { vec2 }
import test_tabs { css }
import extra/gestures { Motion }
import ../viewer { Viewer, hurried_to, mistaken, right, story, title }

with test_tabs

const first_fall = "Fell from one of the first oaks."

test "an acorn is followed from the ground to a beak, and into its hole" {
  set_time_limit(8m)
  var viewer = hurried_to(6)
  tab = viewer.tab
  tab.press("4")
  expect tab.texts(css(".hint")) == ["Pick an acorn, a mound or an oak to follow its story."]
  viewer.click_at(vec2(25, 39))
  expect tab.count(css(".hint")) == 0
  expect title(tab) == "On the ground." and tab.is_visible("No jay remembers it.")
  expect story(tab) == ["Autumn, year 1", first_fall]

  viewer.pass_until(9)
  expect title(tab) == "In Yarrow's beak."

  viewer.pass_until(14)
  expect title(tab) == "Buried."
  expect story(tab)[2..] == [
    "Yarrow picked it up.",
    "Yarrow hid it, seen by Tansy, Juniper, Burdock, Clover and Teasel.",
  ]
  expect right(tab) == ["Tansy", "Juniper", "Burdock", "Clover", "Teasel", "Yarrow"]
  expect mistaken(tab).is_empty()
}

test "a mound that's picked during a pause has its whole story, and a jay in both lists" {
  set_time_limit(8m)
  var viewer = hurried_to(34)
  tab = viewer.tab
  viewer.pause()
  tab.click("Follow")
  viewer.click_at(vec2(50, 32))
  expect story(tab) == [
    "Autumn, year 1",
    first_fall,
    "Yarrow picked it up.",
    "Yarrow hid it, seen by Tansy, Juniper, Burdock, Clover and Teasel.",
    "Yarrow dug it up.",
    "Yarrow hid it, seen by Pip, Sorrel, Tansy, Fennel, Burdock and Teasel.",
  ]

  expect right(tab) == ["Pip", "Sorrel", "Tansy", "Fennel", "Burdock", "Teasel", "Yarrow"]
  expect mistaken(tab) == ["Tansy", "Juniper", "Clover"]
}

test "a seedling tells of its acorn, and one of the first oaks has nothing to tell" {
  set_time_limit(8m)
  var viewer = hurried_to(110)
  tab = viewer.tab
  tab.click("Follow")
  viewer.click_at(vec2(111, 13))
  expect title(tab) == "An oak." and tab.is_visible("No jay remembers it.")
  expect story(tab) == [
    "Autumn, year 1",
    first_fall,
    "Bramble picked it up.",
    "Bramble hid it, seen by Moss, Clover and Teasel.",
    "Moss stole it from Bramble.",
    "Bramble dug where it used to be.",
    "Moss hid it, unseen.",
    "Clover dug where it used to be.",
    "Winter, year 1",
    "Moss forgot it to make room.",
    "Spring, year 1",
    "It sprouted.",
  ]

  viewer.camera.track(vec2(111, 13))
  viewer.click_at(viewer.twin.wood.oaks[0].root)
  expect tab.texts(css(".trail")) == ["This oak was here before the jays."]
  viewer.pass_until(130)
  tab.press("escape")
  viewer.expect_totals_as_twin()
}

test "a story outlasts its oak and a change of tool, and following it changes no total" {
  set_time_limit(8m)
  var viewer = hurried_to(110)
  tab = viewer.tab
  tab.click("Follow")
  viewer.click_at(vec2(41, 26))
  tab.click("Touch")
  expect right(tab) == ["Teasel"] and mistaken(tab).is_empty()

  for (seconds, whereabouts) in [(125, "An oak."), (145, "Its oak has died.")] {
    viewer.pass_until(seconds)
    expect title(tab) == whereabouts
    expect tab.texts(css(".story li")) == [
      first_fall,
      "Teasel picked it up.",
      "Teasel hid it, unseen.",
      "Teasel forgot it in time.",
      "It sprouted.",
    ]
  }

  tab.press("escape")
  viewer.pass_until(150)
  viewer.expect_totals_as_twin()
}

test "an acorn of the next generation names the jay that planted its oak" {
  set_time_limit(8m)
  viewer = hurried_to(202)
  viewer.tab.click("Follow")
  viewer.click_at(vec2(140, 77))
  expect story(viewer.tab) == ["Autumn, year 2", "Fell from an oak that Moss planted."]
}

test "bare grass leaves what's followed with Touch or Follow, and a jay takes its place" {
  set_time_limit(8m)
  var viewer = Viewer()
  (tab, oak, juniper) = (viewer.tab, viewer.twin.wood.oaks[3], viewer.twin.flock.jays[5].body())
  viewer.pause()
  for (tool, at, panels) in [
    ("Follow", vec2(10, 60), (0, 0)),
    ("Touch", vec2(10, 60), (0, 0)),
    ("Shears", vec2(10, 60), (1, 0)),
    ("Follow", juniper, (1, 0)),
    ("Touch", juniper, (0, 1)),
  ] {
    tab.click("Follow")
    viewer.click_at(oak.root)
    expect tab.count(css(".trail")) == 1
    tab.click(tool)
    viewer.click_at(at)
    expect (tab.count(css(".trail")), tab.count(css(".mind"))) == panels
  }
}

test "with Follow, a drag moves the view and picks nothing, and a tap picks" {
  set_time_limit(8m)
  var viewer = hurried_to(6)
  (tab, acorn) = (viewer.tab, vec2(25, 39))
  viewer.resize(390, 780)
  viewer.pause()
  viewer.pass(250ms)
  tab.click("Follow")
  oak = viewer.twin.wood.oaks[0].root
  viewer.drag(oak, oak + vec2(25, 0))
  viewer.camera.pan_and_zoom(Motion { x: 0, y: 0, dx: 25.0 * 780.0 / 117.0 })
  viewer.finger_down(1, vec2(50, 68))
  viewer.finger_move(1, vec2(70, 68))
  tab.finger_up()
  viewer.camera.pan_and_zoom(Motion { x: 0, y: 0, dx: 20.0 * 780.0 / 117.0 })
  expect tab.count(css(".trail")) == 0

  viewer.finger_down(1, acorn)
  expect tab.count(css(".trail")) == 0
  tab.finger_up()
  expect title(tab) == "On the ground."
}
