import shading { vec2 }
import test_tabs { BrowserTab, css }
import ../viewer { hurried_to, mistaken, press_card, right, story, title }

with test_tabs

test "a card leads to an acorn that's been eaten, and a name leads back to a jay" {
  set_time_limit(8m)
  var viewer = hurried_to(65)
  tab = viewer.tab
  press_card(tab, "Sorrel", 2)
  expect title(tab) == "Eaten." and tab.count(css(".mind, .masthead")) == 0
  expect right(tab).is_empty() and mistaken(tab) == ["Sorrel", "Clover"]
  expect not tab.is_visible("No jay remembers it.")
  so_far: List<Text> = [
    "Autumn, year 1",
    "Fell from one of the first oaks.",
    "Hazel picked it up.",
    "Hazel hid it, seen by Bramble, Tansy, Clover and Teasel.",
    "Clover stole it from Hazel.",
    "Clover hid it, seen by Sorrel, Tansy, Teasel and Yarrow.",
    "Hazel dug where it used to be.",
    "Yarrow forgot it to make room.",
    "Tansy stole it from Clover.",
    "Tansy ate it.",
  ]

  expect story(tab) == so_far

  viewer.pass_until(70)
  expect story(tab) == so_far + ["Sorrel dug where it used to be."]
  expect mistaken(tab) == ["Clover"]
  tab.click("Clover")
  expect tab.has_text(css(".mind h2"), "Clover") and tab.count(css(".trail")) == 0
}

test "a story stays open after the world has let it go, until it's closed" {
  set_time_limit(8m)
  var viewer = hurried_to(65)
  tab = viewer.tab
  acorn = viewer.twin.hoard.minds[3].beliefs[1].acorn
  tab.click("Shears")
  press_card(tab, "Sorrel", 2)
  viewer.pass_until(140)
  expect not viewer.twin.hoard.stories.told.has(acorn)
  expect title(tab) == "Eaten." and tab.is_visible("No jay remembers it.")
  expect story(tab).has("Sorrel dug where it used to be.")
  tab.click("Stop following")
  expect tab.count(css(".trail")) == 0 and tab.count(css(".masthead")) == 1
}

fn shows_line(tab: BrowserTab, index: Int) -> Bool {
  (box, line) = (tab.bounding_box(css(".story")), tab.bounding_boxes(css(".story li"))[index])
  box.y - 1.0 <= line.y and line.y + line.height <= box.y + box.height + 1.0
}

fn ends_above_middle(tab: BrowserTab) -> Bool {
  box = tab.bounding_box(css(".trail"))
  box.y + box.height < tab.bounding_box(css("canvas")).height / 2.0
}

test "on a phone, a long story shows its newest line, and scrolls back to its first" {
  set_time_limit(8m)
  var viewer = hurried_to(34)
  viewer.resize(390, 780)
  tab = viewer.tab
  press_card(tab, "Yarrow", 4)
  viewer.pass_until(100)
  lines = tab.texts(css(".story li"))
  expect lines.size == 14 and lines[13] == "Sorrel dug where it used to be."
  expect ends_above_middle(tab) and shows_line(tab, 13)
  tab.scroll_by(css(".story"), 0.0, -1000.0)
  expect shows_line(tab, 0)
}

test "a story keeps up with its newest line, unless the viewer has scrolled back" {
  set_time_limit(8m)
  var viewer = hurried_to(34)
  viewer.resize(667, 375)
  tab = viewer.tab
  press_card(tab, "Yarrow", 4)
  viewer.pass_until(60)
  count = tab.count(css(".story li"))
  expect shows_line(tab, count - 1) and not shows_line(tab, 0)

  tab.press_in(css(".story"), "up")
  expect tab.count(css(".key-pointer")) == 0
  tab.scroll_by(css(".story"), 0.0, -1000.0)
  viewer.pass_until(100)
  expect count < 14 and shows_line(tab, 0) and not shows_line(tab, 13)
}

test "on any screen, the panel ends above the middle, with room for its names and its story" {
  set_time_limit(8m)
  var viewer = hurried_to(34)
  viewer.pause()
  tab = viewer.tab
  press_card(tab, "Yarrow", 4)
  for (short, long) in [(360, 640), (375, 667), (390, 780), (768, 1024), (1080, 1920)] {
    for (width, height) in [(short, long), (long, short)] {
      tab.resize(width, height)
      viewer.pass(250ms)
      expect ends_above_middle(tab) and shows_line(tab, 4)
      expect not tab.overflows_horizontally(css(".trail, .story, .believers"))
      (lists, buttons) =
        (tab.bounding_box(css(".believers")), tab.bounding_boxes(css(".believers button")))
      expect buttons.size == 10 and buttons.all(box => box.y + box.height <= lists.y + lists.height)
    }
  }
}

fn shows_newest(tab: BrowserTab) -> Bool { shows_line(tab, tab.count(css(".story li")) - 1) }

test "a story goes on showing its newest line once a phone has been turned" {
  set_time_limit(8m)
  var viewer = hurried_to(34)
  viewer.resize(667, 375)
  tab = viewer.tab
  press_card(tab, "Yarrow", 4)
  viewer.pass_until(70)
  viewer.resize(375, 667)
  expect shows_newest(tab)
  viewer.pass_until(100)
  expect story(tab).last() == "Sorrel dug where it used to be." and shows_newest(tab)
}

const windows = [(667, 375), (375, 667), (568, 320), (320, 568), (390, 844), (1440, 900)]

// The story grows meanwhile, and the lists of names above it grow and shrink.
test "a story shows its newest line from any size of window to any other" {
  set_time_limit(8m)
  var viewer = hurried_to(34)
  tab = viewer.tab
  press_card(tab, "Yarrow", 4)
  viewer.pass_until(55)
  for index, from in windows {
    for to in windows[index + 1..] {
      for (width, height) in [from, to, from] {
        tab.resize(width, height)
        expect shows_newest(tab)
        viewer.pass(250ms)
        expect shows_newest(tab)
      }
    }
  }
}

test "a story that's scrolled back stays so through a turn, until it's scrolled to its end" {
  set_time_limit(8m)
  var viewer = hurried_to(34)
  viewer.resize(568, 320)
  tab = viewer.tab
  press_card(tab, "Yarrow", 4)
  viewer.pass_until(70)
  tab.scroll_by(css(".story"), 0.0, -1000.0)
  viewer.resize(320, 568)
  viewer.pass_until(80)
  expect shows_line(tab, 0) and not shows_newest(tab)

  tab.scroll_by(css(".story"), 0.0, 1000.0)
  viewer.resize(568, 320)
  viewer.pass_until(100)
  expect shows_newest(tab) and not shows_line(tab, 0)
}

test "a story that takes the place of one that's scrolled back shows its newest line" {
  set_time_limit(8m)
  var viewer = hurried_to(90)
  tab = viewer.tab
  viewer.pause()
  tab.click("Follow")
  viewer.resize(568, 320)
  viewer.pass(250ms)
  for (mound, lines) in [(vec2(9, 52), 6), (vec2(72, 31), 12)] {
    viewer.click_at(mound)
    expect tab.count(css(".story li")) == lines
    expect shows_newest(tab)
    tab.scroll_by(css(".story"), 0.0, -1000.0)
    expect not shows_newest(tab)
  }
}
