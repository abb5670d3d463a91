// Cards, names and gossip that change between a press and its release.
import test_tabs { BrowserTab, css }
import ../life/characters { names }
import ../life/trail { Trail }
import ../viewer { Viewer, hurried_to, paused_at, press_card, story, title }
import ./wording

with test_tabs

test "a card that goes while the mouse is down gives the acorn that it showed" {
  set_time_limit(8m)
  var viewer = hurried_to(36)
  tab = viewer.tab
  viewer.stop_hurrying()
  tab.press("j")
  viewer.pass(250ms)
  expect tab.texts(css(".memory q"))[0] == "I saw Moss hide one."
  tab.hover(css(".mind li:first-child button"))
  tab.pointer_down()
  viewer.pass(500ms)
  expect tab.texts(css(".memory q"))[0] == "I saw Hazel hide one."
  tab.pointer_up()
  expect title(tab) == "In Bramble's beak."
  expect story(tab)[1..] == [
    "Fell from one of the first oaks.",
    "Moss picked it up.",
    "Moss hid it, seen by Bramble.",
    "Bramble stole it from Moss.",
  ]
}

type Means = mouse | finger | space_bar

// This presses the right end, where a tap's click could go on to hit a new panel's close button.
fn hold_down(tab: BrowserTab, means: Means, selector: Str) {
  box = tab.bounding_box(css(selector))
  (x, y) = (box.width - 8.0, box.height / 2.0)
  match means {
    :mouse => {
      tab.point_at(css(selector), x, y)
      tab.pointer_down()
    }
    :finger => tab.finger_down(css(selector), x, y)
    :space_bar => {
      tab.focus(css(selector))
      tab.key_down("space")
    }
  }
}

fn let_up(tab: BrowserTab, means: Means) {
  match means {
    :mouse => tab.pointer_up()
    :finger => tab.finger_up()
    :space_bar => tab.key_up("space")
  }
}

// The holds are long enough for cards to move up, to leave a gap, and to have their story let go.
test "however a card is pressed, and for however long, it gives the whole story of its acorn" {
  set_time_limit(8m)
  var viewer = hurried_to(34), changed = 0, let_go = 0
  (tab, means) = (viewer.tab, each(Means.all))
  for jay in 0..8 {
    for _ in 0..=jay { tab.press("j") }
    beliefs = copy viewer.twin.hoard.minds[jay].beliefs
    index = if jay % 2 == 0 { 0 } else { beliefs.size - 1 }
    var trail = Trail.open(viewer.twin, beliefs[index].acorn) else panic("a belief has a story")
    var future = copy viewer.twin
    hold_down(tab, means, ".mind li:nth-child({index + 1}) button")
    viewer.pass(6s)
    let_up(tab, means)

    while future.time() < viewer.twin.time() {
      future.step()
      trail.keep_up(future)
    }

    expect title(tab) == wording.whereabouts(trail.whereabouts(future))
    expect tab.texts(css(".story li")) == wording.chapters(trail.story).flat_map(part => part.lines)
    if future.hoard.minds[jay].beliefs.get(index)?.acorn != trail.acorn { changed += 1 }
    if not future.hoard.stories.told.has(trail.acorn) { let_go += 1 }
  }

  expect changed >= 3 and let_go >= 1
}

// Holds a button down while time passes, and expects the first jay that it named.
fn expect_named_jay(edit viewer: Viewer, means: Means, selector: Str) {
  words = viewer.tab.texts(css(selector))[0].words().list()
  name = words.first_where(word => names.has(word)) else panic("it names a jay")
  hold_down(viewer.tab, means, selector)
  viewer.pass(6s)
  let_up(viewer.tab, means)
  expect viewer.tab.has_text(css(".mind h2"), name)
  viewer.tab.press("escape")
}

test "however a name or a line of gossip is pressed, it gives the jay that it named" {
  set_time_limit(8m)
  var viewer = hurried_to(34)
  means = each(Means.all)
  press_card(viewer.tab, "Yarrow", 4)
  expect_named_jay(edit viewer, means, "[aria-label=Right] button:first-of-type")
  for line in 1..=3 {
    viewer.pass(9s)
    expect_named_jay(edit viewer, means, ".gossip li:nth-child({line}) button")
  }
}

test "a card gives nothing if it came after the press, or if the press was taken back" {
  set_time_limit(8m)
  var viewer = Viewer()
  (tab, means) = (viewer.tab, each(Means.mouse, Means.finger))
  viewer.hurry()
  tab.press("j")
  hold_down(tab, means, ".unused:first-child")
  viewer.pass_until(34)
  let_up(tab, means)
  expect tab.count(css(".mind")) == 1

  card = ".mind li:first-child button"
  hold_down(tab, means, card)
  if means == :mouse {
    tab.point_at(css("html"), 400, 60)
  } else {
    tab.finger_move(css("html"), 400, 60)
  }

  let_up(tab, means)
  expect tab.count(css(".mind")) == 1

  hold_down(tab, means, card)
  tab.press("escape")
  let_up(tab, means)
  expect tab.count(css(".mind, .trail")) == 0
}

test "a right click on a card gives nothing, and Enter gives a card's acorn or a name's jay" {
  set_time_limit(8m)
  tab = paused_at(34).tab
  card = css(".mind li:nth-child(4) button")
  for _ in names { tab.press("j") }
  tab.right_click(card)
  expect tab.has_text(css(".mind h2"), "Yarrow")
  tab.press_in(card, "enter")
  expect title(tab) == "Buried."
  tab.press_in(css("[aria-label=Mistaken] button:last-of-type"), "enter")
  expect tab.has_text(css(".mind h2"), "Clover")
}

test "the space bar on one name takes back the mouse's press on another" {
  set_time_limit(8m)
  tab = paused_at(34).tab
  press_card(tab, "Yarrow", 4)
  hold_down(tab, :mouse, "[aria-label=Right] button:first-of-type")
  hold_down(tab, :space_bar, "[aria-label=Mistaken] button:last-of-type")
  for means in [Means.space_bar, :mouse] { let_up(tab, means) }
  expect tab.has_text(css(".mind h2"), "Clover")
}
