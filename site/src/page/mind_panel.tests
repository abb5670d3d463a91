import shading { vec2 }
import test_tabs { css, open_tab }
import ../life/sight
import ../life/world { World }
import ../picture/minds_eye { moved_to, to_pin_head }
import ../viewer { Viewer, is_blue, is_golden, is_holly, is_pink, is_red }

with test_tabs

// A jay that's wrong about a reburied acorn and right about another, and whose pins don't overlap.
fn fooled_jay(world: World) -> JayId? {
  world.flock.jays.first_where(jay => {
    known = insights(world, jay.id)
    known.any(insight => insight.is_right)
      and known.any(insight => not insight.is_right and insight.truth is some(:buried(_)))
      and known.all(a => known.count(b => (a.believed_at() - b.believed_at()).length() < 8) == 1)
  })?.id
}

test "a selected jay's beliefs are listed and pinned, and its mistakes are marked" {
  set_time_limit(8m)
  var viewer = Viewer()
  viewer.shake_oak()
  viewer.look_when(world => fooled_jay(world) is not none)
  id = fooled_jay(viewer.twin) else panic("look_when found one")
  viewer.pause()
  for _ in 0..=id { viewer.tab.click("Next jay") }
  viewer.look()

  known = insights(viewer.twin, id)
  expect viewer.tab.has_text(css(".mind h2"), names[id])
  expect viewer.tab.texts(css(".memory q")) == known.map(wording.belief)
  expect viewer.tab.texts(css(".memory small")) == known.map(wording.truth)
  expect viewer.tab.count(css(".unused")) == 6 - known.size
  for insight in known {
    head = insight.believed_at() + to_pin_head
    is_there = viewer.twin.hoard.acorns.has(:buried(insight.belief.spot))
    expect is_pink(viewer.color_at(head)) == not is_there

    stem = viewer.color_at(head + vec2(0, 2.2))
    expect is_blue(stem) == (insight.belief.hider != id)
    expect is_red(stem) == (insight.belief.spectator is not none)
    expect is_blue(stem) or is_golden(stem)
    if moved_to(insight, viewer.twin) is some(at) { expect viewer.finds(at, 2.2, is_pink) }
  }
}

test "clicking a jay dims what it can't see, and clicking the grass lets it go" {
  set_time_limit(8m)
  var viewer = Viewer()
  jay = viewer.twin.flock.jays[5]
  (near, screened) = (jay.ground() + vec2(-14, 3), jay.ground() + vec2(16, 3))
  far = jay.ground() + vec2(0, sight.range + 2)
  viewer.tab.click("Hedge")
  viewer.drag(jay.ground() + vec2(8, -8), jay.ground() + vec2(8, 8))
  viewer.pass(750ms)
  viewer.pause()
  viewer.look()
  before = [near, screened, far].map(at => viewer.color_at(at).g)

  viewer.tab.click("Touch")
  viewer.click_at(jay.body())
  viewer.look()
  expect viewer.tab.has_text(css(".mind h2"), "Juniper")
  expect viewer.tab.is_visible("Idling, with one eye on the others.")
  expect viewer.color_at(near).g == before[0]
  expect viewer.color_at(screened).g < before[1] - 25 and viewer.color_at(far).g < before[2] - 25

  viewer.click_at(vec2(10, 70))
  expect viewer.tab.count(css(".mind")) == 0
}

test "during a pause, a hedge and the dark behind it come and go at once" {
  set_time_limit(8m)
  var viewer = Viewer()
  juniper = viewer.twin.flock.jays[5]
  (behind, in_front) = (juniper.ground() + vec2(8, -8), juniper.ground() + vec2(8, 8))
  (along, beyond) = ([behind, behind.mix(in_front, 0.5), in_front], juniper.ground() + vec2(16, 0))
  viewer.pause()
  viewer.click_at(juniper.body())
  viewer.look()
  (grass, bright) = (along.map(at => viewer.color_at(at)), viewer.color_at(beyond))

  viewer.tab.click("Hedge")
  viewer.drag(behind, in_front)
  viewer.look()
  expect viewer.color_at(beyond).g < bright.g - 25
  viewer.tab.press("escape")
  viewer.look()
  expect along.all(at => viewer.finds(at + vec2(1.5, 0), 0.3, is_holly))

  for _ in 0..=5 { viewer.tab.press("j") }
  viewer.tab.click("Shears")
  viewer.drag(behind, in_front)
  viewer.look()
  expect along.map(at => viewer.color_at(at)) == grass and viewer.color_at(beyond) == bright
}

test "a jay's beliefs leave the meadow in view on a phone that's held sideways" {
  tab = open_tab("/")
  tab.resize(667, 375)
  tab.click("Next jay")
  expect tab.bounding_box(css(".mind")).height < 150.0
}

// The view keeps a chosen jay near the middle of the window.
test "on any screen, a full mind's cards end above the middle" {
  set_time_limit(8m)
  var viewer = Viewer()
  viewer.shake_oak()
  viewer.hurry()
  viewer.pass(12s)
  viewer.pause()
  id = viewer.twin.hoard.minds.find_where(mind => mind.beliefs.size == 6)
    else panic("no mind is full")
  for _ in 0..=id { viewer.tab.press("j") }
  for (short, long) in [(360, 640), (375, 667), (360, 740), (390, 844), (768, 1024), (1080, 1920)] {
    for (width, height) in [(short, long), (long, short)] {
      viewer.tab.resize(width, height)
      box = viewer.tab.bounding_box(css(".mind"))
      expect box.y + box.height < F64(height) / 2.0
      expect not viewer.tab.overflows_horizontally(css(".mind"))
    }
  }
}
