import shading { Vec2 }
import test_tabs { becomes_true, css, open_tab }
import ./life/crop
import ./life/jay { Jay, Mood }
import ./life/meadow { center_of }
import ./life/world { World }
import ./page/picking
import ./picture/bubbles { Bubble }
import ./picture/motes
import ./picture/threads
import ./picture/trees
import ./picture/weather { Weather }
import ./rules/acorns { Twig }
import ./viewer {
  Viewer, hidden, is_blue, is_brown, is_golden, is_green, is_holly, is_in_the_open, is_red,
  is_white, story,
}

with test_tabs

const open_grass = vec2(95, 84)
const top_of_sky: F32 = -28

test "a browser with no GPU is told what it needs" {
  expect open_tab("/").is_visible("This page needs WebGPU.")
}

test "the first visit in README.md goes as shown" {
  set_time_limit(8m)
  var viewer = Viewer()
  tab = viewer.tab
  viewer.pass(each(1s, 8s))
  viewer.click_at(viewer.twin.wood.oaks[0].root - vec2(0, 3))
  expect tab.count(css(".hint, .mind")) == 0
  viewer.pass(15s)
  expect hidden(tab) != "0 hidden"

  viewer.pause()
  for _ in 0..12 {
    if tab.count(css(".memory")) == 0 { tab.click("Next jay") }
  }

  expect tab.texts(css(".memory b")) == tab.texts(css(".pin-number"))
  expect tab.texts(css(".memory small")).has("It's still there.")
  tab.click(css(".mind li:first-child button"))
  lines = story(tab)
  expect lines[1] == "Fell from one of the first oaks." and lines[2].ends_with(" picked it up.")
  expect lines[3].contains(" hid it, ")

  tab.click("Pause")
  expect becomes_true(2m, () => story(tab).size > lines.size)
  tab.press("escape")
  expect tab.count(css(".trail")) == 0
}

test "the meadow has a sky and a pond, is white in winter and is green in spring" {
  set_time_limit(8m)
  var viewer = Viewer()
  viewer.look()
  expect is_blue(viewer.color_at(meadow.pond_center))
  expect viewer.color_at(vec2(110, -27)).b > 200
  expect not is_white(viewer.color_at(open_grass))

  viewer.hurry()
  viewer.pass(21s)
  viewer.look()
  expect is_white(viewer.color_at(open_grass))
  flakes = List.filled_by(420, seed => motes.snowflake(seed, viewer.weather(), top_of_sky))
  against_the_hills = flakes.filter(
    flake => flake.radius > 0.3 and -14 < flake.center.y < -6 and 0 < flake.center.x < 180
  )
  expect not against_the_hills.is_empty()
  for flake in against_the_hills { expect is_white(viewer.color_at(flake.center)) }

  viewer.pass(7.5s)
  viewer.look()
  expect is_green(viewer.color_at(open_grass))
  butterfly = motes.butterfly(1, viewer.weather())
  expect viewer.finds(butterfly.center, 0.25, color => color.r > 220 and color.b < 160)
}

test "an oak has a trunk, a crown and a shadow, and a click brings its acorns down" {
  set_time_limit(8m)
  var viewer = Viewer()
  oak = viewer.twin.wood.oaks[0]
  viewer.look()
  expect is_brown(viewer.color_at(oak.root - vec2(0, 3)))
  expect is_golden(viewer.color_at(oak.crown()))
  expect viewer.color_at(oak.root + vec2(5, 2)).g + 15 < viewer.color_at(oak.root + vec2(5, 13)).g

  viewer.click_at(oak.root - vec2(0, 3))
  viewer.twin.shake(oak.id, 1)
  viewer.pass(1.25s)
  viewer.look()
  landed = viewer.twin.crop.landed(viewer.twin.hoard)
  in_view = landed.filter(spot => is_in_the_open(viewer.twin, center_of(spot)))
  expect landed.size >= 5 and not in_view.is_empty()
  for spot in in_view {
    expect is_golden(viewer.color_at(center_of(spot) + vec2(0, 0.2)))
  }

  viewer.pass(500ms)
  viewer.look()
  leaves = motes.in_the_air(viewer.twin, viewer.weather(), top_of_sky).filter(mote => {
    mote.kind == :leaf
      and mote.opacity == 1
      and viewer.twin.wood.oak_under(mote.center) is none
      and picking.jay_near(mote.center, viewer.twin) is none
  })

  expect leaves.size >= 3
  for leaf in leaves { expect viewer.color_at(leaf.center).r > 190 }
}

test "each jay is drawn where it is, and leaves a mound where it buries an acorn" {
  set_time_limit(8m)
  var viewer = Viewer()
  viewer.look()
  on_the_grass =
    viewer.twin.flock.jays.filter(jay => viewer.twin.wood.oak_under(jay.body()) is none)
  expect on_the_grass.size >= 8
  for jay in on_the_grass { expect viewer.finds(jay.body(), 0.4, is_blue) }

  viewer.shake_oak()
  viewer.pass(12s)
  viewer.look()
  mounds = viewer.twin.hoard.acorns.hiding_places()
    .map(center_of)
    .filter(at => is_in_the_open(viewer.twin, at))
  expect mounds.size >= 3
  for at in mounds { expect is_brown(viewer.color_at(at)) }
}

test "earth flies as a jay digs" {
  set_time_limit(8m)
  var viewer = Viewer()
  viewer.shake_oak()
  viewer.look_when(world => plain_crumbs(world).size >= 2)
  for at in plain_crumbs(viewer.twin) { expect is_brown(viewer.color_at(at)) }
}

fn plain_crumbs(world: World) -> List<Vec2> {
  motes.in_the_air(world, Weather(world.time(), world.date().phase), top_of_sky)
    .filter(mote => mote.kind == :speck and mote.opacity == 1)
    .map(mote => mote.center)
    .filter(at => is_in_the_open(world, at))
}

test "a hedge grows where the pointer is dragged, and the shears cut a gap in it" {
  set_time_limit(8m)
  var viewer = Viewer()
  (left, middle, right) = (vec2(80, 64), vec2(95, 64), vec2(110, 64))
  viewer.tab.click("Hedge")
  expect viewer.tab.is_visible("Drag to grow a hedge. No jay can see through it.")
  viewer.drag(left, right)
  viewer.pass(1s)
  viewer.look()
  expect [left, middle, right].all(at => viewer.finds(at, 0.6, is_holly))

  viewer.tab.click("Shears")
  viewer.click_at(middle)
  viewer.pass(500ms)
  viewer.look()
  expect viewer.finds(left, 0.6, is_holly) and not viewer.finds(middle, 0.6, is_holly)
}

test "a jay that notices a spectator has a red bubble, and the spectator has an eye" {
  set_time_limit(8m)
  var viewer = Viewer()
  viewer.shake_oak()
  viewer.look_when(
    world => has_plain_bubble(world, :alarmed) and has_plain_bubble(world, :watchful)
  )
  for bubble in plain_bubbles(viewer.twin, :alarmed) {
    expect is_red(viewer.color_at(bubble.center + vec2(1, 0)))
  }

  for bubble in plain_bubbles(viewer.twin, :watchful) {
    expect viewer.finds(bubble.center, 0.45, is_blue)
    expect is_white(viewer.color_at(bubble.center + vec2(0, 1.25)))
  }
}

fn has_plain_bubble(world: World, mood: Mood) -> Bool { not plain_bubbles(world, mood).is_empty() }

// The bubbles that are at their full size, and that no other overlaps.
fn plain_bubbles(world: World, mood: Mood) -> List<Bubble> {
  all = world.flock.jays.filter_map(Bubble.of)
  all.filter(bubble => {
    is_alone = all.count(other => (other.center - bubble.center).length() < 4) == 1
    bubble.mood == mood and bubble.radius > 1.6 and is_alone
  })
}

test "a forgotten acorn grows into a sapling" {
  set_time_limit(8m)
  var viewer = Viewer()
  viewer.shake_oak()
  viewer.hurry()
  viewer.pass(38s)
  viewer.look()
  saplings = viewer.twin.wood.oaks.filter(oak => {
    oak.id >= 4 and oak.is_alive() and viewer.twin.wood.oak_under(oak.crown()) == oak.id
  })

  expect saplings.size >= 5
  for oak in saplings { expect viewer.finds(oak.crown(), 1.5, is_golden) }
}

test "a burial that's seen is ringed, and a theft leaves a dark hole" {
  set_time_limit(8m)
  var viewer = Viewer()
  viewer.shake_oak()
  viewer.look_when(world => not threads.glances(world).is_empty())
  expect viewer.finds(threads.glances(viewer.twin)[0].to + vec2(0, 1.8), 0.1, is_white)

  viewer.hurry()
  viewer.look_when(world => plain_hole(world) is not none)
  expect plain_hole(viewer.twin) is some(at) and viewer.color_at(at).g < 50
}

fn plain_hole(world: World) -> Vec2? {
  world.flock.chronicle.events
    .filter(event => event.deed is :robbed(_) and world.time() < event.time + 5.0)
    .map(event => center_of(event.spot))
    .first_where(at => is_in_the_open(world, at))
}

test "acorns hang on a bare oak until a drag shakes them off, and then show in the jays' beaks" {
  set_time_limit(8m)
  var viewer = Viewer()
  viewer.hurry()
  viewer.pass(20s)
  viewer.look()

  // A jay would be drawn over the acorns.
  oak = viewer.twin.wood.oaks
      .filter(oak => viewer.twin.flock.jays.all(jay => (jay.body() - oak.crown()).length() > 25))
      .max_by(oak => crop.laden_twigs(oak, viewer.twin.hoard).size)
    else panic("every oak has a jay in the way")
  hanging = crop.laden_twigs(oak, viewer.twin.hoard)
  expect hanging.size >= 5 and hanging.all(twig => shows_acorn(viewer, twig))

  (trunk, pull) = (oak.root - vec2(0, 2), vec2(20, 0))
  viewer.drag(trunk, trunk - pull)
  viewer.twin.shake(oak.id, 1)
  viewer.twin.shake(oak.id, -3)
  viewer.pass(500ms)
  viewer.look()
  bare = hanging.filter(twig => not viewer.twin.hoard.acorns.has(:hanging(twig)))
  expect bare.size >= 3
  for twig in hanging { expect shows_acorn(viewer, twig) == not bare.has(twig) }

  viewer.look_when(world => lone_carrier(world) is not none)
  jay = lone_carrier(viewer.twin) else panic("look_when found one")
  expect viewer.finds(jay.body() + vec2(jay.facing * 3.3, 0.3), 0.3, is_golden)
}

fn shows_acorn(viewer: Viewer, twig: Twig) -> Bool {
  oak = trees.in_the_wind(viewer.twin.wood.oaks[twig.oak], viewer.weather())
  viewer.finds(oak.bough(twig.number) + vec2(0, 0.2), 0.15, is_golden)
}

fn lone_carrier(world: World) -> Jay? {
  world.flock.jays.first_where(jay => {
    is_alone = world.flock.jays.count(other => (other.body() - jay.body()).length() < 9) == 1
    is_alone and world.hoard.is_carrying(jay.id) and jay.velocity.length() > 20
  })
}

test "a thief's bubble has a mask, and a baffled jay's has a question mark" {
  set_time_limit(8m)
  var viewer = Viewer()
  (edge_of_mask, dot) = (vec2(1.2, -0.1), vec2(0, 0.95))
  viewer.shake_oak()
  viewer.hurry()
  for mood in [Mood.gleeful, Mood.baffled] {
    viewer.look_when(world => has_plain_bubble(world, mood))
    center = plain_bubbles(viewer.twin, mood)[0].center
    expect is_white(viewer.color_at(center + edge_of_mask)) == (mood == :baffled)
    expect is_white(viewer.color_at(center + dot)) == (mood == :gleeful)
  }
}

test "the world is drawn again, as it was, after the GPU has been lost" {
  set_time_limit(8m)
  var viewer = Viewer()
  viewer.tab.click("Hedge")
  viewer.drag(vec2(10, 64), vec2(20, 64))
  viewer.tab.lose_gpu(missing_for: 1s)
  viewer.pass(4s)
  viewer.look()
  expect viewer.finds(vec2(15, 64), 0.6, is_holly)
}

test "the buttons and a jay's beliefs fit on a phone" {
  tab = open_tab("/")
  tab.resize(360, 740)
  tab.click("Next jay")
  for part in [css(".buttons"), css(".mind")] {
    box = tab.bounding_box(part)
    expect box.x >= 0.0 and box.x + box.width <= 360.0 and not tab.overflows_horizontally(part)
  }
}
