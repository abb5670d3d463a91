// What the meadow shows of a followed acorn.
import shading { direction, vec2 }
import test_tabs { TestColor, css, wait }
import ../life/characters { names }
import ../life/meadow { center_of }
import ../life/trials
import ../life/world { steps_per_second }
import ../rules/acorns { AcornId, Spot }
import ../viewer {
  Viewer, frame_time, hurried_to, is_golden, is_pink, middle_of, press_card, title,
}

with test_tabs

const yarrow = 11
const old_hole = vec2(71, 51)
const new_hole = vec2(50, 32)

fn is_bright_gold(color: TestColor) -> Bool { color.r > 225 and color.g > 180 and color.b < 150 }

// A jay or its bubble may hide some of the ring.
fn has_ring(viewer: Viewer, at: Vec2) -> Bool {
  around = List.filled_by(8, eighth => at + direction(F32(eighth) * 0.785) * 2.2)
  around.count(point => is_bright_gold(viewer.color_at(point))) >= 5
}

fn has_name_beside(viewer: Viewer, jay: JayId) -> Bool {
  middle = middle_of(viewer.tab.bounding_box(css(".name-tag", text: names[jay])))
  (viewer.camera.to_meadow(middle) - viewer.twin.flock.jays[jay].body()).length() < 8
}

fn place_of(acorn: AcornId, world: World) -> Vec2? {
  match world.hoard.acorns.place_of(acorn) {
    some(:fallen(spot) | :buried(spot)) => center_of(spot)
    some(:carried(jay)) => world.flock.jays[jay].body()
    else => world.wood.oaks.first_where(oak => oak.origin?.acorn == acorn and oak.decay < 1)?.root
  }
}

// Moves the twin's camera after the acorn, as the page's should move, and draws the last frame.
fn follow_until(edit viewer: Viewer, acorn: AcornId, seconds: Int) {
  while viewer.twin.hoard.now < seconds {
    viewer.measure()
    viewer.tab.set_gpu_drawing(viewer.twin.hoard.now == seconds - 1)
    wait(frame_time)
    for _ in 0..steps_per_second {
      viewer.twin.step()
      if place_of(acorn, viewer.twin) is some(at) { viewer.camera.track(at) }
    }
  }

  viewer.tab.set_gpu_drawing(false)
}

fn in_beak(viewer: Viewer, jay: JayId) -> Vec2 {
  Bird(viewer.twin.flock.jays[jay], true, viewer.weather().time).acorn()
}

test "the ring goes with an acorn from the ground to a beak, and the carrier is named" {
  set_time_limit(8m)
  var viewer = hurried_to(6)
  acorn = viewer.twin.hoard.acorns.held[:fallen(Spot { x: 25, y: 39 })]
  viewer.tab.click("Follow")
  viewer.pause()
  viewer.click_at(vec2(25, 39))
  viewer.look()
  expect has_ring(viewer, vec2(25, 39)) and viewer.tab.count(css(".name-tag")) == 0

  viewer.hurry()
  follow_until(edit viewer, acorn, 9)
  expect has_ring(viewer, in_beak(viewer, yarrow)) and not has_ring(viewer, vec2(25, 39))
  expect viewer.finds(in_beak(viewer, yarrow), 0.3, is_golden)
  expect viewer.tab.texts(css(".name-tag")) == ["Yarrow"] and has_name_beside(viewer, yarrow)
}

test "an acorn that's still falling is picked and ringed where it's drawn" {
  set_time_limit(8m)
  var viewer = Viewer()
  (tab, in_the_air, landing) = (viewer.tab, vec2(35.15, 21.35), Spot { x: 34, y: 36 })
  viewer.pass(5.25s)
  viewer.pause()
  expect viewer.twin.crop.falls.any(fall => fall.to == landing)
  tab.click("Follow")
  viewer.click_at(vec2(35, 21))
  viewer.look()
  expect title(tab) == "On the ground."
  expect has_ring(viewer, in_the_air) and not has_ring(viewer, center_of(landing))

  tab.press("escape")
  viewer.click_at(vec2(35, 14))
  expect title(tab) == "This oak was here before the jays."
}

test "the jays that remember an acorn are named, with a line to each hole, in a bright meadow" {
  set_time_limit(8m)
  var viewer = hurried_to(34)
  viewer.pause()
  viewer.tab.click("Follow")
  viewer.look()
  grass = viewer.color_at(vec2(120, 40))
  viewer.click_at(new_hole)
  viewer.camera.jump_to(new_hole)
  viewer.measure()
  viewer.camera.uncover_target()
  viewer.look()
  expect has_ring(viewer, new_hole) and viewer.color_at(vec2(120, 40)) == grass
  expect [vec2(1, 1), vec2(-1, 1)].all(arm => is_pink(viewer.color_at(old_hole + arm * 0.8)))

  (right, mistaken) = ([2, 3, 4, 6, 8, 10, 11], [4, 5, 9])
  expect viewer.tab.texts(css(".name-tag"))
    == names.filter(name => name is not "Bramble" | "Moss" | "Hazel").map(name => "{name}")
  for jay in viewer.twin.flock.jays {
    if right.has(jay.id) or mistaken.has(jay.id) { expect has_name_beside(viewer, jay.id) }
    if right.has(jay.id) { expect has_line(viewer, jay.body(), new_hole, is_gold_line) }
    expect has_line(viewer, jay.body(), old_hole, is_pink_line) == mistaken.has(jay.id)
  }

  boxes = viewer.tab.bounding_boxes(css(".name-tag"))
  for box in boxes { expect boxes.count(other => other.overlaps(box)) == 1 }
}

// A line is a pixel wide, so its dark edges dim it.
fn is_gold_line(color: TestColor) -> Bool { color.r > 180 and color.b < 110 }

fn is_pink_line(color: TestColor) -> Bool { color.r > color.g + 30 and color.b > color.g + 30 }

fn has_line(viewer: Viewer, from: Vec2, to: Vec2, is_wanted: fn(TestColor) -> Bool) -> Bool {
  [F32(0.4), 0.55, 0.7].count(share => viewer.finds(from.mix(to, share), 0.15, is_wanted)) >= 2
}

test "on a phone, the ring stays between the panel and the buttons as the acorn is moved" {
  set_time_limit(8m)
  var viewer = hurried_to(34)
  viewer.resize(390, 780)
  acorn = viewer.twin.hoard.acorns.held[:buried(Spot { x: 50, y: 32 })]
  press_card(viewer.tab, "Yarrow", 4)
  follow_until(edit viewer, acorn, 49)
  expect title(viewer.tab) == "In Yarrow's beak."
  expect has_ring(viewer, in_beak(viewer, yarrow))
  expect viewer.is_clear_around(in_beak(viewer, yarrow), 2.5)

  follow_until(edit viewer, acorn, 52)
  expect title(viewer.tab) == "Buried."
  expect has_ring(viewer, vec2(72, 31)) and viewer.is_clear_around(vec2(72, 31), 2.5)
}

test "the ring stays with an acorn's oak until that fades, and then the view stays put" {
  set_time_limit(8m)
  var viewer = hurried_to(110)
  (spot, pond) = (Spot { x: 41, y: 26 }, vec2(143, 61))
  acorn = viewer.twin.hoard.acorns.held[:buried(spot)]
  viewer.tab.click("Follow")
  viewer.click_at(center_of(spot))

  // In so low a window, the view has to pass the top of the scene.
  viewer.resize(960, 300)
  follow_until(edit viewer, acorn, 125)
  expect has_ring(viewer, center_of(spot)) and viewer.camera.visible().top_left.y < -30

  viewer.pass_until(144)
  viewer.look()
  expect title(viewer.tab) == "Its oak has died." and not has_ring(viewer, center_of(spot))
  expect [F32(-7), 7].all(
    y => viewer.color_at(pond + vec2(0, y)).b > viewer.color_at(pond + vec2(0, y)).r
  )
}

test "an acorn that's been eaten has no ring, and one of the first oaks has one at its foot" {
  var world = World()
  trials.run_for(edit world, 65s)
  eaten = Trail.open(world, world.hoard.minds[3].beliefs[1].acorn) else panic("it has no story")
  expect Choice.acorn(eaten).ring(world) is none and Choice.acorn(eaten).target(world) is none
  expect Choice.acorn(eaten).marks(world).all(mark => mark.radius == 0)
  expect Choice.first_oak(0).ring(world) == vec2(88, 38)
  expect Choice.jay(3).marks(world).is_empty()
}
