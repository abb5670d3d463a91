import shading { vec2 }
import test_tabs { BoundingBox, css }
import ../life/characters { names }
import ../life/meadow { center_of }
import ../viewer { Viewer, frame_time, is_blue, paused_at }

with test_tabs

// Whether the view is where it would come to rest, if it had been following this jay.
fn shows_jay(edit viewer: Viewer, id: JayId) -> Bool {
  body = viewer.twin.flock.jays[id].body()
  viewer.measure()
  for _ in 0..600 { viewer.camera.track(body) }
  viewer.look()
  viewer.finds(body, 0.6, is_blue) and viewer.finds(body, 0.6, color => color.r > 100)
}

test "on a phone, the view goes to a jay that's chosen during a pause" {
  set_time_limit(8m)
  var viewer = Viewer()
  viewer.resize(360, 740)
  viewer.pass(500ms)
  viewer.pause()
  viewer.tab.click("Next jay")
  expect shows_jay(edit viewer, 0)
}

test "on a phone, Burdock shows between its cards and the buttons" {
  set_time_limit(8m)
  var viewer = paused_at(35, device: :narrow_window)
  for id in 0..9 {
    viewer.tab.press("j")
    viewer.camera.jump_to(viewer.twin.flock.jays[id].body())
  }

  expect viewer.tab.has_text(css(".mind h2"), "Burdock")
  burdock = viewer.twin.flock.jays[8].body()
  expect shows_jay(edit viewer, 8)
  expect viewer.is_clear_around(burdock, 3)

  // It stays there when the phone is turned on its side.
  viewer.resize(780, 390)
  expect shows_jay(edit viewer, 8) and viewer.is_clear_around(burdock, 3)
}

test "on a phone, each jay in turn is in the clear, with a number for each of its beliefs" {
  set_time_limit(8m)
  var viewer = paused_at(35, device: :narrow_window), out_of_view = 0
  for id in 0..jay_count {
    viewer.tab.press("j")
    viewer.camera.jump_to(viewer.twin.flock.jays[id].body())
    viewer.pass(frame_time)
    viewer.measure()
    viewer.camera.uncover_target()
    expect viewer.is_clear_around(viewer.twin.flock.jays[id].body(), 3)

    beliefs = viewer.twin.hoard.minds[id].beliefs
    expect viewer.tab.texts(css(".pin-number"))
      == List.filled_by(beliefs.size, index => "{index + 1}")
    if beliefs.is_empty() { continue }
    boxes = viewer.tab.bounding_boxes(css(".pin-number"))
    for index, box in boxes {
      expect viewer.is_clear(box)
      pin = viewer.camera.to_window(center_of(beliefs[index].spot) - vec2(0, 6)).to_f64()
      if viewer.is_clear(BoundingBox { x: pin.x, y: pin.y - 10.0, width: 26, height: 24 }) {
        expect (box.x - pin.x).abs() < 9.0 and (box.y - pin.y).abs() < 9.0
      } else {
        out_of_view += 1
        expect boxes.count(other => other.overlaps(box)) == 1
      }
    }
  }

  expect out_of_view >= 10
}

test "a pause finds a jay that the view hasn't caught up with" {
  set_time_limit(8m)
  var viewer = Viewer()
  viewer.resize(360, 740)
  viewer.pass(500ms)
  body = viewer.twin.flock.jays[0].body()
  expect viewer.camera.to_window(body).x > 360
  viewer.tab.press("j")
  viewer.pause()
  viewer.look()
  viewer.camera.track(body)
  viewer.measure()
  viewer.camera.uncover_target()
  expect viewer.finds(body, 0.6, color => color.r > 100) and viewer.is_clear_around(body, 3)
}

type Way = pointer | key | gossip

test "the view goes to a chosen jay, whichever way it's chosen" {
  set_time_limit(8m)
  var viewer = Viewer()
  viewer.shake_oak()
  viewer.pass(12s)
  viewer.pause()
  for _ in 0..8 { viewer.tab.scroll_by(css("canvas"), 0.0, -100.0) }
  viewer.camera.pan_and_zoom(Motion { x: 480, y: 300, scale: 4 })

  middle = viewer.camera.to_meadow(vec2(480, 300))
  bodies = viewer.twin.flock.jays.map(jay => jay.body()).sorted_by(at => (at - middle).length())
  match each(Way.pointer, :key, :gossip) {
    :pointer => viewer.click_at(bodies[0])
    :key => viewer.tab.press("j")
    :gossip => viewer.tab.click(css(".gossip li:first-child button"))
  }

  id = names.find_where(name => viewer.tab.has_text(css(".mind h2"), name))
    else panic("no jay was chosen")
  expect shows_jay(edit viewer, JayId(id))
}
