import shading { vec2 }
import test_tabs
import ../viewer { Viewer, is_blue }

with test_tabs

// Whether the view is where it would come to rest, if it had been following this jay.
fn shows_jay(edit viewer: Viewer, id: JayId) -> Bool {
  body = viewer.twin.flock.jays[id].body()
  for _ in 0..600 { viewer.camera.track(body) }
  viewer.look()
  viewer.finds(body, 0.6, is_blue) and viewer.finds(body, 0.6, color => color.r > 100)
}

test "on a phone, the view goes to a jay that's chosen during a pause" {
  set_time_limit(8m)
  var viewer = Viewer()
  viewer.tab.resize(360, 740)
  viewer.camera.resize(vec2(360, 740))
  viewer.pass(500ms)
  viewer.pause()
  viewer.tab.click("Next jay")
  expect shows_jay(edit viewer, 0)
}
