import shading { Vec2, direction, vec2 }
import ./trials { grown_hedge }

test "a hedge has no gaps, but can be seen around" {
  hedges = grown_hedge(vec2(50, 10), vec2(50, 40))
  for tenth in 100..=400 {
    expect hedges.block(vec2(40, F32(tenth) / 10), vec2(60, F32(tenth) / 10))
  }

  expect not hedges.block(vec2(40, 45), vec2(60, 45))
  expect not hedges.block(vec2(30, 20), vec2(46, 20))
}

// The proofs about sight rest on `block`, so this checks it by walking along the line.
test "a bush blocks a line just when it touches it" (from: (u8, u8), to: (u8, u8)) {
  root = vec2(12, 12)
  hedges = grown_hedge(root, root)
  (eye, target) = (vec2(F32(from.0), F32(from.1)) / 10, vec2(F32(to.0), F32(to.1)) / 10)
  gaps = List.filled_by(501, step => (eye + (target - eye) * F32(step) / 500 - root).length())
  if gaps.any(gap => gap < 2.29) { expect hedges.block(eye, target) }
  if gaps.all(gap => gap > 2.31) { expect not hedges.block(eye, target) }
}

test "a hedge blocks nothing until it has begun to grow" {
  var hedges = Hedges()
  hedges.plant(vec2(50, 10), vec2(50, 40))
  expect not hedges.block(vec2(40, 10), vec2(60, 10))
}

test "cutting opens a gap, and leaves the rest" {
  var hedges = grown_hedge(vec2(50, 10), vec2(50, 40))
  hedges.cut(vec2(50, 25), vec2(50, 25))
  hedges.step(1)
  expect not hedges.block(vec2(40, 25), vec2(60, 25))
  expect hedges.block(vec2(40, 35), vec2(60, 35))
}

test "a hedge that's cut and drawn again before the next step grows back" {
  var hedges = grown_hedge(vec2(50, 10), vec2(50, 40))
  hedges.cut(vec2(50, 10), vec2(50, 40))
  hedges.plant(vec2(50, 10), vec2(50, 40))
  hedges.step(2)
  expect hedges.block(vec2(40, 25), vec2(60, 25))
}

test "a stroke that acts at once finishes what it passes over, and leaves the rest half grown" {
  var hedges = Hedges()
  for x in [F32(20), 50, 80] { hedges.plant(vec2(x, 10), vec2(x, 25)) }
  hedges.step(0.6)
  hedges.plant(vec2(50, 10), vec2(50, 40))
  hedges.finish_growing(vec2(50, 10), vec2(50, 40))
  hedges.cut(vec2(80, 10), vec2(80, 25), at_once: true)
  expect hedges.bushes.size == 7 + 14
  for bush in hedges.bushes {
    expect bush.growth == (if bush.at.x < 30 { F32(0.5) } else { 1 })
  }
}

test "cutting makes room at once, so that the oldest hedge is spared" {
  var hedges = Hedges()
  for row in 0..3 {
    hedges.plant(vec2(0, F32(row) * 10), vec2(180, F32(row) * 10))
  }

  hedges.step(2)
  hedges.cut(vec2(0, 20), vec2(180, 20))
  expect hedges.plant(vec2(0, 30), vec2(180, 30))
  hedges.step(2)
  expect hedges.block(vec2(1, -5), vec2(1, 5))
}

// A stroke of the pointer, anywhere above the pond.
data Stroke { from: (u8, u8), to: (u8, u8), is_cutting: Bool, is_paused: Bool }

fn Stroke.at(self, share: F32) -> Vec2 {
  vec2(F32(@from.0), F32(@from.1)).mix(vec2(F32(@to.0), F32(@to.1)), share) * vec2(0.5, 0.1)
}

fn Stroke.places(self) -> List<Vec2> { List.filled_by(201, step => @at(F32(step) / 200)) }

// Five strokes can't reach the limit on bushes.
test "a hedge stands wherever one was drawn and not cut since" (strokes: [Stroke; 5]) {
  var hedges = Hedges(), hedged = List<Vec2>()
  for stroke in strokes {
    places = stroke.places()
    if stroke.is_cutting {
      hedges.cut(stroke.at(0), stroke.at(1))

      // The shears reach 4 paces, and a bush covers 2.3 more.
      hedged.retain(at => places.all(cut => distance(cut, at) > 6.4))
    } else {
      hedges.plant(stroke.at(0), stroke.at(1))
      hedged.extend(places)
    }

    if not stroke.is_paused { hedges.step(2) }
  }

  hedges.step(2)
  for at in hedged { expect hedges.block(at, at) }
}

test "nothing grows in the pond or the sky" {
  expect grown_hedge(meadow.pond_center, meadow.pond_center + vec2(9, 0)).bushes.is_empty()
  expect grown_hedge(vec2(0, -10), vec2(90, -10)).bushes.is_empty()
}

test "a stroke stops at the 300th bush, and the older ones all stay" {
  var hedges = Hedges()
  for row in 0..8 {
    expect hedges.plant(vec2(0, F32(row) * 5), vec2(180, F32(row) * 5)) == (row < 3)
  }

  expect hedges.bushes.size == 300
  expect List.filled_by(5, row => hedges.bushes.count(bush => (bush.at.y - F32(row) * 5).abs() < 1))
    == [81, 81, 81, 57, 0]

  // Neither of these asks for a new bush.
  expect hedges.plant(vec2(0, 0), vec2(180, 0))
  expect hedges.plant(meadow.pond_center, meadow.pond_center)
}

test "the view that's drawn ends just where a jay's sight is blocked" (x: u8, y: u8, angle: u8) {
  hedges = grown_hedge(vec2(20, 10), vec2(30, 40))
  (eye, heading) = (vec2(F32(x), F32(y)) / 5, direction(F32(angle)))
  clear = hedges.around(eye, 25).clear_distance(eye, heading, 25)
  if clear > 0.01 { expect not hedges.block(eye, eye + heading * (clear - 0.01)) }
  if clear < 25 { expect hedges.block(eye, eye + heading * (clear + 0.01)) }
}
