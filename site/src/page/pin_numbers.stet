// Where the numbers of a chosen jay's pins go, in the page's pixels.
import shading { Vec2, vec2 }
import ../picture/minds_eye { to_pin_head }
import ./camera { Camera }

// A number is 18 pixels across in mind_panel.css, and this leaves a gap around it.
const spacing: F32 = 22

// The middle of each pin's number, given the spots in the meadow that the pins mark. It's beside
// its pin if that's in the clear part of the window, and otherwise at the edge of that part, on the
// way to it from `jay`.
pub fn place(spots: [Vec2], jay: Vec2, camera: Camera) -> List<Vec2> {
  room = Room {
    low: vec2(0, camera.clear.top) + spacing / 2,
    high: vec2(camera.window.x, camera.clear.bottom) - spacing / 2,
  }

  var places = spots.map(spot => camera.to_window(spot + to_pin_head * 1.55) + vec2(14, 2))
  var taken = places.filter(at => room.has(at))
  for edit at in places {
    if room.has(at) { continue }
    at = room.free_edge(room.nearest(camera.to_window(jay)), at, taken)
    taken.push(at)
  }

  places
}

// The corners between which a number's middle has to be, for all of it to show.
data Room { low: Vec2, high: Vec2 }

fn Room.nearest(self, at: Vec2) -> Vec2 { at.max(@low).min(@high) }

fn Room.has(self, at: Vec2) -> Bool { @nearest(at) == at }

// A number whose place is taken slides along its edge, to just beyond one of the others.
fn Room.free_edge(self, from: Vec2, pin: Vec2, taken: [Vec2]) -> Vec2 {
  nearest = @nearest(pin)
  (across, down) = (share_inside(from.x, nearest.x, pin.x), share_inside(from.y, nearest.y, pin.y))
  exit = @nearest(from.mix(pin, min(across, down)))
  var choices: List<Vec2> = [exit]
  for beside in taken.flat_map(other => [other - spacing, other + spacing]) {
    choices.push(if down < across { vec2(beside.x, exit.y) } else { vec2(exit.x, beside.y) })
  }

  // A low window's side can fill up, and then the number goes next to one that's there.
  inner = taken.flat_map(other => [other - vec2(spacing, 0), other + vec2(spacing, 0)])
  @closest_free(choices, exit, taken) else @closest_free(inner, exit, taken) else exit
}

fn share_inside(from: F32, edge: F32, to: F32) -> F32 {
  if edge == to { 1 } else { (edge - from) / (to - from) }
}

fn Room.closest_free(self, choices: [Vec2], to: Vec2, taken: [Vec2]) -> Vec2? {
  choices
    .filter(at => @has(at) and taken.all(other => are_apart(at, other)))
    .min_by(at => (at - to).length())
}

// This allows a pixel for rounding.
fn are_apart(a: Vec2, b: Vec2) -> Bool { max((a.x - b.x).abs(), (a.y - b.y).abs()) > spacing - 1 }
