import ./camera { Band }

// A small `spread` crowds the pins together, and a `spread` of 0 puts them all in one place.
data Pins { corner: (u8, u8), offsets: [(u8, u8); 6], spread: u8 }

fn Pins.spots(self) -> List<Vec2> {
  corner = vec2(F32(@corner.0), F32(@corner.1) / 2) - 30
  @offsets.map(((x, y)) => corner + vec2(F32(x), F32(y)) * (F32(@spread) / 300).powi(2))
}

test "every number shows, at its pin or on the side toward it, and none at the edge hides another" (
  pins: Pins,
  jay: (u8, u8),
  is_sideways: Bool,
) {
  var camera = Camera()
  (window, top) = if is_sideways { (vec2(640, 360), F32(180)) } else { (vec2(390, 780), F32(300)) }
  bottom = window.y - 55
  camera.resize(window, Band { top, bottom })

  places = place(pins.spots(), vec2(F32(jay.0), F32(jay.1) / 3), camera)
  expect places.size == 6
  for index, at in places {
    expect 9 <= at.x <= window.x - 9 and top + 9 <= at.y <= bottom - 9
    pin = camera.to_window(pins.spots()[index] - vec2(0, 5.89)) + vec2(14, 2)
    if 12 < pin.x < window.x - 12 and top + 12 < pin.y < bottom - 12 {
      expect (at - pin).length() < 0.01
    }

    if (at - pin).length() < 0.01 { continue }
    expect places.count(other => (other.x - at.x).abs() < 18 and (other.y - at.y).abs() < 18) == 1

    // Six numbers don't fit down the side of a phone that's held sideways, and take two columns.
    side: F32 = if is_sideways { 34 } else { 12 }
    expect (pin.x < 12 and at.x < side)
      or (pin.x > window.x - 12 and at.x > window.x - side)
      or (pin.y < top + 12 and at.y < top + 12)
      or (pin.y > bottom - 12 and at.y > bottom - 12)
  }
}

test "a number at the edge is on the way from the jay to its pin" {
  camera = Camera()
  spot = camera.to_meadow(vec2(1058, 1456) - vec2(14, 2)) + vec2(0, 5.89)
  at = place([spot], camera.to_meadow(vec2(480, 300)), camera)[0]
  expect (at - vec2(624.5, 589)).length() < 0.1
}
