test "the spot near any place is on dry land" {
  for x in -20..400 {
    for y in -20..200 {
      expect is_dry_land(center_of(spot_near(vec2(F32(x), F32(y)) / 2)))
    }
  }
}

expect spot_near(vec2(10.4, 20.6)) == Spot { x: 10, y: 21 }
expect center_of(Spot { x: 10, y: 21 }) == vec2(10, 21)
expect distance(vec2(1, 2), vec2(4, -2)) == 5
