test "snow fills the window, even when the view is past the meadow's edges" {
  top = F32(each(-100, -28, 10))
  flakes = List.filled_by(snowflakes, seed => snowflake(seed, Weather(84.0, 1.5), top))
  for strip in 0..9 {
    expect flakes.count(flake => 0 <= flake.center.y - top - F32(strip) * 13 < 13) >= 25
  }
}
