import ../life/trials { run_for }

test "no name hides another, and each is under its own jay" (seed: u8) {
  var world = World(seed)
  camera = Camera()
  world.shake(0, 1)
  run_for(edit world, 20s)
  for acorn, _ in world.hoard.stories.told {
    tags = place(Trail.open(world, acorn) else panic("it has no story"), world, camera)
    for tag in tags {
      body = camera.to_window(world.flock.jays[tag.jay].body())
      expect tag.at.x == body.x and 0 < tag.at.y - body.y < 12 + F32(tags.size - 1) * 17
      expect tags.count(
        other => (other.at.x - tag.at.x).abs() < 59 and (other.at.y - tag.at.y).abs() < 16
      ) == 1
    }
  }
}
