// Helpers for the tests that run a world without drawing it.
import ./world { World, steps_per_second }

pub fn run_for(edit world: World, time: Duration) {
  for _ in 0..time.ms() * steps_per_second / 1000 { world.step() }
}
