// Helpers for the tests that run a world without drawing it.
import shading { Vec2, Vec3 }
import ../rules/acorns { JayId, Spot, Twig }
import ../rules/hoard { Hoard }
import ./hedges { Hedges }
import ./jay { Jay, Plan }
import ./world { World, steps_per_second }

pub fn run_for(edit world: World, time: Duration) {
  for _ in 0..time.ms() * steps_per_second / 1000 { world.step() }
}

pub fn give_acorn(edit hoard: Hoard, jay: JayId) {
  (twig, below) = (Twig { oak: 0, number: 0 }, Spot { x: 0, y: 0 })
  hoard.grow(twig)
  expect hoard.drop(twig, below)
  expect hoard.pick_up(jay, below)
}

// A jay that faces right, and means to stay where it is.
pub fn standing(id: JayId, ground: Vec2) -> Jay {
  at = Vec3.of(ground, 0)
  Jay { id, at, plan: Plan { errand: :rest, goal: at, seconds: 9999 } }
}

pub fn grown_hedge(from: Vec2, to: Vec2) -> Hedges {
  var hedges = Hedges()
  hedges.plant(from, to)
  hedges.step(2)
  hedges
}
