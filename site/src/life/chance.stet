// Random numbers and places.
import math { tau }
import random { Rng }
import shading { Vec2, direction, mix }

pub fn between(edit rng: Rng, low: F32, high: F32) -> F32 { mix(low, high, F32(rng.float())) }

// A place in any direction from `center`.
pub fn around(edit rng: Rng, center: Vec2, nearest: F32, farthest: F32) -> Vec2 {
  heading = direction(between(edit rng, 0, tau))
  center + heading * between(edit rng, nearest, farthest)
}
