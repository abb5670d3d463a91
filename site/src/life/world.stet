// Everything that lives in the meadow, and how it moves on. Nothing here draws.
import ./calendar { Date }
import ./wood { Wood }

pub const steps_per_second = 60
pub const step_seconds = 1.0 / 60.0

pub type World { pub readonly wood: Wood, steps: Int = 0 }

pub fn World.new() -> World { World { wood: Wood() } }

pub fn World.time(self) -> F64 { F64(@steps) / F64(steps_per_second) }

pub fn World.date(self) -> Date { calendar.date_at(@time()) }

pub fn World.step(edit self) {
  @steps += 1
  @wood.step(F32(step_seconds))
}
