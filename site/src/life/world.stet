// Everything that lives in the meadow, and how it moves on. Nothing here draws.
import random { Rng }
import shading { Vec2 }
import ../rules/hoard { Hoard }
import ./calendar { Date }
import ./crop { Crop }
import ./flock { Flock, Habitat }
import ./hedges { Hedges }
import ./wood { Wood }

pub const steps_per_second = 60
pub const step_seconds = 1.0 / 60.0

// How often the wind shakes an oak, so that the jays have work even if the viewer only watches.
const gusts_per_second = 0.22

pub type World {
  pub readonly hoard: Hoard,
  pub readonly wood: Wood,
  pub readonly flock: Flock,
  pub readonly crop: Crop = Crop(),
  pub readonly hedges: Hedges = Hedges(),
  steps: Int = 0,
  rng: Rng,
}

pub fn World.new(seed: Int = 1) -> World {
  var rng = random.new(seed)
  flock = Flock(edit rng)
  var world = World { hoard: Hoard(), wood: Wood(), flock, rng }
  for twig in world.wood.oaks.flat_map(crop.twigs) { world.hoard.grow(twig) }
  world
}

pub fn World.time(self) -> F64 { F64(@steps) / F64(steps_per_second) }

pub fn World.date(self) -> Date { calendar.date_at(@time()) }

// ## What the viewer can do

// A `force` of 1 is a good shove to the right.
pub fn World.shake(edit self, oak: Int, force: F32) { @wood.push(oak, force) }

pub fn World.plant_hedge(edit self, from: Vec2, to: Vec2) { @hedges.plant(from, to) }

pub fn World.cut_hedge(edit self, from: Vec2, to: Vec2) { @hedges.cut(from, to) }

// ## The passing of time

pub fn World.step(edit self) {
  seconds = F32(step_seconds)
  @steps += 1
  for oak in @wood.sway(seconds) { @crop.drop_one(oak, edit @hoard, edit @rng) }
  @crop.step(seconds)
  @hedges.step(seconds)
  habitat = Habitat {
    time: @time(),
    season: @date().season,
    oaks: @wood.oaks,
    crop: @crop,
    hedges: @hedges,
  }

  @flock.step(seconds, habitat, edit @hoard, edit @rng)
  if @steps % steps_per_second == 0 { @pass_second() }
}

fn World.pass_second(edit self) {
  season = @date().season
  @hoard.tick()
  if season is :summer | :autumn {
    for oak in @wood.oaks { crop.ripen(oak, edit @hoard, edit @rng) }
  }

  // Winter is still, so that the jays have to live on what they hid.
  is_gusting = season != :winter and @rng.chance(gusts_per_second)
  if is_gusting and @rng.choice(@wood.oaks) is some(oak) { @shake(oak.id, 0.3) }
}
