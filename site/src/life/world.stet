// Everything that lives in the meadow, and how it moves on. Nothing here draws.
import random { Rng }
import shading { Vec2 }
import ../rules/acorns { Spot }
import ../rules/hoard { Hoard }
import ./calendar { Date }
import ./chronicle { Hole }
import ./crop { Crop }
import ./flock { Flock, Habitat }
import ./hedges { Hedges, still_stand }
import ./meadow
import ./oak { Origin }
import ./wood { Wood }

pub const steps_per_second = 60
pub const step_seconds = 1.0 / 60.0

// How often the wind shakes an oak, so that the jays have work even if the viewer only watches.
const gusts_per_second = 0.3

// Each second of spring, a forgotten acorn has this chance of coming up.
const sprouting_chance = 0.2

pub type World {
  pub readonly hoard: Hoard,
  pub readonly wood: Wood,
  pub readonly flock: Flock,
  pub readonly crop: Crop = Crop(),
  pub readonly hedges: Hedges = Hedges(),
  steps: Int = 0,
  rng: Rng,
}
  // However the viewer shakes the oaks, the meadow isn't buried in acorns.
  claim @hoard.acorns.held.size <= 500

pub fn World.new(seed: Int = 1) -> World {
  var rng = random.new(seed)
  flock = Flock(edit rng)
  var world = World { hoard: Hoard(), wood: Wood(), flock, rng }
  for count, twig in world.wood.oaks.flat_map(crop.twigs) {
    invariant world.hoard.acorns.held.size <= count

    world.hoard.grow(twig)
  }

  world
}

pub fn World.time(self) -> F64 { F64(@steps) / F64(steps_per_second) }

pub fn World.date(self) -> Date { calendar.date_at(@time()) }

// ## What the viewer can do

// A `force` of 1 is a good shove to the right.
pub fn World.shake(edit self, oak: Int, force: F32) {
  claim identical(self, World { ..old self, wood: @wood })

  @wood.push(oak, force)
}

// The viewer's dig is `turn_out` throughout, and a jay's is `dig`. It leaves a buried acorn on the
// grass, and returns false if there's none at this spot.
pub fn World.turn_out(edit self, spot: Spot) -> Bool {
  claim result == old @hoard.acorns.has(:buried(spot))
  claim identical(self, World { ..old self, hoard: @hoard, flock: @flock })
  claim if not result { identical(self, old self) }

  // No acorn is made or lost, and every other stays where it was.
  claim @hoard.acorns.held.size == old @hoard.acorns.held.size
  claim every place, acorn in old @hoard.acorns.held {
    if place == :buried(spot) {
      @hoard.acorns.place_of(acorn) is some(:fallen(_))
    } else {
      @hoard.acorns.held.get(place) == acorn
    }
  }

  @flock.turn_out(Hole { spot, time: @time() }, @hedges, edit @hoard)
}

// With `at_once`, a hedge takes no time to grow or to go. Returns false if there wasn't room for
// all of it.
pub fn World.plant_hedge(edit self, from: Vec2, to: Vec2, at_once: Bool = false) -> ignorable Bool {
  claim identical(self, World { ..old self, hedges: @hedges })
  claim still_stand(old @hedges.bushes, @hedges.bushes)

  has_fitted = @hedges.plant(from, to)
  if at_once { @hedges.finish_growing(from, to) }
  has_fitted
}

pub fn World.cut_hedge(edit self, from: Vec2, to: Vec2, at_once: Bool = false) {
  claim identical(self, World { ..old self, hedges: @hedges })

  @hedges.cut(from, to, at_once: at_once)
}

// ## The passing of time

pub fn World.step(edit self) {
  claim still_stand(old @hedges.bushes, @hedges.bushes)

  seconds = F32(step_seconds)
  @steps += 1
  if @steps % steps_per_second == 0 { @turn_page() }
  for oak in @wood.sway(seconds) { @crop.drop_one(oak, edit @hoard, edit @rng) }
  @wood.grow(seconds, @date().season.vigor)
  @crop.step(seconds)
  @hedges.step(seconds)
  habitat = Habitat {
    time: @time(),
    season: @date().season,
    oaks: @wood.oaks,
    crop: @crop,
    hedges: @hedges,
  }

  @flock.step(seconds, habitat, edit @hoard, edit @rng)
  if @steps % steps_per_second == 0 { @pass_second() }
}

// This comes first in its step. So a season's first lines have that season's date, and whoever is
// following a story has had its last line before it goes.
fn World.turn_page(edit self) {
  claim every oak in @wood.oaks {
    if oak.origin is some(origin) {
      @hoard.stories.told.get(origin.acorn) == (old @hoard).stories.told.get(origin.acorn)
    }
  }

  @hoard.date_stories(@steps / steps_per_second)
  @hoard.let_stories_go(@wood.oaks.filter_map(oak => oak.origin?.acorn))
}

fn World.pass_second(edit self) {
  season = @date().season
  @hoard.tick()
  @wood.thin()
  @clear_dead_wood()
  if season == :spring { @sprout_forgotten() }
  if season is :summer | :autumn {
    for oak in @wood.fruitful() { crop.ripen(oak, edit @hoard, edit @rng) }
  }

  // Winter is still, so that the jays have to live on what they hid.
  if season != :winter { @blow() }
}

// The wind waits for the ground to be cleared, which leaves the jays some time for mischief.
fn World.blow(edit self) {
  is_gusting = crop.windfalls(@hoard).is_empty() and @rng.chance(gusts_per_second)
  if is_gusting and @rng.choice(@wood.fruitful()) is some(oak) { @shake(oak.id, 0.6) }
}

// The hoard refuses to sprout an acorn that any jay remembers.
fn World.sprout_forgotten(edit self) {
  for spot in @hoard.acorns.hiding_places() {
    acorn = @hoard.acorns.held[:buried(spot)]
    if @rng.chance(sprouting_chance) and @hoard.sprout(spot) {
      planter = @flock.credit_seedling(spot, @time())
      @wood.plant(meadow.center_of(spot), origin: Origin { acorn, planter })
    }
  }
}

// A dying oak sheds its acorns, and stands until the last has gone.
fn World.clear_dead_wood(edit self) {
  for oak in @wood.oaks.filter(oak => not oak.is_alive()) {
    for _ in 0..2 { @crop.drop_one(oak, edit @hoard, edit @rng) }
    if oak.has_faded() and crop.laden_twigs(oak, @hoard).is_empty() { @wood.remove(oak.id) }
  }
}
