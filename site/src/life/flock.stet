// The jays together. This carries out their plans, through the hoard's rules.
import random { Rng }
import shading { Vec3, direction, vec2 }
import ../rules/acorns { JayId, Spot, jay_count }
import ../rules/hoard { Burial, Hoard }
import ./calendar { Season }
import ./chance { between }
import ./crop { Crop }
import ./jay { Jay, Plan }
import ./meadow
import ./oak { Oak }
import ./plans { Outlook }

pub type Flock { pub readonly jays: List<Jay> }

// The parts of the world that jays go by, and don't change.
pub data Habitat { season: Season, oaks: [Oak], crop: read Crop }

// The jays begin in a loose ring around the middle of the meadow.
pub fn Flock.new(edit rng: Rng) -> Flock {
  var jays = List<Jay>()
  for id in 0..jay_count {
    outward = direction(F32(id) * 0.36 - 0.4) * vec2(38, 20) * between(edit rng, 0.6, 1.1)
    at = Vec3.of(meadow.size / 2 + outward, 0)
    plan = Plan { errand: :rest, goal: at, seconds: between(edit rng, 1, 6) }
    facing: F32 = if outward.x > 0 { -1 } else { 1 }
    jays.push(Jay { id, at, plan, facing, hunger: between(edit rng, 0, 0.6) })
  }

  Flock { jays }
}

pub fn Flock.step(edit self, seconds: F32, habitat: Habitat, edit hoard: Hoard, edit rng: Rng) {
  seconds_between_meals: F32 = if habitat.season == :winter { 18 } else { 80 }
  for id in 0..jay_count {
    @jays[id].step(seconds)
    @jays[id].hunger += seconds / seconds_between_meals
    if @jays[id].is_done() {
      @finish(id, edit hoard)
    } else if not @is_distracted(id, habitat, hoard, edit rng) {
      continue
    }

    plan = @outlook(id, habitat, hoard).choose(edit rng)
    @jays[id].begin(plan)
  }
}

// An idle jay hears an acorn fall from anywhere in the meadow, though it takes a moment to react.
fn Flock.is_distracted(self, id: JayId, habitat: Habitat, hoard: Hoard, edit rng: Rng) -> Bool {
  @jays[id].plan.errand == :rest and rng.chance(0.04) and not @unclaimed(habitat, hoard).is_empty()
}

// The fallen acorns that no jay is on its way to.
fn Flock.unclaimed(self, habitat: Habitat, hoard: Hoard) -> List<Spot> {
  habitat.crop.landed(hoard).filter(spot => @jays.all(jay => jay.plan.errand != :fetch(spot)))
}

fn Flock.outlook(self, id: JayId, habitat: Habitat, hoard: Hoard) -> Outlook {
  Outlook {
    me: @jays[id],
    is_carrying: hoard.is_carrying(id),
    beliefs: hoard.minds[id].beliefs,
    windfalls: @unclaimed(habitat, hoard),
    oaks: habitat.oaks,
  }
}

fn Flock.finish(edit self, id: JayId, edit hoard: Hoard) {
  match @jays[id].plan.errand {
    :rest => return
    :fetch(spot) => _ = hoard.pick_up(id, spot)
    :hide(spot) => _ = hoard.bury(Burial { hider: id, spot })
    :recover(spot) => _ = hoard.dig(id, spot, [])
    :eat => if hoard.eat(id) { @jays[id].hunger = 0 }
  }
}
