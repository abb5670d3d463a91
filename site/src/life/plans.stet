// How a jay decides what to do next.
import random { Rng }
import shading { vec3 }
import ../rules/acorns { Spot }
import ../rules/mind { Belief }
import ./chance { around, between }
import ./jay { Errand, Jay, Plan }
import ./meadow { center_of, distance, spot_near }
import ./oak { Oak, bough_count }

const digging_seconds: F32 = 1.8

// All that a jay has to go on. It says nothing of what's really under the ground, or of what other
// jays believe or intend, so no decision can rest on those.
pub data Outlook {
  me: Jay,
  is_carrying: Bool,
  beliefs: List<Belief>,
  windfalls: List<Spot>,
  oaks: List<Oak>,
}

pub fn Outlook.choose(self, edit rng: Rng) -> Plan {
  if @is_carrying { return @eat() else @hide(edit rng) }
  @fetch() else @recover() else @rest(edit rng)
}

// A jay lands a little short of a spot, so that its beak reaches it.
fn Outlook.visit(self, spot: Spot, errand: Errand, seconds: F32) -> Plan {
  at = center_of(spot)
  facing: F32 = if at.x < @me.at.x { -1 } else { 1 }
  Plan { errand, goal: vec3(at.x - facing * 2.2, at.y, 0), seconds, facing }
}

fn Outlook.distance_to(self, spot: Spot) -> F32 { distance(@me.ground(), center_of(spot)) }

fn Outlook.eat(self) -> Plan? {
  if not @me.is_hungry() { return none }
  Plan { errand: :eat, goal: @me.at, seconds: 2.2 }
}

fn Outlook.hide(self, edit rng: Rng) -> Plan {
  spot = spot_near(around(edit rng, @me.ground(), 18, 62))
  @visit(spot, :hide(spot), digging_seconds)
}

fn Outlook.fetch(self) -> Plan? {
  spot = try @windfalls.min_by(spot => @distance_to(spot))
  @visit(spot, :fetch(spot), 0.7)
}

fn Outlook.recover(self) -> Plan? {
  if not @me.is_hungry() { return none }
  own = @beliefs.filter(belief => belief.hider == @me.id)
  nearest = try own.min_by(belief => @distance_to(belief.spot))
  @visit(nearest.spot, :recover(nearest.spot), digging_seconds)
}

// An idle jay perches in an oak nearby, or potters about on the grass.
fn Outlook.rest(self, edit rng: Rng) -> Plan {
  seconds = between(edit rng, 2, 5)
  nearby = @oaks.filter(oak => distance(oak.root, @me.ground()) < 60)
  if rng.chance(0.4) and rng.choice(nearby) is some(oak) {
    bough = oak.bough(rng.between(bough_count / 2, bough_count - 1))
    return Plan { errand: :rest, goal: vec3(bough.x, oak.root.y, oak.root.y - bough.y), seconds }
  }

  @visit(spot_near(around(edit rng, @me.ground(), 4, 14)), :rest, seconds)
}
