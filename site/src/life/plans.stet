// How a jay decides what to do next.
import math { tau }
import random { Rng }
import shading { Vec2, direction, vec3 }
import ../rules/acorns { JayId, Spot }
import ../rules/mind { Belief }
import ./chance { around, between }
import ./hedges { Hedges }
import ./jay { Errand, Jay, Plan, is_beside, is_within_reach }
import ./meadow { center_of, distance, spot_near }
import ./oak { Oak, bough_count }
import ./sight

const digging_seconds: F32 = 1.8

// Owner and thief both let a hiding place lie for this many seconds before they go back to it.
const seconds_to_lie_low = 8

// An owner waits for its spectator to go away, but for no longer than this.
const seconds_of_patience = 25

const compass: List<Vec2> = List.filled_by(8, eighth => direction(F32(eighth) * tau / 8))

// Another jay, as it looks from outside.
pub data Neighbor { id: JayId, at: Vec2, is_carrying: Bool }

// All that a jay has to go on. It says nothing of what's really under the ground, or of what other
// jays believe, so no decision can rest on those.
pub data Outlook {
  me: Jay,
  now: Int,
  is_carrying: Bool,
  beliefs: List<Belief>,
  windfalls: List<Spot>,
  in_sight: List<Neighbor>,
  oaks: [Oak],
  hedges: read Hedges,
}

pub fn Outlook.choose(self, edit rng: Rng) -> Plan {
  claim is_within_reach(result)
  claim has_grounds(result.errand, @me.id, @beliefs)

  if @is_carrying { return @rehide(edit rng) else @eat() else @hide(edit rng) }
  if @me.has_just_felt(:baffled) { return @ponder() }
  if @me.is_hungry() {
    return @fetch() else @dig_for_food(edit rng) else @rest(edit rng)
  }

  @rescue() else @make_mischief(edit rng) else @fetch() else @rest(edit rng)
}

// A jay sets out to dig only where it believes there's an acorn, and for a reason that fits.
spec fn has_grounds(errand: Errand, me: JayId, beliefs: [Belief]) -> Bool {
  match errand {
    :recover(spot) => beliefs.any(belief => belief.spot == spot and belief.hider == me)
    :raid(spot) => beliefs.any(belief => belief.spot == spot and belief.hider != me)
    :rescue(spot, from) => beliefs.any(belief => belief.spot == spot and belief.spectator == from)
    else => true
  }
}

// A jay lands a little short of a spot, so that its beak reaches it.
fn Outlook.visit(self, spot: Spot, errand: Errand, seconds: F32) -> Plan {
  claim result.errand == errand and is_beside(result.goal, spot)

  at = center_of(spot)
  facing: F32 = if at.x < @me.at.x { -1 } else { 1 }
  Plan { errand, goal: vec3(at.x - facing * 2.2, at.y, 0), seconds, facing }
}

fn Outlook.distance_to(self, spot: Spot) -> F32 { distance(@me.ground(), center_of(spot)) }

fn Outlook.eat(self) -> Plan? {
  if not @me.is_hungry() { return none }
  Plan { errand: :eat, goal: @me.at, seconds: 2.2 }
}

fn Outlook.hide(self, edit rng: Rng) -> Plan {
  spot = @private_spot(edit rng)
  @visit(spot, :hide(spot), digging_seconds)
}

// A jay also gets here after rehiding, if the spot that it chose turned out to be taken.
fn Outlook.rehide(self, edit rng: Rng) -> Plan? {
  if @me.plan.errand is :rescue(_, spectator) | :rehide(_, spectator) {
    spot = @private_spot(edit rng)
    return @visit(spot, :rehide(spot, spectator), digging_seconds)
  }

  none
}

// The best of a few spots, all well away from where the jay is.
fn Outlook.private_spot(self, edit rng: Rng) -> Spot {
  var places = List<Vec2>()
  while places.size < @me.temper().care {
    at = around(edit rng, @me.ground(), 18, 62)
    if meadow.is_dry_land(at) { places.push(at) }
  }

  spot_near(places.sorted_by(at => @exposure(at))[0])
}

// A jay likes to have hedges on many sides, though not to be in one, and dislikes being overlooked.
fn Outlook.exposure(self, at: Vec2) -> Int {
  if @hedges.is_within(3, at) { return 99 }
  watchers = @in_sight.count(other => sight.is_clear(other.at, at, @hedges))
  open_sides = compass.count(heading => not @hedges.block(at, at + heading * 12))
  watchers * 4 + open_sides
}

fn Outlook.fetch(self) -> Plan? {
  spot = try @windfalls.min_by(spot => @distance_to(spot))
  @visit(spot, :fetch(spot), 0.7)
}

// Many jays may know of another's hiding place, so a jay's own is the surer meal.
fn Outlook.dig_for_food(self, edit rng: Rng) -> Plan? {
  if rng.chance(@me.temper().slyness) { @raid() else @recover() } else { @recover() else @raid() }
}

fn Outlook.recover(self) -> Plan? {
  own = @beliefs.filter(belief => belief.hider == @me.id)
  nearest = try own.min_by(belief => @distance_to(belief.spot))
  @visit(nearest.spot, :recover(nearest.spot), digging_seconds)
}

fn Outlook.sees(self, jay: JayId) -> Bool { @in_sight.any(other => other.id == jay) }

fn Outlook.rescue(self) -> Plan? {
  for belief in @beliefs {
    spectator = belief.spectator else continue
    delay = if @sees(spectator) { seconds_of_patience } else { seconds_to_lie_low }
    if @now >= belief.since + delay {
      return @visit(belief.spot, :rescue(belief.spot, spectator), digging_seconds)
    }
  }

  none
}

fn Outlook.ponder(self) -> Plan { Plan { errand: :ponder, goal: @me.at, seconds: 1.6 } }

// Even a sly jay is less tempted while there are acorns for the taking.
fn Outlook.make_mischief(self, edit rng: Rng) -> Plan? {
  temptation = if @windfalls.is_empty() { 1.0 } else { 0.5 }
  if not rng.chance(@me.temper().slyness * temptation) { return none }
  @raid() else @spy()
}

fn Outlook.spy(self) -> Plan? {
  carriers = @in_sight.filter(other => other.is_carrying)
  mark = try carriers.min_by(other => distance(other.at, @me.ground()))
  Plan { errand: :spy(mark.id), goal: @me.plan.goal, seconds: 6 }
}

// A thief waits until the owner has gone, unless it's too hungry to care.
fn Outlook.raid(self) -> Plan? {
  tempting = @beliefs.filter(belief => {
    is_unguarded = @now >= belief.since + seconds_to_lie_low and not @sees(belief.hider)
    belief.hider != @me.id and (is_unguarded or @me.is_hungry())
  })

  nearest = try tempting.min_by(belief => @distance_to(belief.spot))
  @visit(nearest.spot, :raid(nearest.spot), digging_seconds)
}

// An idle jay perches in an oak nearby, or potters about on the grass.
fn Outlook.rest(self, edit rng: Rng) -> Plan {
  seconds = between(edit rng, 2, 5)
  nearby = @oaks.filter(oak => oak.is_fruitful() and distance(oak.root, @me.ground()) < 60)
  if rng.chance(0.4) and rng.choice(nearby) is some(oak) {
    bough = oak.bough(rng.between(bough_count / 2, bough_count - 1))
    return Plan { errand: :rest, goal: vec3(bough.x, oak.root.y, oak.root.y - bough.y), seconds }
  }

  @visit(spot_near(around(edit rng, @me.ground(), 4, 14)), :rest, seconds)
}
