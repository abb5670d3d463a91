// One jay: how it gets about, and what it's in the middle of. Its beliefs are in the hoard.
import shading { Vec2, Vec3, clamp, sign, vec2 }
import ../rules/acorns { JayId, Spot }
import ./characters { Temper }
import ./meadow { center_of, spot_near }

const flying_speed: F32 = 24
const flying_height: F32 = 6
const spying_distance: F32 = 13
pub const mood_seconds: F32 = 2.4

pub type Mood = watchful | alarmed | baffled | gleeful

// A jay recovers its own acorn to eat it. It rescues one that a spectator knows of, to rehide it.
// It ponders for a moment over a hole that turned out to be empty.
pub type Errand =
  | rest
  | eat
  | ponder
  | spy(JayId)
  | fetch(Spot)
  | hide(Spot)
  | recover(Spot)
  | raid(Spot)
  | rescue(spot: Spot, spectator: JayId)
  | rehide(spot: Spot, spectator: JayId)

// The hiding place that the jay means to dig up.
pub fn Errand.cache(self) -> Spot? {
  if self is :recover(spot) | :raid(spot) | :rescue(spot, _) { spot } else { none }
}

// A jay flies to `goal`, turns to `facing`, spends `seconds` there, and has then done its errand.
pub data Plan { errand: Errand, goal: Vec3, seconds: F32, facing: F32? = none }

// The plan isn't to pick up, bury or dig from afar.
pub spec fn is_within_reach(plan: Plan) -> Bool {
  match plan.errand {
    :rest | :eat | :ponder | :spy(_) => true
    :fetch(spot) | :hide(spot) | :rehide(spot, _) => is_beside(plan.goal, spot)
    :recover(spot) | :raid(spot) | :rescue(spot, _) => is_beside(plan.goal, spot)
  }
}

// On the ground, with the spot a beak's reach to the left or right.
pub spec fn is_beside(at: Vec3, spot: Spot) -> Bool {
  center = center_of(spot)
  at.z == 0 and at.y == center.y and any reach in [F32(2.2), -2.2] { at.x == center.x - reach }
}

// `facing` is 1 for right and -1 for left. A jay wants a meal once its `hunger` reaches 1.
pub data Jay {
  id: JayId,
  at: Vec3,
  velocity: Vec2 = Vec2.zero(),
  facing: F32 = 1,
  plan: Plan,
  seconds_there: F32 = 0,
  hunger: F32 = 0,
  mood: Mood? = none,
  mood_age: F32 = 0,
}

pub fn Jay.temper(self) -> Temper { characters.temper_of(@id) }

pub fn Jay.ground(self) -> Vec2 { @at.xy() }

// The middle of its body, as a place in the picture.
pub fn Jay.body(self) -> Vec2 { vec2(@at.x, @at.y - @at.z - 1.9) }

pub fn Jay.has_landed(self) -> Bool { @at == @plan.goal }

pub fn Jay.is_digging(self) -> Bool {
  spec keeps_head_up = @plan.errand is :rest | :eat | :ponder | :spy(_) | :fetch(_)
  claim result == (@at == @plan.goal and not keeps_head_up)

  @has_landed() and (@plan.errand is :hide(_) | :rehide(_, _) or @plan.errand.cache() is not none)
}

pub fn Jay.is_done(self) -> Bool { @has_landed() and @seconds_there >= @plan.seconds }

pub fn Jay.is_hungry(self) -> Bool { @hunger >= 1 }

pub fn Jay.begin(edit self, plan: Plan) { (@plan, @seconds_there) = (plan, 0) }

pub fn Jay.feel(edit self, mood: Mood) { (@mood, @mood_age) = (mood, 0) }

pub fn Jay.has_just_felt(self, mood: Mood) -> Bool { @mood == mood and @mood_age == 0 }

// A spy keeps its distance, and stays put unless its mark moves away.
pub fn Jay.tail(edit self, mark: Vec2) {
  away = @ground() - mark
  @plan.facing = if away.x > 0 { -1 } else { 1 }
  if away.length() > spying_distance + 2 {
    @plan.goal = Vec3.of(center_of(spot_near(mark + away.normalize_or_zero() * spying_distance)), 0)
  }
}

pub fn Jay.step(edit self, seconds: F32) {
  @mood_age += seconds
  if @mood_age >= mood_seconds { @mood = none }

  if @has_landed() {
    @seconds_there += seconds
    @facing = @plan.facing else @facing
  } else {
    @fly(seconds)
  }
}

// A jay climbs while its goal is far away, and slows down as it glides in.
fn Jay.fly(edit self, seconds: F32) {
  ahead = @plan.goal.xy() - @ground()
  wanted = ahead.normalize_or_zero() * min(flying_speed, ahead.length() * 4)
  @velocity = @velocity.mix(wanted, seconds * 11)
  height = @plan.goal.z + min(ahead.length() * 0.35, flying_height)
  @at += Vec3.of(@velocity, clamp((height - @at.z) * 9, -20, 14)) * seconds

  if @velocity.x.abs() > 3 { @facing = sign(@velocity.x) }
  if (@plan.goal - @at).length() < 0.25 { (@at, @velocity) = (@plan.goal, Vec2.zero()) }
}
