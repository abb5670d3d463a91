// The hedges that the viewer grows. Each is a row of round bushes, which no jay can see through.
import shading { Vec2, saturate }
import ./meadow { distance }

const full_radius: F32 = 2.3

// This is less than the radius, so that a grown hedge covers the whole line that was drawn.
const spacing: F32 = 2.2
const most_bushes = 300
const growing_seconds: F32 = 1.2
const shears_reach: F32 = 4

// A bush that's been cut shrinks away.
pub data Bush { at: Vec2, growth: F32 = 0, is_cut: Bool = false }

pub fn Bush.radius(self) -> F32 { full_radius * @growth * (2 - @growth) }

pub type Hedges { pub readonly bushes: List<Bush> = [] }
  claim @bushes.size <= 300

pub fn Hedges.new() -> Hedges { Hedges {} }

pub fn Hedges.standing(self) -> Int { @bushes.count(bush => not bush.is_cut) }

pub spec fn stands_at(at: Vec2, bushes: [Bush]) -> Bool {
  any bush in bushes { identical(bush.at, at) and not bush.is_cut }
}

pub spec fn still_stand(before: [Bush], after: [Bush]) -> Bool {
  every bush in before { bush.is_cut or stands_at(bush.at, after) }
}

// Returns false if there wasn't room for all of it. The part that fitted stays.
pub fn Hedges.plant(edit self, from: Vec2, to: Vec2) -> ignorable Bool {
  claim still_stand(old @bushes, @bushes)
  claim result or @standing() == 300

  steps = (distance(from, to) * 4).to_int_clamped(1, 2000)
  for step in 0..=steps {
    at = from.mix(to, F32(step) / F32(steps))
    if not meadow.is_dry_land(at) or @is_within(spacing, at) { continue }
    if not @plant_bush(at) { return false }
  }

  true
}

// A bush that's been cut makes way for the new one, if it has to.
fn Hedges.plant_bush(edit self, at: Vec2) -> Bool {
  claim result == (old @standing() < 300)
  claim if result { stands_at(at, @bushes) } else { identical(self, old self) }
  claim every bush in old @bushes {
    bush.is_cut or any kept in @bushes { identical(kept, bush) }
  }

  if @bushes.size >= most_bushes {
    _ = @bushes.remove(@bushes.find_where(bush => bush.is_cut) else return false)
  }

  @bushes.push(Bush { at })
  true
}

// Brings the hedge along this line to its full size, with any of it that was already on its way.
pub fn Hedges.finish_growing(edit self, from: Vec2, to: Vec2) {
  claim still_stand(old @bushes, @bushes)

  for edit bush in @bushes {
    if not bush.is_cut and distance_to_line(bush.at, from, to) < spacing { bush.growth = 1 }
  }
}

pub fn Hedges.cut(edit self, from: Vec2, to: Vec2, at_once: Bool = false) {
  claim every bush in old @bushes {
    bush.is_cut or distance_to_line(bush.at, from, to) < 4 or stands_at(bush.at, @bushes)
  }

  if at_once {
    @bushes.retain(bush => not bush.is_under_shears(from, to))
  } else {
    for edit bush in @bushes {
      if bush.is_under_shears(from, to) { bush.is_cut = true }
    }
  }
}

fn Bush.is_under_shears(self, from: Vec2, to: Vec2) -> Bool {
  distance_to_line(@at, from, to) < shears_reach
}

pub fn Hedges.step(edit self, seconds: F32) {
  claim still_stand(old @bushes, @bushes)

  for edit bush in @bushes {
    bush.growth =
      saturate(bush.growth + seconds / growing_seconds * (if bush.is_cut { -4 } else { 1 }))
  }

  @bushes.retain(bush => not bush.is_cut or bush.growth > 0)
}

// Whether any uncut bush is rooted within `reach` of this place.
pub fn Hedges.is_within(self, reach: F32, at: Vec2) -> Bool {
  @bushes.any(bush => not bush.is_cut and distance(bush.at, at) < reach)
}

pub fn Hedges.block(self, from: Vec2, to: Vec2) -> Bool {
  @bushes.any(bush => distance_to_line(bush.at, from, to) < bush.radius())
}

// Just the bushes that could be in the way within `reach` of this place.
pub fn Hedges.around(self, at: Vec2, reach: F32) -> Hedges {
  Hedges { bushes: @bushes.filter(bush => distance(bush.at, at) < reach + full_radius) }
}

// How far it is to the first bush along a heading, whose length is 1, up to a limit.
pub fn Hedges.clear_distance(self, from: Vec2, heading: Vec2, limit: F32) -> F32 {
  var clear = limit
  for bush in @bushes {
    (along, across) = ((bush.at - from).dot(heading), (bush.at - from).cross(heading))
    if across.abs() >= bush.radius() { continue }
    half_chord = (bush.radius().powi(2) - across.powi(2)).sqrt()
    if along + half_chord > 0 { clear = min(clear, max(along - half_chord, 0)) }
  }

  clear
}

fn distance_to_line(at: Vec2, from: Vec2, to: Vec2) -> F32 {
  along = (at - from).dot(to - from) / max((to - from).length_squared(), 0.0001)
  distance(at, from.mix(to, saturate(along)))
}
