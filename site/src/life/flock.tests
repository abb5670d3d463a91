import shading { Vec2, vec3 }
import ./jay { Mood }
import ./trials { give_acorn, grown_hedge, standing }

const owner: JayId = 0
const spectator: JayId = 1
const cache = Spot { x: 52, y: 40 }
const beside_cache = vec2(49.8, 40)
const in_front = vec2(68, 40)
const behind = vec2(35, 40)
const far_corner = vec2(175, 5)

// A bare meadow, where jays stand still until a test releases them.
data Stage { flock: Flock, hoard: Hoard, hedges: Hedges = Hedges(), rng: Rng, steps: Int = 0 }

// The owner has acorn 0, and is about to bury it. All but the spectator are far away.
fn Stage.new(spectator_at: Vec2, seed: u8) -> Stage {
  var jays = List<Jay>(), hoard = Hoard()
  for id in 0..jay_count { jays.push(standing(id, far_corner)) }
  jays[spectator] = standing(spectator, spectator_at)
  jays[owner] = standing(owner, beside_cache)

  give_acorn(edit hoard, owner)
  Stage { flock: Flock { jays }, hoard, rng: random.new(seed) }
}

fn Stage.bury(edit self) {
  @flock.jays[owner].plan.errand = :hide(cache)
  @release(owner)
  _ = @next_deed()
  @flock.jays[owner].begin(standing(owner, beside_cache).plan)
}

fn Stage.hold(edit self, jay: JayId, at: Vec2) { @flock.jays[jay] = standing(jay, at) }

fn Stage.keep_digging(edit self, jay: JayId, spot: Spot) {
  @hold(jay, meadow.center_of(spot) - vec2(2.2, 0))
  @flock.jays[jay].plan.errand = :hide(spot)
}

fn Stage.release(edit self, jay: JayId, hunger: F32 = 0) {
  @flock.jays[jay].plan.seconds = 0
  @flock.jays[jay].hunger = hunger
}

fn Stage.step(edit self) {
  crop = Crop()
  habitat = Habitat { time: 0, season: :autumn, oaks: [], crop, hedges: @hedges }
  @flock.step(1.0 / 60.0, habitat, edit @hoard, edit @rng)
  @steps += 1
  if @steps % 60 == 0 { @hoard.tick() }
}

// Gives up after a minute.
fn Stage.next_deed(edit self) -> Deed? {
  before = @flock.chronicle.events.size
  for _ in 0..3600 {
    @step()
    if @flock.chronicle.events.get(before) is some(event) { return event.deed }
  }

  none
}

test "an owner that noticed a spectator comes back later, and moves the acorn" (seed: u8) {
  var stage = Stage(in_front, seed)
  stage.bury()
  expect stage.flock.jays[owner].mood is some(:alarmed)
  stage.hold(spectator, far_corner)
  stage.release(owner)
  expect stage.next_deed() == Deed.dug_up_own
  expect stage.hoard.now >= 8
  expect stage.next_deed() == Deed.moved(spectator)
  expect stage.hoard.acorns.place_of(0) is some(:buried(spot)) and spot != cache

  // The spectator missed that, so it goes to the old place.
  stage.hold(owner, far_corner)
  stage.release(spectator, hunger: 1)
  expect stage.next_deed() == Deed.found_nothing
  expect not stage.hoard.minds[spectator].knows(cache)
}

test "an owner that noticed nobody leaves the acorn where it is" (seed: u8) {
  var stage = Stage(behind, seed)
  stage.bury()
  expect stage.flock.jays[owner].mood is none
  stage.release(owner)
  expect stage.next_deed() is none
}

test "an owner that's robbed while it's away finds out only by digging" (seed: u8) {
  var stage = Stage(behind, seed)
  stage.bury()
  stage.hold(owner, far_corner)
  stage.release(spectator, hunger: 1)
  expect stage.next_deed() == Deed.robbed(owner)
  expect stage.hoard.minds[owner].knows(cache)
  expect stage.flock.jays[owner].mood is none

  stage.release(owner, hunger: 1)
  expect stage.next_deed() == Deed.found_nothing
  expect not stage.hoard.minds[owner].knows(cache)
}

type Trip = recovery | rescue | raid

test "until it digs, a jay acts the same whether or not the acorn has gone" (seed: u8, trip: Trip) {
  var intact = Stage(if trip == :rescue { in_front } else { behind }, seed)
  intact.bury()
  (believer, taker) = if trip == :raid { (spectator, owner) } else { (owner, spectator) }
  intact.hold(taker, far_corner)
  intact.hold(believer, vec2(5, 70))
  intact.release(believer, hunger: if trip == :rescue { 0 } else { 1 })

  var emptied = copy intact
  expect emptied.hoard.dig(taker, cache, []) == :found
  expect emptied.hoard.eat(taker)
  while intact.hoard.acorns.has(:buried(cache)) {
    expect emptied.flock.jays == intact.flock.jays and intact.hoard.now < 60
    intact.step()
    emptied.step()
  }

  expect emptied.flock.jays[believer].mood is some(:baffled)
  expect intact.flock.jays[believer].mood == if trip == :raid { some(Mood.gleeful) } else { none }
}

test "a jay that's on its way to an acorn turns back when it sees it taken" (seed: u8) {
  var stage = Stage(behind, seed)
  stage.bury()
  stage.release(spectator, hunger: 1)
  stage.step()
  expect stage.flock.jays[spectator].plan.errand == :raid(cache)
  expect stage.hoard.dig(owner, cache, [spectator]) == :found
  stage.step()
  expect stage.flock.jays[spectator].plan.errand == :rest
}

test "a jay that forgets its acorn as it digs doesn't stare at an empty hole" {
  var stage = Stage(behind, 1)
  stage.bury()
  for _ in 0..89 { stage.hoard.tick() }
  stage.release(owner, hunger: 1)
  for _ in 0..70 { stage.step() }
  expect stage.hoard.acorns.has(:buried(cache))
  expect stage.flock.jays[owner].plan.errand == :rest
}

test "an owner isn't alarmed by the theft of an acorn that it has forgotten" {
  var stage = Stage(behind, 1)
  stage.bury()
  for x in 0..6 {
    stage.hoard.tick()
    give_acorn(edit stage.hoard, owner)
    expect stage.hoard.bury(Burial { hider: owner, spot: Spot { x, y: 0 } })
  }

  stage.release(spectator, hunger: 1)
  expect stage.next_deed() == Deed.robbed(owner)
  expect stage.flock.jays[owner].mood is none
}

test "an owner that watches the theft doesn't go to look" (seed: u8) {
  var stage = Stage(behind, seed)
  stage.bury()
  stage.release(spectator, hunger: 1)
  expect stage.next_deed() == Deed.robbed(owner)
  expect not stage.hoard.minds[owner].knows(cache)
  expect stage.flock.jays[owner].mood is some(:alarmed)
  stage.release(owner, hunger: 1)
  expect stage.next_deed() is none
}

test "an owner with its head in a hole misses a theft right beside it" (seed: u8) {
  var stage = Stage(behind, seed)
  stage.bury()
  stage.keep_digging(owner, Spot { x: 50, y: 44 })
  stage.release(spectator, hunger: 1)
  expect stage.next_deed() == Deed.robbed(owner)
  expect stage.hoard.minds[owner].knows(cache)
  expect stage.flock.jays[owner].mood is none
}

test "a jay with its head in a hole misses a burial, and isn't taken for a spectator" {
  var stage = Stage(in_front, 1)
  stage.keep_digging(spectator, Spot { x: 58, y: 40 })
  stage.bury()
  expect not stage.hoard.minds[spectator].knows(cache)
  expect stage.hoard.minds[owner].belief_about(cache) is some(own) and own.spectator is none
}

test "a jay that starts on a hole that's still remembered hides its acorn elsewhere" (seed: u8) {
  newcomer: JayId = 2
  var stage = Stage(behind, seed)
  stage.bury()

  // While the spectator is away, the owner takes its acorn back, and the newcomer tries the hole.
  stage.hold(spectator, far_corner)
  stage.release(owner, hunger: 1)
  expect stage.next_deed() == Deed.dug_up_own
  stage.hold(owner, far_corner)
  give_acorn(edit stage.hoard, newcomer)
  stage.keep_digging(newcomer, cache)
  stage.release(newcomer)
  expect stage.next_deed() == Deed.hid(none)
  expect stage.hoard.acorns.place_of(1) is some(:buried(spot)) and spot != cache

  stage.hold(newcomer, in_front)
  stage.release(spectator, hunger: 1)
  expect stage.next_deed() == Deed.found_nothing
}

test "a hedge keeps a hiding place from a hungry jay close by" (seed: u8) {
  var stage = Stage(in_front, seed)
  stage.hedges.plant(vec2(60, 35), vec2(60, 45))
  stage.hedges.step(2)
  stage.bury()
  stage.release(spectator, hunger: 1)
  expect stage.next_deed() is none
}

test "a jay takes to spying on one that has an acorn, but not through a hedge" {
  is_hedged = each(false, true)
  var spies = 0
  for seed in u8(0)..20 {
    var stage = Stage(in_front, seed)
    if is_hedged { stage.hedges = grown_hedge(vec2(60, 35), vec2(60, 45)) }
    stage.release(spectator)
    stage.step()
    if stage.flock.jays[spectator].plan.errand == :spy(owner) { spies += 1 }
  }

  if is_hedged { expect spies == 0 } else { expect spies >= 10 }
}

test "a spy gives up when a hedge hides its mark" {
  var stage = Stage(in_front, 1)
  stage.flock.jays[spectator].plan.errand = :spy(owner)
  stage.step()
  expect stage.flock.jays[spectator].plan.errand == :spy(owner)
  stage.hedges = grown_hedge(vec2(60, 35), vec2(60, 45))
  stage.step()
  expect stage.flock.jays[spectator].plan.errand == :rest
}

test "a hungry jay eats the acorn in its beak, and is then full" {
  var stage = Stage(behind, 1)
  stage.release(owner, hunger: 1)
  while stage.hoard.is_carrying(owner) and stage.hoard.now < 3 { stage.step() }
  expect stage.hoard.acorns.eaten == 1 and stage.flock.jays[owner].hunger == 0
}

test "a spy follows a jay to a hiding place that was out of its sight" {
  var stage = Stage(behind, 1)
  distant = Spot { x: 110, y: 30 }
  stage.flock.jays[owner].begin(Plan {
    errand: :hide(distant),
    goal: vec3(107.8, 30, 0),
    seconds: 1.8,
  })

  stage.flock.jays[spectator].plan.errand = :spy(owner)
  expect stage.next_deed() == Deed.hid(none)
  expect stage.hoard.minds[spectator].knows(distant)
  expect stage.flock.jays[spectator].mood is some(:watchful)
}
