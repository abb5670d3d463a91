// The proofs cover one burial or one dig. This follows whole worlds while a viewer meddles, works
// out from where the jays stood what each should believe and what each acorn's story should say,
// and compares those as it goes.
import shading { vec2 }
import ../rules/acorns { AcornId, JayId, Place, Spot, jay_count }
import ../rules/mind { Belief, Mind }
import ../rules/stories { Forgetting, Happening, Line }
import ./calendar { year_seconds }
import ./chronicle { Deed, Event }
import ./hedges { Hedges }
import ./jay { Jay }
import ./meadow { center_of, distance }
import ./world { World, steps_per_second }

test "a jay learns all that it sees, and nothing else" (seed: u8, play: [Meddling; 5]) {
  set_time_limit(8m)
  _ = audit_year(seed, play)
}

test "a world that's left alone passes the audit for twenty years" {
  set_time_limit(8m)
  var world = World(3), audit = Audit {}
  for _ in 0..20 * year_seconds * steps_per_second { audit.step(edit world) }
}

test "the audit meets each deed with each kind of view" {
  set_time_limit(8m)
  fences = List.filled_by(5, index => u8(index)).map(index => Meddling {
    oak: index,
    from: (30 + index * 30, 0),
    to: (30 + index * 30, 240),
    is_cutting: false,
    digs: List.filled_by(10, mound => u8(mound * 7)),
  })

  var met = Set<(Work, View)>()
  for seed in 1..=4 {
    for situation in audit_year(seed, fences).met { met.add(situation) }
  }

  expect met.size == Work.all.size * View.all.size
}

data Meddling { oak: u8, from: (u8, u8), to: (u8, u8), is_cutting: Bool, digs: List<u8> }

fn meddle(edit world: World, meddling: Meddling) {
  from = vec2(F32(meddling.from.0), F32(meddling.from.1) / 3)
  to = vec2(F32(meddling.to.0), F32(meddling.to.1) / 3)
  world.shake(world.wood.oaks[Int(meddling.oak) % world.wood.oaks.size].id, 1)
  if meddling.is_cutting { world.cut_hedge(from, to) } else { world.plant_hedge(from, to) }
}

// The viewer meddles every half a minute, and then digs at a different point in every other second.
const steps_between_digs = 119

fn audit_year(seed: Int, play: [Meddling]) -> Audit {
  var world = World(seed), audit = Audit {}
  for meddling in play {
    meddle(edit world, meddling)
    var digs = copy meddling.digs
    for step in 1..=30 * steps_per_second {
      audit.step(edit world)
      if step % steps_between_digs == 0 and digs.pop() is some(mound) {
        audit.turn_out(edit world, mound)
      }
    }
  }

  audit
}

type Work = burial | removal | empty_dig | viewers_dig
type View = clear | too_far | hedged | head_in_hole

fn view_of(spot: Spot, jay: Jay, hedges: Hedges) -> View {
  if distance(jay.ground(), center_of(spot)) > 25 { return :too_far }
  if hedges.block(jay.ground(), center_of(spot)) { return :hedged }
  needs_hole = jay.plan.errand is :hide(_) | :rehide(_, _) | :recover(_) | :raid(_) | :rescue(_, _)
  if needs_hole and jay.at == jay.plan.goal { :head_in_hole } else { :clear }
}

fn spectator_of(hider: Jay, watchers: [Jay], hedges: Hedges) -> JayId? {
  for other in watchers.sorted_by(jay => distance(jay.ground(), hider.ground())) {
    if distance(other.ground(), hider.ground()) < 9 { return other.id }
    is_ahead = if hider.facing > 0 { other.at.x > hider.at.x } else { other.at.x < hider.at.x }
    if is_ahead and not hedges.block(hider.ground(), other.ground()) { return other.id }
  }

  none
}

// What the panel says that a jay is doing is true.
fn check_errand(jay: Jay, before: Jay, events: [Event], world: World) {
  is_new = jay.plan.errand != before.plan.errand
  found_nothing = events.any(event => event.jay == jay.id and event.deed == :found_nothing)
  expect (is_new and jay.plan.errand == :ponder) == found_nothing
  expect (jay.plan.errand is :eat | :hide(_) | :rehide(_, _)) == world.hoard.is_carrying(jay.id)
  if jay.plan.errand is :fetch(spot) { expect world.hoard.acorns.has(:fallen(spot)) }
  if jay.plan.errand is :eat | :recover(_) { expect jay.is_hungry() }
}

data Cache { acorn: AcornId, hider: JayId }

// What should be in each mind, under the ground, in the stories and in the totals. `seeds` has the
// cache that each oak came up from.
data Audit {
  minds: List<Mind> = List.filled(jay_count, Mind()),
  caches: Map<Spot, Cache> = Map(),
  stories: Map<AcornId, List<Line>> = Map(),
  seeds: Map<Int, Cache> = Map(),
  steps: Int = 0,
  thefts: Int = 0,
  moves: Int = 0,
  seedlings: Int = 0,
  met: Set<(Work, View)> = Set(),
}

fn Audit.now(self) -> Int { @steps / 60 }

// The second that it will be once this step is over.
fn Audit.next_second(self) -> Int { (@steps + 1) / 60 }

fn Audit.step(edit self, edit world: World) {
  before = copy world.flock.jays
  held = copy world.hoard.acorns.held
  if @next_second() > @now() { @let_stories_go(world) }
  world.step()

  @tell_falls(held, world)
  events = world.flock.chronicle.events.filter(event => event.time == world.time())
  for id in 0..jay_count {
    beak = held.get(:carried(id))
    event = events.first_where(event => event.jay == id and event.deed != :planted_oak) else {
      @tell_beak(id, beak, world)
      continue
    }

    // The jays move in turn, so those that come after this one hadn't yet moved.
    jays = before.map(jay => if jay.id <= event.jay { world.flock.jays[jay.id] } else { jay })
    match event.deed {
      :hid(_) | :moved(_) => {
        acorn = beak else panic("a jay buried what it wasn't carrying")
        @bury(event, acorn, jays, world.hedges)
        if before[event.jay].plan.errand is :rehide(_, _) { @moves += 1 }
      }
      :robbed(_) | :dug_up_own | :found_nothing => @dig(event, jays, world.hedges)
      :planted_oak => continue
    }
  }

  for jay in world.flock.jays { check_errand(jay, before[jay.id], events, world) }

  // An acorn may sprout in the very second in which it's forgotten.
  now = @next_second()
  for id in 0..jay_count {
    for belief in @minds[id].beliefs.filter(belief => belief.until <= now) {
      @tell_forgetting(id, belief, :in_time)
    }

    @minds[id].fade(now)
  }

  for event in events.filter(event => event.deed == :planted_oak) { @sprout(event, world) }
  @steps += 1

  if @steps % 60 == 0 { expect world.hoard.stories.told == @stories }
  expect world.hoard.minds == @minds
  expect (world.flock.chronicle.thefts, world.flock.chronicle.moves) == (@thefts, @moves)
  expect world.hoard.acorns.sprouted == @seedlings
  expect world.hoard.acorns.hiding_places().size == @caches.size
  for spot, cache in @caches {
    expect world.hoard.acorns.held.get(:buried(spot)) == cache.acorn
  }
}

// The other jays that had a clear view.
fn Audit.watchers(edit self, work: Work, event: Event, jays: [Jay], hedges: Hedges) -> List<Jay> {
  expect distance(jays[event.jay].ground(), center_of(event.spot)) < 3
  others = jays.filter(jay => jay.id != event.jay)
  for jay in others { @met.add((work, view_of(event.spot, jay, hedges))) }
  others.filter(jay => view_of(event.spot, jay, hedges) == :clear)
}

fn Audit.bury(edit self, event: Event, acorn: AcornId, jays: [Jay], hedges: Hedges) {
  (hider, spot, now) = (event.jay, event.spot, @now())
  expect not @caches.has(spot)
  @caches[spot] = Cache { acorn, hider }

  watchers = @watchers(:burial, event, jays, hedges)
  expect event.onlookers == watchers.map(jay => jay.id)
  seen = Belief { spot, acorn, hider, since: now, until: now + 75 }
  @tell(acorn, :hid(hider, watchers.map(jay => jay.id)))

  spectator = spectator_of(jays[hider], watchers, hedges)
  if event.deed is :hid(named) { expect named == spectator }
  seconds = if spectator is none { 90 } else { 120 }
  for id in 0..jay_count {
    if id == hider {
      @remember(id, Belief { ..seen, spectator, until: now + seconds })
    }

    if watchers.any(jay => jay.id == id) { @remember(id, seen) }
  }
}

fn Audit.remember(edit self, jay: JayId, news: Belief) {
  before = copy @minds[jay].beliefs
  @minds[jay].remember(news)
  for belief in before {
    if not @minds[jay].beliefs.has(belief) { @tell_forgetting(jay, belief, :to_make_room) }
  }
}

fn Audit.dig(edit self, event: Event, jays: [Jay], hedges: Hedges) {
  sought = @minds[event.jay].belief_about(event.spot)?.acorn else panic("a jay dug at random")
  @minds[event.jay].cross_off(event.spot)
  cache = @caches.swap_remove(event.spot) else {
    expect event.deed == :found_nothing
    @tell(sought, :missed(event.jay))
    _ = @watchers(:empty_dig, event, jays, hedges)
    return
  }

  expect event.deed == if cache.hider == event.jay { Deed.dug_up_own } else { :robbed(cache.hider) }
  if cache.hider != event.jay { @thefts += 1 }
  @tell(
    cache.acorn,
    if cache.hider == event.jay { :dug_up(event.jay) } else { :stole(event.jay, cache.hider) },
  )
  for jay in @watchers(:removal, event, jays, hedges) { @minds[jay.id].cross_off(event.spot) }
}

// The next step compares the minds, the holes and the totals.
fn Audit.turn_out(edit self, edit world: World, mound: u8) {
  if @caches.is_empty() { return }
  spot = @caches.keys()[Int(mound) % @caches.size]
  cache = @caches.swap_remove(spot) else panic("it's one of the keys")
  for jay in world.flock.jays {
    view = view_of(spot, jay, world.hedges)
    @met.add((:viewers_dig, view))
    if view == :clear { @minds[jay.id].cross_off(spot) }
  }

  @stories[cache.acorn].push(Line { time: @now(), happening: :turned_out })
  has_room = not world.hoard.acorns.has(:fallen(spot))
  expect world.turn_out(spot)
  expect world.hoard.acorns.place_of(cache.acorn) is some(:fallen(at)) and (at == spot) == has_room
}

fn Audit.sprout(edit self, event: Event, world: World) {
  expect world.date().season == :spring
  expect @minds.all(mind => not mind.knows(event.spot))
  cache = @caches.swap_remove(event.spot) else panic("an oak came up from nothing")
  expect cache.hider == event.jay
  seedlings = world.wood.oaks.filter(oak => oak.age == 0 and oak.root == center_of(event.spot))
  expect seedlings.map(oak => oak.origin?.acorn) == [some(cache.acorn)]
  @seedlings += 1
  @seeds[seedlings[0].id] = cache
  @tell(cache.acorn, :sprouted)
}

// ## Stories

fn Audit.tell(edit self, acorn: AcornId, happening: Happening) {
  time = @next_second()
  @stories.get_or_insert(acorn, []).push(Line { time, happening })
}

fn Audit.let_stories_go(edit self, world: World) {
  @stories.retain((acorn, _) => {
    world.hoard.acorns.place_of(acorn) is not none
      or world.hoard.minds.any(mind => mind.beliefs.any(belief => belief.acorn == acorn))
      or world.wood.oaks.any(oak => oak.origin?.acorn == acorn)
  })
}

fn Audit.tell_falls(edit self, held_before: Map<Place, AcornId>, world: World) {
  for place, acorn in held_before {
    if place is :hanging(twig) and world.hoard.acorns.held.get(place) != acorn {
      @tell(acorn, :fell(if twig.oak < 4 { none } else { @seeds[twig.oak].hider }))
    }
  }
}

// This is for a jay that has neither buried nor dug.
fn Audit.tell_beak(edit self, jay: JayId, before: AcornId?, world: World) {
  after = world.hoard.acorns.held.get(:carried(jay))
  if before is none and after is some(acorn) { @tell(acorn, :picked_up(jay)) }
  if after is none and before is some(acorn) { @tell(acorn, :ate(jay)) }
}

fn Audit.tell_forgetting(edit self, jay: JayId, belief: Belief, why: Forgetting) {
  if @caches.get(belief.spot)?.acorn == belief.acorn { @tell(belief.acorn, :forgot(jay, why)) }
}
