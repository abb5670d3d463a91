// The proofs cover one burial or one dig. This follows whole worlds while a viewer meddles, works
// out from where the jays stood what each should believe, and compares that after every step.
import shading { vec2 }
import ../rules/acorns { AcornId, JayId, Spot, jay_count }
import ../rules/mind { Belief, Mind }
import ./calendar { year_seconds }
import ./chronicle { Deed, Event }
import ./hedges { Hedges }
import ./jay { Jay }
import ./meadow { center_of, distance }
import ./world { World, steps_per_second }

test "a jay learns all that it sees, and nothing else" (seed: u8, play: [Meddling; 5]) {
  set_time_limit(8m)
  _ = audit_year(seed, play)
}

test "a world that's left alone passes the audit for twenty years" {
  set_time_limit(8m)
  var world = World(3), audit = Audit {}
  for _ in 0..20 * year_seconds * steps_per_second { audit.step(edit world) }
}

test "the audit meets each deed with each kind of view" {
  set_time_limit(8m)
  fences = List.filled_by(5, index => u8(index)).map(index => Meddling {
    oak: index,
    from: (30 + index * 30, 0),
    to: (30 + index * 30, 240),
    is_cutting: false,
  })

  var met = Set<(Work, View)>()
  for seed in 1..=4 {
    for situation in audit_year(seed, fences).met { met.add(situation) }
  }

  expect met.size == Work.all.size * View.all.size
}

data Meddling { oak: u8, from: (u8, u8), to: (u8, u8), is_cutting: Bool }

fn meddle(edit world: World, meddling: Meddling) {
  from = vec2(F32(meddling.from.0), F32(meddling.from.1) / 3)
  to = vec2(F32(meddling.to.0), F32(meddling.to.1) / 3)
  world.shake(world.wood.oaks[Int(meddling.oak) % world.wood.oaks.size].id, 1)
  if meddling.is_cutting { world.cut_hedge(from, to) } else { world.plant_hedge(from, to) }
}

// The viewer meddles every half a minute.
fn audit_year(seed: Int, play: [Meddling]) -> Audit {
  var world = World(seed), audit = Audit {}
  for meddling in play {
    meddle(edit world, meddling)
    for _ in 0..30 * steps_per_second { audit.step(edit world) }
  }

  audit
}

type Work = burial | removal | empty_dig
type View = clear | too_far | hedged | head_in_hole

fn view_of(spot: Spot, jay: Jay, hedges: Hedges) -> View {
  if distance(jay.ground(), center_of(spot)) > 25 { return :too_far }
  if hedges.block(jay.ground(), center_of(spot)) { return :hedged }
  needs_hole = jay.plan.errand is :hide(_) | :rehide(_, _) | :recover(_) | :raid(_) | :rescue(_, _)
  if needs_hole and jay.at == jay.plan.goal { :head_in_hole } else { :clear }
}

fn spectator_of(hider: Jay, watchers: [Jay], hedges: Hedges) -> JayId? {
  for other in watchers.sorted_by(jay => distance(jay.ground(), hider.ground())) {
    if distance(other.ground(), hider.ground()) < 9 { return other.id }
    is_ahead = if hider.facing > 0 { other.at.x > hider.at.x } else { other.at.x < hider.at.x }
    if is_ahead and not hedges.block(hider.ground(), other.ground()) { return other.id }
  }

  none
}

// What the panel says that a jay is doing is true.
fn check_errand(jay: Jay, before: Jay, events: [Event], world: World) {
  is_new = jay.plan.errand != before.plan.errand
  found_nothing = events.any(event => event.jay == jay.id and event.deed == :found_nothing)
  expect (is_new and jay.plan.errand == :ponder) == found_nothing
  expect (jay.plan.errand is :eat | :hide(_) | :rehide(_, _)) == world.hoard.is_carrying(jay.id)
  if jay.plan.errand is :fetch(spot) { expect world.hoard.acorns.has(:fallen(spot)) }
  if jay.plan.errand is :eat | :recover(_) { expect jay.is_hungry() }
}

data Cache { acorn: AcornId, hider: JayId }

// What should be in each mind, under the ground and in the totals.
data Audit {
  minds: List<Mind> = List.filled(jay_count, Mind()),
  caches: Map<Spot, Cache> = Map(),
  steps: Int = 0,
  thefts: Int = 0,
  moves: Int = 0,
  seedlings: Int = 0,
  met: Set<(Work, View)> = Set(),
}

fn Audit.now(self) -> Int { @steps / 60 }

fn Audit.step(edit self, edit world: World) {
  before = copy world.flock.jays
  beaks = before.map(jay => world.hoard.acorns.held.get(:carried(jay.id)))
  world.step()

  events = world.flock.chronicle.events.filter(event => event.time == world.time())
  for event in events {
    // The jays move in turn, so those that come after this one hadn't yet moved.
    jays = before.map(jay => if jay.id <= event.jay { world.flock.jays[jay.id] } else { jay })
    match event.deed {
      :hid(_) | :moved(_) => {
        acorn = beaks[event.jay] else panic("a jay buried what it wasn't carrying")
        @bury(event, acorn, jays, world.hedges)
        if before[event.jay].plan.errand is :rehide(_, _) { @moves += 1 }
      }
      :robbed(_) | :dug_up_own | :found_nothing => @dig(event, jays, world.hedges)
      :planted_oak => continue
    }
  }

  for jay in world.flock.jays { check_errand(jay, before[jay.id], events, world) }

  // An acorn may sprout in the very second in which it's forgotten.
  @steps += 1
  now = @now()
  for edit mind in @minds { mind.fade(now) }
  for event in events.filter(event => event.deed == :planted_oak) { @sprout(event, world) }

  expect world.hoard.minds == @minds
  expect (world.flock.chronicle.thefts, world.flock.chronicle.moves) == (@thefts, @moves)
  expect world.hoard.acorns.sprouted == @seedlings
  expect world.hoard.acorns.hiding_places().size == @caches.size
  for spot, cache in @caches {
    expect world.hoard.acorns.held.get(:buried(spot)) == cache.acorn
  }
}

// The other jays that had a clear view.
fn Audit.watchers(edit self, work: Work, event: Event, jays: [Jay], hedges: Hedges) -> List<Jay> {
  expect distance(jays[event.jay].ground(), center_of(event.spot)) < 3
  others = jays.filter(jay => jay.id != event.jay)
  for jay in others { @met.add((work, view_of(event.spot, jay, hedges))) }
  others.filter(jay => view_of(event.spot, jay, hedges) == :clear)
}

fn Audit.bury(edit self, event: Event, acorn: AcornId, jays: [Jay], hedges: Hedges) {
  (hider, spot, now) = (event.jay, event.spot, @now())
  expect not @caches.has(spot)
  @caches[spot] = Cache { acorn, hider }

  watchers = @watchers(:burial, event, jays, hedges)
  expect event.onlookers == watchers.map(jay => jay.id)
  seen = Belief { spot, acorn, hider, since: now, until: now + 75 }
  for jay in watchers { @minds[jay.id].remember(seen) }

  spectator = spectator_of(jays[hider], watchers, hedges)
  if event.deed is :hid(named) { expect named == spectator }
  seconds = if spectator is none { 90 } else { 120 }
  @minds[hider].remember(Belief { ..seen, spectator, until: now + seconds })
}

fn Audit.dig(edit self, event: Event, jays: [Jay], hedges: Hedges) {
  expect @minds[event.jay].knows(event.spot)
  @minds[event.jay].cross_off(event.spot)
  cache = @caches.swap_remove(event.spot) else {
    expect event.deed == :found_nothing
    _ = @watchers(:empty_dig, event, jays, hedges)
    return
  }

  expect event.deed == if cache.hider == event.jay { Deed.dug_up_own } else { :robbed(cache.hider) }
  if cache.hider != event.jay { @thefts += 1 }
  for jay in @watchers(:removal, event, jays, hedges) { @minds[jay.id].cross_off(event.spot) }
}

fn Audit.sprout(edit self, event: Event, world: World) {
  expect world.date().season == :spring
  expect @minds.all(mind => not mind.knows(event.spot))
  expect @caches.swap_remove(event.spot)?.hider == event.jay
  expect world.wood.oaks.count(oak => oak.age == 0 and oak.root == center_of(event.spot)) == 1
  @seedlings += 1
}
