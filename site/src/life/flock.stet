// The jays together. This carries out their plans, through the hoard's rules.
import random { Rng }
import shading { Vec2, Vec3, direction, vec2 }
import ../rules/acorns { JayId, Spot, jay_count, moved }
import ../rules/hoard { Burial, Hoard }
import ../rules/stories { gained }
import ./calendar { Season }
import ./chance { between }
import ./chronicle { Chronicle, Deed, Event, Hole }
import ./crop { Crop }
import ./hedges { Hedges }
import ./jay { Jay, Plan, is_beside, is_within_reach }
import ./meadow
import ./oak { Oak }
import ./plans { Neighbor, Outlook }
import ./sight { gives_itself_away, has_view }

pub type Flock { pub readonly jays: List<Jay>, pub readonly chronicle: Chronicle = Chronicle() }
  claim @jays.size == jay_count and every id, jay in @jays { jay.id == id }
  claim every jay in @jays { is_within_reach(jay.plan) }

// The parts of the world that jays go by, and don't change.
pub data Habitat { time: F64, season: Season, oaks: [Oak], crop: read Crop, hedges: read Hedges }

// The jays begin in a loose ring around the middle of the meadow.
pub fn Flock.new(edit rng: Rng) -> Flock {
  var jays = List<Jay>()
  for id in 0..jay_count {
    outward = direction(F32(id) * 0.36 - 0.4) * vec2(38, 20) * between(edit rng, 0.6, 1.1)
    at = Vec3.of(meadow.size / 2 + outward, 0)
    plan = Plan { errand: :rest, goal: at, seconds: between(edit rng, 1, 6) }
    facing: F32 = if outward.x > 0 { -1 } else { 1 }
    jays.push(Jay { id, at, plan, facing, hunger: between(edit rng, 0, 0.6) })
  }

  Flock { jays }
}

pub fn Flock.step(edit self, seconds: F32, habitat: Habitat, edit hoard: Hoard, edit rng: Rng) {
  // Jays make no acorns, and lose only those that they eat.
  claim hoard.acorns.grown == old hoard.acorns.grown
  claim hoard.acorns.sprouted == old hoard.acorns.sprouted
  claim hoard.acorns.eaten >= old hoard.acorns.eaten

  // A jay takes up only a plan that it has just chosen.
  claim before Jay.begin(_, plan) { last Outlook.choose returned plan }

  seconds_between_meals: F32 = if habitat.season == :winter { 11 } else { 80 }
  for id in 0..jay_count {
    if @jays[id].plan.errand is :spy(mark) { @jays[id].tail(@jays[mark].ground()) }
    @jays[id].step(seconds)
    @jays[id].hunger += seconds / seconds_between_meals
    if @jays[id].is_done() {
      @finish(id, habitat, edit hoard)
    } else if not @is_distracted(id, habitat, hoard, edit rng) {
      continue
    }

    plan = @outlook(id, habitat, hoard).choose(edit rng)
    @jays[id].begin(plan)
  }
}

// Returns the jay that planted it.
pub fn Flock.credit_seedling(edit self, spot: Spot, time: F64) -> JayId {
  jay = @chronicle.hiders.get(spot) else panic("only jays bury acorns")
  @chronicle.record(Event { jay, deed: :planted_oak, spot, time })
  jay
}

// The viewer digs up the acorn at this hole, in front of whichever jays have a view. Returns false
// if there's none.
pub fn Flock.turn_out(edit self, hole: Hole, hedges: Hedges, edit hoard: Hoard) -> Bool {
  spec spot = hole.spot
  claim result == old hoard.acorns.has(:buried(spot))
  claim if not result { identical(self, old self) and identical(hoard, old hoard) }

  // The acorn lies right there unless another does, and only its own story tells of it.
  claim if result {
    acorn = (old hoard.acorns).held[:buried(spot)]
    hoard.acorns.place_of(acorn) is some(:fallen(to))
      and moved(old hoard.acorns, hoard.acorns, :buried(spot), :fallen(to))
      and (to == spot) == not old hoard.acorns.has(:fallen(spot))
      and gained(old hoard.stories, hoard.stories, acorn, :turned_out)
  }

  // Every jay with a view crosses the place off, and no other jay learns anything.
  claim every jay in @jays {
    beliefs = (old hoard.minds)[jay.id].beliefs
    hoard.minds[jay.id].beliefs
      == if result and has_view(jay, meadow.center_of(spot), hedges) {
        beliefs.filter(belief => belief.spot != spot)
      } else {
        beliefs
      }
  }

  // It's no theft, and nothing to gossip about.
  claim identical(@jays, old @jays) and identical(@chronicle.events, old @chronicle.events)
  claim @chronicle.thefts == old @chronicle.thefts and @chronicle.moves == old @chronicle.moves

  to = crop.room_near(hole.spot, hoard)
  onlookers = @jays.filter(jay => sight.can_see(jay, meadow.center_of(hole.spot), hedges))
  if not hoard.turn_out(hole.spot, to, ids(onlookers)) { return false }
  @chronicle.record_turning_out(hole)
  true
}

fn Flock.is_distracted(self, id: JayId, habitat: Habitat, hoard: Hoard, edit rng: Rng) -> Bool {
  // A jay turns back because of what it believes, whatever is really in the hole.
  claim if @jays[id].plan.errand is :recover(spot) | :raid(spot) | :rescue(spot, _) {
    result == not hoard.minds[id].knows(spot)
  }

  errand = @jays[id].plan.errand

  // On its way to a hiding place, a jay may forget it, or see another get there first.
  if errand.cache() is some(spot) { return not hoard.minds[id].knows(spot) }

  if errand is :spy(mark) {
    return not (hoard.is_carrying(mark)
      and sight.can_see(@jays[id], @jays[mark].ground(), habitat.hedges))
  }

  // An idle jay hears an acorn fall from anywhere in the meadow, though it takes a moment to react.
  errand == :rest and rng.chance(0.04) and not @unclaimed(habitat, hoard).is_empty()
}

// The fallen acorns that no jay is on its way to.
fn Flock.unclaimed(self, habitat: Habitat, hoard: Hoard) -> List<Spot> {
  habitat.crop.landed(hoard).filter(spot => @jays.all(jay => jay.plan.errand != :fetch(spot)))
}

fn Flock.outlook(self, id: JayId, habitat: Habitat, hoard: Hoard) -> Outlook {
  claim result.me.id == id and result.beliefs == hoard.minds[id].beliefs

  me = @jays[id]
  seen = @jays.filter(
    other => other.id != id and sight.is_clear(me.ground(), other.ground(), habitat.hedges)
  )
  Outlook {
    me,
    now: hoard.now,
    is_carrying: hoard.is_carrying(id),
    beliefs: hoard.minds[id].beliefs,
    windfalls: @unclaimed(habitat, hoard),
    in_sight: seen.map(other => Neighbor {
      id: other.id,
      at: other.ground(),
      is_carrying: hoard.is_carrying(other.id),
    }),
    oaks: habitat.oaks,
    hedges: habitat.hedges,
  }
}

fn Flock.finish(edit self, id: JayId, habitat: Habitat, edit hoard: Hoard) {
  proved require @jays[id].has_landed()
  claim before Hoard.pick_up(_, jay, spot) { is_beside((old @jays)[jay].at, spot) }

  match @jays[id].plan.errand {
    :rest | :ponder | :spy(_) => return
    :eat => if hoard.eat(id) { @jays[id].hunger = 0 }
    :fetch(spot) => _ = hoard.pick_up(id, spot)
    :hide(spot) | :rehide(spot, _) => @bury(id, spot, habitat, edit hoard)
    :recover(spot) | :raid(spot) | :rescue(spot, _) => @dig(id, spot, habitat, edit hoard)
  }
}

fn Flock.bury(edit self, id: JayId, spot: Spot, habitat: Habitat, edit hoard: Hoard) {
  proved require is_beside(@jays[id].at, spot)

  spec is_buried = old hoard.is_carrying(id) and old hoard.is_free(spot)
  claim if is_buried {
    moved(old hoard.acorns, hoard.acorns, :carried(id), :buried(spot))
  }

  claim if not is_buried { identical(hoard, old hoard) }

  // The hider and every jay with a view learn of the place, and no other jay learns anything.
  claim every jay in old @jays {
    if is_buried and (jay.id == id or watches(jay, id, spot, habitat.hedges)) {
      hoard.minds[jay.id].belief_about(spot) is some(news)
        and news.hider == id
        and hoard.acorns.held.get(:buried(spot)) == news.acorn
    } else {
      hoard.minds[jay.id] == (old hoard.minds)[jay.id]
    }
  }

  // The hider remembers a spectator just when one gave itself away, and never blames another jay.
  spec hider = old @jays[id]
  claim if is_buried and hoard.minds[id].belief_about(spot) is some(own) {
    every jay in old @jays {
      if watches(jay, id, spot, habitat.hedges) and gives_itself_away(jay, hider, habitat.hedges) {
        own.spectator is not none
      } else {
        own.spectator != jay.id
      }
    }
  }

  onlookers = sight.onlookers(@jays[id], meadow.center_of(spot), @jays, habitat.hedges)
  noticed = sight.noticed(@jays[id], onlookers, habitat.hedges)?.id
  if not hoard.bury(Burial { hider: id, spot, onlookers: ids(onlookers), noticed }) { return }
  for onlooker in onlookers { @jays[onlooker.id].feel(:watchful) }
  if noticed is not none { @jays[id].feel(:alarmed) }

  deed: Deed = if @jays[id].plan.errand is :rehide(_, spectator) {
    :moved(spectator)
  } else {
    :hid(noticed)
  }

  @chronicle.record(Event { jay: id, deed, spot, time: habitat.time, onlookers: ids(onlookers) })
}

fn Flock.dig(edit self, id: JayId, spot: Spot, habitat: Habitat, edit hoard: Hoard) {
  proved require is_beside(@jays[id].at, spot)

  spec is_dug = old hoard.minds[id].knows(spot) and not old hoard.is_carrying(id)
  spec is_taken = is_dug and old hoard.acorns.has(:buried(spot))
  claim if is_taken {
    moved(old hoard.acorns, hoard.acorns, :buried(spot), :carried(id))
  }

  claim if not is_taken { identical(hoard.acorns, old hoard.acorns) }

  // The digger crosses the place off, and so does every jay with a view of the acorn being taken.
  // No other jay learns anything.
  claim every jay in old @jays {
    if (is_dug and jay.id == id) or (is_taken and watches(jay, id, spot, habitat.hedges)) {
      not hoard.minds[jay.id].knows(spot)
    } else {
      hoard.minds[jay.id] == (old hoard.minds)[jay.id]
    }
  }

  hider = hoard.minds[id].belief_about(spot)?.hider else return
  onlookers = sight.onlookers(@jays[id], meadow.center_of(spot), @jays, habitat.hedges)
  is_owner_watching = onlookers.any(jay => jay.id == hider and hoard.minds[jay.id].knows(spot))
  deed: Deed = match hoard.dig(id, spot, ids(onlookers)) {
    :found if hider == id => :dug_up_own
    :found => :robbed(hider)
    :empty => :found_nothing
    :refused => return
  }

  if deed == :found_nothing { @jays[id].feel(:baffled) }
  if deed is :robbed(victim) {
    @jays[id].feel(:gleeful)
    if is_owner_watching { @jays[victim].feel(:alarmed) }
  }

  @chronicle.record(Event { jay: id, deed, spot, time: habitat.time })
}

spec fn watches(jay: Jay, actor: JayId, spot: Spot, hedges: Hedges) -> Bool {
  jay.id != actor and has_view(jay, meadow.center_of(spot), hedges)
}

fn ids(jays: [Jay]) -> List<JayId> {
  claim every id: JayId { result.has(id) == jays.any(jay => jay.id == id) }

  jays.map(jay => jay.id)
}
