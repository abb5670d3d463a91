// The acorns, their stories and the jays' minds. Other modules can change them only through these
// methods, so the rules here hold however the jays behave.
import ./acorns { AcornId, Acorns, JayId, Place, Spot, Twig, grew, jay_count, moved, used_up }
import ./mind { Belief, Mind, learned, only_makes_room }
import ./stories { Line, Loss, Stories, gained, story, tells_of_loss }

// A jay remembers its own work for longer than another's, and longest if it was watched.
const seconds_for_others = 75
const seconds_for_own = 90
const seconds_for_watched = 120

// `onlookers` are all those who saw it, whether or not the hider noticed them.
pub data Burial { hider: JayId, spot: Spot, onlookers: List<JayId> = [], noticed: JayId? = none }

// A burial as it turned out.
data PastBurial { burial: Burial, acorn: AcornId, time: Int }

pub type Dig = found | empty | refused

// `history` has every burial that ever happened. It's only for the proofs, and takes no memory.
//
// There are two clocks, in whole seconds, which differ only during the step that begins a second.
// `stories.now` dates a story's lines, and moves on before the jays act, so that a line has the
// date that the page shows. Memories go by `now`, which moves on after they act. Moving it sooner
// would change what the jays remember, and so all that they do.
pub type Hoard {
  pub readonly acorns: Acorns,
  pub readonly minds: List<Mind>,
  pub readonly stories: Stories = Stories(),
  pub readonly now: Int = 0,
  history: ProofOnly<List<PastBurial>> = proof_only([]),
} where minds.size == jay_count
  // A jay believes only in hiding places that it saw being used.
  claim every jay in 0..jay_count {
    every belief in @minds[jay].beliefs { saw_used(@history, jay, belief.spot) }
  }
  // A belief may be out of date, but it's never made up, garbled or given longer to live.
  claim every jay in 0..jay_count {
    every belief in @minds[jay].beliefs { was_witnessed(@history, jay, belief) }
  }
  // A place that a jay remembers has the acorn that it saw go in, or else nothing.
  claim every jay in 0..jay_count {
    every belief in @minds[jay].beliefs {
      if @acorns.held.get(:buried(belief.spot)) is some(acorn) { acorn == belief.acorn }
    }
  }
  // No memory lasts more than two minutes, so none can keep an acorn from sprouting for good.
  claim every jay in 0..jay_count {
    every belief in @minds[jay].beliefs {
      belief.since <= @now < belief.until <= belief.since + 120
    }
  }
  // Every acorn that has fallen has a story, and so has every one that a jay remembers.
  claim every place, acorn in @acorns.held {
    @stories.told.has(acorn) == (place is not :hanging(_))
  }
  claim every jay in 0..jay_count {
    every belief in @minds[jay].beliefs { @stories.told.has(belief.acorn) }
  }
  // No acorn is born with another's story.
  claim every acorn, _ in @stories.told { acorn < @acorns.grown }

spec fn saw(jay: JayId, burial: Burial) -> Bool { burial.hider == jay or burial.onlookers.has(jay) }

spec fn saw_used(history: [PastBurial], jay: JayId, spot: Spot) -> Bool {
  any past in history { past.burial.spot == spot and saw(jay, past.burial) }
}

spec fn was_witnessed(history: [PastBurial], jay: JayId, belief: Belief) -> Bool {
  any past in history { saw(jay, past.burial) and is_memory_of(past, jay, belief) }
}

// Every part of what a jay takes away from a burial. Only the hider knows whom it noticed.
spec fn is_memory_of(past: PastBurial, jay: JayId, belief: Belief) -> Bool {
  Burial { hider, spot, noticed, .. } = past.burial
  seconds = if jay != hider { 75 } else if noticed is none { 90 } else { 120 }
  (belief.spot, belief.acorn, belief.hider) == (spot, past.acorn, hider)
    and belief.spectator == (if jay == hider { noticed } else { none })
    and belief.since == past.time
    and belief.until == past.time + seconds
}

// No time has passed, and nothing has changed under the ground or in any jay's mind.
spec fn keeps_secrets(before: Hoard, after: Hoard) -> Bool {
  after.now == before.now
    and after.minds == before.minds
    and after.history == before.history
    and every spot: Spot {
      after.acorns.held.get(:buried(spot)) == before.acorns.held.get(:buried(spot))
    }
}

pub fn Hoard.new() -> Hoard {
  Hoard { acorns: Acorns(), minds: List.filled(jay_count, Mind()) }
}

pub fn Hoard.is_carrying(self, jay: JayId) -> Bool {
  claim result == @acorns.held.has(:carried(jay))

  @acorns.has(:carried(jay))
}

pub fn Hoard.is_remembered(self, spot: Spot) -> Bool { @minds.any(mind => mind.knows(spot)) }

// Whether that very acorn is in that hole. This is only for the viewer, and no jay goes by it.
pub fn Hoard.is_right(self, belief: Belief) -> Bool {
  @acorns.held.get(:buried(belief.spot)) == belief.acorn
}

// ## Above the ground

pub fn Hoard.grow(edit self, twig: Twig) {
  claim keeps_secrets(old self, self) and identical(@stories, old @stories)
  claim if old @acorns.has(:hanging(twig)) {
    identical(@acorns, old @acorns)
  } else {
    grew(old @acorns, @acorns, twig)
  }

  @acorns.grow(twig)
}

// `planter` is the jay that planted the twig's oak.
pub fn Hoard.drop(edit self, twig: Twig, spot: Spot, planter: JayId? = none) -> Bool {
  claim keeps_secrets(old self, self)
  claim result == (old @acorns.has(:hanging(twig)) and not old @acorns.has(:fallen(spot)))
  claim if result { moved(old @acorns, @acorns, :hanging(twig), :fallen(spot)) }
  claim if result {
    gained(old @stories, @stories, @acorns.held[:fallen(spot)], :fell(planter))
  }

  claim if not result { identical(self, old self) }

  if not @acorns.move(:hanging(twig), :fallen(spot)) { return false }
  @stories.add(@acorns.held[:fallen(spot)], :fell(planter))
  true
}

pub fn Hoard.pick_up(edit self, jay: JayId, spot: Spot) -> Bool {
  claim keeps_secrets(old self, self)
  claim result == (old @acorns.has(:fallen(spot)) and not old @is_carrying(jay))
  claim if result { moved(old @acorns, @acorns, :fallen(spot), :carried(jay)) }
  claim if result {
    gained(old @stories, @stories, @acorns.held[:carried(jay)], :picked_up(jay))
  }

  claim if not result { identical(self, old self) }

  if not @acorns.move(:fallen(spot), :carried(jay)) { return false }
  @stories.add(@acorns.held[:carried(jay)], :picked_up(jay))
  true
}

pub fn Hoard.eat(edit self, jay: JayId) -> Bool {
  claim keeps_secrets(old self, self)
  claim result == old @is_carrying(jay)
  claim if result { used_up(old @acorns, @acorns, :carried(jay), :eaten) }
  claim if result {
    gained(old @stories, @stories, (old @acorns).held[:carried(jay)], :ate(jay))
  }

  claim if not result { identical(self, old self) }

  acorn = @acorns.held.get(:carried(jay)) else return false
  @stories.add(acorn, :ate(jay))
  @acorns.use_up(:carried(jay), :eaten)
}

// ## Below the ground

// Even an empty hole is left alone until it's forgotten. A new acorn there would tell whoever saw
// it that the old one had gone, and could be stolen by whoever didn't.
pub fn Hoard.is_free(self, spot: Spot) -> Bool {
  spec is_forgotten = every mind in @minds {
    every belief in mind.beliefs { belief.spot != spot }
  }

  claim result == (is_forgotten and not @acorns.held.has(:buried(spot)))

  not @acorns.has(:buried(spot)) and not @is_remembered(spot)
}

// Returns false if the hider has no acorn, or the spot isn't free.
pub fn Hoard.bury(edit self, burial: Burial) -> Bool {
  spec hole = Place.buried(burial.spot)

  claim result == (old @is_carrying(burial.hider) and old @is_free(burial.spot))
  claim if result { moved(old @acorns, @acorns, :carried(burial.hider), hole) }
  claim @now == old @now
  claim every spot: Spot {
    if (old @acorns).held.get(:buried(spot)) is some(acorn) {
      @acorns.held.get(:buried(spot)) == acorn
    }
  }

  // Those who were there now remember just what happened, and nobody else learns anything.
  claim every jay in 0..jay_count {
    if result and saw(jay, burial) {
      @acorns.held.get(hole) is some(buried)
        and @minds[jay].belief_about(burial.spot) is some(news)
        and is_memory_of(PastBurial { burial, acorn: buried, time: @now }, jay, news)
        and learned((old @minds)[jay].beliefs, @minds[jay].beliefs, news)
    } else {
      @minds[jay] == (old @minds)[jay]
    }
  }

  // A burial never tells a jay that another acorn has gone.
  claim every jay in 0..jay_count {
    only_makes_room((old @minds)[jay].beliefs, @minds[jay].beliefs)
  }

  // The acorn's story names all who saw. Any other tells only of those who forgot it to make room.
  spec hiding = Line { time: old @stories.now, happening: :hid(burial.hider, burial.onlookers) }
  claim @stories.now == old @stories.now
  claim every acorn: AcornId {
    if result and @acorns.held.get(hole) == acorn {
      story(@stories, acorn) == story(old @stories, acorn) + [hiding]
    } else if result {
      loss = Loss { before: old @minds, after: @minds, why: :to_make_room }
      tells_of_loss(old @stories, @stories, acorn, @acorns, loss)
    }
  }

  claim if result {
    @acorns.held.get(hole) is some(buried)
      and @history == old @history + [PastBurial { burial, acorn: buried, time: @now }]
  } else {
    identical(self, old self)
  }

  Burial { hider, spot, onlookers, noticed } = burial
  acorn = @acorns.held.get(:carried(hider)) else return false
  if not @is_free(spot) or not @acorns.move(:carried(hider), :buried(spot)) { return false }

  @history = proof_only(@history + [PastBurial { burial, acorn, time: @now }])
  seen = Belief { spot, acorn, hider, since: @now, until: @now + seconds_for_others }
  own_seconds = if noticed is none { seconds_for_own } else { seconds_for_watched }
  minds_before = copy @minds
  for jay in 0..jay_count {
    if jay == hider {
      @minds[jay].remember(Belief { ..seen, spectator: noticed, until: @now + own_seconds })
    } else if onlookers.has(jay) {
      @minds[jay].remember(seen)
    }
  }

  @stories.add(acorn, :hid(hider, onlookers))
  @stories.add_forgetting(@acorns, Loss { before: minds_before, after: @minds, why: :to_make_room })
  true
}

// This is the only way for a jay to get a buried acorn, whether it's the owner or a thief.
pub fn Hoard.dig(edit self, digger: JayId, spot: Spot, onlookers: [JayId]) -> Dig {
  spec hole = Place.buried(spot)

  // A jay digs only at a hiding place that it remembers, and so at one that it saw being used.
  claim (result != :refused) == (old @minds[digger].knows(spot) and not old @is_carrying(digger))
  claim if result != :refused { saw_used(old @history, digger, spot) }
  claim @history == old @history and @now == old @now

  // It never comes away with an acorn that it didn't see being buried there.
  claim if result == :found {
    any past in @history {
      saw(digger, past.burial)
        and past.burial.spot == spot
        and @acorns.held.get(:carried(digger)) == past.acorn
    }
  }

  // It gets the acorn just if that's still there.
  claim (result == :found) == (result != :refused and (old @acorns).has(hole))
  claim if result == :found {
    moved(old @acorns, @acorns, hole, :carried(digger))
  } else {
    identical(@acorns, old @acorns)
  }

  claim every other: Spot {
    other == spot or @acorns.held.get(:buried(other)) == (old @acorns).held.get(:buried(other))
  }

  // A jay learns that the place is empty by looking for itself, or by watching the acorn being
  // taken. Every other jay goes on believing what it did.
  claim every jay in 0..jay_count {
    if (jay == digger and result != :refused) or (onlookers.has(jay) and result == :found) {
      @minds[jay].beliefs == (old @minds)[jay].beliefs.filter(belief => belief.spot != spot)
    } else {
      @minds[jay] == (old @minds)[jay]
    }
  }

  // A dig is told in the story of the acorn that the jay was after, wherever that is now.
  claim if result != :refused and (old @minds)[digger].belief_about(spot) is some(sought) {
    gained(
      old @stories,
      @stories,
      sought.acorn,
      if result == :empty {
        :missed(digger)
      } else if sought.hider == digger {
        :dug_up(digger)
      } else {
        :stole(digger, sought.hider)
      },
    )
  } else {
    identical(@stories, old @stories)
  }

  Belief { acorn, hider, .. } = @minds[digger].belief_about(spot) else return :refused
  if @is_carrying(digger) { return :refused }
  is_found = @acorns.move(:buried(spot), :carried(digger))
  for jay in 0..jay_count {
    if jay == digger or (is_found and onlookers.has(jay)) { @minds[jay].cross_off(spot) }
  }

  if not is_found {
    @stories.add(acorn, :missed(digger))
    return :empty
  }

  @stories.add(acorn, if hider == digger { :dug_up(digger) } else { :stole(digger, hider) })
  :found
}

// The viewer digs up the acorn at `spot`, and leaves it lying at `to`. Returns false if there's
// none buried there, or no room for it.
pub fn Hoard.turn_out(edit self, spot: Spot, to: Spot, onlookers: [JayId]) -> Bool {
  claim result == (old @acorns.has(:buried(spot)) and not old @acorns.has(:fallen(to)))
  claim if result { moved(old @acorns, @acorns, :buried(spot), :fallen(to)) }
  claim if result {
    gained(old @stories, @stories, (old @acorns).held[:buried(spot)], :turned_out)
  }

  claim if not result { identical(self, old self) }
  claim @history == old @history and @now == old @now

  // Those who watch learn that the place is empty. Every other jay goes on believing what it did.
  claim every jay in 0..jay_count {
    if result and onlookers.has(jay) {
      @minds[jay].beliefs == (old @minds)[jay].beliefs.filter(belief => belief.spot != spot)
    } else {
      @minds[jay] == (old @minds)[jay]
    }
  }

  if not @acorns.move(:buried(spot), :fallen(to)) { return false }
  for jay in 0..jay_count {
    if onlookers.has(jay) { @minds[jay].cross_off(spot) }
  }

  @stories.add(@acorns.held[:fallen(to)], :turned_out)
  true
}

// An acorn can sprout only once every jay has forgotten its hiding place.
pub fn Hoard.sprout(edit self, spot: Spot) -> Bool {
  spec is_forgotten = every mind in old @minds {
    every belief in mind.beliefs { belief.spot != spot }
  }

  claim result == (is_forgotten and old @acorns.has(:buried(spot)))
  claim if result { used_up(old @acorns, @acorns, :buried(spot), :sprouted) }
  claim if result {
    gained(old @stories, @stories, (old @acorns).held[:buried(spot)], :sprouted)
  }

  claim if not result { identical(self, old self) }
  claim @minds == old @minds and @history == old @history and @now == old @now

  if @is_remembered(spot) { return false }
  acorn = @acorns.held.get(:buried(spot)) else return false
  @stories.add(acorn, :sprouted)
  @acorns.use_up(:buried(spot), :sprouted)
}

// A second passes. What a jay forgets depends on the time alone, and not on where the acorns are.
pub fn Hoard.tick(edit self) {
  claim @now == old @now + 1 and identical(@acorns, old @acorns) and @history == old @history
  claim every jay in 0..jay_count {
    @minds[jay].beliefs == (old @minds)[jay].beliefs.filter(belief => belief.until > @now)
  }

  claim @stories.now == old @stories.now
  claim every acorn: AcornId {
    loss = Loss { before: old @minds, after: @minds, why: :in_time }
    tells_of_loss(old @stories, @stories, acorn, @acorns, loss)
  }

  @now += 1
  minds_before = copy @minds
  for jay in 0..jay_count { @minds[jay].fade(@now) }
  @stories.add_forgetting(@acorns, Loss { before: minds_before, after: @minds, why: :in_time })
}

// ## Stories

// This sets the stories' clock alone, and `tick` moves the memories'.
pub fn Hoard.date_stories(edit self, time: Int) {
  claim identical(self, Hoard { ..old self, stories: @stories })
  claim @stories.now == time and identical(@stories.told, old @stories.told)

  @stories.set_time(time)
}

// Lets go of the stories that no acorn or belief leads to, apart from those in `wanted`. Nothing
// more could happen in them.
pub fn Hoard.let_stories_go(edit self, wanted: [AcornId]) {
  claim identical(self, Hoard { ..old self, stories: @stories })
    and @stories.now == old @stories.now
  claim every acorn: AcornId {
    is_believed_in = any mind in @minds {
      any belief in mind.beliefs { belief.acorn == acorn }
    }

    is_kept = @acorns.place_of(acorn) is not none or is_believed_in or wanted.has(acorn)
    @stories.told.get(acorn) == if is_kept { (old @stories).told.get(acorn) } else { none }
  }

  believed_in = @minds.flat_map(mind => mind.beliefs.map(belief => belief.acorn))
  @stories.keep_only(Set.of(@acorns.held.values() + believed_in + wanted))
}
