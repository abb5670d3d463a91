// What has happened to each acorn since it fell. It's only for the viewer, and no jay goes by it.
import ./acorns { AcornId, Acorns, JayId, Spot, all_jays, jay_count }
import ./mind { Mind }

pub type Forgetting = to_make_room | in_time

// One of the first oaks has no `planter`. A jay `missed` an acorn if it dug where that used to be.
// One that's `turned_out` was dug up by the viewer.
pub type Happening =
  | fell(planter: JayId?)
  | picked_up(JayId)
  | hid(hider: JayId, onlookers: List<JayId>)
  | dug_up(JayId)
  | stole(thief: JayId, victim: JayId)
  | turned_out
  | missed(JayId)
  | forgot(jay: JayId, why: Forgetting)
  | ate(JayId)
  | sprouted

// `time` is in whole seconds since the world began.
pub data Line { time: Int, happening: Happening }

// A story's oldest line is first, and new lines are dated `now`. `Hoard` says why that's a clock of
// its own.
pub type Stories { pub readonly told: Map<AcornId, List<Line>> = Map(), pub readonly now: Int = 0 }

pub fn Stories.new() -> Stories { Stories {} }

pub fn Stories.set_time(edit self, now: Int) { @now = now }

pub fn Stories.add(edit self, acorn: AcornId, happening: Happening) {
  claim gained(old self, self, acorn, happening)

  @told.get_or_insert(acorn, []).push(Line { time: @now, happening })
}

pub fn Stories.keep_only(edit self, acorns: Set<AcornId>) {
  claim @now == old @now
  claim every acorn: AcornId {
    @told.get(acorn) == if acorns.has(acorn) { (old @told).get(acorn) } else { none }
  }

  @told.retain((acorn, _) => acorns.has(acorn))
}

// Tells of each jay that has just lost its memory of a hole that still has its acorn.
pub fn Stories.add_forgetting(edit self, acorns: Acorns, loss: Loss) {
  claim @now == old @now
  claim every acorn: AcornId { tells_of_loss(old self, self, acorn, acorns, loss) }

  for place, acorn in acorns.held {
    invariant every other: AcornId {
      if acorns.place_of(other) is some(at) and _rest.has(at) {
        @told.get(other) == (old @told).get(other)
      } else {
        tells_of_loss(old self, self, other, acorns, loss)
      }
    }

    :buried(spot) = place else continue
    lines = loss.forgetters(spot).map(jay => Line { time: @now, happening: :forgot(jay, loss.why) })
    @told.get_or_insert(acorn, []).extend(lines)
  }
}

// The minds before and after a burial or a tick.
pub data Loss { before: [Mind], after: [Mind], why: Forgetting }
  where before.size == jay_count and after.size == jay_count

fn Loss.forgetters(self, spot: Spot) -> List<JayId> {
  claim every jay: JayId {
    result.has(jay) == (@before[jay].knows(spot) and not @after[jay].knows(spot))
  }

  claim every later in 1..result.size { result[later - 1] < result[later] }

  all_jays.filter(jay => @before[jay].knows(spot) and not @after[jay].knows(spot))
}

// ## How stories change, for claims

pub spec fn story(stories: Stories, acorn: AcornId) -> [Line] { stories.told.get(acorn) else [] }

// This acorn's story has one more line at its end, and no other story has changed.
pub spec fn gained(before: Stories, after: Stories, acorn: AcornId, happening: Happening) -> Bool {
  after.now == before.now
    and after.told.has(acorn)
    and story(after, acorn) == story(before, acorn) + [Line { time: before.now, happening }]
    and every other: AcornId {
      other == acorn or after.told.get(other) == before.told.get(other)
    }
}

// A buried acorn's story has a line for each jay that forgot its hole, and any other is unchanged.
pub spec fn tells_of_loss(
  before: Stories,
  after: Stories,
  acorn: AcornId,
  acorns: Acorns,
  loss: Loss,
) -> Bool {
  if acorns.place_of(acorn) is some(:buried(spot)) {
    after.told.has(acorn)
      and story(after, acorn)
        == story(before, acorn) + loss.forgetters(spot)
          .map(jay => Line { time: before.now, happening: :forgot(jay, loss.why) })
  } else {
    after.told.get(acorn) == before.told.get(acorn)
  }
}
