// What has happened to each acorn since it fell. It's only for the viewer, and no jay goes by it.
import ./acorns { AcornId, Acorns, JayId, Spot, jay_count }
import ./mind { Mind }

pub type Forgetting = to_make_room | in_time

// One of the first oaks has no `planter`. A jay `missed` an acorn if it dug where that used to be.
pub type Happening =
  | fell(planter: JayId?)
  | picked_up(JayId)
  | hid(hider: JayId, onlookers: List<JayId>)
  | dug_up(JayId)
  | stole(thief: JayId, victim: JayId)
  | missed(JayId)
  | forgot(jay: JayId, why: Forgetting)
  | ate(JayId)
  | sprouted

// `time` is in whole seconds since the world began.
pub data Line { time: Int, happening: Happening }

// New lines are dated `now`.
pub type Stories { pub readonly told: Map<AcornId, List<Line>> = Map(), pub readonly now: Int = 0 }

pub fn Stories.new() -> Stories { Stories {} }

// The oldest line is first.
pub fn Stories.of(self, acorn: AcornId) -> List<Line> { @told.get(acorn) else [] }

pub fn Stories.set_time(edit self, now: Int) { @now = now }

pub fn Stories.add(edit self, acorn: AcornId, happening: Happening) {
  @told.get_or_insert(acorn, []).push(Line { time: @now, happening })
}

pub fn Stories.keep_only(edit self, acorns: Set<AcornId>) {
  @told.retain((acorn, _) => acorns.has(acorn))
}

// Tells of each jay that has just lost its memory of a hole that still has its acorn.
pub fn Stories.add_forgetting(
  edit self,
  acorns: Acorns,
  before: [Mind],
  after: [Mind],
  why: Forgetting,
) {
  for place, acorn in acorns.held {
    :buried(spot) = place else continue
    for jay in 0..jay_count {
      if before[jay].knows(spot) and not after[jay].knows(spot) { @add(acorn, :forgot(jay, why)) }
    }
  }
}
