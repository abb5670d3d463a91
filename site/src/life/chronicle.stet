// What has happened lately, and how often it has happened in all.
import ../rules/acorns { JayId, Spot }

const kept_events = 80

// A hole has faded away this long after it was dug.
pub const hole_seconds: F32 = 9

// A deed names the other jay that it concerns: a spectator that was noticed, or a victim.
pub type Deed =
  | hid(spectator: JayId?)
  | moved(spectator: JayId)
  | robbed(victim: JayId)
  | dug_up_own
  | found_nothing
  | planted_oak

// `onlookers` are those who learned of a hiding place by it.
pub data Event { jay: JayId, deed: Deed, spot: Spot, time: F64, onlookers: List<JayId> = [] }

pub data Hole { spot: Spot, time: F64 }

// The newest event is last. `hiders` has the jay that buried each acorn that's in the ground.
// `turned_out` has the viewer's latest holes, which are no jay's deed and so aren't events.
pub type Chronicle {
  pub readonly events: List<Event> = [],
  pub readonly thefts: Int = 0,
  pub readonly moves: Int = 0,
  pub readonly hiders: Map<Spot, JayId> = Map(),
  pub readonly turned_out: List<Hole> = [],
}

pub fn Chronicle.new() -> Chronicle { Chronicle {} }

pub fn Chronicle.record(edit self, event: Event) {
  if event.deed is :robbed(_) { @thefts += 1 }
  if event.deed is :moved(_) { @moves += 1 }
  match event.deed {
    :hid(_) | :moved(_) => @hiders[event.spot] = event.jay
    else => _ = @hiders.swap_remove(event.spot)
  }

  if @events.size >= kept_events { _ = @events.remove(0) }
  @events.push(event)
}

pub fn Chronicle.record_turning_out(edit self, hole: Hole) {
  _ = @hiders.swap_remove(hole.spot)
  @turned_out.retain(earlier => F32(hole.time - earlier.time) < hole_seconds)
  @turned_out.push(hole)
}

// Where anyone has dug lately, whether a jay or the viewer.
pub fn Chronicle.holes(self) -> List<Hole> {
  digs = @events.filter(event => event.deed is :robbed(_) | :dug_up_own | :found_nothing)
  digs.map(event => Hole { spot: event.spot, time: event.time }) + @turned_out
}
