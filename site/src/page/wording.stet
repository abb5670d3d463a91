// The sentences that the page shows.
import ../life/characters { names }
import ../life/chronicle { Event }
import ../life/insight { Insight }
import ../life/jay { Errand }

pub fn doing(errand: Errand) -> Text {
  match errand {
    :rest => "Idling, with one eye on the others."
    :eat => "Eating an acorn."
    :ponder => "Staring at an empty hole."
    :spy(mark) => "Tailing {names[mark]}, who has an acorn."
    :fetch(_) => "Going for a fallen acorn."
    :hide(_) => "Hiding an acorn."
    :recover(_) => "Hungry, and off to its own store."
    :raid(_) => "Off to raid a hiding place that it saw."
    :rescue(_, spectator) => "Sneaking back for the acorn that {names[spectator]} saw."
    :rehide(_, spectator) => "Moving an acorn to where {names[spectator]} won't look."
  }
}

pub fn belief(insight: Insight) -> Text {
  if insight.kind == :spied { return "I saw {names[insight.belief.hider]} hide one." }
  spectator = insight.belief.spectator else return "Mine, and I saw nobody."
  "Mine, but {names[spectator]} was watching."
}

pub fn truth(insight: Insight) -> Text {
  if insight.is_right() { return "It's still there." }
  match insight.truth {
    some(:carried(jay)) => "Really, {names[jay]} has it."
    some(_) => "Really, it's been moved."
    none => "Really, it's gone for good."
  }
}

// Returns none for what's too ordinary to mention.
pub fn gossip(event: Event) -> Text? {
  name = names[event.jay]
  match event.deed {
    :hid(some(spectator)) => "{name} caught {names[spectator]} watching."
    :moved(spectator) => "{name} moved an acorn that {names[spectator]} had seen."
    :robbed(victim) => "{name} raided {names[victim]}'s hiding place."
    :found_nothing => "{name} dug, and found only a hole."
    :planted_oak => "An acorn that {name} forgot has sprouted."
    :hid(none) | :dug_up_own => none
  }
}
