// The sentences that the page shows.
import ../life/calendar { Date }
import ../life/characters { names }
import ../life/chronicle { Event }
import ../life/insight { Insight }
import ../life/jay { Errand }
import ../life/trail { Whereabouts }
import ../rules/acorns { JayId }
import ../rules/stories { Happening, Line }

pub fn doing(errand: Errand) -> Text {
  match errand {
    :rest => "Idling, with one eye on the others."
    :eat => "Eating an acorn."
    :ponder => "Staring at an empty hole."
    :spy(mark) => "Tailing {names[mark]}, who has an acorn."
    :fetch(_) => "Going for a fallen acorn."
    :hide(_) => "Hiding an acorn."
    :recover(_) => "Hungry, and off to its own store."
    :raid(_) => "Off to raid a hiding place that it saw."
    :rescue(_, spectator) => "Sneaking back for the acorn that {names[spectator]} saw."
    :rehide(_, spectator) => "Moving an acorn to where {names[spectator]} won't look."
  }
}

pub fn belief(insight: Insight) -> Text {
  if insight.kind == :spied { return "I saw {names[insight.belief.hider]} hide one." }
  spectator = insight.belief.spectator else return "Mine, and I saw nobody."
  "Mine, but {names[spectator]} was watching."
}

pub fn truth(insight: Insight) -> Text {
  if insight.is_right { return "It's still there." }
  match insight.truth {
    some(:carried(jay)) => "Really, {names[jay]} has it."
    some(:fallen(_)) => "Really, it's on the ground."
    some(_) => "Really, it's been moved."
    none => "Really, it's gone for good."
  }
}

// Returns none for what's too ordinary to mention.
pub fn gossip(event: Event) -> Text? {
  name = names[event.jay]
  match event.deed {
    :hid(some(spectator)) => "{name} caught {names[spectator]} watching."
    :moved(spectator) => "{name} moved an acorn that {names[spectator]} had seen."
    :robbed(victim) => "{name} raided {names[victim]}'s hiding place."
    :found_nothing => "{name} dug, and found only a hole."
    :planted_oak => "An acorn that {name} forgot has sprouted."
    :hid(none) | :dug_up_own => none
  }
}

pub fn date(when: Date) -> Text { "{when.season.title}, year {when.year}" }

// ## An acorn that's being followed

// One of the first oaks grew from no acorn, so its panel has this title and nothing else.
pub const first_oak = "This oak was here before the jays."

pub fn whereabouts(found: Whereabouts) -> Text {
  match found {
    :at(:hanging(_)) => panic("an acorn has no story until it falls")
    :at(:fallen(_)) => "On the ground."
    :at(:carried(jay)) => "In {names[jay]}'s beak."
    :at(:buried(_)) => "Buried."
    :eaten => "Eaten."
    :oak(_) => "An oak."
    :dead_oak => "Its oak has died."
  }
}

// The part of a story that took place in one season.
pub data Chapter { heading: Text, lines: List<Text> = [] }

pub fn chapters(story: [Line]) -> List<Chapter> {
  var found = List<Chapter>()
  for line in story {
    heading = date(calendar.date_at(F64(line.time)))
    if found.last()?.heading != heading { found.push(Chapter { heading }) }
    found[found.size - 1].lines.push(sentence(line.happening))
  }

  found
}

fn sentence(happening: Happening) -> Text {
  match happening {
    :fell(none) => "Fell from one of the first oaks."
    :fell(some(planter)) => "Fell from an oak that {names[planter]} planted."
    :picked_up(jay) => "{names[jay]} picked it up."
    :hid(jay, onlookers) => "{names[jay]} hid it, {seen_by(onlookers)}."
    :dug_up(jay) => "{names[jay]} dug it up."
    :stole(thief, victim) => "{names[thief]} stole it from {names[victim]}."
    :turned_out => "You dug it up."
    :missed(jay) => "{names[jay]} dug where it used to be."
    :forgot(jay, :to_make_room) => "{names[jay]} forgot it to make room."
    :forgot(jay, :in_time) => "{names[jay]} forgot it in time."
    :ate(jay) => "{names[jay]} ate it."
    :sprouted => "It sprouted."
  }
}

fn seen_by(onlookers: [JayId]) -> Text {
  last = onlookers.last() else return "unseen"
  others = onlookers[..onlookers.size - 1].map(jay => names[jay]).join(", ")
  if others.is_empty() { "seen by {names[last]}" } else { "seen by {others} and {names[last]}" }
}
