import ../rules/acorns { Spot }
import ../rules/mind { Belief }

const spot = Spot { x: 1, y: 1 }
const own = Belief { spot, acorn: 0, hider: 0, since: 0, until: 9 }
const secret = Insight { belief: own, kind: :secret, is_right: true, truth: :buried(spot) }
const mistaken = Insight { ..secret, is_right: false, truth: none }

expect belief(secret) == "Mine, and I saw nobody."
expect belief(Insight { ..secret, kind: :spied }) == "I saw Bramble hide one."

expect belief(Insight { ..secret, belief: Belief { ..own, spectator: 1 }, kind: :exposed })
  == "Mine, but Moss was watching."

expect truth(secret) == "It's still there."
expect truth(Insight { ..mistaken, truth: :carried(2) }) == "Really, Pip has it."
expect truth(Insight { ..mistaken, truth: :fallen(spot) }) == "Really, it's on the ground."

expect truth(Insight { ..mistaken, truth: :buried(Spot { x: 2, y: 1 }) })
  == "Really, it's been moved."

expect truth(mistaken) == "Really, it's gone for good."

expect doing(:rescue(spot, 1)) == "Sneaking back for the acorn that Moss saw."

expect gossip(Event { jay: 1, deed: :robbed(2), spot, time: 0 })
  == "Moss raided Pip's hiding place."

expect gossip(Event { jay: 1, deed: :hid(2), spot, time: 0 }) == "Moss caught Pip watching."

test sentence {
  :hid(2, [])        => "Pip hid it, unseen."
  :hid(2, [1])       => "Pip hid it, seen by Moss."
  :hid(2, [1, 7])    => "Pip hid it, seen by Moss and Hazel."
  :hid(2, [1, 7, 9]) => "Pip hid it, seen by Moss, Hazel and Clover."
  :stole(1, 2)       => "Moss stole it from Pip."
  :turned_out        => "You dug it up."
}

test "a story has a heading for each season of each year in which something happened" {
  story = [0, 69, 70, 220].map(time => Line { time, happening: :missed(7) })
  expect chapters(story).map(chapter => (chapter.heading, chapter.lines.size))
    == [("Autumn, year 1", 2), ("Winter, year 1", 1), ("Winter, year 2", 1)]
}
