import ../life/trials { give_acorn }
import ./stories { Happening }

const owner: JayId = 0
const thief: JayId = 1
const bystander: JayId = 2
const stranger: JayId = 3
const cache = Spot { x: 10, y: 10 }

// The owner has buried acorn 0 in front of the thief and the bystander.
fn watched_hoard() -> Hoard {
  var hoard = Hoard()
  give_acorn(edit hoard, owner)
  expect hoard.bury(Burial { hider: owner, spot: cache, onlookers: [thief, bystander] })
  hoard
}

fn believers(hoard: Hoard) -> List<Int> {
  List.filled_by(jay_count, jay => jay).filter(jay => hoard.minds[jay].knows(cache))
}

test "a jay that didn't see the burial can't raid it" {
  var hoard = watched_hoard()
  expect hoard.dig(stranger, cache, []) == :refused
  expect hoard.dig(thief, cache, []) == :found
  expect hoard.acorns.place_of(0) == Place.carried(thief)
}

test "an owner who missed the theft believes in its acorn until it looks" {
  var hoard = watched_hoard()
  expect hoard.dig(thief, cache, [bystander]) == :found
  expect believers(hoard) == [owner]
  expect hoard.dig(owner, cache, []) == :empty
  expect believers(hoard) == []
}

test "watching another jay find nothing teaches nothing" {
  var hoard = watched_hoard()
  expect hoard.dig(thief, cache, []) == :found
  expect hoard.dig(owner, cache, [bystander]) == :empty
  expect believers(hoard) == [bystander]
}

test "a jay that happens on a used spot neither buries there nor learns of it" {
  var hoard = watched_hoard()
  give_acorn(edit hoard, stranger)
  expect not hoard.bury(Burial { hider: stranger, spot: cache })
  expect believers(hoard) == [owner, thief, bystander]
  expect hoard.is_carrying(stranger)
}

test "each witness remembers the acorn and its hider, and only the owner knows whom it noticed" {
  var hoard = Hoard()
  give_acorn(edit hoard, stranger)
  give_acorn(edit hoard, owner)
  for _ in 0..5 { hoard.tick() }
  expect hoard.bury(Burial {
    hider: owner,
    spot: cache,
    onlookers: [thief, bystander],
    noticed: bystander,
  })

  seen = Belief { spot: cache, acorn: 1, hider: owner, since: 5, until: 80 }
  expect hoard.minds[thief].beliefs == [seen] and hoard.minds[bystander].beliefs == [seen]
  expect hoard.minds[owner].beliefs == [Belief { ..seen, spectator: bystander, until: 125 }]
}

test "an empty hole can be used again once the last jay has forgotten it" {
  var hoard = watched_hoard()
  expect hoard.dig(thief, cache, []) == :found
  give_acorn(edit hoard, stranger)
  burial = Burial { hider: stranger, spot: cache, onlookers: [bystander] }
  for _ in 0..89 { hoard.tick() }
  expect not hoard.bury(burial)
  hoard.tick()
  expect hoard.bury(burial)
  expect hoard.minds[bystander].beliefs.map(belief => belief.acorn) == [1]
  expect hoard.dig(owner, cache, []) == :refused
}

test "an owner that missed the theft doesn't learn of it when a stranger tries the same hole" {
  var hoard = watched_hoard()
  believed = copy hoard.minds[owner]
  expect hoard.dig(thief, cache, []) == :found
  give_acorn(edit hoard, stranger)
  _ = hoard.bury(Burial { hider: stranger, spot: cache, onlookers: [owner] })
  expect hoard.minds[owner] == believed
}

test "an old memory doesn't let a jay steal an acorn that was hidden out of its sight" {
  var hoard = watched_hoard()
  expect hoard.dig(owner, cache, []) == :found
  give_acorn(edit hoard, stranger)
  _ = hoard.bury(Burial { hider: stranger, spot: cache })
  expect hoard.dig(thief, cache, []) == :empty
}

test "an acorn sprouts only when the last jay has forgotten it" {
  var hoard = watched_hoard()
  for _ in 0..89 { hoard.tick() }
  expect believers(hoard) == [owner]
  expect not hoard.sprout(cache)
  hoard.tick()
  expect hoard.sprout(cache)
  expect not hoard.sprout(cache)
}

test "only those who watch an acorn being turned out learn of it, and any jay can pick it up" {
  var hoard = watched_hoard()
  expect hoard.turn_out(cache, cache, [bystander, stranger])
  expect hoard.acorns.place_of(0) == Place.fallen(cache) and believers(hoard) == [owner, thief]
  expect hoard.dig(thief, cache, []) == :empty
  expect hoard.pick_up(stranger, cache)
  expect happenings(hoard, 0)[3..] == [:turned_out, :missed(thief), :picked_up(stranger)]
}

test "nothing is turned out of an empty hole, or onto another acorn" {
  var hoard = watched_hoard()
  twig = Twig { oak: 0, number: 0 }
  hoard.grow(twig)
  expect hoard.drop(twig, cache)
  expect not hoard.turn_out(cache, cache, [owner])
  expect hoard.dig(thief, cache, []) == :found
  expect not hoard.turn_out(cache, Spot { x: 11, y: 10 }, [owner])
  expect believers(hoard) == [owner, bystander]
}

// ## Stories

fn happenings(hoard: Hoard, acorn: AcornId) -> List<Happening> {
  hoard.stories.told[acorn].map(line => line.happening)
}

test "a story goes on after its acorn is eaten, but not for the forgetting of an empty hole" {
  var hoard = watched_hoard()
  expect hoard.dig(stranger, cache, []) == :refused
  expect hoard.dig(thief, cache, []) == :found
  expect hoard.eat(thief)
  expect hoard.dig(owner, cache, []) == :empty
  for _ in 0..120 { hoard.tick() }
  expect happenings(hoard, 0) == [
    :fell(none),
    :picked_up(owner),
    :hid(owner, [thief, bystander]),
    :stole(thief, owner),
    :ate(thief),
    :missed(owner),
  ]
}

test "jays that forget together are told of in order, and before the acorn sprouts" {
  var hoard = watched_hoard()
  for _ in 0..90 { hoard.tick() }
  expect hoard.sprout(cache)
  expect happenings(hoard, 0)[3..]
    == [:forgot(thief, :in_time), :forgot(bystander, :in_time), :forgot(owner, :in_time), :sprouted]
}

test "making room is told in the story of the acorn that's forgotten, and in no other" {
  var hoard = watched_hoard()
  for x in 0..6 {
    hoard.tick()
    give_acorn(edit hoard, stranger)
    expect hoard.bury(Burial { hider: stranger, spot: Spot { x, y: 0 }, onlookers: [bystander] })
  }

  expect happenings(hoard, 0)[3..] == [:forgot(bystander, :to_make_room)]
  for acorn in 1..=6 {
    expect happenings(hoard, acorn)[2..] == [:hid(stranger, [bystander])]
  }
}

test "two acorns that use one hole in turn keep their own stories" {
  var hoard = watched_hoard()
  give_acorn(edit hoard, stranger)
  expect not hoard.bury(Burial { hider: stranger, spot: cache })
  expect hoard.dig(owner, cache, [thief, bystander]) == :found
  expect hoard.bury(Burial { hider: stranger, spot: cache })
  expect happenings(hoard, 0)[3..] == [:dug_up(owner)]
  expect happenings(hoard, 1) == [:fell(none), :picked_up(stranger), :hid(stranger, [])]
}

test "a story stays while its acorn or a belief does, or while it's wanted" {
  var hoard = watched_hoard()
  give_acorn(edit hoard, stranger)
  expect hoard.dig(thief, cache, []) == :found
  expect hoard.eat(thief)
  hoard.let_stories_go([])
  expect happenings(hoard, 0).size == 5

  for _ in 0..90 { hoard.tick() }
  hoard.let_stories_go([0])
  expect happenings(hoard, 0).size == 5
  hoard.let_stories_go([])
  expect hoard.stories.told.keys() == [1]
}
