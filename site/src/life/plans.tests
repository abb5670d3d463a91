import shading { vec2 }
import ./trials { grown_hedge, standing }

const thief: JayId = 1
const worrier: JayId = 2
const rival: JayId = 7
const here = vec2(50, 40)
const near = Spot { x: 60, y: 40 }
const far = Spot { x: 120, y: 40 }
const no_hedges = Hedges()
const rival_nearby = Neighbor { id: rival, at: vec2(70, 40), is_carrying: false }

// A fed jay, alone in a bare meadow.
fn idle(id: JayId, beliefs: List<Belief> = [], now: Int = 100) -> Outlook {
  Outlook {
    me: standing(id, here),
    now,
    is_carrying: false,
    beliefs,
    windfalls: [],
    in_sight: [],
    oaks: [],
    hedges: no_hedges,
  }
}

fn hidden_by(hider: JayId, spot: Spot, spectator: JayId? = none) -> Belief {
  Belief { spot, acorn: 0, hider, spectator, since: 100, until: 175 }
}

// What a jay chooses in two hundred tries.
fn choices(outlook: Outlook) -> List<Errand> {
  var rng = random.new(1), errands = List<Errand>()
  for _ in 0..200 { errands.push(outlook.choose(edit rng).errand) }
  errands
}

fn always(outlook: Outlook, errand: Errand) -> Bool { choices(outlook).all(it => it == errand) }

test "an owner goes back after 8 seconds, or after 25 if its spectator is still about" {
  var outlook = idle(worrier, beliefs: [hidden_by(worrier, near, spectator: rival)], now: 107)
  expect always(outlook, :rest)
  outlook.now = 108
  expect always(outlook, :rescue(near, rival))

  (outlook.in_sight, outlook.now) = ([rival_nearby], 124)
  expect always(outlook, :rest)
  outlook.now = 125
  expect always(outlook, :rescue(near, rival))
}

test "moving an acorn comes before gathering, but after a meal" {
  beliefs: List<Belief> = [hidden_by(worrier, near), hidden_by(worrier, far, spectator: rival)]
  windfall = Spot { x: 40, y: 40 }
  var outlook = Outlook { ..idle(worrier, beliefs: beliefs, now: 110), windfalls: [windfall] }
  expect always(outlook, :rescue(far, rival))
  outlook.me.hunger = 1
  expect always(outlook, :fetch(windfall))
  outlook.windfalls = []
  expect always(outlook, :recover(near))
}

test "a thief waits 8 seconds, and for the owner to leave, unless it's hungry" {
  var outlook = idle(thief, beliefs: [hidden_by(rival, far), hidden_by(rival, near)], now: 107)
  expect always(outlook, :rest)
  outlook.now = 108
  expect Set.of(choices(outlook)) == Set.of([Errand.rest, :raid(near)])
  outlook.in_sight = [rival_nearby]
  expect always(outlook, :rest)
  (outlook.me.hunger, outlook.now) = (1, 100)
  expect always(outlook, :raid(near))
}

test "a jay spies only on one that has an acorn, and a thief far more often than a worrier" {
  expect always(Outlook { ..idle(thief), in_sight: [rival_nearby] }, :rest)

  carrier = Neighbor { ..rival_nearby, is_carrying: true }
  thiefs = choices(Outlook { ..idle(thief), in_sight: [carrier] })
  worriers = choices(Outlook { ..idle(worrier), in_sight: [carrier] })
  expect thiefs.count(errand => errand == :spy(rival)) > 120
  expect 0 < worriers.count(errand => errand == :spy(rival)) < 40
}

// Where a worrier takes its acorn in two hundred tries.
fn hiding_places(in_sight: List<Neighbor>, hedges: Hedges) -> List<Vec2> {
  choices(Outlook { ..idle(worrier), is_carrying: true, in_sight, hedges }).map(errand => {
    :hide(spot) = errand else panic("a fed jay hides what it carries")
    center_of(spot)
  })
}

test "a worrier hides its acorn out of sight of the jays that it can see" {
  expect hiding_places([], no_hedges).any(at => distance(at, rival_nearby.at) < 20)

  // A spot is rounded to whole paces, which may bring it just within sight.
  expect hiding_places([rival_nearby], no_hedges).all(at => distance(at, rival_nearby.at) > 24)
}

test "a worrier hides its acorn beside a hedge, and not in it" {
  hedge = grown_hedge(vec2(80, 0), vec2(80, 78))
  offsets = hiding_places([], hedge).map(at => (at.x - 80).abs())
  expect offsets.all(offset => offset > 2.3)
  expect offsets.count(offset => offset < 15) > 180
}
