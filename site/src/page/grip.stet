// What the chosen tool does in the meadow, whether a pointer or the keyboard is using it.
import shading { Vec2, vec2 }
import ./choice { Offer }
import ./picking { FollowPick, TouchPick }
import ./session
import ./tools

// What a gesture is for, which is settled at the press. A finger is only `poised` to touch
// something until it taps or drags, since it may begin a pinch.
pub type Grip = poised(TouchPick) | touching(TouchPick) | planting | cutting | following(FollowPick)

// A bush's leaves are about this far above its root, and it's those that the viewer points at.
const to_root = vec2(0, 2)

pub spec fn may_dig(grip: Grip) -> Bool { grip is :poised(:mound(_)) | :touching(:mound(_)) }

// A jay is singled out at the press, since it may have flown on by the time that a finger lifts.
pub fn reach_for(at: Vec2) -> Grip {
  claim (result is :following(_)) == (tools.tool == :follow)

  match tools.tool {
    :touch => :poised(picking.touch_pick_at(at, session.world))
    :hedge => :planting
    :shears => :cutting
    :follow => :following(picking.follow_pick_at(at, session.world))
  }
}

pub fn grab(grip: Grip) -> Grip {
  claim identical(session.world.hoard, old session.world.hoard)
  claim may_dig(result) == may_dig(grip)
  claim if grip is not :poised(_) { result == grip }
  claim if grip is not :poised(_) or may_dig(grip) {
    identical(session.world, old session.world) and session.chosen == old session.chosen
  }

  :poised(pick) = grip else return grip
  if pick is :jay(jay) { session.choose(:jay(jay)) }
  if pick is :oak(oak) { session.shake(oak, 1) }
  :touching(pick)
}

// A mound or a story can go between a press and its release, and then nothing happens.
pub fn tap(grip: Grip, at: Vec2) {
  claim if not may_dig(grip) { identical(session.world.hoard, old session.world.hoard) }
  claim if grip is :following(_) { identical(session.world, old session.world) }

  match grip {
    :touching(:grass) | :following(:grass) => session.leave()
    :touching(:mound(spot)) => session.turn_out(spot)
    :following(:acorn(acorn)) => session.choose(Offer.acorn(acorn).open(session.world) else return)
    :following(:first_oak(oak)) => session.choose(:first_oak(oak))
    else => drag(grip, at, at)
  }
}

pub fn drag(grip: Grip, from: Vec2, to: Vec2) {
  claim identical(session.world.hoard, old session.world.hoard)
  claim if grip is :following(_) {
    identical(session.world, old session.world) and session.chosen == old session.chosen
  }

  match grip {
    :touching(:oak(oak)) => session.shake(oak, (to - from).dot(vec2(0.15, 0.1)))
    :planting => session.plant_hedge(from + to_root, to + to_root)
    :cutting => session.cut_hedge(from + to_root, to + to_root)
    :poised(_) | :touching(_) | :following(_) => return
  }
}
