// What the pointer does to the world, and the ring that stands in for it on a keyboard.
import browser
import shading { Vec2, vec2 }
import extra/gestures
import ./picking { Find, Thing }
import ./session
import ./tools { Tool }

// What a gesture is for. That's settled at the press, and only a second finger changes it. So
// a finger is only `poised` to touch something until it taps or drags, since it may begin a pinch.
type Grip = poised(Thing) | touching(Thing) | planting | cutting | picking(Find) | pinching

// A bush's leaves are about this far above its root, and it's those that the viewer points at.
const to_root = vec2(0, 2)

var pointers = gestures.Pointers.new()
var held = Grip.touching(:grass)
var hovered = Thing.grass
pub live cursor = cursor_for(tools.tool, @hovered)

table cursor_for(chosen: Tool, thing: Thing) -> Literal {
  :touch | :jay(_)   => "pointer"
  :touch | :oak(_)   => "grab"
  :touch | :mound(_) => "pointer"
  :touch | :grass    => "default"
  _      | _         => "crosshair"
}

spec fn may_dig(grip: Grip) -> Bool { grip is :poised(:mound(_)) | :touching(:mound(_)) }

fn place_at(x: F64, y: F64) -> Vec2 { session.camera.to_meadow(vec2(F32(x), F32(y))) }

pub fn press(event: PointerEvent) {
  claim if event.touch {
    identical(session.world, old session.world) and session.chosen == old session.chosen
  }

  claim if old tools.tool == :follow { identical(session.world, old session.world) }
  claim if old tools.tool == :follow and event.button == 0 { @held is :picking(_) | :pinching }
  claim identical(session.world.hoard, old session.world.hoard)
  claim if old tools.tool != :touch and event.button == 0 { not may_dig(@held) }

  if event.button != 0 { return }
  @aim = none
  @pointers.press(event)
  @held = if @pointers.count() > 1 { :pinching } else { reach(place_at(event.x, event.y)) }
  if not event.touch { @held = grab(@held) }
}

// A jay is singled out at the press, since it may have flown on by the time that a finger lifts.
fn reach(at: Vec2) -> Grip {
  claim (result is :picking(_)) == (tools.tool == :follow)

  match tools.tool {
    :touch => :poised(picking.thing_at(at, session.world))
    :hedge => :planting
    :shears => :cutting
    :follow => :picking(picking.find_at(at, session.world))
  }
}

fn grab(grip: Grip) -> Grip {
  claim identical(session.world.hoard, old session.world.hoard)
  claim @held == old @held and may_dig(result) == may_dig(grip)
  claim if may_dig(grip) {
    identical(session.world, old session.world) and session.chosen == old session.chosen
  }

  claim if grip is not :poised(_) {
    result == grip
      and identical(session.world, old session.world)
      and session.chosen == old session.chosen
  }

  :poised(thing) = grip else return grip
  if thing is :jay(jay) { session.select(jay) }
  if thing is :oak(oak) { session.shake(oak, 1) }
  :touching(thing)
}

pub fn move(event: PointerEvent) {
  claim if old @held == :pinching {
    @held == :pinching
      and identical(session.world, old session.world)
      and session.chosen == old session.chosen
  }

  claim if old @held is :picking(_) {
    @held == old @held and identical(session.world, old session.world)
  }

  claim identical(session.world.hoard, old session.world.hoard)
  claim if not may_dig(old @held) { not may_dig(@held) }
  claim if may_dig(old @held) {
    identical(session.world, old session.world) and session.chosen == old session.chosen
  }

  @hovered = picking.thing_at(place_at(event.x, event.y), session.world)
  motion = @pointers.move(event) else return
  @held = grab(@held)
  if @held is :picking(_) | :touching(:grass | :mound(_)) {
    session.move_camera(motion)
  } else {
    drag(@held, place_at(motion.x - motion.dx, motion.y - motion.dy), place_at(motion.x, motion.y))
  }
}

// A second finger has landed somewhere on the page, so the gesture is now for pinch.stet to follow.
pub fn let_go() {
  claim @held == :pinching

  @held = :pinching
}

pub fn turn_wheel(event: PointerEvent) {
  event.prevent_default()
  session.move_camera(gestures.wheel(event, always_zooms: true))
}

pub fn lift(event: PointerEvent) {
  claim if old @held == :pinching {
    @held == :pinching
      and identical(session.world, old session.world)
      and session.chosen == old session.chosen
  }

  claim if old @held is :picking(_) { identical(session.world, old session.world) }
  claim if not may_dig(old @held) { identical(session.world.hoard, old session.world.hoard) }

  if @pointers.lift(event) { tap(grab(@held), place_at(event.x, event.y)) }
}

pub fn cancel(event: PointerEvent) { @pointers.cancel(event) }

fn tap(grip: Grip, at: Vec2) {
  claim if not may_dig(grip) { identical(session.world.hoard, old session.world.hoard) }
  claim if grip is :picking(_) | :pinching { identical(session.world, old session.world) }
  claim if grip == :pinching { session.chosen == old session.chosen }

  match grip {
    :touching(:grass) | :picking(:grass) => session.leave()
    :touching(:mound(spot)) => session.dig_up(spot)
    :picking(:acorn(acorn)) => session.follow(acorn)
    :picking(:first_oak(oak)) => session.follow_first_oak(oak)
    else => drag(grip, at, at)
  }
}

fn drag(grip: Grip, from: Vec2, to: Vec2) {
  claim @held == old @held and identical(session.world.hoard, old session.world.hoard)
  claim if grip is :picking(_) | :pinching {
    identical(session.world, old session.world) and session.chosen == old session.chosen
  }

  match grip {
    :touching(:oak(oak)) => session.shake(oak, (to - from).dot(vec2(0.15, 0.1)))
    :planting => session.plant_hedge(from + to_root, to + to_root)
    :cutting => session.cut_hedge(from + to_root, to + to_root)
    :poised(_) | :touching(_) | :picking(_) | :pinching => return
  }
}

// ## The ring

// These are in the page's pixels. The ring shows from the first key until the pointer is pressed.
const ring_step: F32 = 16
var aim: Vec2? = none
pub live ring = @aim.map(pixel => session.camera.inside(pixel, ring_step))

fn show_ring() -> Vec2 {
  pixel = @ring else session.camera.middle()
  @aim = pixel
  pixel
}

pub fn tap_at_ring() {
  claim if old tools.tool == :follow { identical(session.world, old session.world) }
  claim if old tools.tool != :touch { identical(session.world.hoard, old session.world.hoard) }

  at = session.camera.to_meadow(show_ring())
  tap(grab(reach(at)), at)
}

// At the window's edge, the view moves in its place.
pub fn move_ring(heading: Vec2) {
  claim identical(session.world, old session.world) and tools.tool == old tools.tool

  wanted = show_ring() + heading * ring_step
  pixel = session.camera.inside(wanted, ring_step)
  @aim = pixel
  (at, push) = (pixel.to_f64(), (pixel - wanted).to_f64())
  session.move_camera(gestures.Motion { x: at.x, y: at.y, dx: push.x, dy: push.y })
}

pub fn drag_ring(heading: Vec2) {
  claim if old tools.tool == :follow { identical(session.world, old session.world) }
  claim identical(session.world.hoard, old session.world.hoard)

  from = session.camera.to_meadow(show_ring())
  move_ring(heading)
  drag(grab(reach(from)), from, session.camera.to_meadow(show_ring()))
}

pub fn zoom_at_ring(scale: F64) {
  at = show_ring().to_f64()
  session.move_camera(gestures.Motion { x: at.x, y: at.y, scale })
}
