// The page's state: the world, and how the viewer is looking at it.
import shading { Vec2 }
import extra/gestures { Motion }
import ../life/crop
import ../life/trail { Trail }
import ../life/world { World, step_seconds }
import ../rules/acorns { AcornId, JayId, Spot, jay_count }
import ./camera { Band, Camera }
import ./choice { Choice, Offer }
import ./tools

// A hidden tab gets no frames, and the world shouldn't leap ahead when it comes back.
const longest_frame = 0.3

pub table Pace | speed: Int {
  paused       | 0
  usual        | 1
  hurried      | 4
}

pub var world = World()
pub var camera = Camera()
pub var chosen = Choice.nothing
pub live selected: JayId? = if @chosen is :jay(jay) { jay } else { none }
pub var pace = Pace.usual

// What the last card or name showed when it was pressed. A story is opened then, since the world
// may let it go before the release.
var reserved = Choice.nothing

// Starting part of a step ahead keeps a screen of 60 frames a second at one step for each frame.
var unspent_seconds = step_seconds / 4.0

pub fn resize(window: Vec2, clear: Band) {
  claim identical(@world, old @world)

  if window == @camera.window and clear == @camera.clear { return }
  showed_target = @camera.shows_target()
  @camera.resize(window, clear)
  if @pace == :paused and showed_target { @camera.uncover_target() }
}

pub fn move_camera(motion: Motion) {
  claim identical(@world, old @world)

  @camera.follow(motion)
}

pub fn select(jay: JayId) {
  claim identical(@world, old @world)

  @chosen = :jay(jay)
  aim_camera()
  tools.note_use(:touch)
}

// A story can go between a press and its release, and then there's nothing to follow.
pub fn follow(acorn: AcornId) {
  claim identical(@world, old @world)

  open(Trail.open(@world, acorn) else return)
}

fn open(take trail: Trail) {
  @chosen = :acorn(trail)
  aim_camera()
  tools.note_use(:follow)
}

pub fn follow_first_oak(oak: Int) {
  claim identical(@world, old @world)

  @chosen = :first_oak(oak)
  aim_camera()
  tools.note_use(:follow)
}

pub fn reserve(offer: Offer) {
  claim identical(@world, old @world) and @chosen == old @chosen
  claim if offer is :jay(jay) { @reserved == :jay(jay) }
  claim if offer is :acorn(acorn) {
    if @world.hoard.stories.told.has(acorn) {
      acorn_of(@reserved) == acorn
    } else {
      @reserved == :nothing
    }
  }

  @reserved = match offer {
    :jay(jay) => :jay(jay)
    :acorn(acorn) => if Trail.open(@world, acorn) is some(trail) { :acorn(trail) } else { :nothing }
  }
}

spec fn acorn_of(choice: Choice) -> AcornId? {
  if choice is :acorn(trail) { trail.acorn } else { none }
}

pub fn choose_reserved() {
  claim identical(@world, old @world)
  claim if old @reserved is :jay(_) | :acorn(_) {
    @chosen == old @reserved
  } else {
    @chosen == old @chosen
  }

  match replace(edit @reserved, :nothing) {
    :jay(jay) => select(jay)
    :acorn(trail) => open(trail)
    :nothing | :first_oak(_) => return
  }
}

pub fn leave() {
  claim identical(@world, old @world)

  (@chosen, @reserved) = (:nothing, :nothing)
  @camera.leave_target()
}

// The view follows its target step by step, so during a pause it has to jump.
fn aim_camera() {
  match @chosen.target(@world) {
    none => @camera.lose_target()
    some(at) if @pace == :paused => @camera.jump_to(at)
    some(at) => @camera.track(at)
  }
}

pub fn select_next() {
  select(if @selected is some(jay) { (jay + 1) % jay_count } else { 0 })
}

pub fn toggle_pace(wanted: Pace) {
  @pace = if @pace == wanted { :usual } else { wanted }
  if @pace == :paused { @camera.uncover_target() }
}

pub fn shake(oak: Int, force: F32) {
  claim identical(@world.hoard, old @world.hoard)

  @world.shake(oak, force)
  tools.note_use(:touch)
}

pub fn shake_fullest() {
  fullest = @world.wood.oaks.max_by(oak => crop.laden_twigs(oak, @world.hoard).size) else return
  shake(fullest.id, 1)
}

// A mound can go between a press and its release, and then there's nothing to dig.
pub fn dig_up(spot: Spot) {
  claim match old @chosen {
    :acorn(before) => @chosen is :acorn(after) and after.acorn == before.acorn
    else => @chosen == old @chosen
  }

  target = @chosen.target(@world)
  if not @world.dig_up(spot) { return }
  tools.note_use(:touch)

  // During a pause, no step will come to bring these up to date.
  keep_up_stories()
  if @chosen.target(@world) != target { aim_camera() }
}

fn keep_up_stories() {
  claim acorn_of(@reserved) == acorn_of(old @reserved)

  if edit @chosen is :acorn(trail) { trail.keep_up(@world) }
  if edit @reserved is :acorn(trail) { trail.keep_up(@world) }
}

pub fn plant_hedge(from: Vec2, to: Vec2) {
  claim identical(@world.hoard, old @world.hoard)

  before = @world.hedges.standing()
  if not @world.plant_hedge(from, to, at_once: @pace == :paused) { tools.note_refusal() }
  if @world.hedges.standing() > before { tools.note_use(:hedge) }
}

pub fn cut_hedge(from: Vec2, to: Vec2) {
  claim identical(@world.hoard, old @world.hoard)

  before = @world.hedges.standing()
  @world.cut_hedge(from, to, at_once: @pace == :paused)
  if @world.hedges.standing() < before { tools.note_use(:shears) }
}

// Moves the world on by the time that a frame took.
pub fn advance(frame_seconds: F64) {
  claim if old @pace == :paused { identical(@world, old @world) }

  if @pace == :paused { return }
  @unspent_seconds += min(frame_seconds, longest_frame) * F64(@pace.speed)
  while @unspent_seconds >= step_seconds {
    @world.step()
    keep_up_stories()
    aim_camera()
    @unspent_seconds -= step_seconds
  }
}
