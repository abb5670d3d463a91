// The page's state: the world, and how the viewer is looking at it.
import shading { Vec2 }
import extra/gestures { Motion }
import ../life/crop
import ../life/world { World, step_seconds }
import ../rules/acorns { JayId, Spot, jay_count }
import ./camera { Band, Camera }
import ./choice { Choice }
import ./chooser
import ./tools

// A hidden tab gets no frames, and the world shouldn't leap ahead when it comes back.
const longest_frame = 0.3

pub table Pace | speed: Int {
  paused       | 0
  usual        | 1
  hurried      | 4
}

pub var world = World()
pub var camera = Camera()
pub var chosen = Choice.nothing
pub live selected: JayId? = if @chosen is :jay(jay) { jay } else { none }
pub var pace = Pace.usual

// Starting part of a step ahead keeps a screen of 60 frames a second at one step for each frame.
var unspent_seconds = step_seconds / 4.0

pub fn resize(window: Vec2, clear: Band) {
  claim identical(@world, old @world)

  if window == @camera.window and clear == @camera.clear { return }
  showed_target = @camera.shows_target()
  @camera.resize(window, clear)
  if @pace == :paused and showed_target { @camera.uncover_target() }
}

pub fn move_camera(motion: Motion) {
  claim identical(@world, old @world)

  @camera.pan_and_zoom(motion)
}

// Every jay, acorn or oak is chosen by this, whether from the meadow, a card or a key.
pub fn choose(take choice: Choice) {
  proved require choice != :nothing
  claim identical(@world, old @world) and @chosen == choice

  @chosen = choice
  aim_camera()
  tools.note_use(if @chosen is :jay(_) { :touch } else { :follow })
}

pub fn choose_next_jay() {
  choose(:jay(if @chosen is :jay(jay) { (jay + 1) % jay_count } else { 0 }))
}

pub fn leave() {
  claim identical(@world, old @world)

  chooser.take_back()
  @chosen = :nothing
  @camera.leave_target()
}

// The view follows its target step by step, so during a pause it has to jump.
fn aim_camera() {
  claim identical(@world, old @world) and @chosen == old @chosen

  match @chosen.target(@world) {
    none => @camera.lose_target()
    some(at) if @pace == :paused => @camera.jump_to(at)
    some(at) => @camera.track(at)
  }
}

pub fn toggle_pace(wanted: Pace) {
  @pace = if @pace == wanted { :usual } else { wanted }
  if @pace == :paused { @camera.uncover_target() }
}

pub fn shake(oak: Int, force: F32) {
  claim identical(@world.hoard, old @world.hoard)

  @world.shake(oak, force)
  tools.note_use(:touch)
}

pub fn shake_fullest() {
  fullest = @world.wood.oaks.max_by(oak => crop.laden_twigs(oak, @world.hoard).size) else return
  shake(fullest.id, 1)
}

// The viewer digs up the acorn at this spot, if it's still there.
pub fn turn_out(spot: Spot) {
  claim is_same_choice(old @chosen, @chosen)

  target = @chosen.target(@world)
  if not @world.turn_out(spot) { return }
  tools.note_use(:touch)

  // During a pause, no step will come to bring these up to date.
  keep_up_stories()
  if @chosen.target(@world) != target { aim_camera() }
}

fn keep_up_stories() {
  claim is_same_choice(old @chosen, @chosen)

  if edit @chosen is :acorn(trail) { trail.keep_up(@world) }
  chooser.keep_up()
}

// An acorn's story may have grown.
spec fn is_same_choice(before: Choice, after: Choice) -> Bool {
  match before {
    :acorn(trail) => after is :acorn(later) and later.acorn == trail.acorn
    else => after == before
  }
}

pub fn plant_hedge(from: Vec2, to: Vec2) {
  claim identical(@world.hoard, old @world.hoard)

  before = @world.hedges.standing()
  if not @world.plant_hedge(from, to, at_once: @pace == :paused) { tools.note_refusal() }
  if @world.hedges.standing() > before { tools.note_use(:hedge) }
}

pub fn cut_hedge(from: Vec2, to: Vec2) {
  claim identical(@world.hoard, old @world.hoard)

  before = @world.hedges.standing()
  @world.cut_hedge(from, to, at_once: @pace == :paused)
  if @world.hedges.standing() < before { tools.note_use(:shears) }
}

// Moves the world on by the time that a frame took.
pub fn advance(frame_seconds: F64) {
  claim if old @pace == :paused { identical(@world, old @world) }

  if @pace == :paused { return }
  @unspent_seconds += min(frame_seconds, longest_frame) * F64(@pace.speed)
  while @unspent_seconds >= step_seconds {
    @world.step()
    keep_up_stories()
    aim_camera()
    @unspent_seconds -= step_seconds
  }
}
