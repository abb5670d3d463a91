// The page's state: the world, and how the viewer is looking at it.
import shading { Vec2 }
import extra/gestures { Motion }
import ../life/crop
import ../life/world { World, step_seconds }
import ../rules/acorns { JayId, jay_count }
import ./camera { Band, Camera }
import ./tools

// A hidden tab gets no frames, and the world shouldn't leap ahead when it comes back.
const longest_frame = 0.3

pub table Pace | speed: Int {
  paused       | 0
  usual        | 1
  hurried      | 4
}

pub var world = World()
pub var camera = Camera()
pub var selected: JayId? = none
pub var pace = Pace.usual

// Starting part of a step ahead keeps a screen of 60 frames a second at one step for each frame.
var unspent_seconds = step_seconds / 4.0

pub fn resize(window: Vec2, clear: Band) {
  claim identical(@world, old @world)

  if window == @camera.window and clear == @camera.clear { return }
  showed_target = @camera.shows_target()
  @camera.resize(window, clear)
  if @pace == :paused and showed_target { @camera.uncover_target() }
}

pub fn move_camera(motion: Motion) {
  claim identical(@world, old @world)

  @camera.follow(motion)
}

// The view follows a jay step by step, so during a pause it has to jump.
pub fn select(jay: JayId?) {
  claim identical(@world, old @world)

  @selected = jay
  if jay is not none { tools.note_use(:touch) }
  match jay.map(id => @world.flock.jays[id].body()) {
    none => @camera.leave_target()
    some(at) if @pace == :paused => @camera.jump_to(at)
    some(at) => @camera.track(at)
  }
}

pub fn select_next() {
  select(if @selected is some(jay) { (jay + 1) % jay_count } else { 0 })
}

pub fn toggle_pace(chosen: Pace) {
  @pace = if @pace == chosen { :usual } else { chosen }
  if @pace == :paused { @camera.uncover_target() }
}

pub fn shake(oak: Int, force: F32) {
  @world.shake(oak, force)
  tools.note_use(:touch)
}

pub fn shake_fullest() {
  fullest = @world.wood.oaks.max_by(oak => crop.laden_twigs(oak, @world.hoard).size) else return
  shake(fullest.id, 1)
}

pub fn plant_hedge(from: Vec2, to: Vec2) {
  before = @world.hedges.standing()
  if not @world.plant_hedge(from, to, at_once: @pace == :paused) { tools.note_refusal() }
  if @world.hedges.standing() > before { tools.note_use(:hedge) }
}

pub fn cut_hedge(from: Vec2, to: Vec2) {
  before = @world.hedges.standing()
  @world.cut_hedge(from, to, at_once: @pace == :paused)
  if @world.hedges.standing() < before { tools.note_use(:shears) }
}

// Moves the world on by the time that a frame took.
pub fn advance(frame_seconds: F64) {
  claim if old @pace == :paused { identical(@world, old @world) }

  if @pace == :paused { return }
  @unspent_seconds += min(frame_seconds, longest_frame) * F64(@pace.speed)
  while @unspent_seconds >= step_seconds {
    @world.step()
    if @selected is some(id) { @camera.track(@world.flock.jays[id].body()) }
    @unspent_seconds -= step_seconds
  }
}
