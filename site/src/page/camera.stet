// Which part of the meadow the window shows.
import shading { Camera2d, Vec2, clamp, vec2 }
import extra/gestures { Motion }
import ../life/meadow

// The scene has sky above the meadow, and a strip of grass below it for the buttons.
const scene_size = meadow.size + vec2(6, 39)
const scene_center = vec2(-3, -28) + scene_size / 2
const greatest_zoom: F32 = 4

// These are in paces. The room is for a jay's ring and bubble, or the acorn in its beak, and no jay
// flies as far in one step as the view can chase it.
const room_for_target: F32 = 6
const chasing_step = vec2(1, 1)

// A strip right across the window, in the page's pixels.
pub data Band { top: F32, bottom: F32 }

// `window` is in the page's pixels. At a `zoom` of 1, it shows the scene's whole height. `clear` is
// the part between the cards and the buttons, and `target` is where the chosen jay or acorn is.
// `overshoot` is how far past the scene's edges the view was when its target vanished.
pub type Camera {
  pub readonly window: Vec2 = vec2(960, 600),
  pub readonly clear: Band = Band { top: 0, bottom: 600 },
  center: Vec2 = scene_center,
  zoom: F32 = 1,
  target: Vec2? = none,
  overshoot: Vec2 = Vec2.zero(),
}

pub fn Camera.new() -> Camera { Camera {} }

fn Camera.size(self) -> Vec2 { vec2(@window.x / @window.y, 1) * (scene_size.y / @zoom) }

pub fn Camera.visible(self) -> Camera2d {
  Camera2d { top_left: @center - @size() / 2, size: @size() }
}

pub fn Camera.to_window(self, at: Vec2) -> Vec2 { ((at - @center) / @size() + 0.5) * @window }

pub fn Camera.to_meadow(self, pixel: Vec2) -> Vec2 { @center + (pixel / @window - 0.5) * @size() }

pub fn Camera.middle(self) -> Vec2 { @window / 2 }

// The nearest pixel that's at least `margin` inside the window.
pub fn Camera.inside(self, pixel: Vec2, margin: F32) -> Vec2 {
  @middle() + limited(pixel - @middle(), @middle() - margin)
}

pub fn Camera.resize(edit self, window: Vec2, clear: Band) {
  (@window, @clear) = (window.max(vec2(1, 1)), clear)
  @move_to(@center)
}

// Pans and zooms, so that what was under the gesture stays under it. A drag can look away from
// the target, but a zoom doesn't lose it.
pub fn Camera.pan_and_zoom(edit self, motion: Motion) {
  keeps_target = motion.scale != 1.0 and @shows_target()
  pixel = vec2(F32(motion.x), F32(motion.y))
  held = @to_meadow(pixel - vec2(F32(motion.dx), F32(motion.dy)))
  @zoom = clamp(@zoom * F32(motion.scale), 1, greatest_zoom)
  @move_to(@center + held - @to_meadow(pixel))
  if keeps_target { @uncover_target() }
}

// The window can be moved past the scene's edges only as far as the target needs, or needed.
fn Camera.move_to(edit self, wanted: Vec2) {
  usual = @within_scene(wanted)
  needed = @uncovering(usual) + @overshoot
  @center = wanted.max(usual.min(needed)).min(usual.max(needed))
}

fn Camera.within_scene(self, center: Vec2) -> Vec2 {
  slack = ((scene_size - @size()) / 2).max(Vec2.zero())
  scene_center + limited(center - scene_center, slack)
}

// ## The target

// Eases toward a target that has left the middle of the window. Call it at each step.
pub fn Camera.track(edit self, at: Vec2) {
  @approach(at, 0.06)

  // Easing alone lags behind a flying jay, which would slip under the cards.
  @center += limited(@uncovering(@center) - @center, chasing_step)
}

// Goes straight to where tracking this place would end.
pub fn Camera.jump_to(edit self, at: Vec2) { @approach(at, 1) }

fn Camera.approach(edit self, at: Vec2, share: F32) {
  (@target, @overshoot) = (at, Vec2.zero())
  near_middle = at - limited(at - @center, @size() * 0.12)
  @center += (@uncovering(@within_scene(near_middle)) - @center) * share
}

// The view stays where it is, even past the scene's edges.
pub fn Camera.lose_target(edit self) {
  if @target is not none {
    (@target, @overshoot) = (none, @center - @within_scene(@center))
  }
}

pub fn Camera.leave_target(edit self) {
  (@target, @overshoot) = (none, Vec2.zero())
  @move_to(@center)
}

pub fn Camera.shows_target(self) -> Bool {
  pixel = @to_window(@target else return false)
  0 <= pixel.x <= @window.x and @clear.top <= pixel.y <= @clear.bottom
}

pub fn Camera.uncover_target(edit self) { @center = @uncovering(@center) }

// The nearest center to this one that has any target well inside the clear part.
fn Camera.uncovering(self, center: Vec2) -> Vec2 {
  target = @target else return center
  pixel_size = @size().y / @window.y
  (top_left, bottom_right) = (vec2(0, @clear.top), vec2(@window.x, @clear.bottom))
  ideal = target - ((top_left + bottom_right) / 2 - @middle()) * pixel_size
  slack = ((bottom_right - top_left) / 2 * pixel_size - room_for_target).max(Vec2.zero())
  center.max(ideal - slack).min(ideal + slack)
}

fn limited(offset: Vec2, most: Vec2) -> Vec2 { offset.max(-most).min(most) }
