// Which part of the meadow the window shows.
import shading { Camera2d, Vec2, clamp, vec2 }
import extra/gestures { Motion }
import ../life/meadow

// The scene has sky above the meadow, and a strip of grass below it for the buttons.
const scene_size = meadow.size + vec2(6, 39)
const scene_center = vec2(-3, -28) + scene_size / 2
const greatest_zoom: F32 = 4

// `window` is in the page's pixels. At a `zoom` of 1, it shows the scene's whole height.
pub type Camera { window: Vec2 = vec2(960, 600), center: Vec2 = scene_center, zoom: F32 = 1 }

pub fn Camera.new() -> Camera { Camera {} }

fn Camera.size(self) -> Vec2 { vec2(@window.x / @window.y, 1) * (scene_size.y / @zoom) }

pub fn Camera.visible(self) -> Camera2d {
  Camera2d { top_left: @center - @size() / 2, size: @size() }
}

pub fn Camera.to_window(self, at: Vec2) -> Vec2 { ((at - @center) / @size() + 0.5) * @window }

pub fn Camera.to_meadow(self, pixel: Vec2) -> Vec2 { @center + (pixel / @window - 0.5) * @size() }

pub fn Camera.middle(self) -> Vec2 { @window / 2 }

// The nearest pixel that's at least `margin` inside the window.
pub fn Camera.inside(self, pixel: Vec2, margin: F32) -> Vec2 {
  @middle() + limited(pixel - @middle(), @middle() - margin)
}

pub fn Camera.resize(edit self, window: Vec2) {
  @window = window.max(vec2(1, 1))
  @move_to(@center)
}

// Pans and zooms, so that what was under the gesture stays under it.
pub fn Camera.follow(edit self, motion: Motion) {
  pixel = vec2(F32(motion.x), F32(motion.y))
  held = @to_meadow(pixel - vec2(F32(motion.dx), F32(motion.dy)))
  @zoom = clamp(@zoom * F32(motion.scale), 1, greatest_zoom)
  @move_to(@center + held - @to_meadow(pixel))
}

// Eases toward a place that has left the middle of the window. Call it at each step.
pub fn Camera.track(edit self, at: Vec2) { @approach(at, 0.06) }

// Goes straight to where tracking this place would end.
pub fn Camera.jump_to(edit self, at: Vec2) { @approach(at, 1) }

fn Camera.approach(edit self, at: Vec2, share: F32) {
  offset = at - @center
  @move_to(@center + (offset - limited(offset, @size() * 0.12)) * share)
}

// The window can't be moved past the scene's edges.
fn Camera.move_to(edit self, wanted: Vec2) {
  slack = ((scene_size - @size()) / 2).max(Vec2.zero())
  @center = scene_center + limited(wanted - scene_center, slack)
}

fn limited(offset: Vec2, most: Vec2) -> Vec2 { offset.max(-most).min(most) }
