// Which part of the meadow the window shows.
import shading { Camera2d, Vec2, vec2 }
import ../life/meadow

// The scene has sky above the meadow, and a strip of grass below it for the buttons.
const scene_top_left = vec2(-3, -28)
const scene_size = meadow.size + vec2(6, 39)

// `window` is in the page's pixels.
pub type Camera { window: Vec2 = vec2(960, 600) }

pub fn Camera.new() -> Camera { Camera {} }

pub fn Camera.resize(edit self, window: Vec2) { @window = window.max(vec2(1, 1)) }

pub fn Camera.visible(self) -> Camera2d {
  size = @window * (scene_size.y / @window.y)
  Camera2d { top_left: scene_top_left + (scene_size - size) / 2, size }
}

pub fn Camera.to_window(self, at: Vec2) -> Vec2 {
  (at - @visible().top_left) / @visible().size * @window
}

pub fn Camera.to_meadow(self, pixel: Vec2) -> Vec2 {
  @visible().top_left + pixel / @window * @visible().size
}
