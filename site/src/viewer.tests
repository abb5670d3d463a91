// Helpers for the tests that open the page and look at it.
import shading { Vec2, vec2 }
import test_tabs { BrowserTab, TestColor, css, open_blank_tab, wait }
import ./page/camera { Camera }

// Drawing is slow without a real GPU, so it's off until a test calls `develop`.
pub fn open_meadow() -> BrowserTab {
  tab = open_blank_tab()
  tab.add_gpu()
  tab.resize(960, 600)
  tab.set_frame_rate(4)
  tab.visit("/")
  tab.set_gpu_drawing(false)
  tab
}

// Lets two frames be drawn, which takes half a second of the world's time.
pub fn develop(tab: BrowserTab) {
  tab.set_gpu_drawing(true)
  wait(500ms)
  tab.set_gpu_drawing(false)
}

// The color that the picture has at a place in the meadow.
pub fn color_at(tab: BrowserTab, at: Vec2) -> TestColor {
  pixel = Camera().to_window(at).to_f64()
  tab.color_at(css("canvas"), pixel.x, pixel.y)
}
