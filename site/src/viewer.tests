// Helpers for the tests that open the page, use it and look at it. Any that two files need go here.
import shading { Vec2, vec2 }
import test_tabs { BoundingBox, BrowserTab, TestColor, css, open_blank_tab, wait }
import ./life/characters { names }
import ./life/trials { run_for }
import ./life/world { World }
import ./page/camera { Band, Camera }
import ./page/session { Pace }
import ./picture/weather { Weather }

pub const frame_time = 250ms

// The world is the same on every run, so `twin` keeps in step with the page's and tells a test
// where to look. A test that touches the page has to do the same to the twin.
pub data Viewer { tab: BrowserTab, twin: World, camera: Camera = Camera(), pace: Pace = :usual }

// Drawing is slow without a real GPU, so it's off except during `look`.
pub fn Viewer.new(has_touch_screen: Bool = false) -> Viewer {
  tab = open_blank_tab()
  tab.add_gpu()
  if has_touch_screen { tab.add_touch_screen() }
  tab.resize(960, 600)
  tab.set_frame_rate(4)
  tab.visit("/")
  tab.set_gpu_drawing(false)

  // From here on, each wait ends just after a frame.
  wait(10ms)
  Viewer { tab, twin: World() }
}

pub fn hurried_to(seconds: Int, has_touch_screen: Bool = false) -> Viewer {
  var viewer = Viewer(has_touch_screen: has_touch_screen)
  viewer.hurry()
  viewer.pass_until(seconds)
  viewer
}

pub table Device | width: Int | height: Int | has_touch_screen: Bool {
  laptop         | 960        | 600         | false
  narrow_window  | 390        | 780         | false
  phone          | 390        | 844         | true
}

pub fn paused_at(seconds: Int, device: Device = :laptop) -> Viewer {
  var viewer = hurried_to(seconds, has_touch_screen: device.has_touch_screen)
  viewer.pause()
  viewer.resize(device.width, device.height)

  // The page's camera learns the window's size at the next frame.
  viewer.pass(frame_time)
  viewer
}

// ## Time and the window

pub fn Viewer.pass(edit self, time: Duration) {
  wait(time)
  run_for(edit @twin, time * @pace.speed)
}

// Runs until the world's clock reads this many seconds.
pub fn Viewer.pass_until(edit self, seconds: Int) {
  @pass(1s * (seconds - @twin.hoard.now) / @pace.speed)
}

pub fn Viewer.resize(edit self, width: Int, height: Int) {
  @tab.resize(width, height)
  @measure()
}

// Tells the twin's camera how the page is laid out now.
pub fn Viewer.measure(edit self) {
  window = @tab.bounding_box(css("canvas"))
  var clear = Band { top: 0, bottom: F32(@tab.bounding_box(css(".buttons")).y) }
  if @tab.count(css(".mind, .trail")) > 0 {
    cards = @tab.bounding_box(css(".mind, .trail"))
    clear.top = F32(cards.y + cards.height)
  }

  @camera.resize(vec2(F32(window.width), F32(window.height)), clear)
}

pub fn Viewer.pause(edit self) {
  @tab.click("Pause")
  @pace = :paused
}

pub fn Viewer.hurry(edit self) {
  @tab.click("Hurry")
  @pace = :hurried
}

// A frame is then a quarter of a second of the world's time.
pub fn Viewer.stop_hurrying(edit self) {
  @tab.click("Hurry")
  @pace = :usual
}

// ## The picture

// Lets one frame be drawn.
pub fn Viewer.look(edit self) {
  @tab.set_gpu_drawing(true)
  @pass(frame_time)
  @tab.set_gpu_drawing(false)
}

// Draws the first frame in which the world is as wanted.
pub fn Viewer.look_when(edit self, is_wanted: fn(World) -> Bool) {
  var future = copy @twin, delay = 0s
  loop {
    run_for(edit future, frame_time * @pace.speed)
    if is_wanted(future) { break }
    delay += frame_time
    expect delay < 3m
  }

  @pass(delay)
  @look()
}

pub fn Viewer.weather(self) -> Weather { Weather(@twin.time(), @twin.date().phase) }

pub fn Viewer.color_at(self, at: Vec2) -> TestColor {
  pixel = @camera.to_window(at).to_f64()
  @tab.color_at(css("canvas"), pixel.x, pixel.y)
}

// Whether any of nine points, at and around this place, has such a color.
pub fn Viewer.finds(self, at: Vec2, reach: F32, is_wanted: fn(TestColor) -> Bool) -> Bool {
  for y in [F32(0), -1, 1] {
    for x in [F32(0), -1, 1] {
      if is_wanted(@color_at(at + vec2(x, y) * reach)) { return true }
    }
  }

  false
}

// Whether this place in the picture is well clear of anything that could be drawn over it.
pub fn is_in_the_open(world: World, at: Vec2) -> Bool {
  world.flock.jays.all(jay => (jay.body() - at).length() > 4)
    and world.wood.oaks.all(
      oak => at.y > oak.root.y + 1 or (oak.crown() - at).length() > oak.radius() * 1.6
    )
}

// Any shake would have sent the jays elsewhere by now. Call `look` first.
pub fn Viewer.expect_jays_as_twin(self) {
  expect @tab.is_visible("{@twin.hoard.acorns.hiding_places().size} hidden")
  jays = @twin.flock.jays
  alone = jays.filter(jay => jays.count(other => (other.body() - jay.body()).length() < 7) == 1)
  expect alone.size >= 3
  for jay in alone {
    expect @finds(jay.body(), 1.2, is_blue) or @finds(jay.body(), 0.5, is_blue)
  }
}

pub fn is_red(color: TestColor) -> Bool { color.r > color.g + 100 and color.r > color.b + 100 }

pub fn is_pink(color: TestColor) -> Bool { color.r > color.g + 40 and color.b > color.g + 40 }

pub fn is_blue(color: TestColor) -> Bool { color.b > color.r + 30 }

pub fn is_green(color: TestColor) -> Bool { color.g > color.r + 15 and color.g > color.b + 15 }

pub fn is_brown(color: TestColor) -> Bool { 170 > color.r > color.g > color.b }

pub fn is_golden(color: TestColor) -> Bool { color.r > color.g + 20 and color.r > color.b + 70 }

pub fn is_white(color: TestColor) -> Bool { color.r > 190 and color.g > 190 and color.b > 190 }

// Holly is a bluer green than any grass.
pub fn is_holly(color: TestColor) -> Bool { color.g > color.r + 20 and color.b > color.r }

// ## The layout

pub fn middle_of(box: BoundingBox) -> Vec2 {
  vec2(F32(box.x + box.width / 2.0), F32(box.y + box.height / 2.0))
}

// Whether all of this box is in the window, below the cards or the panel and above the buttons.
pub fn Viewer.is_clear(self, box: BoundingBox) -> Bool {
  (cards, buttons) = (@tab.bounding_box(css(".mind, .trail")), @tab.bounding_box(css(".buttons")))
  0.0 <= box.x <= @tab.bounding_box(css("canvas")).width - box.width
    and cards.y + cards.height <= box.y <= buttons.y - box.height
}

// The same for all that's within `reach` paces of a place in the picture.
pub fn Viewer.is_clear_around(self, at: Vec2, reach: F32) -> Bool {
  (low, high) = (@camera.to_window(at - reach).to_f64(), @camera.to_window(at + reach).to_f64())
  @is_clear(BoundingBox { x: low.x, y: low.y, width: high.x - low.x, height: high.y - low.y })
}

// ## The controls

pub fn Viewer.point_at(self, at: Vec2) {
  pixel = @camera.to_window(at).to_f64()
  @tab.point_at(css("canvas"), pixel.x, pixel.y)
}

pub fn Viewer.click_at(self, at: Vec2) {
  @point_at(at)
  @tab.pointer_down()
  @tab.pointer_up()
}

pub fn Viewer.drag(self, from: Vec2, to: Vec2) {
  @point_at(from)
  @tab.pointer_down()
  @point_at(to)
  @tab.pointer_up()
}

pub fn Viewer.finger_down(self, finger: Int, at: Vec2) {
  pixel = @camera.to_window(at).to_f64()
  @tab.finger_down(css("canvas"), pixel.x, pixel.y, finger: finger)
}

pub fn Viewer.finger_move(self, finger: Int, at: Vec2) {
  pixel = @camera.to_window(at).to_f64()
  @tab.finger_move(css("canvas"), pixel.x, pixel.y, finger: finger)
}

pub fn Viewer.shake_oak(edit self) {
  @click_at(@twin.wood.oaks[0].crown())
  @twin.shake(0, 1)
}

// This leaves Hedge as the tool. A bush's root is 2 paces below the leaves that are pointed at.
pub fn Viewer.plant_bush(edit self, at: Vec2) {
  @tab.click("Hedge")
  @click_at(at)
  @twin.plant_hedge(at + vec2(0, 2), at + vec2(0, 2))
}

pub fn Viewer.key_pointer_pixel(self) -> Vec2 { middle_of(@tab.bounding_box(css(".key-pointer"))) }

// Steers the key pointer as near to this place as the arrows can take it.
pub fn Viewer.aim_at(self, at: Vec2) {
  @tab.press("down")
  steps = (@camera.to_window(at) - @key_pointer_pixel()) / 16
  for (key, count) in [
    ("right", steps.x),
    ("left", -steps.x),
    ("down", steps.y),
    ("up", -steps.y),
  ] {
    for _ in 0..count.round().to_int_clamped(0, 99) { @tab.press(key) }
  }
}

pub fn press_card(tab: BrowserTab, jay: Str, number: Int) {
  for _ in 0..=(names.find(jay) else panic("there's no such jay")) { tab.press("j") }
  tab.click(css(".mind li:nth-child({number}) button"))
}

// ## The words

pub fn hints(tab: BrowserTab) -> List<Text> { tab.texts(css(".hint")) }

pub fn hidden(tab: BrowserTab) -> Text { tab.texts(css(".totals li"))[0] }

pub fn totals(tab: BrowserTab) -> Text { tab.texts(css(".totals b")).join(" ") }

// A shake or a dig that the twin didn't have would have sent the jays elsewhere, and changed these.
pub fn Viewer.expect_totals_as_twin(self) {
  (acorns, chronicle) = (@twin.hoard.acorns, @twin.flock.chronicle)
  expect @tab.texts(css(".totals li")) == [
    "{acorns.hiding_places().size} hidden",
    "{chronicle.thefts} stolen",
    "{chronicle.moves} moved",
    "{acorns.sprouted} sprouted",
    "{@twin.wood.oaks.count(oak => oak.is_alive())} oaks",
  ]
}

// These four read a followed acorn's panel.
pub fn title(tab: BrowserTab) -> Text { tab.texts(css(".trail h2")).join(" ") }

pub fn story(tab: BrowserTab) -> List<Text> { tab.texts(css(".story h3, .story li")) }

pub fn right(tab: BrowserTab) -> List<Text> { tab.texts(css("[aria-label=Right] button")) }

pub fn mistaken(tab: BrowserTab) -> List<Text> { tab.texts(css("[aria-label=Mistaken] button")) }
