import test_tabs { TestColor, open_tab, wait }
import ./life/meadow
import ./life/world { World }
import ./viewer { color_at, develop, open_meadow }

with test_tabs

const open_grass = vec2(95, 60)

fn is_blue(color: TestColor) -> Bool { color.b > color.r + 30 }

fn is_green(color: TestColor) -> Bool { color.g > color.r + 15 and color.g > color.b + 15 }

fn is_brown(color: TestColor) -> Bool { 170 > color.r > color.g > color.b }

fn is_golden(color: TestColor) -> Bool { color.r > color.g + 20 and color.r > color.b + 70 }

fn is_white(color: TestColor) -> Bool { color.r > 190 and color.g > 190 and color.b > 190 }

test "a browser with no GPU is told what it needs" {
  expect open_tab("/").is_visible("This page needs WebGPU.")
}

test "the meadow has a sky and a pond, is white in winter and is green in spring" {
  set_time_limit(120s)
  tab = open_meadow()
  develop(tab)
  expect is_blue(color_at(tab, meadow.pond_center))
  expect color_at(tab, vec2(110, -27)).b > 200
  expect not is_white(color_at(tab, open_grass))

  wait(85s)
  develop(tab)
  expect is_white(color_at(tab, open_grass))

  wait(30s)
  develop(tab)
  expect is_green(color_at(tab, open_grass))
}

test "an oak has a brown trunk and a golden crown, and shades the grass" {
  set_time_limit(120s)
  (tab, oak) = (open_meadow(), World().wood.oaks[0])
  develop(tab)
  expect is_brown(color_at(tab, oak.root - vec2(0, 3)))
  expect is_golden(color_at(tab, oak.crown()))
  expect color_at(tab, oak.root + vec2(5, 2)).g + 15 < color_at(tab, oak.root + vec2(5, 13)).g
}
