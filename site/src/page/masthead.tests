import test_tabs { css }
import ../life/characters { names }
import ../viewer { Viewer }

with test_tabs

test "the date, the totals and the gossip follow the world, four times as fast in a hurry" {
  set_time_limit(8m)
  var viewer = Viewer()
  expect viewer.tab.is_visible("Jays Who Saw Too Much") and viewer.tab.is_visible("Autumn, year 1")
  expect viewer.tab.texts(css(".totals li"))
    == ["0 hidden", "0 stolen", "0 moved", "0 sprouted", "4 oaks"]

  viewer.hurry()
  viewer.pass(30s)
  (acorns, chronicle) = (viewer.twin.hoard.acorns, viewer.twin.flock.chronicle)
  expect viewer.tab.is_visible("Spring, year 1")
  expect chronicle.thefts > 0 and chronicle.moves > 0 and acorns.sprouted > 0
  viewer.expect_totals_as_twin()

  lines = viewer.tab.texts(css(".gossip li"))
  news = chronicle.events.last_where(event => wording.gossip(event) == lines[0])
    else panic("the gossip is made up")
  expect lines.size == 3
  viewer.tab.click(css(".gossip li:first-child button"))
  expect viewer.tab.has_text(css(".mind h2"), names[news.jay])
}
