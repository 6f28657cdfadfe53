import test_tabs { BrowserTab, css, open_tab }

with test_tabs

fn place_of_gorse(tab: BrowserTab) -> (F64, F64) {
  sign = tab.bounding_box("Gorse")
  (sign.x, sign.y)
}

test "the arrow keys move the chart, as a drag does" {
  set_time_limit(2m)
  (key, right, down) =
    each(("left", 90.0, 0.0), ("right", -90.0, 0.0), ("up", 0.0, 70.0), ("down", 0.0, -70.0))
  tab = open_tab("/")
  tab.resize(1240, 700)
  tab.press("i")
  (x, y) = place_of_gorse(tab)
  tab.press_in(css("canvas"), key)
  expect place_of_gorse(tab) == (x + right, y + down)
}
