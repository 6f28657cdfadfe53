#!/bin/sh
# Reads the pennant back from the page. A page test can only play from the first morning, and seven
# charters take a week, so this tests a copy in which the first that's kept wins it.
set -eu
copy=$(mktemp -d)
trap 'rm -rf "$copy"' EXIT
mkdir "$copy/site"
cp package.stet "$copy"
cp -R site/src site/index.html site/style.css "$copy/site"
sed 's/^pub const kept_for_pennant = 7$/pub const kept_for_pennant = 1/' site/src/world/charters.stet \
  > "$copy/site/src/world/charters.stet"
cd "$copy"

cat > site/src/app.tests <<'END2'
import test_tabs { BrowserTab, becomes_true, css, open_blank_tab, wait }

// How many of some places around a boat that's being followed are in the pennant's color.
fn turquoise_near(tab: BrowserTab, boat: Str) -> Int {
  tab.press("escape")
  tab.click("Follow {boat}")
  wait(4s)
  tab.set_gpu_drawing(true)
  wait(500ms)
  var count = 0
  for x in -130..130 by 10 {
    for y in -130..130 by 10 {
      color = tab.color_at(css("canvas"), F64(450 + x), F64(350 + y))
      if color.r < 70 and min(color.g, color.b) > 205 { count += 1 }
    }
  }

  tab.set_gpu_drawing(false)
  count
}

test "once the pennant is won, the panel and a message say so, and the boats fly it" with test_tabs {
  set_time_limit(5m)
  tab = open_blank_tab()
  tab.add_gpu()
  tab.resize(1240, 700)
  tab.set_frame_rate(4)
  tab.visit("/")
  tab.press("p")
  wait(750ms)
  tab.set_gpu_drawing(false)
  expect turquoise_near(tab, "Morag") == 0

  tab.click("Accept")
  tab.click("Fast forward")
  expect becomes_true(1m, () => tab.is_visible("The Islands' Pennant was won on Day 1."))
  tab.click("Pause")
  expect tab.is_visible("You've won the Islands' Pennant! Every boat now flies it.")
  for boat in ["Morag", "Effie"] { expect turquoise_near(tab, boat) > 0 }
}
END2

stet test site/src/app.tests
