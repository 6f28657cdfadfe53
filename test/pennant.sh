#!/bin/sh
# Reads the pennant back from the page. A page test can only play from the first morning, and seven
# charters take a week, so this tests a copy in which the first that's kept wins it.
set -eu
. test/changed_copy.sh

test_changed_copy site/src/world/charters.stet 'pub const kept_for_pennant' 1 <<'END'
import test_tabs { BrowserTab, becomes_true, css, wait }
import ./page/helpers { open_paused }

// How many of some places around a boat that's being followed are in the pennant's color.
fn turquoise_near(tab: BrowserTab, boat: Str) -> Int {
  tab.press("escape")
  tab.click("Follow {boat}")
  wait(4s)
  tab.set_gpu_drawing(true)
  wait(500ms)
  var count = 0
  for x in -130..130 by 10 {
    for y in -130..130 by 10 {
      color = tab.color_at(css("canvas"), F64(450 + x), F64(350 + y))
      if color.r < 70 and min(color.g, color.b) > 205 { count += 1 }
    }
  }

  tab.set_gpu_drawing(false)
  count
}

test "once the pennant is won, the panel and a message say so, and the boats fly it" with test_tabs {
  set_time_limit(5m)
  tab = open_paused(is_drawn: true)
  tab.set_gpu_drawing(false)
  expect turquoise_near(tab, "Morag") == 0

  tab.click("Accept")
  tab.click("Fast forward")
  expect becomes_true(1m, () => tab.is_visible("The Islands' Pennant was won on Day 1."))
  tab.click("Pause")
  expect tab.is_visible("You've won the Islands' Pennant! Every boat now flies it.")
  for boat in ["Morag", "Effie"] { expect turquoise_near(tab, boat) > 0 }
}
END
