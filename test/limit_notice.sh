#!/bin/sh
# Reads the notice about too many travelers back from the page. A page test can only play from the
# first morning, and 400 travelers are many days off, so this tests a copy whose limit is lower.
set -eu
. test/changed_copy.sh

test_changed_copy site/src/world/world.stet 'const most_travelers' 75 <<'END'
import test_tabs { becomes_true, css, role, wait }
import ./page/helpers { is_in_sight, open_running, pick }

const notice = "Too many are traveling for anyone else to set out."

test "the panel's notice comes and goes by the world's time, and moves no button" with test_tabs {
  set_time_limit(5m)
  tab = open_running(1240, 700)
  before = tab.bounding_box("Sell Isla")
  expect not tab.is_visible(notice)
  tab.click("Fast forward")
  expect becomes_true(1m, () => tab.is_visible(notice))
  expect tab.texts(css(".panel [role=alert]")) == [notice]
  expect tab.bounding_box("Sell Isla") == before

  tab.click("Pause")
  wait(11s)
  expect tab.is_visible(notice)

  // On a phone, the panel is too short for all its rounds.
  tab.resize(390, 660)
  expect is_in_sight(tab, role(:alert), css(".panel"))

  // It doesn't cover the card of a round that's being drawn.
  tab.click("Draw a round")
  pick(tab, ["Rowan", "Samphire"])
  card = tab.bounding_box(css(".draft"))
  expect card.y + card.height < tab.bounding_box(role(:alert)).y
  tab.click("Cancel")

  tab.click("Fast forward")
  expect becomes_true(1m, () => not tab.is_visible(notice))
}

test "at the panel's end, no Sell button moves as the notice goes and comes back" with test_tabs {
  set_time_limit(5m)
  (width, height) = each((1240, 700), (390, 664))
  tab = open_running(width, height)
  tab.click("Fast forward")
  expect becomes_true(1m, () => tab.is_visible(notice))
  tab.scroll_by(css(".panel"), 0, 2000)
  before = tab.bounding_boxes(css("[aria-label^='Sell ']"))
  for is_shown in [false, true] {
    expect becomes_true(1m, () => tab.is_visible(notice) == is_shown)
    expect tab.bounding_boxes(css("[aria-label^='Sell ']")) == before
  }
}
END
