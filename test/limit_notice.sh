#!/bin/sh
# Reads the notice about too many travelers back from the page. A page test can only play from the
# first morning, and 400 travelers are many days off, so this tests a copy whose limit is lower.
set -eu
copy=$(mktemp -d)
trap 'rm -rf "$copy"' EXIT
mkdir "$copy/site"
cp package.stet "$copy"
cp -R site/src site/index.html site/style.css "$copy/site"
sed 's/^const most_travelers = 400$/const most_travelers = 75/' site/src/world/world.stet \
  > "$copy/site/src/world/world.stet"
cd "$copy"

cat > site/src/app.tests <<'END'
import test_tabs { becomes_true, css, role, wait }
import ./page/helpers { open_running }

const notice = "Too many are traveling for anyone else to set out."

test "the panel's notice comes and goes by the world's time, and moves no button" with test_tabs {
  set_time_limit(5m)
  tab = open_running(1240, 700)
  before = tab.bounding_box("Sell Isla")
  expect not tab.is_visible(notice)
  tab.click("Fast forward")
  expect becomes_true(1m, () => tab.is_visible(notice))
  expect tab.texts(css(".panel [role=alert]")) == [notice]
  expect tab.bounding_box("Sell Isla") == before

  tab.click("Pause")
  wait(11s)
  expect tab.is_visible(notice)

  // On a phone, the panel is too short for all its rounds.
  tab.resize(390, 660)
  (panel, shown) = (tab.bounding_box(css(".panel")), tab.bounding_box(role(:alert)))
  expect panel.y <= shown.y and shown.y + shown.height <= panel.y + panel.height

  // It doesn't cover the card of a round that's being drawn.
  tab.click("Draw a round")
  for name in ["Rowan", "Samphire"] { tab.press_in(name, "enter") }
  card = tab.bounding_box(css(".draft"))
  expect card.y + card.height < tab.bounding_box(role(:alert)).y
  tab.click("Cancel")

  tab.click("Fast forward")
  expect becomes_true(1m, () => not tab.is_visible(notice))
}

test "at the panel's end, no Sell button moves as the notice goes and comes back" with test_tabs {
  set_time_limit(5m)
  (width, height) = each((1240, 700), (390, 664))
  tab = open_running(width, height)
  tab.click("Fast forward")
  expect becomes_true(1m, () => tab.is_visible(notice))
  tab.scroll_by(css(".panel"), 0, 2000)
  before = tab.bounding_boxes(css("[aria-label^='Sell ']"))
  for is_shown in [false, true] {
    expect becomes_true(1m, () => tab.is_visible(notice) == is_shown)
    expect tab.bounding_boxes(css("[aria-label^='Sell ']")) == before
  }
}
END

stet test site/src/app.tests
