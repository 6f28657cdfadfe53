import test_tabs { BrowserTab, css, open_tab, role }
import ./helpers { is_in_sight, open_paused, pick }

with test_tabs

test "the keys draw a round, cancel it, pause, and open the help" {
  tab = open_tab("/")
  tab.press("n")
  expect tab.is_visible("A new round")
  tab.press("escape")
  expect not tab.is_visible("A new round")
  tab.press("p")
  expect tab.attribute("Pause", "aria-pressed") == "true"
  tab.press("?")
  expect tab.has_text(role(:dialog), "Nobody can overtake in a deck lane.")
}

test "F and P each set their pace, or go back to the normal one if it's set already" {
  set_time_limit(5m)
  tab = open_paused()
  for (key, pace) in [
    ("f", "Fast forward"),
    ("p", "Pause"),
    ("p", "Play"),
    ("f", "Fast forward"),
    ("f", "Play"),
    ("p", "Pause"),
  ] {
    tab.press(key)
    expect tab.attribute(css(".clock [aria-pressed=true]"), "aria-label") == pace
  }
}

test "How to play says whom a full road keeps at home" {
  tab = open_tab("/")
  tab.click("How to play")
  expect tab.has_text(
    role(:dialog),
    "While a pier's road is full, that keeps at home both its own islanders "
      + "and those who would change boats there.",
  )
}

test "How to play explains charters" {
  tab = open_tab("/")
  tab.click("How to play")
  expect tab.has_text(role(:dialog), "A charter is a party that sails together or not at all")
  expect tab.has_text(
    role(:dialog),
    "It's waved up each queue, but never past anyone who was left behind.",
  )
  expect tab.has_text(
    role(:dialog),
    "One is offered at 06:00. Accept it, and get it all there within twelve hours for the fee. "
      + "Keep seven to win the Islands' Pennant.",
  )
}

test "N doesn't throw away a round that's being redrawn" {
  tab = open_tab("/")
  tab.click("Redraw round 1")
  pick(tab, ["Gorse", "Rowan"])
  tab.press("n")
  expect tab.texts(css(".draft h2, .draft li")) == ["Redraw round 1", "Gorse", "Rowan"]
}

test "a draft outlasts every key but the one that cancels it" {
  command = each(commands())
  (start, title) = each(("Draw a round", "A new round"), ("Redraw round 2", "Redraw round 2"))
  tab = open_tab("/")
  tab.click(start)
  pick(tab, ["Samphire", "Rowan"])
  tab.press(command.keys)
  kept: List<Text> = if command.id == :back { [] } else { [title, "Samphire", "Rowan"] }
  expect tab.texts(css(".draft h2, .draft li")) == kept
}

// The title shows, and so do the first lines under it.
fn expect_to_be_at_title(tab: BrowserTab) {
  expect is_in_sight(tab, css("dialog h2"), css("dialog"))
  (frame, title) = (tab.bounding_box(css("dialog")), tab.bounding_box(css("dialog h2")))
  expect title.y + title.height + 50 < frame.y + frame.height
}

test "How to play opens at its title, from the link or the key, wherever it was left" {
  set_time_limit(2m)
  (width, height) = each((390, 664), (1280, 590))
  tab = open_tab("/")
  tab.resize(width, height)
  tab.click("How to play")
  expect_to_be_at_title(tab)
  tab.scroll_by(css("dialog"), 0, 2000)
  expect not is_in_sight(tab, css("dialog h2"), css("dialog"))
  tab.click("Back to the boats")
  for closing_key in ["escape", "enter", "space"] {
    tab.press("?")
    expect_to_be_at_title(tab)
    tab.press(closing_key)
    expect tab.count(role(:dialog)) == 0
  }
}

// The Puffin leaves too few coins for any other boat, so the boatyard is seen both ways.
test "on any screen, each dialog opens at its title, with the focus in sight" {
  set_time_limit(2m)
  (width, height) = each((1240, 700), (740, 360), (568, 320), (390, 664), (320, 480))
  tab = open_tab("/")
  tab.resize(width, height)
  for (opener, closer) in [
    ("Sell Effie", "Keep her"),
    ("Add a boat to round 1", "Puffin"),
    ("Add a boat to round 1", "Not now"),
    ("How to play", "Back to the boats"),
  ] {
    tab.click(opener)
    expect_to_be_at_title(tab)
    expect is_in_sight(tab, css("dialog :focus"), css("dialog"))
    tab.click(closer)
  }
}
