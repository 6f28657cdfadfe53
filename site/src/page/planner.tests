import random
import test_tabs { BrowserTab, css, open_tab, wait }
import ./helpers { is_in_sight, open_paused, open_running, pick, pixel_of }

with test_tabs

test "a new round calls at the islands in the order they were picked, and its boat is paid for" {
  tab = open_tab("/")
  expect tab.texts(css(".figures dd"))[0] == "188"
  tab.click("Draw a round")
  pick(tab, ["Samphire", "Heather"])
  expect tab.is_visible("Now pick the next island.")
  pick(tab, ["Harebell", "Gorse", "Rowan", "Harebell"])
  expect tab.is_disabled("Selkie")
  tab.click("Otter")
  expect tab.texts(css("[aria-label='Round 3'] li")) == ["Samphire", "Gorse", "Rowan"]
  expect tab.texts(css(".figures dd"))[0] == "8"
  expect tab.count(css(".draft")) == 0
}

test "a redrawn round keeps its boats, and a canceled draft changes nothing" {
  tab = open_tab("/")
  tab.click("Redraw round 2")
  pick(tab, ["Gorse", "Samphire"])
  tab.click("Cancel")
  expect tab.texts(css("[aria-label='Round 2'] li")) == ["Harebell", "Samphire"]
  tab.click("Redraw round 2")
  pick(tab, ["Gorse", "Samphire"])
  tab.click("Use this round")
  expect tab.texts(css("[aria-label='Round 2'] li")) == ["Gorse", "Samphire"]
  expect tab.texts(css("[aria-label='Round 2'] strong")) == ["Effie"]
}

// The islands that have been picked, and then the hint.
fn draft_lines(tab: BrowserTab) -> List<Text> { tab.texts(css(".draft li, .draft [role=status]")) }

test "a redraw's hint follows the picks, a closed pier is ignored, and a second pick undoes one" {
  set_time_limit(5m)
  tab = open_paused()
  tab.click("Redraw round 2")
  expect draft_lines(tab) == ["Pick the islands in the order of their calls."]
  for name in ["Gorse", "Thrift"] {
    pick(tab, [name])
    expect draft_lines(tab) == ["Gorse", "Now pick the next island."]
  }

  pick(tab, ["Samphire"])
  expect draft_lines(tab)
    == ["Gorse", "Samphire", "Its boats will first put ashore everyone who's aboard."]
  expect tab.is_visible("Use this round")
  pick(tab, ["Gorse"])
  expect draft_lines(tab) == ["Samphire", "Now pick the next island."]
  expect not tab.is_visible("Use this round")
}

fn is_in_panel(tab: BrowserTab, target: Str) -> Bool { is_in_sight(tab, target, css(".panel")) }

fn expect_top_of_card_in_sight(tab: BrowserTab, title: Str) {
  expect tab.texts(css(".draft h2")) == [title]
  for part in [css(".draft h2"), "Cancel", css(".draft [role=status]")] {
    expect is_in_panel(tab, part)
  }
}

// A finger comes down on the first island, and is lifted from the last.
fn touch(tab: BrowserTab, islands: [Str]) {
  for i, (x, y) in islands.map(island => pixel_of(tab, island)) {
    if i == 0 { tab.finger_down(css("canvas"), x, y) } else { tab.finger_move(css("canvas"), x, y) }
  }

  tab.finger_up()
}

// The chart is fitted to the screen at its first frame.
fn open_scrolled_to_end(width: Int, height: Int) -> BrowserTab {
  tab = open_running(width, height)
  wait(750ms)
  tab.scroll_by(css(".panel"), 0, 2000)
  tab
}

test "on a phone, round 2 is redrawn with no scrolling back to its card" {
  set_time_limit(5m)
  (width, height) = each((390, 664), (360, 640))
  tab = open_scrolled_to_end(width, height)
  tab.tap("Redraw round 2")
  expect_top_of_card_in_sight(tab, "Redraw round 2")
  for island in ["Rowan", "Samphire"] { touch(tab, [island]) }
  expect_top_of_card_in_sight(tab, "Redraw round 2")
  expect is_in_panel(tab, "Use this round")
  tab.tap("Use this round")
  expect tab.texts(css("[aria-label='Round 2'] li")) == ["Rowan", "Samphire"]
}

test "on a phone, a drag brings the new round's card into sight, and it can then be scrolled" {
  set_time_limit(5m)
  tab = open_scrolled_to_end(390, 664)
  touch(tab, ["Rowan", "Samphire"])
  expect_top_of_card_in_sight(tab, "A new round")
  (panel, puffin) = (tab.bounding_box(css(".panel")), tab.bounding_box("Puffin"))
  expect puffin.y + 50 < panel.y + panel.height

  tab.scroll_by(css(".panel"), 0, 220)
  expect is_in_panel(tab, "Narwhal") and not is_in_panel(tab, "Cancel")
  before = tab.bounding_box("Narwhal")
  wait(5s)
  expect tab.bounding_box("Narwhal") == before
}

test "the panel only says to tap an island to watch it while no round is being drawn" {
  tab = open_tab("/")
  expect tab.has_text(css(".panel"), "Tap a boat or an island to watch it.")
  tab.click(each("Draw a round", "Redraw round 1"))
  expect not tab.screen().contains("watch")
  tab.click("Cancel")
  expect tab.has_text(css(".panel"), "Tap a boat or an island to watch it.")
}

type Beginning = button | key | redraw | drag

fn begin_by(tab: BrowserTab, how: Beginning) {
  match how {
    :button => tab.click("Draw a round")
    :key => tab.press("n")
    :redraw => tab.click("Redraw round 2")
    :drag => touch(tab, ["Rowan", "Gorse"])
  }
}

// Either all of the card shows, or it begins at the panel's top, give or take a margin.
fn expect_as_much_of_card_as_fits(tab: BrowserTab) {
  below_top = tab.bounding_box(css(".draft")).y - tab.bounding_box(css(".panel")).y
  expect below_top >= 0 and (below_top < 10 or is_in_panel(tab, css(".draft")))
}

test "however a round is begun or changed, on any screen and at any scroll, its card is shown" {
  set_time_limit(5m)
  (width, height) = each((1240, 700), (1280, 400), (740, 360), (390, 664), (320, 480))
  var rng = random.new(width)
  tab = open_scrolled_to_end(width, height)
  tab.click("Pause")
  for how in Beginning.all {
    tab.scroll_by(css(".panel"), 0, F64(rng.below(900)))
    begin_by(tab, how)
    expect_as_much_of_card_as_fits(tab)
    for _ in 0..3 {
      tab.scroll_by(css(".panel"), 0, F64(rng.below(900) - 300))
      pick(tab, [["Rowan", "Gorse", "Harebell", "Samphire"][rng.below(4)]])
      expect_as_much_of_card_as_fits(tab)
    }

    tab.press("escape")
  }
}

test "a double tap that ends a draft presses nothing that takes the card's place" {
  set_time_limit(5m)
  (width, height) = each((390, 664), (360, 640))
  tab = open_scrolled_to_end(width, height)
  for ending in ["Use this round", "Cancel"] {
    tab.tap("Redraw round 2")
    pick(tab, ["Harebell", "Samphire"])
    (panel, button) = (tab.bounding_box(css(".panel")), tab.bounding_box(ending))
    for _ in 0..2 {
      tab.finger_down(css(".panel"), button.x + button.width - 10, button.y + 10 - panel.y)
      tab.finger_up()
    }

    wait(1s)
    expect tab.texts(css("h2")) == ["Charters", "Round 1", "Round 2"] and tab.is_visible("Accept")
  }
}
