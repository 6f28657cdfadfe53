import test_tabs { BrowserTab, becomes_true, css, open_tab, wait }
import ./helpers { open_running, pick }

with test_tabs

fn lines(tab: BrowserTab) -> List<Text> {
  tab.texts(css(".charters span, .charters strong, .charters li, .charters p"))
}

test "a new game offers a wedding, which all four models could take" {
  expect lines(open_tab("/")) == [
    "0 kept, 0 missed",
    "Wedding",
    "80 coins",
    "Harebell",
    "Rowan",
    "Bus, three cars: 9, 4, 4, 4 m",
    "Fits an empty Puffin, Otter, Selkie or Narwhal.",
    "It must arrive within 12 hours.",
    "Keep 7 to win the Islands' Pennant.",
  ]
}

test "an offer can't be accepted while the rounds don't lead there, and the card says so" {
  tab = open_tab("/")
  tab.click("Redraw round 1")
  pick(tab, ["Gorse", "Harebell"])
  tab.click("Use this round")
  expect tab.is_disabled("Accept") and tab.is_visible("The rounds don't lead there.")
  tab.click("Draw a round")
  pick(tab, ["Gorse", "Rowan"])
  tab.click("Puffin")
  expect not tab.is_disabled("Accept") and not tab.is_visible("The rounds don't lead there.")
}

test "by keyboard alone, a charter is accepted and its pier is watched" {
  tab = open_tab("/")
  expect tab.texts(css(".figures dd"))[2] == "24"
  tab.press_in("Accept", "enter")
  tab.press("tab")
  expect tab.is_focused("Waiting at Harebell") and tab.is_visible("12 h 00 min left")
  expect tab.texts(css(".figures dd"))[2] == "28"
  tab.press("enter")
  expect tab.texts(css(".sheet h2")) == ["Harebell pier"]
  expect tab.count(css(".queue .ring"))
    == 4
    == tab.count(css(".queue .ring.port-rowan:nth-child(-n+4)"))
}

// This is README.md's first game.
test "the opening wedding is followed aboard its boat, and is kept" {
  set_time_limit(5m)
  tab = open_running(1240, 700)
  for button in ["Accept", "Waiting at Harebell", "Fast forward"] { tab.click(button) }
  expect becomes_true(1m, () => tab.is_visible("Aboard Morag"))
  tab.click("Aboard Morag")
  expect tab.attribute("Follow Morag", "aria-pressed") == "true"
  expect tab.count(css(".ring")) == 4 == tab.count(css("[aria-label='Follow Morag'] .ring"))
  expect tab.count(css("svg[aria-label$='including a party of 4']")) == 1
  expect becomes_true(1m, () => tab.is_visible("1 kept, 0 missed"))
  expect lines(tab)[1] == "The next offer comes at 06:00." and tab.is_focused(css(".charters"))
  expect tab.is_visible(
    "Charter kept: the wedding from Harebell to Rowan arrived in time, and paid 80 coins."
  )
}

test "a charter that no boat comes for is missed, its rings go, and another is offered" {
  set_time_limit(5m)
  tab = open_running(1240, 700)
  for button in ["Sell Isla", "Accept", "Sell Morag", "Sell her", "Waiting at Harebell"] {
    tab.click(button)
  }

  tab.click("Fast forward")
  wait(32s)
  expect tab.count(css(".queue .ring")) == 4 and tab.is_visible("0 kept, 0 missed")
  wait(2s)
  expect tab.count(css(".queue .ring")) == 0 and tab.is_visible("0 kept, 1 missed")
  expect tab.is_visible(
    "Charter missed: time is up for the wedding from Harebell to Rowan, so there's no fee."
  )

  expect becomes_true(1m, () => tab.is_visible("Accept"))
  expect tab.is_visible("Day 2, 06:00")
  expect tab.is_visible(
    "A new charter is on offer: a sheep sale from Thrift to Rowan, for 120 coins."
  )
}

test "a press on Accept while it's half out of sight doesn't scroll the panel" {
  tab = open_tab("/")
  tab.resize(390, 660)
  (panel, button) = (tab.bounding_box(css(".panel")), tab.bounding_box("Accept"))
  tab.scroll_by(css(".panel"), 0, button.y + button.height / 2 - panel.y)
  before = tab.bounding_box("Sell Morag")
  tab.point_at(css(".panel"), 50, 5)
  tab.pointer_down()
  tab.pointer_up()
  expect tab.is_visible("Waiting at Harebell") and tab.bounding_box("Sell Morag") == before
}

fn expect_card_to_fit(tab: BrowserTab) {
  (card, last) = (tab.bounding_box(css(".charters")), tab.bounding_box(css(".charters .pennant")))
  expect last.y + last.height <= card.y + card.height
  expect not tab.overflows_horizontally(css(".charters"))
}

test "no Sell button moves as a charter comes and goes, however far the panel is scrolled" {
  set_time_limit(5m)
  (width, height) = each((1240, 700), (320, 660))
  tab = open_running(width, height)
  tab.click("Fast forward")
  tab.focus("Accept")
  before = tab.bounding_box("Sell Isla")
  expect_card_to_fit(tab)
  tab.press("enter")
  expect tab.bounding_box("Sell Isla") == before
  expect_card_to_fit(tab)

  // The focus is left on the button that's going to go.
  tab.press("tab")
  tab.scroll_by(css(".panel"), 0, 2000)
  scrolled = tab.bounding_box("Sell Isla")
  expect scrolled.y < before.y
  for awaited in ["1 kept, 0 missed", "Accept"] {
    expect becomes_true(1m, () => tab.is_visible(awaited))
    expect tab.bounding_box("Sell Isla") == scrolled
    expect_card_to_fit(tab)
  }
}
