import test_tabs { BrowserTab, becomes_true, css, open_tab, wait }
import ./helpers { is_in_sight, open_paused }

with test_tabs

test "an island's sign opens its card, from the keyboard too" {
  tab = open_tab("/")
  tab.press_in("Heather", "enter")
  expect tab.texts(css(".sheet h2")) == ["Heather pier"]
  expect tab.is_visible("It opens after 231 more arrivals.")
  tab.click("Close")
  expect tab.count(css(".sheet")) == 0
}

test "a pier's card counts a party among those who are waiting, and explains its rings" {
  set_time_limit(5m)
  tab = open_paused()
  tab.press_in("Harebell", "enter")
  expect tab.texts(css(".sheet p")) == ["7 waiting, in 37 m of queue."]
  tab.click("Accept")
  expect tab.texts(css(".sheet p, .sheet li")) == [
    "11 waiting, in 58 m of queue.",
    "11 still to see a boat that's going their way",
    "Those with rings are a party, which only sails if there are lanes for it all.",
  ]
}

test "a pier's card says who's kept at home just while its sign says that the road is full" {
  set_time_limit(5m)
  tab = open_paused()
  tab.click("Sell Morag")
  tab.press_in("Harebell", "enter")
  expect tab.count(css(".sheet .jam")) == 0
  tab.click("Fast forward")
  expect becomes_true(1m, () => tab.count(css(".port-harebell.trouble")) == 1)
  tab.click("Pause")
  expect tab.texts(css(".port-harebell.trouble small")) == ["Road full"]
  expect tab.texts(css(".sheet .jam")) == [
    "The road is full. That keeps at home both Harebell's own islanders "
      + "and those who would change boats here.",
  ]

  tab.click("Fast forward")
  expect becomes_true(1m, () => tab.count(css(".port-harebell.trouble")) == 0)
  expect tab.count(css(".sheet .jam")) == 0
}

// The game is paused on its second day, by when the queues are long and have several reasons.
fn open_with_long_queues() -> BrowserTab {
  tab = open_paused()
  tab.click("Fast forward")
  wait(70s)
  tab.click("Pause")
  tab
}

test "on a phone that's held sideways, the card of a busy pier isn't cut off" {
  set_time_limit(5m)
  tab = open_with_long_queues()
  tab.resize(740, 360)
  tab.press_in("Harebell", "enter")
  expect is_in_sight(tab, css(".sheet"), css(".chart"))
}

test "on any screen, each pier's card can be closed, and read to its last line" {
  set_time_limit(5m)
  tab = open_with_long_queues()
  last_line = css(".sheet > p:last-child, .sheet > :last-child > li:last-child")
  for (width, height) in [(480, 280), (568, 320), (320, 480), (390, 660), (740, 360), (1240, 700)] {
    tab.resize(width, height)
    for port in Port.all[..5] {
      tab.press_in(port.title, "enter")
      expect is_in_sight(tab, "Close", css(".chart"))
      tab.scroll_by(css(".sheet"), 0, 2000)
      expect is_in_sight(tab, last_line, css(".chart"))
      tab.press("escape")
    }
  }
}
