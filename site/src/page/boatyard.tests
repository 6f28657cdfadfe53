import test_tabs { BrowserTab, becomes_true, css, open_tab }
import ./helpers { open_paused }

with test_tabs

test "a boat can be added to a round" {
  tab = open_tab("/")
  tab.click("Add a boat to round 2")
  tab.click("Puffin")
  expect tab.texts(css("[aria-label='Round 2'] strong")) == ["Effie", "Ailsa"]
  expect tab.texts(css(".figures dd"))[0] == "68"
}

test "the boatyard gives the length of each lane" {
  tab = open_tab("/")
  tab.click("Add a boat to round 2")
  expect tab.texts(css(".boatyard .lanes"))
    == ["15, 19, 15 m", "20, 20, 20 m", "24, 29, 29, 24 m", "28, 28, 28, 28, 28 m"]
}

fn play_until(tab: BrowserTab, time: Str) {
  tab.click("Fast forward")
  expect becomes_true(10m, () => tab.texts(css(".clock [role=timer]")) == [time])
  tab.click("Pause")
}

test "ten boats have to wait for their berths, and no more can be bought, whatever the coins" {
  set_time_limit(20m)
  tab = open_paused()
  play_until(tab, "Day 7, 12:00")
  for _ in 0..7 {
    tab.click("Add a boat to round 2")
    tab.click("Selkie")
  }

  play_until(tab, "Day 8, 00:00")
  expect tab.texts(css(".boat small")).has("Waiting off Harebell")
  expect tab.texts(css(".figures dd"))[0].to_int() is some(coins) and coins >= Model.puffin.price
  tab.click("Add a boat to round 1")
  expect tab.is_visible("There's only room for 10 boats. Sell one to buy another.")
  expect Model.all.all(model => tab.is_disabled(model.title))
}
