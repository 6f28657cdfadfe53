import test_tabs { BrowserTab, css, open_tab }

with test_tabs

fn pick(tab: BrowserTab, islands: [Str]) {
  for name in islands { tab.press_in(name, "enter") }
}

test "a new round calls at the islands in the order they were picked, and its boat is paid for" {
  tab = open_tab("/")
  expect tab.texts(css(".figures dd"))[0] == "188"
  tab.click("Draw a round")
  pick(tab, ["Samphire", "Heather"])
  expect tab.is_visible("Now pick the next island.")
  pick(tab, ["Harebell", "Gorse", "Rowan", "Harebell"])
  expect tab.is_disabled("Selkie")
  tab.click("Otter")
  expect tab.texts(css("[aria-label='Round 3'] li")) == ["Samphire", "Gorse", "Rowan"]
  expect tab.texts(css(".figures dd"))[0] == "8"
  expect tab.count(css(".draft")) == 0
}

test "a redrawn round keeps its boats, and a canceled draft changes nothing" {
  tab = open_tab("/")
  tab.click("Redraw round 2")
  pick(tab, ["Gorse", "Samphire"])
  tab.click("Cancel")
  expect tab.texts(css("[aria-label='Round 2'] li")) == ["Harebell", "Samphire"]
  tab.click("Redraw round 2")
  pick(tab, ["Gorse", "Samphire"])
  tab.click("Use this round")
  expect tab.texts(css("[aria-label='Round 2'] li")) == ["Gorse", "Samphire"]
  expect tab.texts(css("[aria-label='Round 2'] strong")) == ["Effie"]
}

test "a boat can be added to a round" {
  tab = open_tab("/")
  tab.click("Add a boat to round 2")
  tab.click("Puffin")
  expect tab.texts(css("[aria-label='Round 2'] strong")) == ["Effie", "Ailsa"]
  expect tab.texts(css(".figures dd"))[0] == "68"
}

test "the boatyard gives the length of each lane" {
  tab = open_tab("/")
  tab.click("Add a boat to round 2")
  expect tab.texts(css(".boatyard .lanes"))
    == ["15, 19, 15 m", "20, 20, 20 m", "24, 29, 29, 24 m", "28, 28, 28, 28, 28 m"]
}
