import test_tabs { css, open_tab }

with test_tabs

test "the panel lists each round's ports in order, and its boats" {
  tab = open_tab("/")
  expect tab.texts(css("[aria-label='Round 1'] li")) == ["Rowan", "Gorse", "Harebell"]
  expect tab.texts(css("[aria-label='Round 1'] strong")) == ["Morag", "Isla"]
  expect tab.texts(css("[aria-label='Round 2'] strong")) == ["Effie"]
}

test "selling a round's last boat ends the round" {
  tab = open_tab("/")
  tab.click("Sell Effie")
  expect tab.texts(css("h2")) == ["Round 1", "Finishing their last calls"]
}

test "a deck plan has a tile for each vehicle aboard, in its destination's color" {
  tab = open_tab("/")
  plan = "[aria-label='Follow Isla']"
  expect tab.attribute(css("{plan} svg"), "aria-label")
    == "Isla's deck: 4 for Gorse, 2 for Samphire"
  expect tab.count(css("{plan} .tile.port-gorse")) == 4
  expect tab.count(css("{plan} .tile.port-samphire")) == 2
  expect tab.count(css("{plan} .sticker.port-harebell")) == 2
}

test "a zoom stops following a boat, and its button then follows it again" {
  tab = open_tab("/")
  tab.click("Follow Isla")
  tab.click("Zoom in")
  expect tab.attribute("Follow Isla", "aria-pressed") == "false"
  tab.click("Follow Isla")
  expect tab.attribute("Follow Isla", "aria-pressed") == "true"
}
