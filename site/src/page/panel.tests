import test_tabs { css, open_tab }

with test_tabs

test "the panel lists each round's ports in order, and its boats" {
  tab = open_tab("/")
  expect tab.texts(css("[aria-label='Round 1'] li")) == ["Rowan", "Gorse", "Harebell"]
  expect tab.texts(css("[aria-label='Round 1'] strong")) == ["Morag", "Isla"]
  expect tab.texts(css("[aria-label='Round 2'] strong")) == ["Effie"]
}

test "selling a round's last boat ends the round" {
  tab = open_tab("/")
  tab.click("Sell Effie")
  expect tab.texts(css("h2")) == ["Round 1", "Finishing their last calls"]
}
