import test_tabs { css, open_tab }

with test_tabs

test "an island's sign opens its card, from the keyboard too" {
  tab = open_tab("/")
  tab.press_in("Heather", "enter")
  expect tab.texts(css(".sheet h2")) == ["Heather pier"]
  expect tab.is_visible("It opens after 231 more arrivals.")
  tab.click("Close")
  expect tab.count(css(".sheet")) == 0
}
