import test_tabs { open_tab, role }

with test_tabs

test "the keys draw a round, cancel it, pause, and open the help" {
  tab = open_tab("/")
  tab.press("n")
  expect tab.is_visible("A new round")
  tab.press("escape")
  expect not tab.is_visible("A new round")
  tab.press("p")
  expect tab.attribute("Pause", "aria-pressed") == "true"
  tab.press("?")
  expect tab.has_text(role(:dialog), "Nobody can overtake in a deck lane.")
}
