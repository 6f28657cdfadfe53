import random
import test_tabs { BrowserTab, becomes_true, css, open_tab, wait }
import ../rules/ports { Port }
import ./helpers { open_paused, open_running, pick, pixel_of }

with test_tabs

test "the panel lists each round's ports in order, and its boats" {
  tab = open_tab("/")
  expect tab.texts(css("[aria-label='Round 1'] li")) == ["Rowan", "Gorse", "Harebell"]
  expect tab.texts(css("[aria-label='Round 1'] strong")) == ["Morag", "Isla"]
  expect tab.texts(css("[aria-label='Round 2'] strong")) == ["Effie"]
}

fn question(tab: BrowserTab) -> List<Text> { tab.texts(css("dialog h2, dialog p")) }

fn boats_in(tab: BrowserTab, section: Str) -> List<Text> {
  tab.texts(css("[aria-label='{section}'] strong"))
}

test "selling a round's last boat asks first, and then ends the round" {
  tab = open_tab("/")
  tab.click("Sell Effie")
  expect question(tab)
    == ["Sell Effie for 180 coins?", "She's the last boat on round 2, so that round will end."]
  expect tab.is_focused("Keep her")
  tab.click("Sell her")
  expect tab.texts(css("h2")) == ["Charters", "Round 1", "Finishing their last calls"]
  expect boats_in(tab, "Retiring") == ["Effie"]
}

test "a last boat that's kept stays on her round, and can still be sold" {
  tab = open_tab("/")
  tab.click("Follow Isla")
  tab.click("Sell Effie")
  match each("Escape", "Enter", "Button") {
    "Escape" => tab.press("escape")
    "Enter" => tab.press("enter")
    else => tab.click("Keep her")
  }

  expect question(tab).is_empty() and boats_in(tab, "Round 2") == ["Effie"]
  expect tab.is_focused("Sell Effie") and tab.attribute("Follow Isla", "aria-pressed") == "true"
  tab.click("Sell Effie")
  tab.click("Sell her")
  expect boats_in(tab, "Retiring") == ["Effie"]
}

test "any other boat is sold by one press, and no longer counts as one of her round's" {
  tab = open_tab("/")
  tab.click("Sell Isla")
  expect question(tab).is_empty() and boats_in(tab, "Retiring") == ["Isla"]
  tab.click("Sell Morag")
  expect question(tab)
    == ["Sell Morag for 320 coins?", "She's the last boat on round 1, so that round will end."]
}

test "a double click on a boat's button doesn't answer the question" {
  tab = open_tab("/")
  tab.double_click("Sell Effie")
  expect tab.is_focused("Keep her")
  tab.press("escape")
  expect boats_in(tab, "Round 2") == ["Effie"]
}

fn places_of_islands(tab: BrowserTab) -> List<(F64, F64)> {
  Port.all.map(port => pixel_of(tab, port.title))
}

test "once every boat is sold, the page says so, and the next round is numbered 1 again" {
  set_time_limit(5m)
  tab = open_paused()
  in_overview = places_of_islands(tab)
  expect tab.attribute("Sell Effie", "data-tip") == "Sell this Otter for 180 coins"
  for button in ["Follow Effie", "Sell Isla", "Sell Morag", "Sell her", "Sell Effie", "Sell her"] {
    tab.click(button)
  }

  expect tab.is_visible("There are no rounds, so nobody can leave their island.")
  expect tab.texts(css(".sign.trouble"))
    == ["Rowan", "Gorse", "Harebell", "Samphire"].map(name => "{name} No boat calls")
  tab.click("Fast forward")
  wait(2s)
  expect places_of_islands(tab) != in_overview
  wait(38s)
  expect tab.count(css(".boat")) == 0
  expect places_of_islands(tab) == in_overview

  tab.click("Draw a round")
  pick(tab, ["Rowan", "Gorse"])
  tab.click("Puffin")
  expect tab.texts(css("h2")) == ["Charters", "Round 1"] and boats_in(tab, "Round 1") == ["Ailsa"]
}

// What the panel says about Effie, even behind a dialog.
fn effie_is(tab: BrowserTab, doing: Str) -> Bool {
  tab.count(css("[aria-label='Follow Effie'] small", text: doing)) == 1
}

test "Effie works until her sale is confirmed, and then finishes her calls" {
  set_time_limit(5m)
  tab = open_paused()
  tab.click("Fast forward")
  plan = "[aria-label='Follow Effie']"
  tab.click("Sell Effie")
  expect becomes_true(1m, () => effie_is(tab, "Loading at Samphire"))
  expect tab.count(css("{plan} .tile.port-rowan")) > 0 and tab.is_focused("Keep her")
  tab.press("escape")
  expect becomes_true(1m, () => effie_is(tab, "Loading at Harebell"))
  expect tab.count(css("{plan} .tile.port-samphire")) > 0

  tab.click("Sell Effie")
  tab.click("Sell her")
  expect becomes_true(1m, () => effie_is(tab, "Unloading at Samphire"))
  expect becomes_true(1m, () => tab.texts(css("h2")) == ["Charters", "Round 1"])
}

test "a deck plan has a tile for each vehicle aboard, in its destination's color" {
  tab = open_tab("/")
  plan = "[aria-label='Follow Isla']"
  expect tab.attribute(css("{plan} svg"), "aria-label")
    == "Isla's deck: 4 for Gorse, 2 for Samphire"
  expect tab.count(css("{plan} .tile.port-gorse")) == 4
  expect tab.count(css("{plan} .tile.port-samphire")) == 2
  expect tab.count(css("{plan} .sticker.port-harebell")) == 2
}

// Plays on until the panel says that Morag is doing this.
fn wait_for_morag(tab: BrowserTab, doing: Str) {
  expect becomes_true(1m, () => tab.texts(css("[aria-label='Follow Morag'] small")) == [doing])
}

test "after a redraw, Morag's vehicles for Gorse have no dot, and all drive off there" {
  set_time_limit(5m)
  tab = open_paused()
  tab.click("Draw a round")
  pick(tab, ["Rowan", "Harebell"])
  tab.click("Puffin")
  tab.click("Redraw round 1")
  pick(tab, ["Gorse", "Harebell"])
  tab.click("Use this round")
  tab.click("Play")

  plan = "[aria-label='Follow Morag']"
  wait_for_morag(tab, "Loading at Rowan")
  expect tab.attribute(css("{plan} svg"), "aria-label")
    == "Morag's deck: 9 for Gorse, 1 for Harebell, 6 for Samphire"
  expect tab.count(css("{plan} .tile.port-gorse + .sticker")) == 0
  wait_for_morag(tab, "Unloading at Gorse")
  expect tab.count(css("{plan} .tile.port-gorse")) == 0
}

test "a zoom stops following a boat, and its button then follows it again" {
  tab = open_tab("/")
  tab.click("Follow Isla")
  tab.click("Zoom in")
  expect tab.attribute("Follow Isla", "aria-pressed") == "false"
  tab.click("Follow Isla")
  expect tab.attribute("Follow Isla", "aria-pressed") == "true"
}

const sell_buttons = "[aria-label^='Sell ']"

fn buy_puffin(tab: BrowserTab) {
  tab.click("Add a boat to round 2")
  tab.click("Puffin")
}

fn expect_no_sell_button_to_move_as_two_boats_go(tab: BrowserTab) {
  before = tab.bounding_boxes(css(sell_buttons))
  expect boats_in(tab, "Retiring").size == 2
  for _ in 0..30 {
    wait(2s)
    expect tab.bounding_boxes(css(sell_buttons)) == before
    if boats_in(tab, "Retiring").is_empty() { return }
  }

  panic("they hadn't gone in a minute")
}

test "a press that's aimed at Una sells Una, though two sold boats have gone meanwhile" {
  set_time_limit(20m)
  tab = open_running(1240, 700)
  tab.click("Fast forward")
  wait(1m)
  tab.click("Pause")
  for _ in 0..4 { buy_puffin(tab) }
  for button in ["Sell Isla", "Sell Effie", "Play"] { tab.click(button) }
  tab.scroll_by(css(".panel"), 0, 2000)
  tab.hover("Sell Una")
  expect_no_sell_button_to_move_as_two_boats_go(tab)
  tab.pointer_down()
  tab.pointer_up()
  expect boats_in(tab, "Round 2") == ["Ailsa", "Nessa", "Catriona"]
}

// Meanwhile the boats make their calls, and two that were sold go, one perhaps with the focus. On
// the narrowest screen, some of the things that a boat can be doing take an extra line to say.
test "while the player does nothing, no Sell button moves, on any screen and at any scroll" {
  set_time_limit(5m)
  (width, height) = each((1240, 700), (740, 360), (390, 664), (290, 560))
  var rng = random.new(width)
  tab = open_running(width, height)
  tab.click("Accept")
  buy_puffin(tab)
  sold = [["Isla", "Morag"][rng.below(2)], ["Effie", "Ailsa"][rng.below(2)]]
  for name in sold { tab.press_in("Sell {name}", "enter") }
  tab.click("Fast forward")
  if rng.below(2) == 0 { tab.focus("Follow {sold[0]}") }
  tab.scroll_by(css(".panel"), 0, 2000)
  tab.scroll_by(css(".panel"), 0, -F64(each(0, 1 + rng.below(200))))
  expect_no_sell_button_to_move_as_two_boats_go(tab)
}
