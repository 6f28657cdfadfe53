import test_tabs { BrowserTab, open_blank_tab, open_tab }
import ./helpers { pick }

with test_tabs

fn asks_at_reload(tab: BrowserTab) -> Bool {
  before = tab.browser_messages().size
  tab.reload()
  tab.browser_messages()[before..] == ["Leave site?"]
}

fn draft(tab: BrowserTab, button: Str) {
  tab.click(button)
  pick(tab, ["Gorse", "Samphire"])
}

type Order = start | redraw | buy | sell | sell_last | accept

fn give(tab: BrowserTab, order: Order) {
  match order {
    :start => {
      draft(tab, "Draw a round")
      tab.click("Puffin")
    }
    :redraw => {
      draft(tab, "Redraw round 2")
      tab.click("Use this round")
    }
    :buy => {
      tab.click("Add a boat to round 2")
      tab.click("Puffin")
    }
    :accept => tab.click("Accept")
    :sell => tab.click("Sell Isla")
    :sell_last => {
      tab.click("Sell Effie")
      tab.click("Sell her")
    }
  }
}

test "after any order a reload asks first, and the new game doesn't" {
  tab = open_tab("/")
  give(tab, each(Order.all))
  expect asks_at_reload(tab)
  expect not asks_at_reload(tab)
}

test "after an order, closing or leaving the page asks first too" {
  tab = open_tab("/")
  give(tab, :buy)
  if each(true, false) { tab.close() } else { tab.visit("/?again") }

  // A closed tab can't be asked what the browser showed, but another in that browser can.
  expect open_blank_tab().browser_messages() == ["Leave site?"]
}

// Everything that a player can do, short of giving an order.
fn dither(tab: BrowserTab) {
  for button in ["Follow Isla", "Pause", "Add a boat to round 2", "Not now", "Sell Effie"] {
    tab.click(button)
  }

  tab.press("escape")
  for button in ["Draw a round", "Redraw round 1"] {
    draft(tab, button)
    tab.click("Cancel")
  }
}

test "watching, pausing, canceled drafts and a declined sale make no difference to a reload" {
  tab = open_tab("/")
  dither(tab)
  expect not asks_at_reload(tab)
  dither(tab)
  give(tab, :buy)
  dither(tab)
  expect asks_at_reload(tab)
}
