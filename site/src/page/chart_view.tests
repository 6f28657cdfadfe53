import test_tabs { BrowserTab, css, open_tab, wait }
import ../world/world { World }
import ./helpers { open_paused, pick, pixel_of, point_at, tap }

with test_tabs

fn place_of_gorse(tab: BrowserTab) -> (F64, F64) {
  sign = tab.bounding_box("Gorse")
  (sign.x, sign.y)
}

fn drag_over(tab: BrowserTab, ports: [Port]) {
  for port in ports { point_at(tab, islands.island(port).center) }
}

fn tap_pixel(tab: BrowserTab, x: F64, y: F64) {
  tab.point_at(css("canvas"), x, y)
  tab.pointer_down()
  tab.pointer_up()
}

// Drags from an island by this many pixels, and returns how far that moves the chart.
fn drag_from(tab: BrowserTab, island: Str, right: F64, down: F64) -> (F64, F64) {
  (before, (x, y)) = (place_of_gorse(tab), pixel_of(tab, island))
  tab.point_at(css("canvas"), x, y)
  tab.pointer_down()
  tab.point_at(css("canvas"), x + right, y + down)
  tab.pointer_up()
  wait(500ms)
  after = place_of_gorse(tab)
  (after.0 - before.0, after.1 - before.1)
}

test "the arrow keys move the chart, as a drag does" {
  set_time_limit(2m)
  (key, right, down) =
    each(("left", 90.0, 0.0), ("right", -90.0, 0.0), ("up", 0.0, 70.0), ("down", 0.0, -70.0))
  tab = open_tab("/")
  tab.resize(1240, 700)
  tab.press("i")
  (x, y) = place_of_gorse(tab)
  tab.press_in(css("canvas"), key)
  expect place_of_gorse(tab) == (x + right, y + down)
}

test "a tap on Morag's bow follows her" {
  set_time_limit(5m)
  tab = open_paused()
  morag = World.under_way(1).fleet.ferries[0]
  tap(tab, morag.pose().place(morag.hull().deck_length / 2 + 6))
  expect tab.attribute("Follow Morag", "aria-pressed") == "true"
}

test "a tap on a headland opens its island's card, and one on a skerry opens nothing" {
  set_time_limit(5m)
  tab = open_paused()
  for (x, y, name) in [
    (71.0, 569.0, "Samphire"),
    (31.0, 598.0, "Samphire"),
    (36.0, 160.0, "Rowan"),
    (444.0, 56.0, "Gorse"),
  ] {
    tap_pixel(tab, x, y)
    expect tab.texts(css(".sheet h2")) == ["{name} pier"]
    tab.press("escape")
  }

  tap_pixel(tab, 235, 55)
  expect tab.count(css(".sheet")) == 0
}

test "a drag from a headland draws a round, and a tap on one then picks its island" {
  set_time_limit(5m)
  tab = open_paused()
  before = tab.bounding_box("Harebell")
  tab.point_at(css("canvas"), 71, 569)
  tab.pointer_down()
  drag_over(tab, [:harebell])
  tab.pointer_up()
  expect tab.texts(css(".draft li")) == ["Samphire", "Harebell"]
  expect tab.bounding_box("Harebell") == before
  tap_pixel(tab, 36, 160)
  tap_pixel(tab, 235, 55)
  expect tab.texts(css(".draft li")) == ["Samphire", "Harebell", "Rowan"]
}

test "a drag on the sea moves the chart, and draws nothing" {
  set_time_limit(5m)
  tab = open_paused()
  before = tab.bounding_box("Harebell")
  tab.point_at(css("canvas"), 400, 600)
  tab.pointer_down()
  tab.point_at(css("canvas"), 460, 570)
  tab.pointer_up()
  wait(500ms)
  after = tab.bounding_box("Harebell")
  expect (after.x - before.x, after.y - before.y) == (60, -30) and tab.count(css(".draft")) == 0
}

test "a drag from an island whose pier isn't open moves the chart, and one over it passes it by" {
  set_time_limit(5m)
  tab = open_paused()
  expect drag_from(tab, "Thrift", -60, 30) == (-60, 30) and tab.count(css(".draft")) == 0
  tab.press("escape")
  wait(4s)
  drag_over(tab, [:gorse])
  tab.pointer_down()
  drag_over(tab, [:thrift, :harebell])
  tab.pointer_up()
  expect tab.texts(css(".draft h2, .draft li")) == ["A new round", "Gorse", "Harebell"]
}

test "close up, a drag from an island moves the chart, draws nothing, and leaves its card open" {
  set_time_limit(5m)
  tab = open_paused()
  pick(tab, ["Gorse"])
  wait(4s)
  expect drag_from(tab, "Gorse", 60, 30) == (60, 30) and tab.count(css(".draft")) == 0
  expect tab.texts(css(".sheet h2")) == ["Gorse pier"]
}

test "a redraw that's canceled in the middle of a drag stays canceled" {
  set_time_limit(5m)
  tab = open_paused()
  tab.click("Redraw round 1")
  point_at(tab, islands.island(:rowan).center)
  tab.pointer_down()
  point_at(tab, islands.island(:gorse).center)
  expect tab.texts(css(".draft li")) == ["Rowan", "Gorse"]
  tab.press("escape")
  point_at(tab, islands.island(:gorse).center + vec2(2, 2))
  tab.pointer_up()
  expect tab.texts(css(".draft h2")).is_empty()
}

test "however a draft ends during a drag, the rest of that drag does nothing, and the next draws" {
  set_time_limit(5m)
  (is_redraw, ending) = (each(false, true), each("Escape", "Cancel", "Finish"))
  tab = open_tab("/")
  tab.resize(1240, 700)
  if is_redraw { tab.click("Redraw round 1") }
  drag_over(tab, [:rowan])
  tab.pointer_down()
  drag_over(tab, [:gorse])
  match ending {
    "Escape" => tab.press("escape")
    "Cancel" => tab.press_in("Cancel", "enter")
    else => tab.press_in(if is_redraw { "Use this round" } else { "Puffin" }, "enter")
  }

  before = (tab.screen(), tab.bounding_box("Gorse"))
  drag_over(tab, [:harebell, :samphire])
  tab.pointer_up()
  expect tab.count(css(".draft")) == 0 and (tab.screen(), tab.bounding_box("Gorse")) == before

  tab.pointer_down()
  drag_over(tab, [:gorse])
  expect tab.texts(css(".draft h2, .draft li")) == ["A new round", "Samphire", "Gorse"]
}

type Steering = nothing | button | key | wheel | drag

fn steer_by(tab: BrowserTab, how: Steering) {
  match how {
    :nothing => {}
    :button => tab.click("Zoom out")
    :key => tab.press("i")
    :wheel => tab.scroll_by(css("canvas"), 0, 100)
    :drag => {
      tab.point_at(css("canvas"), 450, 350)
      tab.pointer_down()
      tab.point_at(css("canvas"), 500, 400)
      tab.pointer_up()
    }
  }
}

test "however the chart is moved, the panel shows a boat as followed just when it is" {
  set_time_limit(5m)
  tab = open_paused()
  for how in Steering.all {
    tab.press("escape")
    tab.click("Follow Isla")
    wait(4s)
    steer_by(tab, how)

    // Isla is under way all this while, so the islands slide past if she's being followed.
    before = tab.bounding_box("Gorse")
    tab.click("Play")
    wait(500ms)
    tab.click("Pause")
    is_followed = tab.bounding_box("Gorse") != before
    expect (tab.attribute("Follow Isla", "aria-pressed") == "true") == is_followed
    expect is_followed == (how == :nothing)
  }
}
