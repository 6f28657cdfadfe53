// What the page's tests share.
import shading { Vec2, vec2 }
import test_tabs { BrowserTab, css, open_blank_tab, wait }
import ../rules/ports { Port }
import ./camera { Camera }

// The view that a game opens with, in a window of 1240 × 700.
pub const overview = Camera { size: vec2(900, 700) }.framing(Port.all)

// Time passes much more quickly while nothing is drawn.
fn open_game(width: Int, height: Int, is_drawn: Bool) -> BrowserTab {
  tab = open_blank_tab()
  tab.add_gpu()
  tab.set_gpu_drawing(is_drawn)
  if width < 720 { tab.add_touch_screen() }
  tab.resize(width, height)
  tab.set_frame_rate(4)
  tab.visit("/")
  tab
}

// The world runs, but nothing is drawn.
pub fn open_running(width: Int, height: Int) -> BrowserTab { open_game(width, height, false) }

// The page is paused before its first frame, so it shows the same world as `World.under_way(1)`.
// The terrain is only surveyed once, so a test that's going to read pixels has to start `is_drawn`.
pub fn open_paused(is_drawn: Bool = false) -> BrowserTab {
  tab = open_game(1240, 700, is_drawn)
  tab.press("p")
  wait(750ms)
  tab
}

// Picks these islands by their signs, from the keyboard.
pub fn pick(tab: BrowserTab, names: [Str]) {
  for name in names { tab.press_in(name, "enter") }
}

// Moves the pointer to a place on the chart, while that shows the overview.
pub fn point_at(tab: BrowserTab, place: Vec2) {
  pixel = overview.pixel_of(place).to_f64()
  tab.point_at(css("canvas"), pixel.x, pixel.y)
}

pub fn tap(tab: BrowserTab, place: Vec2) {
  point_at(tab, place)
  tab.pointer_down()
  tab.pointer_up()
}

// Where an island's name is on the canvas, which is what hears a pointer or a finger there.
pub fn pixel_of(tab: BrowserTab, island: Str) -> (F64, F64) {
  (sign, canvas) = (tab.bounding_box(island), tab.bounding_box(css("canvas")))
  (sign.x + sign.width / 2 - canvas.x, sign.y + sign.height / 2 - canvas.y)
}

// Whether the whole height of something shows in the box that it scrolls in.
pub fn is_in_sight(tab: BrowserTab, target: Str, within: Str) -> Bool {
  (part, frame) = (tab.bounding_box(target), tab.bounding_box(within))
  frame.y <= part.y and part.y + part.height <= frame.y + frame.height
}
