import shading { Vec2 }
import test_tabs { BrowserTab, TestColor, css, open_blank_tab, open_tab, wait }
import ./chart/islands
import ./chart/landmarks
import ./page/camera { Camera }
import ./rules/ports { Port }

with test_tabs

fn open_with_gpu() -> BrowserTab {
  tab = open_blank_tab()
  tab.add_gpu()
  tab.resize(1240, 600)
  tab.visit("/")
  wait(50ms)
  tab
}

fn color_of(tab: BrowserTab, place: Vec2) -> TestColor {
  pixel = Camera { size: vec2(900, 600) }.framing(Port.all).pixel_of(place).to_f64()
  tab.color_at(css("canvas"), pixel.x, pixel.y)
}

test "the sea is blue, the islands are green, and their piers are paved" {
  set_time_limit(2m)
  tab = open_with_gpu()
  land = islands.island(:rowan)
  sea = color_of(tab, vec2(-110, -30))
  expect sea.b > sea.g > sea.r + 40
  grass = color_of(tab, land.place(0.5, 0.84))
  expect grass.g > grass.r > grass.b
  road = color_of(tab, land.pier_head().place(-5, 3))
  expect max(road.r, max(road.g, road.b)) < 100 and road.b - road.r < 25
}

test "each village's roofs are in its island's color" {
  set_time_limit(2m)
  tab = open_with_gpu()
  red = color_of(tab, landmarks.village(:rowan)[0].pose.place(-0.8, 0.5))
  expect red.r > red.g + 80 and red.r > red.b + 80
  blue = color_of(tab, landmarks.village(:harebell)[0].pose.place(-0.8, 0.5))
  expect blue.b > blue.r + 80
}

test "a browser with no GPU is told so" {
  expect open_tab("/").is_visible("This page needs WebGPU.")
}
