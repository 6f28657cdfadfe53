// These read the picture's pixels, apart from the last, which has no GPU to draw one. The game
// starts paused, so `World.under_way(1)` says where each thing should be.
import shading { Vec2, vec2 }
import test_tabs { BrowserTab, TestColor, css, open_tab, wait }
import ./chart/coast
import ./chart/islands
import ./chart/landmarks
import ./chart/seaways
import ./page/camera { Camera }
import ./page/helpers { open_paused, overview, pick, point_at, tap }
import ./rules/ports { Port }
import ./world/sightings { Sighting }
import ./world/stowage
import ./world/world { World }

with test_tabs

const open_sea = vec2(-20, 140)

// Lets time pass with nothing drawn, and then draws the picture again.
fn skip(tab: BrowserTab, time: Duration) {
  tab.set_gpu_drawing(false)
  wait(time)
  tab.set_gpu_drawing(true)
  wait(500ms)
}

fn color_of(tab: BrowserTab, place: Vec2, camera: Camera = overview) -> TestColor {
  pixel = camera.pixel_of(place).to_f64()
  tab.color_at(css("canvas"), pixel.x, pixel.y)
}

// The port whose color this is, give or take some shade.
fn port_of(color: TestColor) -> Port? {
  Port.all.first_where(port => {
    hex = Int(port.hex)
    (color.r - hex / 65536).abs() + (color.g - hex / 256 % 256).abs() + (color.b - hex % 256).abs()
      < 95
  })
}

fn is_white(color: TestColor) -> Bool { min(color.r, min(color.g, color.b)) > 195 }
fn is_sea(color: TestColor) -> Bool { color.b > color.g > color.r + 35 and color.b < 160 }
fn brightness(color: TestColor) -> Int { color.r + color.g + color.b }

// Selects whatever gives style.css just this color, in one of its variables.
fn setting(variable: Str, color: TestColor) -> Text {
  "[style*='--{variable}: #{color.r.hex(2)}{color.g.hex(2)}{color.b.hex(2)}ff']"
}

// A place on a vehicle that has no window, hatch or sticker.
fn paint_of(sighting: Sighting) -> Vec2 {
  sighting.pose.place(0.62 - F32(sighting.vehicle.kind.meters) / 2)
}

test "the chart has its sea, grass, roads, woods, villages and piers" {
  set_time_limit(5m)
  tab = open_paused(is_drawn: true)
  land = islands.island(:yarrow)
  expect is_sea(color_of(tab, open_sea))
  grass = color_of(tab, landmarks.pastures[0].center + vec2(-11, 6))
  expect grass.g > grass.r > grass.b
  road = color_of(tab, land.road_down().pose_at(40).place(0, 1.6))
  expect brightness(road) < 260 and (road.b - road.r).abs() < 25
  tree = landmarks.woods(Port.all.flat_map(port => landmarks.village(port)))[0]
  expect brightness(color_of(tab, tree.at)) < brightness(grass) - 40
  roof = color_of(tab, landmarks.village(:rowan)[0].pose.place(-0.8, 0.5))
  expect roof.r > roof.g + 80 and roof.r > roof.b + 80

  // Rowan's pier is open, and Yarrow's is still only piles.
  expect port_of(color_of(tab, islands.island(:rowan).pier_head().place(-3, 6.8))) == :rowan
  between_piles = color_of(tab, land.pier_head().place(-2.4))
  expect between_piles.g > between_piles.r + 40
}

// Sand, grass and rock have at least as much red as blue, and water has less.
test "land is drawn just where the coast says that it is" {
  set_time_limit(5m)
  tab = open_paused(is_drawn: true)
  var wet = 0, dry = 0
  for land in islands.all_land {
    for k in 0..12 {
      place = land.place((F32(k) + 0.5) / 12, 1)
      pixel = overview.pixel_of(place)
      if min(pixel.x, pixel.y) < 0 or not (1.3 < coast.drawn_inland(place).abs() < 2.5) { continue }
      color = color_of(tab, place)
      expect (color.r + 5 >= color.b) == (coast.drawn_inland(place) > 0)
      if coast.drawn_inland(place) > 0 { dry += 1 } else { wet += 1 }
    }
  }

  expect min(wet, dry) >= 10
}

test "a boat that's tapped is shown close up, with each vehicle on deck in its destination's color" {
  set_time_limit(5m)
  tab = open_paused(is_drawn: true)
  shown = World.under_way(1)
  ferry = shown.fleet.ferries[1]
  tap(tab, ferry.pose().at)
  skip(tab, 4s)
  close = overview.close_on(ferry.pose().at, 125)
  expect is_white(color_of(tab, ferry.pose().place(ferry.hull().deck_length / 2 + 6), close))

  spots = stowage.spots(ferry)
  expect spots.any(spot => spot.rider.port != spot.rider.vehicle.destination)
  for spot in spots {
    seen = Sighting { vehicle: spot.rider.vehicle, pose: spot.pose(ferry.pose()) }
    expect port_of(color_of(tab, paint_of(seen), close)) == seen.vehicle.destination
    if spot.rider.port != seen.vehicle.destination {
      expect port_of(color_of(tab, seen.pose.place(-0.3), close)) == spot.rider.port
    }
  }

  // It's under way, so there's foam astern.
  astern = color_of(tab, ferry.voyage.course.pose_at(ferry.voyage.along - 16).place(0, 1.5), close)
  expect astern.r > color_of(tab, ferry.pose().place(0, 30), close).r + 30
}

test "an island that's tapped is shown close up, with its queue, and badges on those left behind" {
  set_time_limit(5m)
  tab = open_paused(is_drawn: true)
  line = World.under_way(1).pier(:gorse).line
  tap(tab, islands.island(:gorse).center)
  skip(tab, 4s)
  close = overview.close_on(islands.island(:gorse).place(0, 0.45), 175)
  left = line.waiting.filter(waiting => waiting.was_left())
  expect left.size == 3
    and tab.texts(css(".reasons li")) == ["3 left behind, since no lane had the length"]
  for waiting in left {
    pose = line.pose_of(waiting)
    expect is_white(color_of(tab, pose.at + vec2(1.5, -2.7), close))
    expect port_of(color_of(tab, paint_of(Sighting { vehicle: waiting.vehicle, pose }), close))
      == waiting.vehicle.destination
  }
}

test "a party on the road has a ring around each vehicle, whose color still shows" {
  set_time_limit(5m)
  tab = open_paused(is_drawn: true)
  tab.set_gpu_drawing(false)
  tab.click("Accept")
  tab.press_in("Waiting at Harebell", "enter")
  tab.click("Play")
  wait(7s)
  tab.click("Pause")
  skip(tab, 1s)

  var shown = World.under_way(1)
  shown.accept_charter()
  for _ in 0..70 { shown.step(0.1) }
  close = overview.close_on(islands.island(:harebell).place(0, 0.45), 175)
  line = shown.pier(:harebell).line
  party = line.waiting.filter(waiting => shown.charters.party().has(waiting.vehicle))
  expect party.size == 4
  for waiting in party {
    seen = Sighting { vehicle: waiting.vehicle, pose: line.pose_of(waiting) }
    expect port_of(color_of(tab, paint_of(seen), close)) == :rowan
    ring = color_of(tab, seen.pose.place(0, -1.65), close)
    expect ring.r < 110 and min(ring.g, ring.b) > 190
  }

  // The page's own rings have the same color. These places are on the side that the bus doesn't
  // shade, though some are on the ring's edge, and blend.
  beside = line.pose_of(party[0]).moved(0, 1.65)
  rings = List.filled_by(21, k => color_of(tab, beside.place(F32(k - 10) * 0.3), close))
  expect rings.any(ring => tab.count(css("main{setting("charter", ring)}")) == 1)
}

// All the markup that stands for a port is given just the color of one of its pixels. The others
// may be on an edge, and blend.
fn expect_page_to_have(tab: BrowserTab, pixels: Map<Port, List<TestColor>>) {
  for port, found in pixels {
    marked = ".port-{port.name}"
    expect found.any(
      it => tab.count(css(marked + setting("port", it))) == tab.count(css(marked)) > 0
    )
  }
}

// By Day 5 all the piers are open. No boat calls at the outer ones, so their queues stand still.
test "each port has the same color in the panel, on its sign and in a pier's card as on the chart" {
  set_time_limit(10m)
  tab = open_paused(is_drawn: true)
  tab.set_gpu_drawing(false)
  tab.click("Fast forward")
  wait(280s)
  tab.click("Pause")
  var shown = World.under_way(1), on_chart = Map<Port, List<TestColor>>()
  for _ in 0..280 * 32 { shown.step(0.09375) }
  for port in [Port.thrift, Port.heather] {
    pick(tab, [port.title])
    skip(tab, 4s)
    (line, close) =
      (shown.pier(port).line, overview.close_on(islands.island(port).place(0, 0.45), 175))
    for waiting in line.waiting {
      seen = Sighting { vehicle: waiting.vehicle, pose: line.pose_of(waiting) }
      for right in [F32(-0.3), 0, 0.3] {
        place = paint_of(seen) + seen.pose.heading.perpendicular() * right
        on_chart.get_or_insert(seen.vehicle.destination, []).push(color_of(tab, place, close))
      }
    }
  }

  tab.set_gpu_drawing(false)
  expect on_chart.size == 7 and tab.count(css(".tile, .sticker, .queue i")) > 0
  expect_page_to_have(tab, on_chart)
  tab.click("Draw a round")
  pick(tab, Port.all.map(port => port.title))
  expect tab.count(css(".draft li")) == 7
  expect_page_to_have(tab, on_chart)
}

// How many of some places along the middle of a course are in the color of the port that it leads
// to.
fn dashes(tab: BrowserTab, from: Port, to: Port) -> Int {
  course = seaways.course(from, to)
  middle = course.length() / 2
  course.poses(middle - 7, middle + 7, 1).count(pose => color_of(tab, pose.at).r > 110)
}

test "a drag across islands draws a round, which stays on the water once it has a boat" {
  set_time_limit(5m)
  tab = open_paused(is_drawn: true)
  expect dashes(tab, :samphire, :rowan) == 0
  point_at(tab, islands.island(:samphire).center)
  tab.pointer_down()
  for place in [vec2(-200, 20), islands.island(:rowan).center, vec2(-120, -130)] {
    point_at(tab, place)
  }

  tab.pointer_up()
  wait(500ms)
  expect tab.texts(css(".draft li")) == ["Samphire", "Rowan"]
  expect dashes(tab, :samphire, :rowan) > 3

  tab.click("Puffin")
  wait(500ms)
  expect 3 < dashes(tab, :samphire, :rowan) < 12
}

test "night falls and the lamps are lit, while arrivals mount up and Thrift's pier opens" {
  set_time_limit(5m)
  tab = open_paused(is_drawn: true)
  lighthouse = landmarks.lighthouses[2] + vec2(-5, 0)
  (sea_by_day, rock_by_day) = (color_of(tab, open_sea), color_of(tab, lighthouse))
  tab.click("Fast forward")
  skip(tab, 28s)
  expect tab.is_visible("Thrift's pier has opened. Draw a round that calls there.")
  skip(tab, 12s)
  expect tab.texts(css("[role=timer]")) == ["Day 1, 23:00"]
  expect color_of(tab, open_sea).g < sea_by_day.g * 6 / 10
  expect color_of(tab, lighthouse).r > rock_by_day.r * 8 / 10
  expect tab.texts(css(".sign.trouble")) == ["Thrift No boat calls"]
}

test "the same world is drawn again after the GPU has been lost" {
  set_time_limit(5m)
  tab = open_paused(is_drawn: true)
  tab.click("Sell Effie")
  tab.click("Sell her")

  // Drawing stays on, since the terrain has to be surveyed again.
  tab.lose_gpu(missing_for: 1s)
  wait(2750ms)
  expect is_sea(color_of(tab, open_sea))
  expect tab.texts(css("h2")) == ["Charters", "Round 1", "Finishing their last calls"]
}

test "a browser with no GPU is told so" {
  expect open_tab("/").is_visible("This page needs WebGPU.")
}
