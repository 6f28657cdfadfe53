fn overview() -> Camera { Camera { size: vec2(900, 600) }.framing(Port.all) }

test "the overview has every pier and village in it, on a wide screen or a tall one" {
  camera = Camera { size: each(vec2(1200, 500), vec2(390, 700)) }.framing(Port.all)
  for port in Port.all {
    land = islands.island(port)
    for place in [land.pier_head().at, land.road_down().place_at(0)] {
      pixel = camera.pixel_of(place)
      expect 0 < pixel.x < camera.size.x and 0 < pixel.y < camera.size.y
    }
  }
}

test "zooming keeps the place under the pointer still" {
  var camera = overview()
  before = camera.place_under(vec2(200, 150))
  camera.follow(Motion { x: 200, y: 150, scale: 3 })
  expect camera.scale > overview().scale * 2.9
  expect (camera.place_under(vec2(200, 150)) - before).length() < 0.01
}

test "the islands can't be dragged out of reach" {
  var camera = overview()
  camera.follow(Motion { x: 0, y: 0, dx: 1e6, dy: -1e6 })
  expect camera.center == vec2(-320, 240)
}

test "on any screen, the overview isn't close, and the view of a pier is" {
  camera = Camera { size: each(vec2(390, 480), vec2(1100, 860), vec2(3500, 2100)) }
  expect not camera.framing(Port.all).is_close()
  expect camera.close_on(Vec2.zero(), 175).is_close()
}
