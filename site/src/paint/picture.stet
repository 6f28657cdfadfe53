// Puts one frame together.
import browser
import gpu
import graphics as g
import shading { Camera2d }
import ../chart/islands
import ../chart/landmarks
import ../rules/ports { Port }
import ../world/sightings { Sighting }
import ../world/world { World }
import ./boats
import ./lighting { Lamps }
import ./roads
import ./scenery
import ./shapes { Shape, Shapes }
import ./terrain
import ./tracks { Highlight }
import ./traffic
import ./wakes
import ./wildlife

// The parts of the picture that never change.
pub type Backdrop { survey: g.Texture, scenery: gpu.Buffer<Shape>, lamps: Lamps }

pub fn Backdrop.new() -> Backdrop {
  var sketch = Shapes(), lamps = Lamps {}
  for port in Port.all {
    roads.add(edit sketch, islands.island(port))
    lamps.add_street_lamps(islands.island(port))
  }

  houses = Port.all.flat_map(port => landmarks.village(port))
  scenery.add(edit sketch, houses)
  for house in houses { lamps.add_house(house) }

  Backdrop { survey: terrain.survey(), scenery: gpu.Buffer.of(sketch), lamps }
}

pub fn draw(
  canvas: HTMLCanvasElement,
  backdrop: Backdrop,
  view: Camera2d,
  world: World,
  highlight: Highlight,
) {
  var frame = g.Frame.new(canvas)
  (time, blur) = (clock_of(world), view.size.y / F32(frame.height))
  vehicles = sightings.of(world)
  (sky, lamps) = (lighting.sky(world.date()), lit_lamps(backdrop, world, vehicles))

  // Light has no sharp edges, so a smaller picture of it will do.
  (width, height) = (frame.width / 3 + 1, frame.height / 3 + 1)
  light = frame.render_to_texture(width, height, shading.transparent, (edit pass) => {
    pass.camera = view
    pass.fill(pixel => sky * lighting.clearness(pixel.position_2d(), time))
    shapes.draw(edit pass, gpu.Buffer.of(lamps.pools), :add, blur)
  })

  frame.render_to_screen(shading.black, (edit pass) => {
    pass.camera = view
    pass.fill(pixel => terrain.color_at(backdrop.survey, pixel.position_2d(), time, blur))
    shapes.draw(edit pass, backdrop.scenery, :alpha, blur)
    shapes.draw(edit pass, gpu.Buffer.of(moving_things(world)), :alpha, blur)
    pass.fill_with_alpha(
      :multiply,
      pixel => pixel.sample(light, pixel.uv).rgb().min(shading.white).opaque(),
    )

    shapes.draw(edit pass, gpu.Buffer.of(unshaded_things(world, vehicles, highlight)), :alpha, blur)
    shapes.draw(edit pass, gpu.Buffer.of(lamps.glows), :add, blur)
  })
}

// An F32 gets too coarse to animate by after some hours, so the picture's own clock starts again.
fn clock_of(world: World) -> F32 { F32(world.time - (world.time / 10_000).floor() * 10_000) }

// These are listed from the lowest to the highest.
fn moving_things(world: World) -> Shapes {
  (time, ferries) = (clock_of(world), world.fleet.ferries)
  var sketch = Shapes()
  wildlife.add_whale(edit sketch, time)
  wildlife.add_sheep(edit sketch, time)
  tracks.add_routes(edit sketch, world.fleet.routes, time)
  for ferry in ferries { wakes.add(edit sketch, ferry) }
  for port in Port.all { roads.add_pier(edit sketch, port, world.is_open(port)) }
  if world.season().fair is some(port) { scenery.add_bunting(edit sketch, port, time) }
  for ferry in ferries { boats.add(edit sketch, ferry) }
  if world.charters.pennant_day() is not none {
    for ferry in ferries { boats.add_pennant(edit sketch, ferry, time) }
  }

  sketch
}

// These go on after the light, so that colors can be told apart at any hour.
fn unshaded_things(world: World, vehicles: [Sighting], highlight: Highlight) -> Shapes {
  var sketch = traffic.sketch_of(vehicles)
  for ferry in world.fleet.ferries {
    // The gulls go to roost at night.
    first = sketch.size
    wildlife.add_gulls(edit sketch, ferry.pose().at, ferry.id, clock_of(world))
    shapes.fade_since(edit sketch, first, ferry.opacity * (1 - world.date().night()))
  }

  tracks.add_highlight(edit sketch, highlight, clock_of(world))
  sketch
}

fn lit_lamps(backdrop: Backdrop, world: World, vehicles: [Sighting]) -> Lamps {
  night = world.date().night()
  if night == 0 { return Lamps {} }
  var lamps = copy backdrop.lamps
  for i, at in landmarks.lighthouses {
    lamps.add_lighthouse(at, clock_of(world) * 0.7 + F32(i) * 2)
  }

  for port in world.season().open_ports { lamps.add_pier(islands.island(port)) }
  for ferry in world.fleet.ferries { lamps.add_ferry(ferry) }
  for sighting in vehicles {
    if sighting.is_driving { lamps.add_headlights(sighting) }
  }

  lamps.dimmed(night)
}
