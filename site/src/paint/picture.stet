// Puts one frame together.
import browser
import gpu
import graphics as g
import shading { Camera2d }
import ../chart/islands
import ../rules/ports { Port }
import ../world/sightings
import ../world/world { World }
import ./boats
import ./tracks { Highlight }
import ./traffic
import ./roads
import ./scenery
import ./shapes { Shape, Shapes }
import ./terrain

// The parts of the picture that never change, which stay on the GPU.
pub type Backdrop { survey: g.Texture, scenery: gpu.Buffer<Shape> }

pub fn Backdrop.new() -> Backdrop {
  var sketch = Shapes()
  for port in Port.all { roads.add(edit sketch, islands.island(port)) }
  scenery.add(edit sketch)

  Backdrop { survey: terrain.survey(), scenery: gpu.Buffer.of(sketch) }
}

pub fn draw(
  canvas: HTMLCanvasElement,
  backdrop: Backdrop,
  view: Camera2d,
  world: World,
  highlight: Highlight,
) {
  time = F32(world.time)
  var afloat = Shapes()
  tracks.add(edit afloat, world.fleet.routes, highlight, time)
  for port in Port.all { roads.add_pier(edit afloat, port, world.is_open(port)) }
  for ferry in world.fleet.ferries { boats.add(edit afloat, ferry) }
  for sighting in sightings.of(world) { traffic.add(edit afloat, sighting) }

  frame = g.Frame.new(canvas)
  blur = view.size.y / F32(frame.height)
  frame.render_to_screen(shading.black, (edit pass) => {
    pass.camera = view
    pass.fill(pixel => terrain.color_at(backdrop.survey, pixel.position_2d(), time, blur))
    shapes.draw(edit pass, backdrop.scenery, :alpha, blur)
    shapes.draw(edit pass, gpu.Buffer.of(afloat), :alpha, blur)
  })
}
