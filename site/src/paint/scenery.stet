// Villages, woods and lighthouses. A village's roofs are in its island's color.
import math { tau }
import shading { Vec2, srgb, vec2 }
import ../chart/islands
import ../chart/path { Pose }
import ../rules/ports { Port }
import ../chart/landmarks { House, Tree }
import ./colors { glass, paintwork }
import ./shapes { Shape, Shapes, add_solid, box, disc }

const pine = srgb(0x2f6447)
const birch = srgb(0x5b9147)
const lighthouse_red = srgb(0xd6483a)

pub fn add(edit sketch: Shapes, houses: [House]) {
  trees = landmarks.woods(houses)
  for tree in trees {
    sketch.push(disc(tree.at, tree.radius, pine).shadow(1.5).faded(0.8))
  }

  for tree in trees { add_crown(edit sketch, tree) }
  for house in houses { add_house(edit sketch, house) }
  for place in landmarks.lighthouses { add_lighthouse(edit sketch, place) }
}

fn add_crown(edit sketch: Shapes, tree: Tree) {
  leaves = pine.mix(birch, tree.shade * tree.shade)
  sketch.push(disc(tree.at, tree.radius, leaves))
  sketch.push(disc(tree.at - vec2(0.18, 0.24) * tree.radius, tree.radius * 0.58, leaves * 1.4))
}

// The slope of the roof that faces the sun is brighter than the other.
fn add_house(edit sketch: Shapes, house: House) {
  (pose, roof) = (house.pose, colors.of(house.port))
  add_solid(edit sketch, box(pose, house.length + 0.5, 4.3, paintwork), 1.4)
  for side in [F32(-1), 1] {
    sunlight = 0.78 - pose.heading.perpendicular().dot(vec2(0.6, 0.8)) * side * 0.2 + side * 0.08
    sketch.push(box(pose.moved(0, side * 0.95), house.length, 2, roof * sunlight, rounding: 0.05))
  }

  add_solid(edit sketch, box(pose.moved(house.length * 0.32), 0.7, 0.9, paintwork), 0.4)
}

fn add_lighthouse(edit sketch: Shapes, at: Vec2) {
  sketch.push(shapes.stroke(at, at + vec2(4.5, 6), 4, glass).faded(0.35).blurred(0.6))
  for ring, color in [paintwork, lighthouse_red, paintwork, glass] {
    sketch.push(disc(at, 3.2 - F32(ring) * 0.72, color))
  }
}

// On fair day, strings of flags are hung from a pole in the village square.
pub fn add_bunting(edit sketch: Shapes, port: Port, time: F32) {
  pole = islands.island(port).road_down().place_at(0)
  for k in 0..8 {
    string = Pose { at: pole, heading: shading.direction(F32(k) / 8 * tau + 0.2) }
    add_solid(edit sketch, shapes.stroke(pole, string.place(17), 0.2, paintwork), 1.5)
    for n in 1..=7 {
      flutter = shading.sin(time * 5 + F32(k * 7 + n)) * 0.3
      pose = string.moved(F32(n) * 2.2 + 0.6).turned(tau / 4 + flutter).moved(0.9)
      add_solid(
        edit sketch,
        Shape { ..box(pose, 1.8, 1.6, colors.of(Port.all[(k + n) % 7])), bow: 1.8 },
        1.5,
      )
    }
  }

  sketch.push(disc(pole, 0.9, paintwork))
}
