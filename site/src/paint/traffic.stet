// Cars, vans, campers, buses and trucks, each in the color of the island that it's bound for.
import shading { Rgb, Vec2, srgb, vec2 }
import ../chart/path { Pose }
import ../rules/loader { Refusal }
import ../world/sightings { Sighting }
import ./colors { glass, paintwork }
import ./shapes { Shapes, add_solid, box, disc }

const warning = srgb(0xc8402e)
const width: F32 = 2.4

// The part of a vehicle's length that's left as a gap to the next.
const gap: F32 = 0.5

pub fn sketch_of(vehicles: [Sighting]) -> Shapes {
  var sketch = Shapes()
  for sighting in vehicles {
    if sighting.is_in_party { add_ring(edit sketch, sighting) }
  }

  for sighting in vehicles { add(edit sketch, sighting) }
  for sighting in vehicles {
    if sighting.refusal is some(refusal) { add_badge(edit sketch, sighting.pose.at, refusal) }
  }

  sketch
}

fn add(edit sketch: Shapes, sighting: Sighting) {
  (vehicle, pose, first) = (sighting.vehicle, sighting.pose, sketch.size)
  color = colors.of(vehicle.destination)
  length = F32(vehicle.kind.meters) - gap
  match vehicle.kind {
    :car => add_car(edit sketch, pose, length, color)
    :van => add_van(edit sketch, pose, length, color)
    :camper => add_camper(edit sketch, pose, length, color)
    :bus => add_bus(edit sketch, pose, length, color)
    :truck => add_truck(edit sketch, pose, length, color)
  }

  if sighting.changes_at is some(port) { add_sticker(edit sketch, pose, colors.of(port)) }
  shapes.fade_since(edit sketch, first, sighting.opacity)
}

// A party's vehicles have rings around them. These go under every vehicle, so they hide nothing.
fn add_ring(edit sketch: Shapes, sighting: Sighting) {
  length = F32(sighting.vehicle.kind.meters) - gap
  for (margin, color) in [(F32(1.5), colors.charter), (F32(0.3), glass)] {
    ring = box(sighting.pose, length + margin, width + margin, color, rounding: 0.5 + margin / 2)
    sketch.push(ring.faded(sighting.opacity))
  }
}

// A vehicle that's going to change boats has a sticker in the color of the port where it gets off.
fn add_sticker(edit sketch: Shapes, pose: Pose, color: Rgb) {
  sketch.push(disc(pose.place(-0.3), 0.95, glass))
  sketch.push(disc(pose.place(-0.3), 0.75, color))
}

// A vehicle that was left behind wears a badge: a bar if it was too long, and a cross if it would
// have trapped someone.
fn add_badge(edit sketch: Shapes, vehicle: Vec2, refusal: Refusal) {
  level = Pose { at: vehicle + vec2(1.5, -1.9), heading: vec2(1, 0) }
  add_solid(edit sketch, disc(level.at, 1.3, paintwork), 0.5)
  match refusal {
    :no_room => sketch.push(box(level, 1.6, 0.5, glass))
    :would_trap => for angle in [F32(-0.79), 0.79] {
      sketch.push(box(level.turned(angle), 1.8, 0.45, warning))
    }
  }
}

fn roof(color: Rgb) -> Rgb { color.mix(paintwork, 0.1) }

fn add_car(edit sketch: Shapes, pose: Pose, length: F32, color: Rgb) {
  add_solid(edit sketch, box(pose, length, width - 0.15, color, rounding: 0.75), 0.45)
  sketch.push(box(pose.moved(-0.15), 2.1, 1.7, glass, rounding: 0.5).faded(0.85))
  sketch.push(box(pose.moved(-0.27), 1.3, 1.8, roof(color), rounding: 0.3))
}

fn add_van(edit sketch: Shapes, pose: Pose, length: F32, color: Rgb) {
  add_solid(edit sketch, box(pose, length, width, color, rounding: 0.55), 0.55)
  sketch.push(box(pose.moved(length / 2 - 1.1), 0.55, 1.9, glass, rounding: 0.25).faded(0.85))
  sketch.push(box(pose.moved(-0.7), length - 1.9, 1.8, roof(color), rounding: 0.2))
}

fn add_camper(edit sketch: Shapes, pose: Pose, length: F32, color: Rgb) {
  add_van(edit sketch, pose, length, color)
  sketch.push(box(pose.moved(-1.4), 0.9, 0.9, glass).faded(0.45))
}

fn add_bus(edit sketch: Shapes, pose: Pose, length: F32, color: Rgb) {
  add_solid(edit sketch, box(pose, length, width, color, rounding: 0.6), 0.7)
  sketch.push(box(pose.moved(length / 2 - 0.5), 0.45, 1.9, glass, rounding: 0.2).faded(0.85))
  for k in -1..=1 {
    sketch.push(box(pose.moved(F32(k) * 2.3 - 0.4), 1.1, 1.1, color * 0.55))
  }
}

fn add_truck(edit sketch: Shapes, pose: Pose, length: F32, color: Rgb) {
  cab = pose.moved(length / 2 - 1)
  add_solid(edit sketch, box(cab, 2, width - 0.2, color, rounding: 0.45), 0.6)
  sketch.push(box(cab.moved(0.45), 0.45, 1.8, glass, rounding: 0.2).faded(0.85))
  add_solid(edit sketch, box(pose.moved(-1.2), length - 2.4, width, color), 0.75)
  for k in -2..=2 {
    sketch.push(box(pose.moved(F32(k) * 1.4 - 1.2), 0.16, 2, color * 0.6))
  }
}
