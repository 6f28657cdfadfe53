// Daylight, dusk and lamps. The scene is drawn in full color, and then multiplied by this light.
import shading { Rgb, Vec2, direction, noise, rgb, smoothstep, vec2 }
import ../chart/islands
import ../chart/landmarks { House }
import ../chart/path { Pose }
import ../world/calendar { Date }
import ../world/ferry { Ferry }
import ../world/sightings { Sighting }
import ./shapes { Shape, Shapes, box, disc }

const noon = rgb(1, 1, 0.98)
const sunset = rgb(1, 0.78, 0.72)
const twilight = rgb(0.5, 0.42, 0.72)
const moonlight = rgb(0.11, 0.17, 0.38)
const lamplight = rgb(1, 0.7, 0.34)
const floodlight = rgb(1, 0.92, 0.72)

pub fn sky(date: Date) -> Rgb {
  sun = date.sun()
  noon
    .mix(sunset, smoothstep(0.3, -0.2, sun))
    .mix(twilight, smoothstep(-0.2, -0.55, sun))
    .mix(moonlight, smoothstep(-0.45, -0.85, sun))
}

// How much of the sky's light gets past the clouds.
pub fn clearness(at: Vec2, time: F32) -> F32 {
  drifted = at - vec2(3.2, 1.1) * time
  1 - smoothstep(0.56, 0.74, noise(drifted * 0.008) * 0.75 + noise(drifted * 0.027) * 0.25) * 0.24
}

// The lamps of one night. `pools` light up what they fall on, and `glows` shine by themselves.
pub data Lamps { pools: Shapes = [], glows: Shapes = [] }

fn Lamps.add(edit self, at: Vec2, reach: F32, color: Rgb, strength: F32) {
  @pools.push(disc(at, reach, color).blurred(reach).faded(strength))
  @glows.push(disc(at, 1.1, color).blurred(1.1).faded(0.25))
  @glows.push(disc(at, 0.35, color))
}

pub fn Lamps.add_house(edit self, house: House) {
  @add(house.pose.place(0, 2.5), 4.5, lamplight, 0.6)
}

pub fn Lamps.add_street_lamps(edit self, land: islands.Island) {
  road = land.road_down()
  for pose in road.poses(4, road.length() - 16, 13) {
    @add(pose.place(0, 4 * land.hand), 7.5, lamplight, 0.62)
  }
}

pub fn Lamps.add_pier(edit self, land: islands.Island) {
  for side in [F32(-7), 7] { @add(land.pier_head().place(-5, side), 10, floodlight, 0.5) }
}

pub fn Lamps.add_ferry(edit self, ferry: Ferry) {
  (pose, hull) = (ferry.pose(), ferry.hull())
  deck = box(pose, hull.deck_length + 6, hull.deck_width + 6, floodlight, rounding: 4)
  @pools.push(deck.blurred(6).faded(0.85 * ferry.opacity))
  for (side, color) in [(F32(-1), rgb(1, 0.05, 0.03)), (F32(1), rgb(0.05, 1, 0.3))] {
    @add(pose.place(hull.deck_length * 0.3, side * (hull.deck_width / 2 + 1.6)), 4, color, 0.5)
  }
}

pub fn Lamps.add_headlights(edit self, sighting: Sighting) {
  front = sighting.pose.moved(F32(sighting.vehicle.kind.meters) / 2)
  @pools.push(beam(front, 9, 5).blurred(1.6).faded(0.4 * sighting.opacity))
}

pub fn Lamps.add_lighthouse(edit self, at: Vec2, angle: F32) {
  @add(at, 9, floodlight, 0.8)
  for k in 1..=5 {
    reach = F32(k) * 22
    light = beam(Pose { at, heading: direction(angle) }, reach, reach * 0.16).blurred(F32(k) * 1.6)
    @pools.push(light.faded(0.2))
    @glows.push(light.faded(0.022))
  }
}

// A beam is a pointed shape that's turned round, so that it spreads from its point.
fn beam(source: Pose, reach: F32, width: F32) -> Shape {
  Shape {
    ..box(source.moved(reach / 2).reversed(), reach, width, floodlight, rounding: width * 0.3),
    bow: reach,
  }
}

pub fn Lamps.dimmed(self, night: F32) -> Lamps {
  Lamps { pools: @pools.map(it => it.faded(night)), glows: @glows.map(it => it.faded(night)) }
}
