// The ferries, as they look from above.
import math { pi }
import shading { smoothstep, srgb }
import ../chart/path { Pose }
import ../rules/lane { End }
import ../rules/models
import ../world/ferry { Ferry }
import ../world/hull { Hull, lane_width, ramp_length }
import ./colors { glass, paintwork }
import ./shapes { Shape, Shapes, add_solid, box, disc }

const hull_black = srgb(0x151c28)
const deck_gray = srgb(0x2e3642)
const ramp_steel = srgb(0x8b96a0)
const funnel_red = srgb(0xc8402e)
const lifeboat_orange = srgb(0xff8a2b)

pub fn add(edit sketch: Shapes, ferry: Ferry) {
  (pose, hull, first) = (ferry.pose(), ferry.hull(), sketch.size)
  match ferry.model.ramps {
    :one_end => add_pointed_hull(edit sketch, pose, hull)
    :both_ends => add_double_ended_hull(edit sketch, pose, hull)
  }

  for lane, length in models.lane_lengths(ferry.model) {
    middle = pose.moved((F32(length) - hull.deck_length) / 2, hull.lane_offset(lane))
    sketch.push(box(middle, F32(length) + 0.3, lane_width + 0.3, deck_gray, rounding: 0.3))
  }

  for lane in 0..ferry.deck.lanes.size - 1 {
    edge = pose.moved(-2, hull.lane_offset(lane) + lane_width / 2)
    sketch.push(box(edge, hull.deck_length - 5, 0.14, paintwork).faded(0.35))
  }

  add_ramp(edit sketch, pose.reversed(), hull, lowering(ferry, :stern))
  if ferry.model.ramps == :both_ends { add_ramp(edit sketch, pose, hull, lowering(ferry, :bow)) }
  shapes.fade_since(edit sketch, first, ferry.opacity)
}

// A boat with one ramp has its bridge on the foredeck.
fn add_pointed_hull(edit sketch: Shapes, pose: Pose, hull: Hull) {
  outline = box(pose.moved(hull.ahead), hull.length, hull.beam, hull_black, rounding: 1)
  add_solid(edit sketch, Shape { ..outline, bow: 15 }, 1.8)
  sketch.push(Shape { ..outline, size: outline.size - 1, color: paintwork.opaque(), bow: 14.5 })

  bridge = pose.moved(hull.deck_length / 2 + 2.6)
  add_wheelhouse(edit sketch, bridge, 3.6, hull.deck_width * 0.62)
  for side in [F32(-1), 1] {
    stowed = pose.moved(-hull.deck_length * 0.2, side * (hull.deck_width / 2 + 0.85))
    sketch.push(box(stowed, 3, 1, lifeboat_orange, rounding: 0.5))
  }
}

// A boat with two has its bridge on one side, out of the way of those who drive through.
fn add_double_ended_hull(edit sketch: Shapes, pose: Pose, hull: Hull) {
  outline = box(pose, hull.length, hull.beam, hull_black, rounding: 3.4)
  add_solid(edit sketch, outline, 1.8)
  sketch.push(Shape { ..outline, size: outline.size - 1, color: paintwork.opaque(), rounding: 3 })

  side = hull.deck_width / 2 + 1.7
  add_wheelhouse(edit sketch, pose.moved(0, side), hull.deck_length * 0.4, 3)
  for ahead in [F32(-2.5), 2.5] {
    sketch.push(box(pose.moved(ahead, 0.3 - side), 3.2, 1.2, lifeboat_orange, rounding: 0.6))
  }
}

fn add_wheelhouse(edit sketch: Shapes, pose: Pose, length: F32, width: F32) {
  add_solid(edit sketch, box(pose, length, width, glass, rounding: 1), 0.8)
  sketch.push(box(pose, length - 0.9, width - 0.9, paintwork, rounding: 0.6))
  add_solid(edit sketch, disc(pose.at, 0.95, funnel_red), 0.4)
  sketch.push(disc(pose.at, 0.5, hull_black))
}

// The Islands' Pennant streams from the wheelhouse, away from the deck so that it hides nobody.
pub fn add_pennant(edit sketch: Shapes, ferry: Ferry, time: F32) {
  (pose, hull) = (ferry.pose(), ferry.hull())
  mast = match ferry.model.ramps {
    :one_end => pose.moved(hull.deck_length / 2 + 2.6, hull.deck_width * 0.31)
    :both_ends => pose.moved(0, hull.deck_width / 2 + 3)
  }

  flutter = shading.sin(time * 4 + F32(ferry.id)) * 0.12
  cloth = box(mast.turned(pi / 2 + flutter).moved(4.5), 9, 3.6, glass).faded(ferry.opacity)
  add_solid(edit sketch, Shape { ..cloth, bow: 9 }, 1.5)
  color = colors.charter.with_alpha(ferry.opacity)
  sketch.push(Shape { ..cloth, size: cloth.size - 0.7, color, bow: 8.3 })
}

// `outward` heads toward the ramp's end of the boat. A raised ramp looks short from above.
fn add_ramp(edit sketch: Shapes, outward: Pose, hull: Hull, lowering: F32) {
  length = shading.mix(1.3, ramp_length + 0.8, lowering)
  hinge = outward.moved(hull.deck_length / 2)
  sketch.push(box(hinge.moved(length / 2), length, hull.deck_width - 0.2, ramp_steel))
  for rib in 1..=3 {
    sketch.push(
      box(hinge.moved(length * F32(rib) / 4), 0.16, hull.deck_width - 1, deck_gray).faded(0.5)
    )
  }
}

// How far the ramp at one end is down, from 0 to 1.
fn lowering(ferry: Ferry, end: End) -> F32 {
  (deck, standoff) = (ferry.deck, ferry.hull().standoff())
  if ferry.phase == :leaving { return 0 }
  if ferry.phase != :sailing {
    return if deck.ramp() == end { 1 } else { 0 }
  }

  leaving = if deck.ramp() == end { smoothstep(3, 0, ferry.voyage.along - standoff) } else { 0 }
  is_next = deck.ramps.end_at(deck.call + 1) == end
  max(leaving, if is_next { smoothstep(3, 0, ferry.voyage.to_go() - standoff) } else { 0 })
}
