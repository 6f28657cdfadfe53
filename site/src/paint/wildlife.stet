// Sheep, gulls and a whale. They have no state, since the time alone says where each one is.
import math { pi, tau }
import shading { Vec2, direction, floor, fract, noise, random, sin, smoothstep, srgb, vec2 }
import ../chart/landmarks
import ../chart/path { Pose }
import ./colors { foam, glass, paintwork }
import ./shapes { Shape, Shapes, add_solid, box, disc, stroke }

const whale_gray = srgb(0x0b2c42)
const seconds_between_whales: F32 = 40

// Where the whale comes up, which is in deep water and out of the way of the boats.
const haunts: List<Vec2> = [vec2(-225, 5), vec2(-20, 175), vec2(215, -50), vec2(-105, -140)]

pub fn add_sheep(edit sketch: Shapes, time: F32) {
  for i, pasture in landmarks.pastures {
    for k in 0..5 {
      seed = F32(i * 20 + k * 3)
      heading = direction(noise(vec2(seed, time * 0.06)) * tau * 2)
      spot = direction(F32(k) * 2.4 + F32(i)) * (pasture.radius * (0.1 + F32(k) * 0.08))
      pose = Pose { at: pasture.center + spot + heading.perpendicular() * -1.3, heading }
      add_solid(edit sketch, box(pose, 1.7, 1.15, paintwork, rounding: 0.55), 0.35)
      sketch.push(disc(pose.place(0.95), 0.36, glass))
    }
  }
}

// A few gulls wheel round a place, such as a boat that might throw them something.
pub fn add_gulls(edit sketch: Shapes, center: Vec2, flock: Int, time: F32) {
  for k in 0..2 {
    seed = flock * 10 + k * 2
    angle = time * (0.35 + random(seed) * 0.3) + random(seed + 1) * tau
    bird = Pose {
      at: center + direction(angle) * (17 + F32(k) * 7),
      heading: direction(angle + pi / 2),
    }

    span = 1.9 + sin(time * 7 + F32(seed)) * 0.35
    for side in [F32(-1), 1] {
      elbow = bird.place(0.45, side * span * 0.45)
      add_solid(edit sketch, stroke(bird.at, elbow, 0.45, paintwork), 3)
      add_solid(edit sketch, stroke(elbow, bird.place(-0.2, side * span), 0.32, paintwork), 3)
    }

    sketch.push(box(bird, 1.3, 0.42, paintwork, rounding: 0.2))
  }
}

pub fn add_whale(edit sketch: Shapes, time: F32) {
  visit = floor(time / seconds_between_whales).to_int_clamped(0, 1_000_000)
  progress = fract(time / seconds_between_whales) * 2.5
  if progress > 1 { return }
  pose = Pose { at: haunts[visit % haunts.size], heading: direction(random(visit) * tau) }.moved(
    progress * 24 - 12
  )
  (first, depth) = (sketch.size, 0.2 + (progress - 0.5).abs() * 2)
  sketch.push(Shape {
    ..box(pose.reversed(), 17, 4.6, whale_gray, rounding: 2.2),
    bow: 11,
    softness: depth,
  })

  for side in [F32(-1), 1] {
    fluke = pose.place(-10.3, side * 2.4 + sin(time * 2) * 0.4)
    sketch.push(stroke(pose.place(-8), fluke, 1.3, whale_gray).blurred(depth))
    sketch.push(
      stroke(pose.place(3, side * 2), pose.place(0.6, side * 4.6), 1, whale_gray).blurred(depth)
    )
  }

  shapes.fade_since(edit sketch, first, sin(progress * pi))
  spout = smoothstep(0.45, 0.7, progress)
  sketch.push(
    disc(pose.place(4.5), 0.4 + spout * 3.5, foam)
      .blurred(0.3 + spout * 2)
      .faded(sin(spout * pi) * 0.7)
  )
}
