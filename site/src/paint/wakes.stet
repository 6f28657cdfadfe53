// The foam that a boat leaves on the part of its course that it has just sailed.
import shading { floor, random, saturate, smoothstep, srgb }
import ../chart/path { Pose }
import ../world/ferry { Ferry }
import ./shapes { Shapes, box, disc }

const churned = srgb(0x9fe8f5)
const wake_length: F32 = 64
const spacing: F32 = 2

pub fn add(edit sketch: Shapes, ferry: Ferry) {
  (voyage, hull) = (ferry.voyage, ferry.hull())
  strength = saturate(voyage.speed / 20) * ferry.opacity
  if ferry.phase != :sailing or strength == 0 { return }

  // Each patch belongs to a fixed place on the course, so it stays behind as the boat moves on.
  bow = voyage.along + hull.deck_length / 2
  for k in 0..(wake_length / spacing).to_int_clamped(0, 100) {
    mark = floor(bow / spacing) - F32(k)
    (behind, seed) = (bow - mark * spacing, mark.to_int_clamped() * 3)
    age = behind / wake_length
    pose = voyage.course.pose_at(mark * spacing)
    opacity = strength * (1 - age) * (1 - age) * smoothstep(8, 24, mark * spacing)
    shifted = Pose { at: pose.at + ferry.helm.sidestep, heading: pose.heading }
    churn = disc(
      shifted.place(0, (random(seed) - 0.5) * 6),
      1.2 + age * 3 + random(seed + 1) * 1.5,
      churned,
    )
    sketch.push(churn.blurred(1.4).faded(opacity * 0.3))
    for side in [F32(-1), 1] {
      crest =
        shifted.moved(0, side * (hull.deck_width / 2 + 1.6 + behind * 0.17)).turned(side * -0.3)
      streak = box(crest, 3 + random(seed + 2) * 2, 0.55, churned, rounding: 0.27)
      sketch.push(streak.blurred(0.1 + age * 0.6).faded(opacity * 0.6))
    }
  }
}
