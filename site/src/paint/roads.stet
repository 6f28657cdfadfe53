// The piers, and the roads that lead to them.
import shading { Rgb, srgb }
import ../chart/islands { Island, pier_length }
import ../chart/path { Pose }
import ../rules/ports { Port }
import ./colors { asphalt }
import ./shapes { Shapes, add_solid, box, disc, stroke }

const verge = srgb(0xd8d2b4)
const timber = srgb(0x5a4636)

pub fn add(edit sketch: Shapes, land: Island) {
  (down, up) = (land.road_down(), land.road_up())
  square = down.place_at(0)
  for (margin, color) in [(F32(1), verge), (F32(0), asphalt)] {
    sketch.push(disc(square, 4.9 + margin / 2, color))
    add_ribbon(edit sketch, down.poses(0, down.length() - pier_length, 2), 6.4 + margin, color)
    add_ribbon(edit sketch, up.poses(pier_length, up.length(), 2), 3.6 + margin, color)
  }

  for pose in down.poses(8, down.length() - pier_length, 4.5) {
    sketch.push(box(pose, 1.8, 0.22, verge).faded(0.5))
  }
}

fn add_ribbon(edit sketch: Shapes, poses: [Pose], width: F32, color: Rgb) {
  for i in 1..poses.size {
    sketch.push(stroke(poses[i - 1].at, poses[i].at, width, color))
  }
}

// A pier is edged in its island's color. Until it opens, there are only its piles.
pub fn add_pier(edit sketch: Shapes, port: Port, is_open: Bool) {
  head = islands.island(port).pier_head()
  for k in 0..4 {
    for side in [F32(-7.7), -2.6, 2.6, 7.7] {
      add_solid(edit sketch, disc(head.place(-0.9 - F32(k) * 3, side), 0.7, timber), 0.6)
    }
  }

  if not is_open { return }
  middle = head.moved(-pier_length / 2)
  add_solid(edit sketch, box(middle, pier_length, 15, colors.of(port), rounding: 0.8), 1.4)
  sketch.push(box(middle, pier_length, 12.4, asphalt))
  sketch.push(box(head.moved(-0.5), 0.35, 12.4, verge))
}
