// The piers, and the roads that lead to them.
import shading { Rgb, srgb }
import ../chart/islands { Island, pier_length }
import ../chart/path { Path }
import ./colors { asphalt }
import ./shapes { Shapes, box, disc, stroke }

const verge = srgb(0xd8d2b4)
const concrete = srgb(0xb9b6a8)
const timber = srgb(0x5a4636)

pub fn add(edit sketch: Shapes, land: Island) {
  (down, up) = (land.road_down(), land.road_up())
  square = disc(down.place_at(0), 5.4, verge)
  sketch.push(square)
  add_ribbon(edit sketch, down, 7.4, verge)
  add_ribbon(edit sketch, up, 4.6, verge)
  add_pier(edit sketch, land)
  add_ribbon(edit sketch, down, 6.4, asphalt)
  add_ribbon(edit sketch, up, 3.6, asphalt)
  sketch.push(disc(square.pose.at, 4.9, asphalt))
  for pose in down.poses(8, down.length() - 3, 4.5) {
    sketch.push(box(pose, 1.8, 0.22, verge).faded(0.5))
  }
}

fn add_ribbon(edit sketch: Shapes, road: Path, width: F32, color: Rgb) {
  poses = road.poses(0, road.length() - width / 2 - 1, 2)
  for i in 1..poses.size {
    sketch.push(stroke(poses[i - 1].at, poses[i].at, width, color))
  }
}

fn add_pier(edit sketch: Shapes, land: Island) {
  head = land.pier_head()
  for k in 0..4 {
    for side in [-7.7, 7.7] {
      sketch.push(disc(head.place(-0.9 - F32(k) * 3, F32(side)), 0.7, timber))
    }
  }

  middle = head.moved(-pier_length / 2)
  shapes.add_solid(edit sketch, box(middle, pier_length, 15, concrete, rounding: 0.8), 1.4)
  sketch.push(box(middle, pier_length, 12.4, asphalt))
}
