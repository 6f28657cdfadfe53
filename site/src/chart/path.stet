// Lines for things to travel along. Places are in meters, with x to the east and y to the south.
import shading { Vec2, saturate }

// `heading` is a direction, whose length is 1.
pub data Pose { at: Vec2, heading: Vec2 }

// The place that's this far ahead and to the right.
pub fn Pose.place(self, ahead: F32, right: F32 = 0) -> Vec2 {
  @at + @heading * ahead + @heading.perpendicular() * right
}

pub fn Pose.moved(self, ahead: F32, right: F32 = 0) -> Pose {
  Pose { at: @place(ahead, right), heading: @heading }
}

pub fn Pose.turned(self, angle: F32) -> Pose {
  Pose { at: @at, heading: @heading.rotate(shading.direction(angle)) }
}

pub fn Pose.reversed(self) -> Pose { Pose { at: @at, heading: @heading * -1 } }

// `distances` has how far along the path each point is.
pub type Path { pub readonly points: List<Vec2>, distances: List<F32> }
  claim @distances.size == @points.size >= 2

pub fn Path.new(points: [Vec2]) -> Path {
  require points.size >= 2

  var distances: List<F32> = [0]
  for i in 1..points.size {
    distances.push(distances[i - 1] + (points[i] - points[i - 1]).length())
  }

  Path { points, distances }
}

// A curve from the first corner to the last, which rounds off those in between.
pub fn Path.smooth(corners: [Vec2], passes: Int = 3) -> Path {
  var points: List<Vec2> = corners
  for _ in 0..passes { points = cut_corners(points) }

  Path.new(points)
}

fn cut_corners(points: [Vec2]) -> List<Vec2> {
  var cut: List<Vec2> = [points[0]]
  for i in 1..points.size - 1 {
    cut.push(points[i].mix(points[i - 1], 0.25))
    cut.push(points[i].mix(points[i + 1], 0.25))
  }

  cut.push(points[points.size - 1])
  cut
}

pub fn Path.length(self) -> F32 { @distances[@distances.size - 1] }

// Beyond either end, this is the end.
pub fn Path.place_at(self, distance: F32) -> Vec2 {
  next = @distances.partition_point(reached => reached <= distance).clamp(1, @points.size - 1)
  (from, to) = (@distances[next - 1], @distances[next])
  @points[next - 1].mix(@points[next], saturate((distance - from) / max(to - from, 0.001)))
}

// The heading is taken between two places that are `span` apart, as a vehicle's is between its
// axles.
pub fn Path.pose_at(self, distance: F32, span: F32 = 3) -> Pose {
  middle = shading.clamp(distance, 0, @length())
  chord = @place_at(middle + span / 2) - @place_at(middle - span / 2)
  Pose { at: @place_at(middle), heading: chord.normalize() else shading.vec2(1, 0) }
}

// Poses at even steps of about `spacing`, which include both `from` and `to`.
pub fn Path.poses(self, from: F32, to: F32, spacing: F32) -> List<Pose> {
  steps = ((to - from) / spacing).ceil().to_int_clamped(1, 10_000)
  List.filled_by(steps + 1, k => @pose_at(shading.mix(from, to, F32(k) / F32(steps))))
}

pub fn Path.distance_to(self, place: Vec2) -> F32 {
  @points.map(point => (point - place).length()).min() else 0
}
