// Everything that stands on the terrain is built from one kind of shape: a box with round corners,
// which may come to a point at the front.
import gpu
import graphics as g
import shading { Quad, Rgb, Rgba, Vec2, rgba, saturate, smoothstep, vec2 }
import ../chart/path { Pose }

// `size` is the length and the width. The last `bow` meters of the length narrow to a point, and
// the edge fades out over `softness` meters each way.
pub data Shape {
  pose: Pose,
  size: Vec2,
  color: Rgba,
  rounding: F32 = 0,
  bow: F32 = 0,
  softness: F32 = 0,
}

// Later shapes cover earlier ones.
pub type Shapes = List<Shape>

pub fn box(pose: Pose, length: F32, width: F32, color: Rgb, rounding: F32 = 0.15) -> Shape {
  Shape { pose, size: vec2(length, width), color: color.opaque(), rounding }
}

pub fn disc(at: Vec2, radius: F32, color: Rgb) -> Shape {
  box(Pose { at, heading: vec2(1, 0) }, radius * 2, radius * 2, color, rounding: radius)
}

// A line with round ends.
pub fn stroke(from: Vec2, to: Vec2, width: F32, color: Rgb) -> Shape {
  pose = Pose { at: from.mix(to, 0.5), heading: (to - from).normalize() else vec2(1, 0) }
  box(pose, (to - from).length() + width, width, color, rounding: width / 2)
}

pub fn Shape.faded(self, opacity: F32) -> Shape {
  Shape { ..self, color: @color.rgb().with_alpha(@color.a * opacity) }
}

pub fn Shape.blurred(self, softness: F32) -> Shape { Shape { ..self, softness } }

// The shadow that the shape casts from this height. The sun is in the northwest.
pub fn Shape.shadow(self, height: F32) -> Shape {
  pose = Pose { at: @pose.at + vec2(0.6, 0.8) * height, heading: @pose.heading }
  Shape { ..self, pose, color: rgba(0, 0.01, 0.03, 0.42 * @color.a), softness: height * 0.25 }
}

// Adds a shape on top of its own shadow.
pub fn add_solid(edit shapes: Shapes, shape: Shape, height: F32) {
  shapes.push(shape.shadow(height))
  shapes.push(shape)
}

// Fades all the shapes that have been added since there were `first` of them.
pub fn fade_since(edit shapes: Shapes, first: Size, opacity: F32) {
  if opacity >= 1 { return }
  for i in first..shapes.size { shapes[i] = shapes[i].faded(opacity) }
}

// `blur` is the width of a pixel, in meters.
pub fn draw(edit pass: g.RenderPass, shapes: gpu.Buffer<Shape>, blend: g.Blend, blur: F32) {
  pass.draw_quads(
    shapes,
    blend,
    shape => shape.quad(blur),
    (pixel, shape) => shape.color_at(pixel.position_2d(), blur),
  )
}

fn Shape.quad(self, blur: F32) -> Quad {
  half = @size / 2 + (@softness + blur)
  heading = @pose.heading
  Quad { center: @pose.at, across: heading * half.x, down: heading.perpendicular() * half.y }
}

fn Shape.color_at(self, at: Vec2, blur: F32) -> Rgba {
  edge = @softness + blur * 0.7
  @color.rgb().with_alpha(@color.a * smoothstep(edge, -edge, @distance_to(at)))
}

fn Shape.distance_to(self, at: Vec2) -> F32 {
  offset = at - @pose.at
  local = vec2(offset.dot(@pose.heading), offset.dot(@pose.heading.perpendicular()))
  taper = saturate((local.x - @size.x / 2 + @bow) / max(@bow, 0.001))
  half = vec2(@size.x, @size.y * (1 - taper * taper * 0.92)) / 2
  outside = local.abs() - half + @rounding
  outside.max(Vec2.zero()).length() + min(max(outside.x, outside.y), 0) - @rounding
}
