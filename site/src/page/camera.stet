// Which part of the chart the canvas shows.
import shading { Camera2d, Vec2, vec2 }
import extra/gestures { Motion, Placement }
import ../chart/islands
import ../rules/ports { Port }

const most_pixels_per_meter = 14.0

// The middle of the view can't be dragged farther than this from the middle of the chart.
const farthest = vec2(320, 240)

// `size` is the canvas's, in CSS pixels, and `scale` is in pixels per meter.
pub data Camera { center: Vec2 = Vec2.zero(), scale: F32 = 1, size: Vec2 = vec2(1, 1) }

pub fn Camera.view(self) -> Camera2d {
  Camera2d { top_left: @place_under(Vec2.zero()), size: @size / @scale }
}

pub fn Camera.place_under(self, pixel: Vec2) -> Vec2 { @center + (pixel - @size / 2) / @scale }
pub fn Camera.pixel_of(self, place: Vec2) -> Vec2 { (place - @center) * @scale + @size / 2 }

// The closest view that has all of these islands in it.
pub fn Camera.framing(self, ports: [Port]) -> Camera {
  var low = Vec2.zero(), high = Vec2.zero()
  for port in ports {
    land = islands.island(port)
    margin = land.radius * 1.2 + 10
    (low, high) = (low.min(land.center - margin), high.max(land.center + margin))
  }

  fit = @size / (high - low)
  Camera { center: low.mix(high, 0.5), scale: min(fit.x, fit.y), size: @size }
}

pub fn Camera.is_close(self) -> Bool { @scale > @framing(Port.all).scale * 1.7 }

// A view of a place, whose shorter side is `span` meters.
pub fn Camera.close_on(self, center: Vec2, span: F32) -> Camera {
  Camera { center, scale: min(@size.x, @size.y) / span, size: @size }
}

// The view a moment later, as it glides toward another. It stops once it's as good as there.
pub fn Camera.eased(self, goal: Camera, seconds: F32) -> Camera {
  if (goal.center - @center).length() < 0.05 and (goal.scale / @scale - 1).abs() < 0.001 {
    return goal
  }

  part = 1 - (seconds * -4).exp()
  Camera {
    center: @center.mix(goal.center, part),
    scale: 1 / shading.mix(1 / @scale, 1 / goal.scale, part),
    size: @size,
  }
}

// Drags or zooms the chart, so that what was under the pointer stays under it.
pub fn Camera.follow(edit self, motion: Motion) {
  origin = @pixel_of(Vec2.zero()).to_f64()
  var placement = Placement { x: origin.x, y: origin.y, scale: F64(@scale) }
  placement.follow(motion, F64(@framing(Port.all).scale) * 0.8, most_pixels_per_meter)
  (x, y) = placement.point_under(F64(@size.x) / 2, F64(@size.y) / 2)
  @center = vec2(F32(x), F32(y)).max(farthest * -1).min(farthest)
  @scale = F32(placement.scale)
}
