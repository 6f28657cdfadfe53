// The rounds, drawn on the water as dashes that flow toward each port in its color.
import shading { Vec2, fract, smoothstep }
import ../chart/islands
import ../rules/ports { Port }
import ../world/route { Leg, Route }
import ./colors
import ./shapes { Shapes, box, disc, stroke }

const spacing: F32 = 7

// The round that the player is drawing, with a line from its last port to the pointer.
pub data Highlight { legs: List<Leg> = [], ports: List<Port> = [], pen: Vec2? = none }

pub fn add_routes(edit sketch: Shapes, routes: [Route], time: F32) {
  for route in routes {
    for leg in route.legs { add_dashes(edit sketch, leg, time, 1, 0.6) }
  }
}

pub fn add_highlight(edit sketch: Shapes, highlight: Highlight, time: F32) {
  for leg in highlight.legs {
    poses = leg.course.poses(0, leg.course.length(), 2)
    for i in 1..poses.size {
      sketch.push(stroke(poses[i - 1].at, poses[i].at, 3.4, colors.glass))
    }
  }

  for leg in highlight.legs { add_dashes(edit sketch, leg, time, 1.9, 1) }
  for port in highlight.ports { add_halo(edit sketch, port, time) }
  if highlight.pen is some(pen) and highlight.ports.last() is some(port) {
    sketch.push(stroke(islands.island(port).pier_head().at, pen, 1.2, colors.paintwork))
    sketch.push(disc(pen, 2.6, colors.paintwork))
  }
}

fn add_dashes(edit sketch: Shapes, leg: Leg, time: F32, width: F32, opacity: F32) {
  (length, color) = (leg.course.length(), colors.of(leg.to).mix(colors.paintwork, 0.14))
  var along = fract(time * 0.5) * spacing
  while along < length {
    dash = box(leg.course.pose_at(along), 3.2, width, color, rounding: width / 2)
    sketch.push(dash.faded(opacity * smoothstep(5, 30, min(along, length - along))))
    along += spacing
  }
}

fn add_halo(edit sketch: Shapes, port: Port, time: F32) {
  radius = 15 + (time * 4).sin()
  sketch.push(disc(islands.island(port).pier_head().at, radius, colors.of(port)).faded(0.3))
}
