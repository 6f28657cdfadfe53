// The rounds, drawn on the water as dashes that flow toward each port in its color.
import shading { fract, smoothstep }
import ../world/route { Leg }
import ./colors
import ./shapes { Shapes, box }

const spacing: F32 = 7

// `emphasis` runs from 0 to 1.
pub fn add_leg(edit sketch: Shapes, leg: Leg, time: F32, emphasis: F32) {
  length = leg.course.length()
  var along = fract(time * 0.5) * spacing
  while along < length {
    dash =
      box(leg.course.pose_at(along), 3, 0.9 + emphasis * 0.8, colors.of(leg.to), rounding: 0.45)
    sketch.push(
      dash.faded((0.42 + emphasis * 0.58) * smoothstep(5, 30, min(along, length - along)))
    )
    along += spacing
  }
}
