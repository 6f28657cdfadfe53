// The picture's colors, for style.css. That reads them from --port and --charter. Whatever is
// given a port's color also has a class such as `port-rowan`, by which the tests find it.
import colors as css { Color }
import ../paint/colors
import ../rules/ports { Port }

pub const charter = from_hex(colors.charter_hex)

const port_colors: List<Color> = Port.all.map(port => from_hex(port.hex))

pub fn of(port: Port) -> Color { port_colors[Int(port)] }

fn from_hex(hex: u32) -> Color { css.rgb(u8.wrap(hex >> 16), u8.wrap(hex >> 8), u8.wrap(hex)) }
