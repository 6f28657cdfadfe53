// The colors that more than one part of the picture uses.
import shading { Rgb, srgb }
import ../rules/ports { Port }

pub const paintwork = srgb(0xf7f5ec)
pub const foam = srgb(0xeefaf4)
pub const glass = srgb(0x1b2838)
pub const asphalt = srgb(0x454b55)

// The color of charters, which is no island's.
pub const charter_hex: u32 = 0x35fff0
pub const charter = srgb(charter_hex)

const port_colors: List<Rgb> = Port.all.map(port => srgb(port.hex))

pub fn of(port: Port) -> Rgb { port_colors[Int(port)] }
