// The colors of the grades, which are also the colors of the jackets of those who ski them.
import shading { Rgb, srgb }

pub const green = srgb(0x13a84e)
pub const blue = srgb(0x1672f0)
pub const red = srgb(0xee2d3a)
pub const black = srgb(0x1b1a26)
pub const amber = srgb(0xffab1f)
pub const orange = srgb(0xff7a14)
pub const violet = srgb(0xb02cf0)
pub const steel = srgb(0x3c4254)
pub const lamp = srgb(0xffc978)

// `level` counts grades or abilities from 0.
pub fn of_level(level: i32) -> Rgb {
  match level {
    0 => green
    1 => blue
    2 => red
    else => black
  }
}
