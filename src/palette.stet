// The colors of the maps.
import extra/tui { Color }

type Rgb = (u8, u8, u8)

const bare_earth: Rgb = (236, 228, 212)

const terrain: [Rgb; 5] = [
  (52, 116, 84),
  (104, 156, 88),
  (184, 190, 112),
  (204, 164, 104),
  (170, 116, 84),
]

const cut_to_fill: [Rgb; 5] = [
  (200, 56, 44),
  (238, 150, 118),
  (238, 232, 222),
  (128, 182, 220),
  (52, 110, 196),
]

pub const untouched: Color = :rgb(92, 98, 92)
pub const earth: Color = :rgb(150, 116, 76)
pub const grass: Color = :rgb(120, 190, 96)
pub const cut: Color = :rgb(226, 84, 68)
pub const fill: Color = :rgb(76, 140, 226)
pub const paving: Color = :rgb(206, 206, 212)
pub const pad: Color = :rgb(128, 130, 136)
pub const inner_slope: Color = :rgb(226, 140, 30)
pub const inner_pads: [Color; 2] = [:rgb(96, 170, 240), :rgb(44, 108, 190)]  // By turns, inward.
pub const wall: Color = :rgb(196, 96, 196)
pub const alarm: Color = :rgb(220, 20, 20)
pub const tag: Color = :rgb(16, 16, 20)
pub const selected_tag: Color = :rgb(255, 232, 64)

// Green for the lowest ground through tan to brown for the highest. Graded ground is paler.
pub fn elevation_color(
  elevation: Int,
  lowest: Int,
  highest: Int,
  is_graded: Bool = false,
) -> Color {
  natural = along(terrain, F64(elevation - lowest) / F64(max(highest - lowest, 1)))
  to_color(if is_graded { mix(natural, bare_earth, 0.6) } else { natural })
}

// Red for cut and blue for fill, which are strongest at `deepest`.
pub fn depth_color(change: Int, deepest: Int) -> Color {
  to_color(along(cut_to_fill, 0.5 + 0.5 * F64(change) / F64(max(deepest, 1))))
}

// Blends the colors of a ramp that runs from 0 to 1. Beyond those it keeps its end colors.
fn along(ramp: [Rgb], fraction: F64) -> Rgb {
  position = fraction.clamp(0.0, 1.0) * F64(ramp.size - 1)
  stop = position.floor().to_int_clamped(0, ramp.size - 2)
  mix(ramp[stop], ramp[stop + 1], position - F64(stop))
}

fn mix(from: Rgb, to: Rgb, part: F64) -> Rgb {
  (channel(from.0, to.0, part), channel(from.1, to.1, part), channel(from.2, to.2, part))
}

fn channel(from: u8, to: u8, part: F64) -> u8 {
  u8((F64(from) + (F64(to) - F64(from)) * part).round().to_int_clamped(0, 255))
}

fn to_color(rgb: Rgb) -> Color { :rgb(rgb.0, rgb.1, rgb.2) }

expect elevation_color(-5, 0, 80) == :rgb(52, 116, 84)
expect elevation_color(10, 0, 80) == :rgb(78, 136, 86)
expect elevation_color(80, 0, 80) == :rgb(170, 116, 84)
