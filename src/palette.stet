// The colors of the maps.
import extra/tui { Color }

type Rgb = (Int, Int, Int)

const terrain: [Rgb; 5] = [
  (52, 116, 84),
  (104, 156, 88),
  (184, 190, 112),
  (204, 164, 104),
  (170, 116, 84),
]

// Green for the lowest ground through tan to brown for the highest.
pub fn elevation_color(elevation: Int, lowest: Int, highest: Int) -> Color {
  along(terrain, F64(elevation - lowest) / F64(max(highest - lowest, 1)))
}

// Blends the colors of a ramp that runs from 0 to 1. Beyond those it keeps its end colors.
fn along(ramp: [Rgb], fraction: F64) -> Color {
  position = fraction.clamp(0.0, 1.0) * F64(ramp.size - 1)
  stop = position.floor().to_int_clamped(0, ramp.size - 2)
  (from, to, part) = (ramp[stop], ramp[stop + 1], position - F64(stop))
  :rgb(channel(from.0, to.0, part), channel(from.1, to.1, part), channel(from.2, to.2, part))
}

fn channel(from: Int, to: Int, part: F64) -> u8 {
  u8((F64(from) + F64(to - from) * part).round().to_int_clamped(0, 255))
}

expect elevation_color(-5, 0, 80) == :rgb(52, 116, 84)
expect elevation_color(10, 0, 80) == :rgb(78, 136, 86)
expect elevation_color(80, 0, 80) == :rgb(170, 116, 84)
