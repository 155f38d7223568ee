// Traces and labels lines of equal value on a sketch.
import ./measure { length_text }
import ./sketch { Pen, Sketch, dots_across, dots_down }

// A label keeps this far from any other, and five times as far from one of the same level.
const label_gap_columns = 9
const label_gap_rows = 3

// A character that a contour passes through.
data Crossing { column: Int, row: Int, level: Int }

// Draws a contour at each multiple of `interval`. `value_at` takes a dot's position, and returns
// none where there's nothing to draw. `may_label` takes a character's column and row.
pub fn draw(
  edit sketch: Sketch,
  interval: Int,
  pen: Pen,
  value_at: fn(Int, Int) -> Int?,
  may_label: fn(Int, Int) -> Bool,
) {
  (width, height) = (sketch.width(), sketch.height())
  bands = List.filled_by(width * height, dot => {
    value_at(dot % width, dot / width).map(value => value.floor_div(interval))
  })

  var crossings = List<Crossing>()
  for y in 0..height - 1 {
    for x in 0..width - 1 {
      here = bands[y * width + x] else continue
      east = bands[y * width + x + 1] else continue
      south = bands[(y + 1) * width + x] else continue
      (low, high) = (min(here, min(east, south)), max(here, max(east, south)))
      if low == high { continue }
      sketch.dot(x, y, pen)
      crossings.push(Crossing {
        column: x / dots_across,
        row: y / dots_down,
        level: high * interval,
      })

      if high - low > 1 {
        crossings.push(Crossing {
          column: x / dots_across,
          row: y / dots_down,
          level: (low + 1) * interval,
        })
      }
    }
  }

  label(edit sketch, crossings, Pen { ..pen, rank: pen.rank + 1 }, (column, row) => {
    value_at(column * dots_across + 1, row * dots_down + 2) is not none and may_label(column, row)
  })
}

// Labels contours where they're alone, so that it's plain which line a number belongs to.
fn label(edit sketch: Sketch, crossings: [Crossing], pen: Pen, may_label: fn(Int, Int) -> Bool) {
  var levels = Map<(Int, Int), List<Int>>(), labeled = List<Crossing>()
  for crossing in crossings {
    levels.get_or_insert((crossing.column, crossing.row), []).push_unique(crossing.level)
  }

  for (column, row), here in levels {
    crossing = Crossing { column, row, level: here[0] }
    text = length_text(crossing.level)
    start = column - text.size / 2
    if row == 0 or start < 1 or start + text.size >= sketch.columns { continue }
    is_alone = every covered in start..start + text.size {
      levels.get((covered, row)) is not some(others) or others == [crossing.level]
    }

    // A number right beside a pad's would read as one with it.
    has_room = every covered in start - 1..=start + text.size {
      not sketch.is_taken(covered, row, pen)
    }

    if not is_alone or not has_room or labeled.any(other => is_crowded(crossing, other)) {
      continue
    }

    // This is asked last, since it may look at every pad.
    fits = every covered in start..start + text.size { may_label(covered, row) }
    if fits {
      sketch.write(start, row, text, pen)
      labeled.push(crossing)
    }
  }
}

fn is_crowded(a: Crossing, b: Crossing) -> Bool {
  factor = if a.level == b.level { 5 } else { 1 }
  (a.column - b.column).abs() < factor * label_gap_columns
    and (a.row - b.row).abs() < factor * label_gap_rows
}
