import extra/tui { Frame }
import ./app { Picture }
import ./plan { Plan }
import ./sites { flat_site, square_pad }

// A number on the map, with any letters that are joined to it.
data Label { column: Int, row: Int, text: Text, style: Style }

fn blank_sketch() -> Sketch { Sketch.new(50, 18) }

fn labels_on(app: App, picture: Picture) -> List<Label> {
  var sketch = blank_sketch(), labels = List<Label>()
  var frame = Frame.new((sketch.columns, sketch.rows))
  _ = if picture is :depths {
    draw_depths(edit sketch, app)
  } else {
    draw_elevations(edit sketch, app)
  }

  sketch.show(edit frame)
  for row, runs in frame.runs() {
    var column = 0, is_joined = false
    for run in runs {
      for letter in run.text.chars {
        is_written = letter is 'P' | '0'..='9' | '.' | '-'
        if is_written {
          if not is_joined {
            labels.push(Label { column, row, text: "", style: run.style })
          }

          labels[labels.size - 1].text.push_char(letter)
        }

        (column, is_joined) = (column + 1, is_written)
      }
    }
  }

  labels
}

// Whether the middle of any of its characters is on the pad.
fn Label.is_on(self, pad: Pad, app: App) -> Bool {
  window = Window.of(app, blank_sketch())
  any column in @column..@column + @text.size {
    pad.covers(window.point(column * dots_across + 1, @row * dots_down + 2))
  }
}

test "pads with one center each have a tag, on their own surface" {
  pads = [square_pad(50, 50, 80, 1), square_pad(50, 50, 45, 3), square_pad(50, 50, 12, 2)]
  app = App.new("Flat", flat_site(), Plan { pads })
  labels = labels_on(app, each(:contours, :depths))
  for index, pad in pads {
    expect labels.first_where(label => label.text == "P{index + 1}") is some(tag)
      and tag.is_on(pad, app)
      and not pads[index + 1..].any(inner => tag.is_on(inner, app))
  }
}

test "the label of a contour on a level pad's slope isn't written on the pad" {
  pad = square_pad(50, each(45..55), 60, 3)
  app = App.new("Flat", flat_site(), Plan { pads: [pad] })
  expect labels_on(app, :contours).filter(label => label.is_on(pad, app)).size == 1
}
