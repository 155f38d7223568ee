// A picture for the terminal. Each character has a background color, and eight Braille dots in one
// ink. Two dots across and four down make a dot about square.
import extra/tui { Color, Frame, Style }

pub const dots_across = 2
pub const dots_down = 4

const blank_braille = 0x2800
const dot_bits: [[u32; 2]; 4] = [[0x01, 0x08], [0x02, 0x10], [0x04, 0x20], [0x40, 0x80]]

// Where two pens draw in one character, only the one with the higher rank shows.
pub data Pen { color: Color, rank: Int }

data Tile {
  paper: Color = :usual,
  pen: Pen = Pen { color: :usual, rank: 0 },
  dots: u32 = 0,
  letter: Char? = none,
}

pub type Sketch { pub readonly columns: Size, pub readonly rows: Size, tiles: List<Tile> }

pub fn Sketch.new(columns: Size, rows: Size) -> Sketch {
  Sketch { columns, rows, tiles: List.filled(columns * rows, Tile {}) }
}

// The size in dots.
pub fn Sketch.width(self) -> Size { @columns * dots_across }

pub fn Sketch.height(self) -> Size { @rows * dots_down }

// Whatever is drawn outside the sketch is clipped.
fn Sketch.tile(self, column: Int, row: Int) -> edit Tile? {
  if 0 <= column < @columns and 0 <= row < @rows { @tiles[row * @columns + column] } else { none }
}

pub fn Sketch.paint(edit self, column: Int, row: Int, paper: Color) {
  if edit @tile(column, row) is some(tile) { tile.paper = paper }
}

pub fn Sketch.dot(edit self, x: Int, y: Int, pen: Pen) {
  edit tile = @tile(x.floor_div(dots_across), y.floor_div(dots_down)) else return
  if pen.rank < tile.pen.rank { return }
  if pen.rank > tile.pen.rank { tile = Tile { paper: tile.paper } }
  tile.pen = pen
  tile.dots |= dot_bits[y.floor_mod(dots_down)][x.floor_mod(dots_across)]
}

// Whether a pen with a higher rank has taken this character.
pub fn Sketch.is_taken(self, column: Int, row: Int, pen: Pen) -> Bool {
  @tile(column, row) is some(tile) and tile.pen.rank > pen.rank
}

pub fn Sketch.has_letter(self, column: Int, row: Int) -> Bool {
  @tile(column, row) is some(tile) and tile.letter is not none
}

pub fn Sketch.has_paper(self, column: Int, row: Int, paper: Color) -> Bool {
  @tile(column, row) is some(tile) and tile.paper == paper
}

pub fn Sketch.write(edit self, column: Int, row: Int, text: Str, pen: Pen) {
  for offset, letter in text.char_list() {
    edit tile = @tile(column + offset, row) else continue
    if pen.rank >= tile.pen.rank { tile = Tile { paper: tile.paper, pen, letter } }
  }
}

pub fn Sketch.show(self, edit frame: Frame) {
  for index, tile in @tiles {
    braille = Char.of(blank_braille + tile.dots) else panic("any eight dots are a character")
    glyph = tile.letter else (if tile.dots == 0 { ' ' } else { braille })
    style = Style { color: tile.pen.color, background: tile.paper }
    frame.put(index % @columns, index / @columns, "{glyph}", style)
  }
}

test "dots join in a character, unless a higher pen takes it" {
  var sketch = Sketch.new(3, 1), frame = Frame.new((3, 1))
  for x in -2..9 { sketch.dot(x, 0, Pen { color: :red, rank: 1 }) }
  sketch.dot(2, 3, Pen { color: :blue, rank: 2 })
  sketch.write(2, 0, "ab", Pen { color: :red, rank: 1 })
  sketch.show(edit frame)
  expect frame.text().trim() == "⠉⡀a"
}
