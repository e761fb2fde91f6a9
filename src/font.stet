// The sign's fonts, and the rule for whether a damaged character can still be read.

// Each font has a cell of one size for all of its characters. The largest font comes first.
pub table Font | width: Int | height: Int | line_gap: Int {
  large        | 7          | 9           | 2
  medium       | 5          | 7           | 2
  small        | 4          | 5           | 1
}

// The lit pixels of one cell, with a bit for each.
pub type Shape = u64

// The characters that every font has.
pub const alphabet: Str = " ABCDEFGHIJKLMNOPQRSTUVWXYZ0123456789.,!?-/:'&+<>"

// The distance from one character to the next, which leaves a blank column between them.
pub fn Font.pitch(self) -> Int { @width + 1 }

// The distance from one line to the next, when they're as close as they may be.
pub fn Font.line_pitch(self) -> Int { @height + @line_gap }

pub fn Font.text_width(self, text: Str) -> Int { text.size * @pitch() - 1 }

// The shape that has just this pixel lit.
pub fn Font.dot(self, column: Int, row: Int) -> Shape { u64(1) << (row * @width + column) }

pub fn Font.shape(self, char: u8) -> Shape {
  match self {
    :large => large_shapes[char]
    :medium => medium_shapes[char]
    :small => small_shapes[char]
  }
}

// The number of pixels in which two shapes differ.
pub fn distance(a: Shape, b: Shape) -> Int { (a ^ b).count_ones() }

// Whether a passerby would take `seen` for this character. A tie could be read either way, so it
// doesn't count. A space is a character too, so a mark that has faded to nothing isn't legible.
pub fn Font.reads_as(self, seen: Shape, char: u8) -> Bool {
  claim result == every other in alphabet.bytes {
    other == char or distance(seen, @shape(char)) < distance(seen, @shape(other))
  }

  own_distance = distance(seen, @shape(char))
  alphabet.bytes.all(other => other == char or own_distance < distance(seen, @shape(other)))
}

// Whatever has failed, no cell passes for two different characters.
pub proof fn has_one_reading(font: Font, seen: Shape, a: u8, b: u8) {
  require alphabet.bytes.has(a), alphabet.bytes.has(b)
  claim if font.reads_as(seen, a) and font.reads_as(seen, b) { a == b }
}

// ## Borders

// A cell's border is the ring of pixels just outside it, and a passerby may take a lit one for the
// cell's nearest pixel. Returns those nearest pixels. `is_lit` gets a column and a row, counted
// from the cell's top left.
pub fn Font.spill(self, is_lit: fn(Int, Int) -> Bool) -> Shape {
  var spill: Shape = 0
  for column in -1..=@width {
    nearest = column.clamp(0, @width - 1)
    if is_lit(column, -1) { spill |= @dot(nearest, 0) }
    if is_lit(column, @height) { spill |= @dot(nearest, @height - 1) }
  }

  for row in 0..@height {
    if is_lit(-1, row) { spill |= @dot(0, row) }
    if is_lit(@width, row) { spill |= @dot(@width - 1, row) }
  }

  spill
}

// Whether a cell reads as this character both without its border's spill and with it.
pub fn Font.is_legible(self, seen: Shape, spill: Shape, char: u8) -> Bool {
  claim result == every other in alphabet.bytes {
    other == char
      or (distance(seen, @shape(char)) < distance(seen, @shape(other))
        and distance(seen | spill, @shape(char)) < distance(seen | spill, @shape(other)))
  }

  @reads_as(seen, char) and (spill == 0 or @reads_as(seen | spill, char))
}

// ## The drawings

const large_drawing: [u8] = embed "fonts/large.txt"
const medium_drawing: [u8] = embed "fonts/medium.txt"
const small_drawing: [u8] = embed "fonts/small.txt"

const large_shapes: List<Shape> = read_drawing(:large, large_drawing)
const medium_shapes: List<Shape> = read_drawing(:medium, medium_drawing)
const small_shapes: List<Shape> = read_drawing(:small, small_drawing)

// Returns a shape for each byte. A drawing is a series of strips, each of which has a line of
// characters, then the rows of their pixels, and then a blank line.
fn read_drawing(font: Font, drawing: [u8]) -> List<Shape> {
  var shapes = List.filled(256, u64(0))
  for strip in drawing.utf8_lossy().lines().chunks(font.height + 2) {
    for left in 0..strip[0].size by font.pitch() {
      for row in 0..font.height {
        for column in 0..font.width {
          if strip[row + 1][left + column] == '#' {
            shapes[strip[0][left]] |= font.dot(column, row)
          }
        }
      }
    }
  }

  shapes
}
