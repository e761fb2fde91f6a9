// The sign's fonts, and the rule for whether a damaged character can still be read.

// Each font has a cell of one size for all of its characters. The largest font comes first.
pub table Font | width: Int | height: Int | line_gap: Int {
  large        | 7          | 9           | 2
  medium       | 5          | 7           | 2
  small        | 4          | 5           | 1
}

// The lit pixels of one cell, with a bit for each.
pub type Shape = u64

// The characters that every font has.
pub const alphabet: Str = " ABCDEFGHIJKLMNOPQRSTUVWXYZ0123456789.,!?-/:'&+<>"

// The distance from one character to the next, which leaves a blank column between them.
pub fn Font.pitch(self) -> Int { @width + 1 }

// The distance from one line to the next, when they're as close as they may be.
pub fn Font.line_pitch(self) -> Int { @height + @line_gap }

pub fn Font.text_width(self, text: Str) -> Int { text.size * @pitch() - 1 }

// A shape's bits are its cell's pixels, row by row from the top left.
pub spec fn Font.has_dot(self, shape: Shape, column: Int, row: Int) -> Bool {
  opaque
  0 <= column < @width and 0 <= row < @height and has_bit(shape, row * @width + column)
}

// It has no spare bits, which would count as pixels that differ.
pub spec fn Font.is_within_cell(self, shape: Shape) -> Bool {
  opaque
  every bit in @width * @height..64 { not has_bit(shape, bit) }
}

// The shape has just these pixels lit.
pub spec fn Font.depicts(self, shape: Shape, is_lit: fn(Int, Int) -> Bool) -> Bool {
  @is_within_cell(shape) and every column in 0..@width {
    every row in 0..@height { @has_dot(shape, column, row) == is_lit(column, row) }
  }
}

pub proof fn Font.starts_dark(self) { claim @depicts(0, (_, _) => false) }

// The shape that has just this pixel lit.
pub fn Font.dot(self, column: Int, row: Int) -> Shape { u64(1) << (row * @width + column) }

pub fn Font.lights(self, shape: Shape, column: Int, row: Int) -> Bool {
  proved require 0 <= column < @width and 0 <= row < @height
  claim result == @has_dot(shape, column, row)

  (shape & @dot(column, row)) != 0
}

pub fn Font.with_dot(self, shape: Shape, column: Int, row: Int) -> Shape {
  proved require 0 <= column < @width and 0 <= row < @height
  claim every x in 0..@width {
    every y in 0..@height {
      @has_dot(result, x, y) == (@has_dot(shape, x, y) or (x == column and y == row))
    }
  }

  claim if @is_within_cell(shape) { @is_within_cell(result) }

  shape | @dot(column, row)
}

pub fn Font.shape(self, char: u8) -> Shape {
  match self {
    :large => large_shapes[char]
    :medium => medium_shapes[char]
    :small => small_shapes[char]
  }
}

// The number of pixels in which two shapes differ.
pub fn distance(a: Shape, b: Shape) -> Int { (a ^ b).count_ones() }

// Whether a passerby would take `seen` for this character. A tie could be read either way, so it
// doesn't count. A space is a character too, so a mark that has faded to nothing isn't legible.
pub fn Font.reads_as(self, seen: Shape, char: u8) -> Bool {
  claim result == every other in alphabet.bytes {
    other == char or distance(seen, @shape(char)) < distance(seen, @shape(other))
  }

  own_distance = distance(seen, @shape(char))
  alphabet.bytes.all(other => other == char or own_distance < distance(seen, @shape(other)))
}

// Whatever has failed, no cell passes for two different characters.
pub proof fn has_one_reading(font: Font, seen: Shape, a: u8, b: u8) {
  require alphabet.bytes.has(a), alphabet.bytes.has(b)
  claim if font.reads_as(seen, a) and font.reads_as(seen, b) { a == b }
}

// ## Borders

// A cell's border is the ring of pixels just outside it. x and y count from the cell's top left.
pub spec fn Font.is_in_border(self, x: Int, y: Int) -> Bool {
  -1 <= x <= @width and -1 <= y <= @height and not (0 <= x < @width and 0 <= y < @height)
}

// Whether this pixel of the cell is the nearest one to a lit pixel of its border.
pub spec fn Font.is_spilled(self, is_lit: fn(Int, Int) -> Bool, column: Int, row: Int) -> Bool {
  any x in -1..=@width {
    any y in -1..=@height {
      @is_in_border(x, y)
        and is_lit(x, y)
        and column == x.clamp(0, @width - 1)
        and row == y.clamp(0, @height - 1)
    }
  }
}

proof fn Font.spills_from(self, is_lit: fn(Int, Int) -> Bool, x: Int, y: Int) {
  require @is_in_border(x, y)
  claim if is_lit(x, y) {
    @is_spilled(is_lit, x.clamp(0, @width - 1), y.clamp(0, @height - 1))
  }
}

// A passerby may take a lit pixel in the border for the cell's nearest one. Returns those nearest
// pixels. `is_lit` gets a column and a row, counted from the cell's top left.
pub fn Font.spill(self, is_lit: fn(Int, Int) -> Bool) -> Shape {
  claim @depicts(result, (column, row) => @is_spilled(is_lit, column, row))

  var spill: Shape = 0
  proof @starts_dark()
  for column in -1..@width + 1 {
    invariant @is_within_cell(spill)
    invariant every c in 0..@width {
      every r in 0..@height {
        if @has_dot(spill, c, r) { @is_spilled(is_lit, c, r) }
      }
    }

    invariant every x in -1..column {
      (if is_lit(x, -1) { @has_dot(spill, x.clamp(0, @width - 1), 0) })
        and (if is_lit(x, @height) { @has_dot(spill, x.clamp(0, @width - 1), @height - 1) })
    }

    // This column has one border pixel above the cell, and one below it.
    proof @spills_from(is_lit, column, -1)
    proof @spills_from(is_lit, column, @height)  // The one below spills upward.
    nearest = column.clamp(0, @width - 1)
    if is_lit(column, -1) { spill = @with_dot(spill, nearest, 0) }
    if is_lit(column, @height) { spill = @with_dot(spill, nearest, @height - 1) }
  }

  spec from_rows = spill
  for row in 0..@height {
    invariant @is_within_cell(spill)
    invariant every c in 0..@width {
      every r in 0..@height {
        @has_dot(spill, c, r)
          == (@has_dot(from_rows, c, r)
            or (r < row
              and ((c == 0 and is_lit(-1, r)) or (c == @width - 1 and is_lit(@width, r)))))
      }
    }

    if is_lit(-1, row) { spill = @with_dot(spill, 0, row) }
    if is_lit(@width, row) { spill = @with_dot(spill, @width - 1, row) }
  }

  prove every r in 0..@height {
    (if is_lit(-1, r) { @is_spilled(is_lit, 0, r) })
      and (if is_lit(@width, r) { @is_spilled(is_lit, @width - 1, r) })
  } by {
    @spills_from(is_lit, -1, r)
    @spills_from(is_lit, @width, r)
  }

  spill
}

// Whether a cell reads as this character both without its border's spill and with it.
pub fn Font.is_legible(self, seen: Shape, spill: Shape, char: u8) -> Bool {
  claim result == every other in alphabet.bytes {
    other == char
      or (distance(seen, @shape(char)) < distance(seen, @shape(other))
        and distance(seen | spill, @shape(char)) < distance(seen | spill, @shape(other)))
  }

  @reads_as(seen, char) and (spill == 0 or @reads_as(seen | spill, char))
}

// README.md's rule for legibility, given which pixels are lit in a cell and its border.
pub spec fn Font.passes_for(self, char: u8, is_lit: fn(Int, Int) -> Bool) -> Bool {
  opaque
  any seen: Shape {
    any spill: Shape {
      @depicts(seen, is_lit)
        and @depicts(spill, (column, row) => @is_spilled(is_lit, column, row))
        and @is_legible(seen, spill, char)
    }
  }
}

pub proof fn Font.has_two_readings(
  self,
  char: u8,
  is_lit: fn(Int, Int) -> Bool,
  seen: Shape,
  spill: Shape,
) {
  require @depicts(seen, is_lit)
  require @depicts(spill, (column, row) => @is_spilled(is_lit, column, row))
  claim @passes_for(char, is_lit) == @is_legible(seen, spill, char)

  prove every other: Shape {
    if @depicts(other, is_lit) { other == seen }
  } by {
    @same_dots_are_equal(other, seen)
  }

  prove every other: Shape {
    if @depicts(other, (column, row) => @is_spilled(is_lit, column, row)) { other == spill }
  } by {
    @same_dots_are_equal(other, spill)
  }
}

// Only the cell and its border matter.
pub proof fn Font.reads_alike(self, char: u8, a: fn(Int, Int) -> Bool, b: fn(Int, Int) -> Bool) {
  require every x in -1..=@width {
    every y in -1..=@height { a(x, y) == b(x, y) }
  }

  claim @passes_for(char, a) == @passes_for(char, b)

  prove every x in 0..@width {
    every y in 0..@height { @is_spilled(a, x, y) == @is_spilled(b, x, y) }
  }
}

proof fn Font.same_dots_are_equal(self, a: Shape, b: Shape) {
  require @is_within_cell(a), @depicts(b, (column, row) => @has_dot(a, column, row))
  claim a == b

  prove every bit in 0..@width * @height { has_bit(a, bit) == has_bit(b, bit) } by {
    prove @has_dot(a, bit % @width, bit / @width) == @has_dot(b, bit % @width, bit / @width)
  }
}

// ## The drawings

const large_drawing: [u8] = embed "fonts/large.txt"
const medium_drawing: [u8] = embed "fonts/medium.txt"
const small_drawing: [u8] = embed "fonts/small.txt"

const large_shapes: List<Shape> = read_drawing(:large, large_drawing)
const medium_shapes: List<Shape> = read_drawing(:medium, medium_drawing)
const small_shapes: List<Shape> = read_drawing(:small, small_drawing)

const are_spaces_blank: Bool =
  large_shapes[' '] == 0 and medium_shapes[' '] == 0 and small_shapes[' '] == 0

pub proof fn Font.space_is_blank(self) {
  claim @shape(' ') == 0 and @depicts(0, (_, _) => false)

  prove are_spaces_blank
}

// Returns a shape for each byte. A drawing is a series of strips, each of which has a line of
// characters, then the rows of their pixels, and then a blank line.
fn read_drawing(font: Font, drawing: [u8]) -> List<Shape> {
  var shapes = List.filled(256, u64(0))
  for strip in drawing.utf8_lossy().lines().chunks(font.height + 2) {
    for left in 0..strip[0].size by font.pitch() {
      for row in 0..font.height {
        for column in 0..font.width {
          if strip[row + 1][left + column] == '#' {
            shapes[strip[0][left]] |= font.dot(column, row)
          }
        }
      }
    }
  }

  shapes
}
