// Which of the sign's pixels are lit.
import ./board { Board, Height, Width }
import ./font { Font, Shape }

pub type Picture { width: Width, height: Height, lit: List<Bool> } where lit.size == width * height

// All is dark beyond the sign's edges. Proofs use this, and code uses `is_lit`.
pub spec fn Picture.has_light(self, x: Int, y: Int) -> Bool {
  opaque
  0 <= x < @width and 0 <= y < @height and @lit[y * @width + x]
}

fn Picture.is_lit(self, x: Int, y: Int) -> Bool {
  claim result == @has_light(x, y)

  0 <= x < @width and 0 <= y < @height and @lit[y * @width + x]
}

// It's the size of the board, and has just these pixels lit.
pub spec fn Picture.shows(self, board: Board, is_lit: fn(Int, Int) -> Bool) -> Bool {
  @width == board.width and @height == board.height and every x in 0..board.width {
    every y in 0..board.height { @has_light(x, y) == is_lit(x, y) }
  }
}

fn Picture.light(edit self, x: Int, y: Int) {
  require 0 <= x < @width and 0 <= y < @height
  claim @width == old @width and @height == old @height
  claim every column in 0..@width {
    every row in 0..@height {
      @has_light(column, row) == ((old self).has_light(column, row) or (column == x and row == y))
    }
  }

  @lit[y * @width + x] = true
}

// Returns what the board shows when it has no power.
pub fn Picture.dark(board: Board) -> Picture {
  claim result.shows(board, (_, _) => false)

  Picture {
    width: board.width,
    height: board.height,
    lit: List.filled(board.width * board.height, false),
  }
}

// Returns what the board shows when it's told to show nothing, which is its stuck pixels.
pub fn Picture.blank(board: Board) -> Picture {
  claim result.shows(board, (x, y) => board.is_stuck(x, y))

  var picture = Picture.dark(board)
  for y in 0..board.height {
    for x in 0..board.width {
      invariant picture.shows(board, (c, r) => (r, c) < (y, x) and board.is_stuck(c, r))

      if board.pixel(x, y) is :stuck { picture.light(x, y) }
    }
  }

  picture
}

// Lights a shape's pixels, apart from those that are dead. The whole cell has to be on the board.
pub fn Picture.draw(edit self, board: Board, font: Font, shape: Shape, left: Int, top: Int) {
  require @width == board.width and @height == board.height
  claim @shows(
    board,
    (x, y) => (old self).has_light(x, y)
      or (font.has_dot(shape, x - left, y - top) and board.pixel(x, y) is not :dead),
  )

  spec before = self
  for row in 0..font.height {
    for column in 0..font.width {
      invariant @shows(
        board,
        (c, r) => before.has_light(c, r)
          or ((r - top, c - left) < (row, column)
            and font.has_dot(shape, c - left, r - top)
            and board.pixel(c, r) is not :dead),
      )

      x = left + column
      y = top + row
      if font.lights(shape, column, row) and board.pixel(x, y) is not :dead { @light(x, y) }
    }
  }
}

// Returns what's seen in the cell that has this top left pixel.
fn Picture.cell(self, font: Font, left: Int, top: Int) -> Shape {
  claim font.depicts(result, (c, r) => @has_light(left + c, top + r))

  var seen: Shape = 0
  for row in 0..font.height {
    for column in 0..font.width {
      invariant font.depicts(
        seen,
        (c, r) => (r, c) < (row, column) and @has_light(left + c, top + r),
      )

      if @is_lit(left + column, top + row) { seen = font.with_dot(seen, column, row) }
    }
  }

  seen
}

// Whether the cell that has this top left pixel is this character in both readings.
pub fn Picture.is_legible(self, font: Font, char: u8, left: Int, top: Int) -> Bool {
  claim result == font.passes_for(char, (column, row) => @has_light(left + column, top + row))

  spill = font.spill((column, row) => @is_lit(left + column, top + row))
  seen = @cell(font, left, top)
  proof font.has_two_readings(
    char,
    (column, row) => @has_light(left + column, top + row),
    seen,
    spill,
  )
  font.is_legible(seen, spill, char)
}

// Returns a line for each row, with a # for each lit pixel.
pub fn Picture.rows(self) -> List<Text> {
  claim result.size == @height
  claim every y, row in result {
    row.size == @width and every x in 0..@width {
      row[x] == if @has_light(x, y) { '#' } else { '.' }
    }
  }

  List.filled_by(@height, y => @row(y))
}

fn Picture.row(self, y: Int) -> Text {
  claim result.size == @width
  claim every x in 0..@width {
    result[x] == if @has_light(x, y) { '#' } else { '.' }
  }

  var row = ""
  for x in 0..@width {
    row.push(if @is_lit(x, y) { '#' } else { '.' })
  }

  row
}
