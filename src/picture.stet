// Which of the sign's pixels are lit.
import ./board { Board, Height, Width }
import ./font { Font, Shape }

pub type Picture { width: Width, height: Height, lit: List<Bool> } where lit.size == width * height

// Returns what the board shows when it has no power.
pub fn Picture.dark(board: Board) -> Picture {
  Picture {
    width: board.width,
    height: board.height,
    lit: List.filled(board.width * board.height, false),
  }
}

// Returns what the board shows when it's told to show nothing, which is its stuck pixels.
pub fn Picture.blank(board: Board) -> Picture {
  var picture = Picture.dark(board)
  for y in 0..board.height {
    for x in 0..board.width {
      picture.lit[y * board.width + x] = board.pixel(x, y) is :stuck
    }
  }

  picture
}

// Lights a shape's pixels, apart from those that are dead. The whole cell has to be on the board.
pub fn Picture.draw(edit self, board: Board, font: Font, shape: Shape, left: Int, top: Int) {
  for row in 0..font.height {
    for column in 0..font.width {
      x = left + column
      y = top + row
      if (shape & font.dot(column, row)) != 0 and board.pixel(x, y) is not :dead {
        @lit[y * @width + x] = true
      }
    }
  }
}

// All is dark beyond the sign's edges.
fn Picture.is_lit(self, x: Int, y: Int) -> Bool {
  0 <= x < @width and 0 <= y < @height and @lit[y * @width + x]
}

// Returns what's seen in the cell that has this top left pixel.
fn Picture.cell(self, font: Font, left: Int, top: Int) -> Shape {
  var seen: Shape = 0
  for row in 0..font.height {
    for column in 0..font.width {
      if @is_lit(left + column, top + row) { seen |= font.dot(column, row) }
    }
  }

  seen
}

// Whether the cell that has this top left pixel is this character in both readings.
pub fn Picture.is_legible(self, font: Font, char: u8, left: Int, top: Int) -> Bool {
  spill = font.spill((column, row) => @is_lit(left + column, top + row))
  font.is_legible(@cell(font, left, top), spill, char)
}

pub fn Picture.rows(self) -> List<Text> {
  @lit.chunks(@width).map(row => row.map(is_lit => if is_lit { "#" } else { "." }).join(""))
}
