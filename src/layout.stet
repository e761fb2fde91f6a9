// Where a message's words go on the sign, and the check that every layout has to pass.
import ./board { Board }
import ./font { Font }
import ./markup { Message }
import ./picture { Picture }

// x and y are the top left pixel of the first character.
pub data Line { words: List<Text>, x: Int, y: Int }
pub data Page { lines: List<Line> }
pub data Layout { font: Font, pages: List<Page> }

pub fn Line.text(self) -> Text { @words.join(" ") }

pub fn Page.words(self) -> List<Text> { @lines.flat_map(line => line.words) }

// Whether one of the first `count` characters of a text that starts at `left` and `top` has this
// pixel.
spec fn is_in_text(font: Font, text: [u8], count: Int, x: Int, y: Int) -> Bool {
  any index, char in text {
    index < count and font.has_dot(font.shape(char), x - index * font.pitch(), y)
  }
}

spec fn Line.has_dot(self, font: Font, x: Int, y: Int) -> Bool {
  text = @words.join(" ")
  is_in_text(font, text, text.size, x - @x, y - @y)
}

// A working pixel is lit if it's part of a character.
pub spec fn is_lit(lines: [Line], font: Font, board: Board, x: Int, y: Int) -> Bool {
  board.has(x, y) and match board.pixel(x, y) {
    :ok => any line in lines { line.has_dot(font, x, y) }
    :dead => false
    :stuck => true
  }
}

// Returns what a passerby sees while this page is up.
pub fn Page.picture(self, font: Font, board: Board) -> Picture {
  claim result.shows(board, (x, y) => is_lit(@lines, font, board, x, y))

  var picture = Picture.blank(board)
  for done, line in @lines {
    invariant picture.shows(board, (x, y) => is_lit(@lines[..done], font, board, x, y))

    spec before = picture
    text = line.text()
    for index, char in text.bytes {
      invariant picture.shows(
        board,
        (x, y) => before.has_light(x, y)
          or (board.pixel(x, y) is not :dead
            and is_in_text(font, text, index, x - line.x, y - line.y)),
      )

      picture.draw(board, font, font.shape(char), line.x + index * font.pitch(), line.y)
    }
  }

  picture
}

// Whether a passerby would read exactly this message. It looks at the finished pictures, so it
// doesn't depend on how the layout was found.
pub fn Layout.is_faithful(self, message: Message, board: Board) -> Bool {
  @pages.flat_map(page => page.words()) == message.words.map(word => word.text)
    and @pages.all(page => page.fits(@font, board) and page.is_legible(@font, board))
}

// Whether every line is wholly on the board, and clear of the one above it.
fn Page.fits(self, font: Font, board: Board) -> Bool {
  var first_free_row = 0
  for line in @lines {
    if not (0 <= line.x <= board.width - font.text_width(line.text())) { return false }
    if not (first_free_row <= line.y <= board.height - font.height) { return false }
    first_free_row = line.y + font.line_pitch()
  }

  true
}

// The cell at each end of a line has to read as a space, or stuck pixels could turn 5 into .5.
// No character reaches another's border on a page that fits, so whatever is lit there is stuck.
fn Page.is_legible(self, font: Font, board: Board) -> Bool {
  picture = @picture(font, board)
  for line in @lines {
    for index, char in " {line.text()} ".bytes {
      left = line.x + (index - 1) * font.pitch()
      if not picture.is_legible(font, char, left, line.y) { return false }
    }
  }

  true
}
