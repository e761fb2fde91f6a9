// Where a message's words go on the sign, and the check that every layout has to pass.
import ./board { Board }
import ./font { Font }
import ./markup { Message }
import ./picture { Picture }

// x and y are the top left pixel of the first character.
pub data Line { words: List<Text>, x: Int, y: Int }
pub data Page { lines: List<Line> }
pub data Layout { font: Font, pages: List<Page> }

pub fn Line.text(self) -> Text { @words.join(" ") }

pub fn Page.words(self) -> List<Text> { @lines.flat_map(line => line.words) }

// Returns what a passerby sees while this page is up.
pub fn Page.picture(self, font: Font, board: Board) -> Picture {
  var picture = Picture.blank(board)
  for line in @lines {
    for index, char in line.text().bytes {
      picture.draw(board, font, font.shape(char), line.x + index * font.pitch(), line.y)
    }
  }

  picture
}

// Whether a passerby would read exactly this message. It looks at the finished pictures, so it
// doesn't depend on how the layout was found.
pub fn Layout.is_faithful(self, message: Message, board: Board) -> Bool {
  @pages.flat_map(page => page.words()) == message.words.map(word => word.text)
    and @pages.all(page => page.fits(@font, board) and page.is_legible(@font, board))
}

// Whether every line is wholly on the board, and clear of the one above it.
fn Page.fits(self, font: Font, board: Board) -> Bool {
  var first_free_row = 0
  for line in @lines {
    if not (0 <= line.x <= board.width - font.text_width(line.text())) { return false }
    if not (first_free_row <= line.y <= board.height - font.height) { return false }
    first_free_row = line.y + font.line_pitch()
  }

  true
}

// The cell at each end of a line has to read as a space, or stuck pixels could turn 5 into .5.
// No character reaches another's border on a page that fits, so whatever is lit there is stuck.
fn Page.is_legible(self, font: Font, board: Board) -> Bool {
  picture = @picture(font, board)
  for line in @lines {
    for index, char in " {line.text()} ".bytes {
      left = line.x + (index - 1) * font.pitch()
      if not picture.is_legible(font, char, left, line.y) { return false }
    }
  }

  true
}
