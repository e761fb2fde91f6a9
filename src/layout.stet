// Where a message's words go on the sign, and the check that every layout has to pass.
import ./board { Board }
import ./font { Font }
import ./markup { Message, Word }
import ./picture { Picture }

// Nobody who is driving past would see the end of a longer message.
pub const max_pages = 6

// x and y are the top left pixel of the first character.
pub data Line { words: List<Text>, x: Int, y: Int }
pub data Page { lines: List<Line> }
pub data Layout { font: Font, pages: List<Page> }

pub fn Line.text(self) -> Text { @words.join(" ") }

pub fn Page.words(self) -> List<Text> { @lines.flat_map(line => line.words) }

// Whether one of a text's first `count` characters has this pixel, counted from its top left.
spec fn is_in_text(font: Font, text: [u8], count: Int, x: Int, y: Int) -> Bool {
  any index, char in text {
    index < count and font.has_dot(font.shape(char), x - index * font.pitch(), y)
  }
}

spec fn Line.has_dot(self, font: Font, x: Int, y: Int) -> Bool {
  text = @words.join(" ")
  is_in_text(font, text, text.size, x - @x, y - @y)
}

spec fn glows(board: Board, x: Int, y: Int, is_driven: Bool) -> Bool {
  0 <= x < board.width and 0 <= y < board.height and match board.pixel(x, y) {
    :ok => is_driven
    :dead => false
    :stuck => true
  }
}

// What a passerby sees at one pixel. A working one is lit if it's part of a character.
pub spec fn is_lit(lines: [Line], font: Font, board: Board, x: Int, y: Int) -> Bool {
  glows(board, x, y, any line in lines { line.has_dot(font, x, y) })
}

// Returns what a passerby sees while this page is up.
pub fn Page.picture(self, font: Font, board: Board) -> Picture {
  claim result.shows(board, (x, y) => is_lit(@lines, font, board, x, y))

  var picture = Picture.blank(board)
  for line in @lines {
    spec before = picture
    text = line.text()
    for index, char in text.bytes {
      invariant picture.shows(
        board,
        (x, y) => before.has_light(x, y)
          or (board.pixel(x, y) is not :dead
            and is_in_text(font, text, index, x - line.x, y - line.y)),
      )

      picture.draw(board, font, font.shape(char), line.x + index * font.pitch(), line.y)
    }
  }

  picture
}

// ## The rule

// A passerby would read exactly this message, as its markup asks, on at most six pages.
pub spec fn Layout.conveys(self, message: Message, board: Board) -> Bool {
  opaque
  1 <= @pages.size <= 6
    and (message.font is none or message.font == @font)
    and @spells_out(message.words)
    and every page in @pages {
      page.is_on_board(@font, board) and page.can_be_read(@font, board)
    }
}

// It has just these words, in order, and breaks wherever they force it to.
spec fn Layout.spells_out(self, words: [Word]) -> Bool {
  lines = @pages.flat_map(page => page.lines)
  line_sizes = lines.map(line => line.words.size)
  page_sizes = @pages.map(page => page.lines.sum(line => line.words.size))
  lines.flat_map(line => line.words) == words.map(word => word.text)
    and every index, word in words {
      match word.break_before {
        :space => true
        :line => has_break_at(line_sizes, index)
        :page => has_break_at(page_sizes, index)
      }
    }
}

// Given how many words each line or page has, one of them starts with the word at `index`.
spec fn has_break_at(sizes: [Int], index: Int) -> Bool {
  any at in 0..sizes.size { sizes[..at].sum() == index }
}

// Neither the page nor a line is empty. Each line is wholly on the board, and clear of the last.
spec fn Page.is_on_board(self, font: Font, board: Board) -> Bool {
  @lines.size > 0 and every index, line in @lines {
    line.words.size > 0
      and 0 <= line.x
      and line.x + line.words.join(" ").size * (font.width + 1) - 1 <= board.width
      and 0 <= line.y
      and line.y + font.height <= board.height
      and (index == 0 or @lines[index - 1].y + font.height + font.line_gap <= line.y)
  }
}

// A line has a cell for each character, and a blank one at each end.
spec fn Line.cells(self) -> [u8] { [' '] + @words.join(" ") + [' '] }

spec fn Line.left(self, font: Font, cell: Int) -> Int { @x + (cell - 1) * (font.width + 1) }

// Each cell passes for its own character among the lit pixels.
spec fn Page.can_be_read(self, font: Font, board: Board) -> Bool {
  every line in @lines {
    every index, char in line.cells() {
      @passes_for(char, font, board, line.left(font, index), line.y)
    }
  }
}

spec fn Page.passes_for(self, char: u8, font: Font, board: Board, left: Int, top: Int) -> Bool {
  opaque
  font.passes_for(char, (column, row) => is_lit(@lines, font, board, left + column, top + row))
}

// ## The check

// Tests the rule on the finished pictures, so it doesn't depend on how the layout was found.
pub fn Layout.is_faithful(self, message: Message, board: Board) -> Bool {
  claim result == @conveys(message, board)

  1 <= @pages.size <= max_pages
    and (message.font else @font) == @font
    and @has_words(message.words)
    and @pages.all(page => page.fits(@font, board) and page.is_legible(@font, board))
}

fn Layout.has_words(self, words: [Word]) -> Bool {
  claim result == @spells_out(words)

  lines = @pages.flat_map(page => page.lines)
  line_sizes = lines.map(line => line.words.size)
  page_sizes = @pages.map(page => page.lines.sum(line => line.words.size))
  if lines.flat_map(line => line.words) != words.map(word => word.text) { return false }
  for index, word in words {
    if word.break_before is :line and not breaks_at(line_sizes, index) { return false }
    if word.break_before is :page and not breaks_at(page_sizes, index) { return false }
  }

  true
}

fn breaks_at(sizes: [Int], index: Int) -> Bool {
  claim result == has_break_at(sizes, index)

  var start = 0
  for size in sizes {
    if start == index { return true }
    start += size
  }

  false
}

fn Page.fits(self, font: Font, board: Board) -> Bool {
  claim result == @is_on_board(font, board)

  var first_free_row = 0
  for line in @lines {
    if line.words.is_empty() { return false }
    if not (0 <= line.x <= board.width - font.text_width(line.text())) { return false }
    if not (first_free_row <= line.y <= board.height - font.height) { return false }
    first_free_row = line.y + font.line_pitch()
  }

  not @lines.is_empty()
}

// The cell at each end of a line has to read as a space, or stuck pixels could turn 5 into .5.
// No character reaches another's border on a page that fits, so whatever is lit there is stuck.
fn Page.is_legible(self, font: Font, board: Board) -> Bool {
  claim result == @can_be_read(font, board)

  picture = @picture(font, board)
  for line in @lines {
    padded = " {line.text()} "
    prove padded.bytes == line.cells()
    for index, char in padded.bytes {
      left = line.x + (index - 1) * font.pitch()
      proof font.reads_alike(
        char,
        (c, r) => picture.has_light(left + c, line.y + r),
        (c, r) => is_lit(@lines, font, board, left + c, line.y + r),
      )
      if not picture.is_legible(font, char, left, line.y) { return false }
    }
  }

  true
}

// ## The same rule, in terms of failed pixels

// README.md's rule for a cell that's told to show this character. It reads just the failed pixels.
pub spec fn survives(char: u8, font: Font, board: Board, left: Int, top: Int) -> Bool {
  shape = font.shape(char)
  font.passes_for(char, (c, r) => glows(board, left + c, top + r, font.has_dot(shape, c, r)))
}

// Reading the finished picture neither misses a fault nor blames a neighboring character.
pub proof fn only_failed_pixels_matter(page: Page, font: Font, board: Board) {
  require page.is_on_board(font, board)
  claim page.can_be_read(font, board) == every line in page.lines {
    every index, char in line.cells() {
      survives(char, font, board, line.left(font, index), line.y)
    }
  }

  prove every number, line in page.lines {
    every index, char in line.cells() {
      page.passes_for(char, font, board, line.left(font, index), line.y)
        == survives(char, font, board, line.left(font, index), line.y)
    }
  } by {
    characters_keep_apart(page, font, board, number, index)
    lone_cell_survives(page, char, font, board, line.left(font, index), line.y)
  }
}

// No other character of the page reaches this cell or its border.
spec fn Page.has_only(self, char: u8, font: Font, left: Int, top: Int) -> Bool {
  every c in -1..=font.width {
    every r in -1..=font.height {
      (any line in @lines { line.has_dot(font, left + c, top + r) })
        == font.has_dot(font.shape(char), c, r)
    }
  }
}

proof fn characters_keep_apart(page: Page, font: Font, board: Board, number: Int, index: Int) {
  require page.is_on_board(font, board), 0 <= number < page.lines.size

  spec line = page.lines[number]

  require 0 <= index < line.cells().size

  claim page.has_only(line.cells()[index], font, line.left(font, index), line.y)

  font.space_is_blank()
  prove every j in 0..page.lines.size {
    every i in 0..j { page.lines[i].y + font.height < page.lines[j].y }
  }
}

proof fn lone_cell_survives(page: Page, char: u8, font: Font, board: Board, left: Int, top: Int) {
  require page.has_only(char, font, left, top)
  claim page.passes_for(char, font, board, left, top) == survives(char, font, board, left, top)

  shape = font.shape(char)
  font.reads_alike(
    char,
    (c, r) => is_lit(page.lines, font, board, left + c, top + r),
    (c, r) => glows(board, left + c, top + r, font.has_dot(shape, c, r)),
  )
}
