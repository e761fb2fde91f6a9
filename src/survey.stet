// Knows which characters are legible at each place on the board. The search for a layout asks
// that millions of times, so the answers are worked out when pixels change.
import ./board { Area, Board, Pixel }
import ./font { Font, Shape, alphabet }

// One place where a character could go. `stray` has the pixels that are stuck, or that a stuck one
// in the border spills onto. `legible` has a bit for each character.
type Cell { dead: Shape = 0, stray: Shape = 0, legible: u64 }

fn bit(char: u8) -> u64 { u64(1) << (char - ' ') }

const any_character: u64 = alphabet.bytes.sum(char => bit(char))
const only_space: u64 = bit(' ')

// The space before a line may hang over the left edge, so each row of cells starts this far out.
const overhang = Font.large.pitch()

// A row ends with the cell that's just off the right edge, since its border is still on the board.
fn row_size(board: Board) -> Int { overhang + board.width + 1 }

// `cells` has a list for each font, in rows.
pub type Survey { pub readonly board: Board, cells: List<List<Cell>> }

pub fn Survey.new(take board: Board) -> Survey {
  area = Area { x: 0, y: 0, width: board.width, height: board.height }
  unseen = List.filled(row_size(board) * board.height, Cell { legible: only_space })
  var survey = Survey { board, cells: Font.all.map(_ => unseen) }
  survey.inspect_around(area)
  survey
}

pub fn Survey.set(edit self, area: Area, kind: Pixel) {
  @board.set(area, kind)
  @inspect_around(area)
}

// Only a space is legible in a cell that's over the left or right edge.
pub fn Survey.is_legible(self, font: Font, char: u8, x: Int, y: Int) -> Bool {
  (@cell(font, x, y).legible & bit(char)) != 0
}

// Counts the pixels that would be wrong if the text started here. Returns none if it's illegible,
// or as soon as the count reaches `below`.
pub fn Survey.wrong_pixels(self, font: Font, text: Str, x: Int, y: Int, below: Int) -> Int? {
  var total = 0
  for index, char in text.bytes {
    cell = @cell(font, x + index * font.pitch(), y)
    if (cell.legible & bit(char)) == 0 { return none }
    total += cell.wrong_pixels(font.shape(char))
    if total >= below { return none }
  }

  total
}

fn Survey.cell(self, font: Font, x: Int, y: Int) -> Cell {
  if x > @board.width { Cell { legible: only_space } } else { @cells[Int(font)][@index(x, y)] }
}

fn Survey.index(self, x: Int, y: Int) -> Int { y * row_size(@board) + overhang + x }

// Updates every cell that overlaps the area, or whose border does.
fn Survey.inspect_around(edit self, area: Area) {
  for font in Font.all {
    last_y = min(area.y + area.height, @board.height - font.height)
    for y in max(area.y - font.height, 0)..=last_y {
      for x in area.x - font.width..=area.x + area.width {
        @cells[Int(font)][@index(x, y)] = inspect(@board, font, x, y)
      }
    }
  }
}

fn inspect(board: Board, font: Font, left: Int, top: Int) -> Cell {
  var dead: Shape = 0, stuck: Shape = 0
  for row in 0..font.height {
    for x in max(left, 0)..min(left + font.width, board.width) {
      match board.pixel(x, top + row) {
        :ok => {}
        :dead => dead |= font.dot(x - left, row)
        :stuck => stuck |= font.dot(x - left, row)
      }
    }
  }

  spill = font.spill((column, row) => board.is_stuck(left + column, top + row))
  is_inside = 0 <= left <= board.width - font.width
  var cell = Cell {
    dead,
    stray: stuck | spill,
    legible: if is_inside { any_character } else { only_space },
  }

  if cell.dead == 0 and cell.stray == 0 { return cell }
  for char in alphabet.bytes {
    seen = (font.shape(char) & ~dead) | stuck
    if not font.is_legible(seen, spill, char) { cell.legible &= ~bit(char) }
  }

  cell
}

// Counts the pixels that are wrong in either reading.
fn Cell.wrong_pixels(self, shape: Shape) -> Int {
  ((shape & @dead) | (~shape & @stray)).count_ones()
}
