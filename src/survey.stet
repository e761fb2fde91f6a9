// Knows which characters are legible at each place on the board. The search for a layout asks
// that millions of times, so the answers are worked out when pixels change.
import ./board { Area, Board, Pixel }
import ./font { Font, Shape, alphabet, distance }

// One place where a character could go. `legible` has a bit for each character.
type Cell { dead: Shape = 0, stuck: Shape = 0, legible: u64 }

fn bit(char: u8) -> u64 { u64(1) << (char - ' ') }

const any_character: u64 = alphabet.bytes.sum(char => bit(char))
const only_space: u64 = bit(' ')

// The space before a line may hang over the left edge, so each row of cells starts this far out.
const overhang = Font.large.pitch()

// `cells` has a list for each font, in rows.
pub type Survey { pub readonly board: Board, cells: List<List<Cell>> }

pub fn Survey.new(take board: Board) -> Survey {
  area = Area { x: 0, y: 0, width: board.width, height: board.height }
  unseen = List.filled((overhang + board.width) * board.height, Cell { legible: only_space })
  var survey = Survey { board, cells: Font.all.map(_ => unseen) }
  survey.inspect_around(area)
  survey
}

pub fn Survey.set(edit self, area: Area, kind: Pixel) {
  @board.set(area, kind)
  @inspect_around(area)
}

// Only a space is legible in a cell that's over the left or right edge.
pub fn Survey.is_legible(self, font: Font, char: u8, x: Int, y: Int) -> Bool {
  (@cell(font, x, y).legible & bit(char)) != 0
}

// Counts the pixels that would be wrong if the text started here. Returns none if it's illegible,
// or as soon as the count reaches `below`.
pub fn Survey.wrong_pixels(self, font: Font, text: Str, x: Int, y: Int, below: Int) -> Int? {
  var total = 0
  for index, char in text.bytes {
    cell = @cell(font, x + index * font.pitch(), y)
    if (cell.legible & bit(char)) == 0 { return none }
    shape = font.shape(char)
    total += distance(cell.shows(shape), shape)
    if total >= below { return none }
  }

  total
}

fn Survey.cell(self, font: Font, x: Int, y: Int) -> Cell {
  if x >= @board.width { Cell { legible: only_space } } else { @cells[Int(font)][@index(x, y)] }
}

fn Survey.index(self, x: Int, y: Int) -> Int { y * (overhang + @board.width) + overhang + x }

// Updates every cell that overlaps the area.
fn Survey.inspect_around(edit self, area: Area) {
  for font in Font.all {
    last_y = min(area.y + area.height - 1, @board.height - font.height)
    for y in max(area.y - font.height + 1, 0)..=last_y {
      for x in area.x - font.width + 1..area.x + area.width {
        @cells[Int(font)][@index(x, y)] = inspect(@board, font, x, y)
      }
    }
  }
}

fn inspect(board: Board, font: Font, left: Int, top: Int) -> Cell {
  var dead: Shape = 0, stuck: Shape = 0
  for row in 0..font.height {
    for x in max(left, 0)..min(left + font.width, board.width) {
      match board.pixel(x, top + row) {
        :ok => {}
        :dead => dead |= font.dot(x - left, row)
        :stuck => stuck |= font.dot(x - left, row)
      }
    }
  }

  is_inside = 0 <= left <= board.width - font.width
  var cell = Cell { dead, stuck, legible: if is_inside { any_character } else { only_space } }
  if dead == 0 and stuck == 0 { return cell }
  for char in alphabet.bytes {
    if not font.reads_as(cell.shows(font.shape(char)), char) { cell.legible &= ~bit(char) }
  }

  cell
}

fn Cell.shows(self, shape: Shape) -> Shape { (shape & ~@dead) | @stuck }
