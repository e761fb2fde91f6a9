import random
import ./board { Area, Height, Pixel, Width }

fn damaged(width: Width, height: Height, area: Area, kind: Pixel = :dead) -> Survey {
  var survey = Survey(Board(width, height))
  survey.set(area, kind) catch _ { panic("the area isn't on the board") }
  survey
}

// Returns the font and the breaks, or else the refusal's code.
fn outline(text: Str, survey: Survey = Survey(Board(60, 20))) -> Text {
  message = markup.parse(text)
  layout =
    lay_out(message, survey) else return refusal(message, survey.board).reply().words().list()[1]
  pages = layout.pages.map(page => page.lines.map(line => line.text()).join(" | "))
  "{layout.font.name}: {pages.join(" || ")}"
}

// The usual board here has two lines of 7 large or 10 medium characters, or three of 12 small ones.
expect outline("ROAD CLOSED") == "large: ROAD | CLOSED"
expect outline("ROAD CLOSED USE EXIT_12") == "large: ROAD | CLOSED || USE | EXIT 12"
expect outline("ACCIDENT AHEAD") == "medium: ACCIDENT | AHEAD"
expect outline("CONSTRUCTION") == "small: CONSTRUCTION"

expect outline("ROAD CLOSED AHEAD USE NEXT EXIT")
  == "medium: ROAD | CLOSED || AHEAD USE | NEXT EXIT"

expect outline("[font=small] ROAD CLOSED") == "small: ROAD CLOSED"
expect outline("A [line] B [page] C [page] D") == "large: A | B || C || D"
expect outline("A [line] B [line] C [page] D [page] E") == "small: A | B | C || D || E"

expect outline("DEMONSTRATION") == "too_wide"
expect outline("[font=large] ACCIDENT") == "too_wide"
expect outline("A [page] ".repeat(6)) == "large: A || A || A || A || A || A"
expect outline("A [page] ".repeat(7)) == "too_long"
expect outline("[font=large] A", Survey(Board(60, 8))) == "too_long"

test "dead rows cost a line, then the font, and then the message" {
  (rows, expected) =
    each((10, "large: ROAD || CLOSED"), (15, "small: ROAD CLOSED"), (19, "illegible"))
  survey = damaged(60, 20, Area { x: 0, y: 0, width: 60, height: rows })
  expect outline("ROAD CLOSED", survey) == expected
}

test "a word with nowhere to move is shown while it's nearest to itself, and refused from a tie" {
  for (dead_pixels, expected) in [(1, "medium: ICE"), (2, "illegible"), (4, "illegible")] {
    survey = damaged(17, 7, Area { x: 13, y: 6, width: dead_pixels })
    expect outline("[font=medium] ICE", survey) == expected
  }
}

// ## A plain model, which counts pixels one at a time and tries every break and every place

type Case { board: Board, font: Font, words: List<Text> }

// Counts the pixels that differ from `guess` in a cell that was told to show `char`.
fn Case.differences(self, char: u8, guess: u8, left: Int, top: Int) -> Int {
  var count = 0
  for row in 0..@font.height {
    for column in 0..@font.width {
      dot = @font.dot(column, row)
      (x, y) = (left + column, top + row)
      is_lit = match if @board.has(x, y) { @board.pixel(x, y) } else { Pixel.dead } {
        :ok => (@font.shape(char) & dot) != 0
        :dead => false
        :stuck => true
      }

      if is_lit != ((@font.shape(guess) & dot) != 0) { count += 1 }
    }
  }

  count
}

fn Case.is_readable(self, text: Str, x: Int, y: Int) -> Bool {
  for index, char in " {text} ".bytes {
    left = x + (index - 1) * (@font.width + 1)
    own = @differences(char, char, left, y)
    if own == 0 { continue }
    if font.alphabet.bytes.any(
      other => other != char and @differences(char, other, left, y) <= own
    ) {
      return false
    }
  }

  true
}

// The fewest page turns that show words[start..], if this page is free from row `top` down.
fn Case.fewest_turns(self, start: Int, top: Int) -> Int? {
  if start == @words.size { return 0 }
  var options = List<Int>()
  if top > 0 and @fewest_turns(start, 0) is some(turns) { options.push(turns + 1) }
  for end in start + 1..=@words.size {
    text = @words[start..end].join(" ")
    last_x = @board.width - (text.size * (@font.width + 1) - 1)
    for y in top..=@board.height - @font.height {
      var has_place = false
      for x in 0..=last_x { has_place = has_place or @is_readable(text, x, y) }
      if not has_place { continue }
      if @fewest_turns(end, y + @font.height + @font.line_gap) is some(turns) {
        options.push(turns)
      }

      break  // A lower row would only leave less room.
    }
  }

  options.min()
}

const sample_words: List<Text> = ["E", "B8", "ICE", "1.5", "FOG", "0"]

test "a damaged board refuses only what can't be read, and uses the fewest pages" (seed: u64) {
  var rng = random.new(seed)
  chosen_font = Font.all[rng.below(3)]
  var board = Board(4 * chosen_font.pitch(), 2 * chosen_font.line_pitch())
  for _ in 0..rng.below(3 * board.width * board.height) {
    area = Area { x: rng.below(board.width), y: rng.below(board.height) }
    board.set(area, if rng.below(4) == 0 { :stuck } else { :dead })
  }

  words = List.filled_by(1 + rng.below(3), _ => sample_words[rng.below(sample_words.size)])
  model = Case { board, font: chosen_font, words }
  found = lay_out(markup.parse("[font={chosen_font.name}] {words.join(" ")}"), Survey(board))
  expect found.map(layout => layout.pages.size - 1) == model.fewest_turns(0, 0)

  layout = found else return
  lines = layout.pages.flat_map(page => page.lines)
  expect lines.flat_map(line => line.words) == words
  for line in lines { expect model.is_readable(line.text(), line.x, line.y) }
}
