import random
import ./board { Area, Height, Pixel, Width }

fn damaged(width: Width, height: Height, area: Area, kind: Pixel = :dead) -> Survey {
  var survey = Survey(Board(width, height))
  survey.set(area, kind) catch _ { panic("the area isn't on the board") }
  survey
}

// Returns the font and the breaks, or else the refusal's code.
fn outline(text: Str, survey: Survey = Survey(Board(60, 20))) -> Text {
  message = markup.parse(text)
  layout =
    lay_out(message, survey) else return refusal(message, survey.board).reply().words().list()[1]
  pages = layout.pages.map(page => page.lines.map(line => line.text()).join(" | "))
  "{layout.font.name}: {pages.join(" || ")}"
}

// The usual board here has two lines of 7 large or 10 medium characters, or three of 12 small ones.
expect outline("ROAD CLOSED") == "large: ROAD | CLOSED"
expect outline("ROAD CLOSED USE EXIT_12") == "large: ROAD | CLOSED || USE | EXIT 12"
expect outline("ACCIDENT AHEAD") == "medium: ACCIDENT | AHEAD"
expect outline("CONSTRUCTION") == "small: CONSTRUCTION"

expect outline("ROAD CLOSED AHEAD USE NEXT EXIT")
  == "medium: ROAD | CLOSED || AHEAD USE | NEXT EXIT"

expect outline("[font=small] ROAD CLOSED") == "small: ROAD CLOSED"
expect outline("A [line] B [page] C [page] D") == "large: A | B || C || D"
expect outline("A [line] B [line] C [page] D [page] E") == "small: A | B | C || D || E"

expect outline("DEMONSTRATION") == "too_wide"
expect outline("[font=large] ACCIDENT") == "too_wide"
expect outline("A [page] ".repeat(6)) == "large: A || A || A || A || A || A"
expect outline("A [page] ".repeat(7)) == "too_long"
expect outline("[font=large] A", Survey(Board(60, 8))) == "too_long"

test "dead rows cost a line, then the font, and then the message" {
  (rows, expected) =
    each((10, "large: ROAD || CLOSED"), (15, "small: ROAD CLOSED"), (19, "illegible"))
  survey = damaged(60, 20, Area { x: 0, y: 0, width: 60, height: rows })
  expect outline("ROAD CLOSED", survey) == expected
}

test "a word with nowhere to move is shown while it's nearest to itself, and refused from a tie" {
  for (dead_pixels, expected) in [(1, "medium: ICE"), (2, "illegible"), (4, "illegible")] {
    survey = damaged(17, 7, Area { x: 13, y: 6, width: dead_pixels })
    expect outline("[font=medium] ICE", survey) == expected
  }
}

// ## A plain model, which counts pixels one at a time and tries every break and every place

type Case { board: Board, font: Font, words: List<Text> }

// Whether each of a cell's pixels is lit, row by row.
type Reading = List<Bool>

fn Case.pixel(self, x: Int, y: Int) -> Pixel {
  if @board.has(x, y) { @board.pixel(x, y) } else { :dead }
}

// The column and row of each of a cell's pixels.
fn Case.dots(self) -> List<(Int, Int)> {
  List.filled_by(@font.width * @font.height, at => (at % @font.width, at / @font.width))
}

fn Case.is_in(self, char: u8, at: Int) -> Bool {
  (@font.shape(char) & @font.dot(at % @font.width, at / @font.width)) != 0
}

// Returns both readings of a cell that was told to show `char`.
fn Case.readings(self, char: u8, left: Int, top: Int) -> List<Reading> {
  dots = @dots()
  first = List.filled_by(dots.size, at => match @pixel(left + dots[at].0, top + dots[at].1) {
    :ok => @is_in(char, at)
    :dead => false
    :stuck => true
  })

  var second = copy first
  for y in -1..=@font.height {
    for x in -1..=@font.width {
      is_border = x == -1 or x == @font.width or y == -1 or y == @font.height
      if not is_border or @pixel(left + x, top + y) is not :stuck { continue }
      nearest = dots.find_min_by(((column, row)) => (column - x).pow(2) + (row - y).pow(2))
      second[nearest else panic("a cell has pixels")] = true
    }
  }

  [first, second]
}

fn Case.differences(self, reading: Reading, guess: u8) -> Int {
  var count = 0
  for at, is_lit in reading {
    if is_lit != @is_in(guess, at) { count += 1 }
  }

  count
}

// Counts a line's wrong pixels, or returns none if it can't be read.
fn Case.wrong_pixels(self, text: Str, x: Int, y: Int) -> Int? {
  var count = 0
  for index, char in " {text} ".bytes {
    readings = @readings(char, x + (index - 1) * (@font.width + 1), y)
    for reading in readings {
      own = @differences(reading, char)
      if own == 0 { continue }
      if font.alphabet.bytes.any(other => other != char and @differences(reading, other) <= own) {
        return none
      }
    }

    for at in 0..@font.width * @font.height {
      if readings.any(reading => reading[at] != @is_in(char, at)) { count += 1 }
    }
  }

  count
}

fn Case.is_readable(self, text: Str, x: Int, y: Int) -> Bool {
  @wrong_pixels(text, x, y) is not none
}

fn Case.last_x(self, text: Str) -> Int { @board.width - (text.size * (@font.width + 1) - 1) }

// The fewest wrong pixels that these lines can have, if their page is free from row `top` down.
fn Case.fewest_wrong(self, lines: [Text], top: Int) -> Int? {
  text = lines.first() else return 0
  var options = List<Int>()
  for y in top..=@board.height - @font.height {
    below = @fewest_wrong(lines[1..], y + @font.height + @font.line_gap) else continue
    for x in 0..=@last_x(text) {
      if @wrong_pixels(text, x, y) is some(count) { options.push(count + below) }
    }
  }

  options.min()
}

// The fewest page turns that show words[start..], if this page is free from row `top` down.
fn Case.fewest_turns(self, start: Int, top: Int) -> Int? {
  if start == @words.size { return 0 }
  var options = List<Int>()
  if top > 0 and @fewest_turns(start, 0) is some(turns) { options.push(turns + 1) }
  for end in start + 1..=@words.size {
    text = @words[start..end].join(" ")
    for y in top..=@board.height - @font.height {
      var has_place = false
      for x in 0..=@last_x(text) { has_place = has_place or @is_readable(text, x, y) }
      if not has_place { continue }
      if @fewest_turns(end, y + @font.height + @font.line_gap) is some(turns) {
        options.push(turns)
      }

      break  // A lower row would only leave less room.
    }
  }

  options.min()
}

fn expect_best_layout(survey: Survey, chosen_font: Font, words: List<Text>) {
  model = Case { board: survey.board, font: chosen_font, words }
  message = markup.parse("[font={chosen_font.name}] {words.join(" ")}")
  found = lay_out(message, survey)
  expect found.map(layout => layout.pages.size - 1) == model.fewest_turns(0, 0)

  layout = found else return
  expect layout.pages.flat_map(page => page.words()) == words
  for page in layout.pages {
    for line in page.lines { expect model.is_readable(line.text(), line.x, line.y) }
    wrong = page.lines.filter_map(line => model.wrong_pixels(line.text(), line.x, line.y)).sum()
    expect model.fewest_wrong(page.lines.map(line => line.text()), 0) == wrong
  }
}

const sample_words: List<Text> = ["E", "B8", "ICE", "1.5", "FOG", "0"]

test "a damaged board refuses only what can't be read, and uses the fewest pages" (seed: u64) {
  var rng = random.new(seed)
  chosen_font = Font.all[rng.below(3)]
  var board = Board(4 * chosen_font.pitch(), 2 * chosen_font.line_pitch())
  for _ in 0..rng.below(3 * board.width * board.height) {
    area = Area { x: rng.below(board.width), y: rng.below(board.height) }
    board.set(area, if rng.below(4) == 0 { :stuck } else { :dead })
  }

  words = List.filled_by(1 + rng.below(3), _ => sample_words[rng.below(sample_words.size)])
  expect_best_layout(Survey(board), chosen_font, words)
}

test "so does a cramped board, as whole rows and columns fail and are repaired" (seed: u64) {
  set_time_limit(120s)
  var rng = random.new(seed)
  chosen_font = Font.all[rng.below(3)]
  width = 2 * chosen_font.pitch() - 1 + rng.below(5)
  height = chosen_font.height + rng.below(chosen_font.line_pitch() + 3)
  letters = font.alphabet.trim().char_list()
  words = List.filled_by(1 + rng.below(2), _ => {
    List.filled_by(1 + rng.below(2), _ => "{letters[rng.below(letters.size)]}").join("")
  })

  var survey = Survey(Board(width, height))
  for _ in 0..6 {
    (x, y) = (rng.below(width), rng.below(height))
    areas = [Area { x, y: 0, height }, Area { x: 0, y, width }, Area { x, y }]
    survey.set(areas[rng.below(3)], [Pixel.stuck, :stuck, :dead, :ok][rng.below(4)])
    expect_best_layout(survey, chosen_font, words)
  }
}

test "wherever one pixel sticks, each place has the wrong pixels that the model counts" {
  chosen_font = each(Font.all)
  (width, height) = (chosen_font.width + 2, chosen_font.height + 2)
  stuck = Area { x: each(0..width), y: each(0..height) }
  survey = damaged(width, height, stuck, :stuck)
  model = Case { board: survey.board, font: chosen_font, words: [] }
  for y in 0..=2 {
    for x in 0..=2 {
      expect survey.wrong_pixels(chosen_font, " - ", x - chosen_font.pitch(), y, Int.max_value())
        == model.wrong_pixels("-", x, y)
    }
  }
}

// ## The limit of the rule

test "stuck pixels beyond the borders never move or refuse a line" {
  chosen_font = each(Font.all)
  message = markup.parse("[font={chosen_font.name}] LOT 3")
  var survey = Survey(Board(70, 15))
  healthy = lay_out(message, survey) else panic("it fits")
  line = healthy.pages[0].lines[0]
  survey.set(Area { x: 0, y: 0, width: 70, height: 15 }, :stuck)

  // These are the seven cells, with the blank one at each end, and their borders.
  (width, height) = (7 * chosen_font.pitch() + 1, chosen_font.height + 2)
  survey.set(Area { x: line.x - chosen_font.pitch() - 1, y: line.y - 1, width, height }, :ok)
  expect lay_out(message, survey) == healthy
}
