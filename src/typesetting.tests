import random
import ./board { Area, Height, Pixel, Width }
import ./layout { Page }
import ./markup { Alignment, Break, Word }

fn damaged(width: Width, height: Height, area: Area, kind: Pixel = :dead) -> Survey {
  var survey = Survey(Board(width, height))
  survey.set(area, kind) catch _ { panic("the area isn't on the board") }
  survey
}

// Returns the font and the breaks, or else the refusal's code.
fn outline(text: Str, survey: Survey = Survey(Board(60, 20))) -> Text {
  message = markup.parse(text)
  layout =
    lay_out(message, survey) else return refusal(message, survey.board).reply().words().list()[1]
  pages = layout.pages.map(page => page.lines.map(line => line.text()).join(" | "))
  "{layout.font.name}: {pages.join(" || ")}"
}

// The usual board here has two lines of 7 large or 10 medium characters, or three of 12 small ones.
expect outline("ROAD CLOSED") == "large: ROAD | CLOSED"
expect outline("ROAD CLOSED USE EXIT_12") == "large: ROAD | CLOSED || USE | EXIT 12"
expect outline("ACCIDENT AHEAD") == "medium: ACCIDENT | AHEAD"
expect outline("CONSTRUCTION") == "small: CONSTRUCTION"

expect outline("ROAD CLOSED AHEAD USE NEXT EXIT")
  == "medium: ROAD | CLOSED || AHEAD USE | NEXT EXIT"

expect outline("[font=small] ROAD CLOSED") == "small: ROAD CLOSED"
expect outline("A [line] B [page] C [page] D") == "large: A | B || C || D"
expect outline("A [line] B [line] C [page] D [page] E") == "small: A | B | C || D || E"

expect outline("DEMONSTRATION") == "too_wide"
expect outline("[font=large] ACCIDENT") == "too_wide"
expect outline("A [page] ".repeat(6)) == "large: A || A || A || A || A || A"
expect outline("A [page] ".repeat(7)) == "too_long"
expect outline("[font=large] A", Survey(Board(60, 8))) == "too_long"

test "dead rows cost a line, then the font, and then the message" {
  (rows, expected) =
    each((10, "large: ROAD || CLOSED"), (15, "small: ROAD CLOSED"), (19, "illegible"))
  survey = damaged(60, 20, Area { x: 0, y: 0, width: 60, height: rows })
  expect outline("ROAD CLOSED", survey) == expected
}

test "a word with nowhere to move is shown while it's nearest to itself, and refused from a tie" {
  for (dead_pixels, expected) in [(1, "medium: ICE"), (2, "illegible"), (4, "illegible")] {
    survey = damaged(17, 7, Area { x: 13, y: 6, width: dead_pixels })
    expect outline("[font=medium] ICE", survey) == expected
  }
}

test "a failed row that the text never touches doesn't move a word to another line" {
  (text, kind, expected) = each(
    ("ROAD USE EXIT 3", Pixel.stuck, "large: ROAD USE | EXIT 3"),
    ("12 3 LEFT EXIT", Pixel.dead, "large: 12 3 LEFT | EXIT"),
  )

  expect outline(text, Survey(Board(96, 28))) == expected
  expect outline(text, damaged(96, 28, Area { x: 0, y: 0, width: 96 }, kind)) == expected
}

test "a dead corner doesn't split a line that has room below it" {
  survey = damaged(48, 40, Area { x: 0, y: 0, width: 20, height: 14 })
  expect outline("FOG MI", survey) == "large: FOG MI"
}

// ## A plain model, which counts pixels one at a time and tries every break and every place

type Case { board: Board, font: Font }

// Whether each of a cell's pixels is lit, row by row.
type Reading = List<Bool>

fn Case.pixel(self, x: Int, y: Int) -> Pixel {
  if @board.has(x, y) { @board.pixel(x, y) } else { :dead }
}

// The column and row of each of a cell's pixels.
fn Case.dots(self) -> List<(Int, Int)> {
  List.filled_by(@font.width * @font.height, at => (at % @font.width, at / @font.width))
}

fn Case.is_in(self, char: u8, at: Int) -> Bool {
  (@font.shape(char) & @font.dot(at % @font.width, at / @font.width)) != 0
}

// Returns both readings of a cell that was told to show `char`.
fn Case.readings(self, char: u8, left: Int, top: Int) -> List<Reading> {
  dots = @dots()
  first = List.filled_by(dots.size, at => match @pixel(left + dots[at].0, top + dots[at].1) {
    :ok => @is_in(char, at)
    :dead => false
    :stuck => true
  })

  var second = copy first
  for y in -1..=@font.height {
    for x in -1..=@font.width {
      is_border = x == -1 or x == @font.width or y == -1 or y == @font.height
      if not is_border or @pixel(left + x, top + y) is not :stuck { continue }
      nearest = dots.find_min_by(((column, row)) => (column - x).pow(2) + (row - y).pow(2))
      second[nearest else panic("a cell has pixels")] = true
    }
  }

  [first, second]
}

fn Case.differences(self, reading: Reading, guess: u8) -> Int {
  var count = 0
  for at, is_lit in reading {
    if is_lit != @is_in(guess, at) { count += 1 }
  }

  count
}

// Counts a line's wrong pixels, or returns none if it can't be read.
fn Case.wrong_pixels(self, text: Str, x: Int, y: Int) -> Int? {
  var count = 0
  for index, char in " {text} ".bytes {
    readings = @readings(char, x + (index - 1) * (@font.width + 1), y)
    for reading in readings {
      own = @differences(reading, char)
      if own == 0 { continue }
      if font.alphabet.bytes.any(other => other != char and @differences(reading, other) <= own) {
        return none
      }
    }

    for at in 0..@font.width * @font.height {
      if readings.any(reading => reading[at] != @is_in(char, at)) { count += 1 }
    }
  }

  count
}

fn Case.is_readable(self, text: Str, x: Int, y: Int) -> Bool {
  @wrong_pixels(text, x, y) is not none
}

fn Case.last_x(self, text: Str) -> Int { @board.width - (text.size * (@font.width + 1) - 1) }

// A page's wrong pixels, and then how far its lines are from their aligned places.
type Cost = (Int, Int)

// How far a page's line is from its place, when the page is centered between top and bottom.
fn Case.shift(self, lines: [Text], alignment: Alignment, index: Int, x: Int, y: Int) -> Int {
  spare_rows = @board.height - lines.size * @font.height - (lines.size - 1) * @font.line_gap
  aligned_y = spare_rows / 2 + index * (@font.height + @font.line_gap)
  aligned_x = match alignment {
    :left => 0
    :center => @last_x(lines[index]) / 2
    :right => @last_x(lines[index])
  }

  (x - aligned_x).abs() + (y - aligned_y).abs()
}

// The least that lines[index..] can cost, if their page is free from row `top` down.
fn Case.least_cost(self, lines: [Text], alignment: Alignment, index: Int, top: Int) -> Cost? {
  text = lines.get(index) else return (0, 0)
  var options = List<Cost>()
  for y in top..=@board.height - @font.height {
    below =
      @least_cost(lines, alignment, index + 1, y + @font.height + @font.line_gap) else continue
    for x in 0..=@last_x(text) {
      wrong = @wrong_pixels(text, x, y) else continue
      options.push((below.0 + wrong, below.1 + @shift(lines, alignment, index, x, y)))
    }
  }

  options.min()
}

fn Case.cost(self, page: Page, alignment: Alignment) -> Cost? {
  lines = page.lines.map(line => line.text())
  var wrong = 0, shift = 0
  for index, line in page.lines {
    wrong += try @wrong_pixels(line.text(), line.x, line.y)
    shift += @shift(lines, alignment, index, line.x, line.y)
  }

  (wrong, shift)
}

// The first row, from `top` down, that has a readable place for the text.
fn Case.first_row(self, text: Str, top: Int) -> Int? {
  for y in top..=@board.height - @font.height {
    for x in 0..=@last_x(text) {
      if @is_readable(text, x, y) { return y }
    }
  }

  none
}

// The fewest page turns that show the words, if this page is free from row `top` down. `known` has
// the answers so far, by the number of words and the row.
fn Case.fewest_turns(self, words: [Word], top: Int, edit known: Map<(Int, Int), Int?>) -> Int? {
  if words.is_empty() { return 0 }
  if known.get((words.size, top)) is some(answer) { return answer }
  var options = List<Int>()
  if top > 0 and @fewest_turns(words, 0, edit known) is some(turns) { options.push(turns + 1) }
  for end in 1..=words.size {
    if top > 0 and words[0].break_before is :page { break }
    if words[1..end].any(word => word.break_before is not :space) { break }

    // A lower row would only leave less room.
    y = @first_row(words[..end].map(word => word.text).join(" "), top) else continue
    if @fewest_turns(words[end..], y + @font.height + @font.line_gap, edit known) is some(turns) {
      options.push(turns)
    }
  }

  known[(words.size, top)] = options.min()
  options.min()
}

// Every way to break the words into readable lines, on a page that's free from row `top` down.
// Each is a list of how many words its lines have.
fn Case.breakings(self, words: [Word], top: Int) -> List<List<Int>> {
  if words.is_empty() { return [[]] }
  var found = List<List<Int>>()
  for end in 1..=words.size {
    if words[1..end].any(word => word.break_before is not :space) { break }
    y = @first_row(words[..end].map(word => word.text).join(" "), top) else continue
    for rest in @breakings(words[end..], y + @font.height + @font.line_gap) {
      found.push([end] + rest)
    }
  }

  found
}

// The fewest lines win, then the fewest words on the last line, then on the one before, and so on.
fn Case.best_breaking(self, words: [Word]) -> List<Int>? {
  @breakings(words, 0).min_by(sizes => (sizes.size, sizes.reversed()))
}

// What a client asks for. The model reads this, and the sign reads its markup.
data Order { words: List<Word>, font: Font?, alignment: Alignment = :center }

fn Order.in_font(chosen_font: Font, texts: [Text]) -> Order {
  Order { words: texts.map(text => Word { text, break_before: :space }), font: chosen_font }
}

fn Order.markup(self) -> Text {
  var text = "[align={@alignment.name}]"
  if @font is some(forced) { text.add("[font={forced.name}]") }
  for word in @words {
    if word.break_before is not :space { text.add("[{word.break_before.name}]") }
    text.add(" {word.text.replace(" ", "_")}")
  }

  text
}

fn Order.fonts(self) -> List<Font> {
  if @font is some(forced) { [forced] } else { [:large, :medium, :small] }
}

// The font that the message should get, and its number of pages.
fn Order.best_font(self, board: Board) -> (Font, Int)? {
  var options = List<(Font, Int)>()
  for each_font in @fonts() {
    var known = Map<(Int, Int), Int?>()
    turns = Case { board, font: each_font }.fewest_turns(@words, 0, edit known) else continue
    if turns + 1 <= 2 { return (each_font, turns + 1) }
    if turns + 1 <= 6 { options.push((each_font, turns + 1)) }
  }

  options.min_by(((each_font, pages)) => (pages, -each_font.height))
}

// A message is only called illegible if repairing the board would let it show.
fn Order.refusal(self, board: Board) -> Rejection {
  if @best_font(Board(board.width, board.height)) is not none { return :illegible }
  for word in @words {
    if @fonts().all(each_font => Case { board, font: each_font }.last_x(word.text) < 0) {
      return :too_wide(word.text)
    }
  }

  :too_long
}

// Returns each word with what separates it from the one before.
fn words_shown(layout: Layout) -> List<Word> {
  var words = List<Word>()
  for page in layout.pages {
    for row, line in page.lines {
      for at, text in line.words {
        break_before: Break = if at > 0 { :space } else if row > 0 { :line } else { :page }
        words.push(Word { text, break_before })
      }
    }
  }

  words
}

fn expect_best_breaks(model: Case, layout: Layout, words: [Word]) {
  var start = 0
  for page in layout.pages {
    end = start + page.words().size
    expect page.lines.map(line => line.words.size) == model.best_breaking(words[start..end])
    start = end
  }
}

fn expect_best_layout(survey: Survey, order: Order) {
  message = markup.parse(order.markup())
  found = lay_out(message, survey)
  expect found.map(layout => (layout.font, layout.pages.size)) == order.best_font(survey.board)
  layout = found else {
    expect refusal(message, survey.board) == order.refusal(survey.board)
    return
  }

  shown = words_shown(layout)
  expect shown.map(word => word.text) == order.words.map(word => word.text)
  for at, word in order.words { expect Int(shown[at].break_before) >= Int(word.break_before) }

  model = Case { board: survey.board, font: layout.font }
  expect_best_breaks(model, layout, order.words)
  for page in layout.pages {
    for line in page.lines { expect model.is_readable(line.text(), line.x, line.y) }
    lines = page.lines.map(line => line.text())
    expect model.cost(page, order.alignment) == model.least_cost(lines, order.alignment, 0, 0)
  }
}

// ## Drawn damage, compared with the model

// A block may be anywhere, while a corner reaches the top left.
type Patch = pixel | row | column | block | corner

// Returns an area of the board that has one of these shapes.
fn random_area(edit rng: random.Rng, board: Board, patches: [Patch]) -> Area {
  Board { width, height, .. } = board
  (x, y) = (rng.below(width), rng.below(height))
  match patches[rng.below(patches.size)] {
    :pixel => Area { x, y }
    :row => Area { x: 0, y, width }
    :column => Area { x, y: 0, height }
    :block => Area { x, y, width: 1 + rng.below(width - x), height: 1 + rng.below(height - y) }
    :corner => Area { x: 0, y: 0, width: x + 1, height: y + 1 }
  }
}

fn random_failure(edit rng: random.Rng) -> Pixel {
  if rng.below(2) == 0 { :stuck } else { :dead }
}

const sample_words: List<Text> = ["E", "B8", "ICE", "1.5", "FOG", "0"]

test "a damaged board refuses only what can't be read, and uses the fewest pages" (seed: u64) {
  var rng = random.new(seed)
  chosen_font = Font.all[rng.below(3)]
  var board = Board(4 * chosen_font.pitch(), 2 * chosen_font.line_pitch())
  for _ in 0..rng.below(3 * board.width * board.height) {
    area = Area { x: rng.below(board.width), y: rng.below(board.height) }
    board.set(area, if rng.below(4) == 0 { :stuck } else { :dead })
  }

  words = List.filled_by(1 + rng.below(3), _ => sample_words[rng.below(sample_words.size)])
  expect_best_layout(Survey(board), Order.in_font(chosen_font, words))
}

test "a cramped board gets the model's layout, as rows and columns fail and are repaired" (
  seed: u64,
) {
  set_time_limit(120s)
  var rng = random.new(seed)
  chosen_font = Font.all[rng.below(3)]
  width = 2 * chosen_font.pitch() - 1 + rng.below(5)
  height = chosen_font.height + rng.below(chosen_font.line_pitch() + 3)
  letters = font.alphabet.trim().char_list()
  words = List.filled_by(1 + rng.below(2), _ => {
    List.filled_by(1 + rng.below(2), _ => "{letters[rng.below(letters.size)]}").join("")
  })

  var survey = Survey(Board(width, height))
  for _ in 0..6 {
    area = random_area(edit rng, survey.board, [:pixel, :row, :column])
    survey.set(area, [Pixel.stuck, :stuck, :dead, :ok][rng.below(4)])
    expect_best_layout(survey, Order.in_font(chosen_font, words))
  }
}

// Up to eight words, so that some orders need more than six pages.
fn random_order(edit rng: random.Rng) -> Order {
  texts: List<Text> = ["E", "C", "0", ".", "L", "B8", "1F", "I 5"]
  breaks: List<Break> = [:space, :space, :space, :space, :line, :line, :page]
  var words = List<Word>()
  for _ in 0..1 + rng.below(8) {
    words.push(Word { text: texts[rng.below(texts.size)], break_before: breaks[rng.below(7)] })
  }

  Order { words, font: Font.all.get(rng.below(9)), alignment: Alignment.all[rng.below(3)] }
}

test "any markup gets the model's font, pages, places or refusal, before and after damage" (
  seed: u64,
) {
  set_time_limit(120s)
  var rng = random.new(seed)
  order = random_order(edit rng)
  (width, height) = (9 + rng.below(16), 5 + rng.below(17))
  var survey = Survey(Board(width, height))
  expect_best_layout(survey, order)
  for _ in 0..1 + rng.below(4) {
    area = random_area(edit rng, survey.board, [:pixel, :row, :column, :block])
    survey.set(area, random_failure(edit rng))
  }

  expect_best_layout(survey, order)
}

test "lines that crowd each other among scattered faults shift as little as they can" (seed: u64) {
  set_time_limit(120s)
  var rng = random.new(seed)
  words = List.filled_by(2 + rng.below(2), _ => Word { text: "B", break_before: :line })
  (width, height) = (6 + rng.below(8), 6 * words.size + rng.below(6))
  var survey = Survey(Board(width, height))
  for _ in 0..1 + rng.below(5) {
    area = Area { x: rng.below(width), y: rng.below(height) }
    survey.set(area, if rng.below(4) == 0 { :stuck } else { :dead })
  }

  expect_best_layout(survey, Order { words, font: :small, alignment: Alignment.all[rng.below(3)] })
}

test "a page whose rows have room for different words gets the model's line breaks" (seed: u64) {
  set_time_limit(120s)
  var rng = random.new(seed)
  texts = List.filled_by(2 + rng.below(4), _ => ["E", "L", "B8"][rng.below(3)])
  message = markup.parse("[font=small] {texts.join(" ")}")
  (width, height) = (19 + rng.below(12), 11 + rng.below(14))
  var board = Board(width, height)
  for _ in 0..1 + rng.below(3) {
    y = rng.below(height - 3)
    board.set(Area { x: 0, y, width: 1 + rng.below(width - 9), height: 4 }, :dead)
  }

  layout = lay_out(message, Survey(board)) else panic("the right of the board has room")
  expect_best_breaks(Case { board, font: :small }, layout, message.words)
}

test "wherever one pixel sticks, each place has the wrong pixels that the model counts" {
  chosen_font = each(Font.all)
  (width, height) = (chosen_font.width + 2, chosen_font.height + 2)
  stuck = Area { x: each(0..width), y: each(0..height) }
  survey = damaged(width, height, stuck, :stuck)
  model = Case { board: survey.board, font: chosen_font }
  for y in 0..=2 {
    for x in 0..=2 {
      expect survey.wrong_pixels(chosen_font, " - ", x - chosen_font.pitch(), y, Int.max_value())
        == model.wrong_pixels("-", x, y)
    }
  }
}

// ## The limit of the rule

test "stuck pixels beyond the borders never move or refuse a line" {
  chosen_font = each(Font.all)
  message = markup.parse("[font={chosen_font.name}] LOT 3")
  var survey = Survey(Board(70, 15))
  healthy = lay_out(message, survey) else panic("it fits")
  line = healthy.pages[0].lines[0]
  survey.set(Area { x: 0, y: 0, width: 70, height: 15 }, :stuck)

  // These are the seven cells, with the blank one at each end, and their borders.
  (width, height) = (7 * chosen_font.pitch() + 1, chosen_font.height + 2)
  survey.set(Area { x: line.x - chosen_font.pitch() - 1, y: line.y - 1, width, height }, :ok)
  expect lay_out(message, survey) == healthy
}

// This is the one exception, which README.md gives under Legibility.
test "a far-off stuck pixel that spills onto a dead one can make a better layout legible" {
  var survey = damaged(15, 5, Area { x: 4, y: 0, height: 5 })
  survey.set(Area { x: 13, y: 0 }, :dead)
  survey.set(Area { x: 14, y: 1, height: 2 }, :stuck)
  expect outline("A C", survey) == "small: A || C"

  survey.set(Area { x: 14, y: 0 }, :stuck)
  expect outline("A C", survey) == "small: A C"
}

const worn_patches: List<Patch> = [:pixel, :row, :column, :corner]

// Returns a survey, and a message that has many ways to break. Pixels may have failed already, but
// in one way only: a stuck one that spills onto a dead one can offset another stuck one.
fn random_scene(edit rng: random.Rng) -> (Survey, Message) {
  var order = random_order(edit rng)
  if rng.below(2) == 0 {
    for edit word in order.words { word.break_before = :space }
  }

  var survey = Survey(Board(16 + rng.below(40), 9 + rng.below(32)))
  kind = random_failure(edit rng)
  for _ in 0..rng.below(3) {
    survey.set(random_area(edit rng, survey.board, worn_patches), kind) catch _ {
      panic("it's on the board")
    }
  }

  (survey, markup.parse(order.markup()) catch _ { panic("it's valid") })
}

// Fails some of the pixels that still work, apart from those that are spared.
fn wear(edit survey: Survey, edit rng: random.Rng, is_spared: fn(Int, Int) -> Bool) {
  (area, kind) = (random_area(edit rng, survey.board, worn_patches), random_failure(edit rng))
  var board = copy survey.board
  for y in area.y..area.y + area.height {
    for x in area.x..area.x + area.width {
      if board.pixel(x, y) is :ok and not is_spared(x, y) { board.set(Area { x, y }, kind) }
    }
  }

  survey = Survey(board)
}

// Whether a pixel is in one of the layout's cells or their borders, on any page.
fn touches(layout: Layout, x: Int, y: Int) -> Bool {
  pitch = layout.font.pitch()
  layout.pages.any(page => page.lines.any(line => {
    -pitch - 1 <= x - line.x < (line.text().size + 1) * pitch
      and -1 <= y - line.y <= layout.font.height
  }))
}

test "failed pixels beyond the borders change nothing about a layout" (seed: u64) {
  set_time_limit(120s)
  var rng = random.new(seed)
  var (survey, message) = random_scene(edit rng)
  before = lay_out(message, survey) else return
  for _ in 0..4 {
    wear(edit survey, edit rng, (x, y) => touches(before, x, y))
    expect lay_out(message, survey) == before
  }
}

test "damage that leaves a layout legible changes neither its font nor its breaks" (seed: u64) {
  set_time_limit(120s)
  var rng = random.new(seed)
  var (survey, message) = random_scene(edit rng)
  before = lay_out(message, survey) else return
  for _ in 0..6 {
    wear(edit survey, edit rng, (_, _) => false)
    if not before.is_faithful(message, survey.board) { return }

    after = lay_out(message, survey) else panic("a legible message was refused")
    expect after.font == before.font
    expect words_shown(after) == words_shown(before)
  }
}
