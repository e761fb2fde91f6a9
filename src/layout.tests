import ./board { Area }

fn line(text: Str, x: Int, y: Int) -> Line {
  Line { words: text.words().map(word => copy word), x, y }
}

fn passes(message: Str, take lines: List<Line>, board: Board = Board(30, 16)) -> Bool {
  Layout { font: :medium, pages: [Page { lines }] }.is_faithful(markup.parse(message), board)
}

test "a picture has the stuck pixels and lacks the dead ones" {
  var board = Board(11, 5)
  board.set(Area { x: 1, y: 0 }, :dead)
  board.set(Area { x: 10, y: 2 }, :stuck)
  expect Page { lines: [line("HI", 1, 0)] }.picture(:small, board).rows() == [
    "....#.###..",
    ".#..#..#...",
    ".####..#..#",
    ".#..#..#...",
    ".#..#.###..",
  ]
}

test "the check wants every word, whole and in order" {
  expect passes("GO SLOW", [line("GO", 0, 0), line("SLOW", 7, 9)])
  expect not passes("GO SLOW", [line("GO", 0, 0)])
  expect not passes("GO SLOW", [line("GO", 0, 0), line("SLO", 0, 9)])
  expect not passes("GO SLOW", [line("GO SL", 0, 0), line("OW", 0, 9)])
  expect not passes("GO SLOW", [line("SLOW", 0, 0), line("GO", 0, 9)])
  expect not passes("GO_SLOW", [line("GO", 0, 0), line("SLOW", 0, 9)])
}

// In an outline, each / starts a page and each | starts a line.
fn outline_passes(message: Str, outline: Str) -> Bool {
  pages = outline.split('/').map(page => {
    texts = page.split('|').list()
    Page { lines: List.filled_by(texts.size, row => line(texts[row], 0, 9 * row)) }
  })

  Layout { font: :medium, pages }.is_faithful(markup.parse(message), Board(30, 16))
}

test outline_passes {
  "A B C", "A|B/C"                 => true
  "A [line] B C", "A|B C"          => true
  "A [line] B C", "A/B C"          => true
  "A [line] B C", "A B|C"          => false
  "A B [page] C", "A|B/C"          => true
  "A B [page] C", "A B|C"          => false
  "A B [page] C", "A/B|C"          => false
  "[page] A [line]", "A"           => true
  "[font=medium] A", "A"           => true
  "[font=small] A", "A"            => false
  "A B C D E F", "A/B/C/D/E/F"     => true
  "A B C D E F G", "A/B/C/D/E/F/G" => false
  "A B", "A|/B"                    => false
}

test "the check refuses an empty page" {
  pages: List<Page> = [Page { lines: [line("A", 0, 0)] }, Page { lines: [] }]
  expect not Layout { font: :medium, pages }.is_faithful(markup.parse("A"), Board(30, 16))
}

test "the check refuses a line that's over an edge, or too near or above the one before it" {
  (x, y) = each((-1, 9), (8, 9), (0, 10), (0, 8))
  expect not passes("GO SLOW", [line("GO", 0, 0), line("SLOW", x, y)])
  expect not passes("GO SLOW", [line("GO", 0, 9), line("SLOW", 0, 0)])
}

test "the check refuses an E that has become an F" {
  var board = Board(30, 16)
  board.set(Area { x: 13, y: 6, width: 4 }, :dead)
  expect not passes("ICE", [line("ICE", 0, 0)], board)
  expect passes("ICE", [line("ICE", 0, 7)], board)
}

test "the check refuses stuck pixels that make a decimal point beside a line" {
  var board = Board(30, 16)
  board.set(Area { x: 7, y: 5, width: 2, height: 2 }, :stuck)
  expect not passes("5", [line("5", 12, 0)], board)
  expect not passes("5", [line("5", 0, 0)], board)
  expect passes("5", [line("5", 18, 0)], board)
}

test "the check refuses an F that a stuck row under it makes an E, until a dark row parts them" {
  var board = Board(30, 16)
  board.set(Area { x: 0, y: 8, width: 30 }, :stuck)
  expect not passes("F", [line("F", 12, 1)], board)
  expect passes("F", [line("F", 12, 0)], board)
}

test "the check refuses an E that has become an F, even if its border would make up for it" {
  var board = Board(30, 16)
  board.set(Area { x: 13, y: 6, width: 4 }, :dead)
  board.set(Area { x: 13, y: 7, width: 4 }, :stuck)
  expect not passes("ICE", [line("ICE", 0, 0)], board)
}
