import ./board { Board }
import ./requests { ask }

const request_forms: List<Text> = [
  "STORE m ?",
  "UPDATE m ?",
  "GET ?",
  "DELETE ?",
  "PREVIEW ?",
  "ACTIVATE m ? ?",
  "ACTIVATE m ? ? share",
  "CANCEL ?",
  "STATUS ?",
  "LIST",
  "VIEW",
  "PIXELS dead ? ?",
  "PIXELS stuck ? ? ? ?",
  "FAULTS",
  "LIGHT ?",
  "TEMPERATURE ?",
  "INFO",
  "ADVANCE ?",
  "? ?",
]

type Argument = small(u8) | number(Int) | text(Text) | known_name

test "any request gets a reply that says how many lines it has" (
  requests: List<(u8, [Argument; 4])>,
) {
  var sign = Sign(Board(12, 7))
  for (pick, arguments) in requests {
    var line = ""
    for index, part in request_forms[pick % request_forms.size].split('?').list() {
      if index > 0 {
        line.add(match arguments[index - 1] {
          :small(number) => "{number % 8}"
          :number(number) => "{number}"
          :text(text) => text
          :known_name => "m"
        })
      }

      line.add(part)
    }

    reply = ask(edit sign, line)
    lines = reply.split('\n').list()
    expect lines[0].starts_with("OK") or lines[0].starts_with("ERR ")
    expect lines.size == 1 or lines[0].ends_with(" lines={lines.size - 1}")
  }
}

// ## Stuck pixels beside a character

// Returns a new sign on which `a` has been stored, and then some pixels have failed.
fn damaged(take board: Board, markup: Str, pixels: Str) -> Sign {
  var sign = Sign(board)
  for request in ["STORE a {markup}", "PIXELS {pixels}"] { expect ask(edit sign, request) == "OK" }

  sign
}

// Returns the font and the place of a message that has one line.
fn place(sign: Sign) -> Text {
  layout = sign.preview("a") catch rejection { return rejection.reply() }
  [line] = layout.pages.flat_map(page => page.lines)[..] else return "several lines"
  "{layout.font.name} at {line.x}, {line.y}"
}

test "a line moves away from a stuck column or row that would change a character" {
  (markup, pixels, expected) = each(
    ("EXIT 3", "stuck 63 0 1 28", "large at 18, 9"),
    ("[font=medium] LOT F", "stuck 0 17 96 1", "medium at 33, 9"),
    ("[font=small] GATE C", "stuck 62 0 1 28", "small at 27, 11"),
  )

  expect place(damaged(Board(96, 28), markup, pixels)) == expected
}

test "a line stays beside a dead column" {
  expect place(damaged(Board(96, 28), "EXIT 3", "dead 63 0 1 28")) == "large at 24, 9"
}

test "a character that can't get away from a stuck column or row is refused" {
  var sign = each(
    damaged(Board(8, 9), "[font=large] 3", "stuck 0 0 1 9"),
    damaged(Board(5, 8), "[font=medium] F", "stuck 0 7 5 1"),
  )

  for request in ["PREVIEW a", "ACTIVATE a 1 60"] {
    expect ask(edit sign, request).starts_with("ERR illegible ")
  }
}

test "a stuck column that would close a C costs the font" {
  expect place(damaged(Board(17, 7), "ICE", "stuck 11 0 1 7")) == "small at 1, 1"
}

test "a stuck pixel that changes neither neighbor is drawn where it is" {
  var sign = damaged(Board(17, 7), "[font=medium] ICE", "stuck 11 3")
  expect ask(edit sign, "PREVIEW a") == """
    OK font=medium pages=1 lines=8
    page 1: ICE
    .###...###..#####
    ..#...#...#.#....
    ..#...#.....#....
    ..#...#....#####.
    ..#...#.....#....
    ..#...#...#.#....
    .###...###..#####
    """
}
