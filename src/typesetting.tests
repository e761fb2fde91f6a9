import ./board { Area, Height, Pixel, Width }

fn damaged(width: Width, height: Height, area: Area, kind: Pixel = :dead) -> Survey {
  var survey = Survey(Board(width, height))
  survey.set(area, kind) catch _ { panic("the area isn't on the board") }
  survey
}

// Returns the font and the breaks, or else the refusal's code.
fn outline(text: Str, survey: Survey = Survey(Board(60, 20))) -> Text {
  message = markup.parse(text)
  layout =
    lay_out(message, survey) else return refusal(message, survey.board).reply().words().list()[1]
  pages = layout.pages.map(page => page.lines.map(line => line.text()).join(" | "))
  "{layout.font.name}: {pages.join(" || ")}"
}

// The usual board here has two lines of 7 large or 10 medium characters, or three of 12 small ones.
expect outline("ROAD CLOSED") == "large: ROAD | CLOSED"
expect outline("ROAD CLOSED USE EXIT_12") == "large: ROAD | CLOSED || USE | EXIT 12"
expect outline("ACCIDENT AHEAD") == "medium: ACCIDENT | AHEAD"
expect outline("CONSTRUCTION") == "small: CONSTRUCTION"

expect outline("ROAD CLOSED AHEAD USE NEXT EXIT")
  == "medium: ROAD | CLOSED || AHEAD USE | NEXT EXIT"

expect outline("[font=small] ROAD CLOSED") == "small: ROAD CLOSED"
expect outline("A [line] B [page] C [page] D") == "large: A | B || C || D"
expect outline("A [line] B [line] C [page] D [page] E") == "small: A | B | C || D || E"

expect outline("DEMONSTRATION") == "too_wide"
expect outline("[font=large] ACCIDENT") == "too_wide"
expect outline("A [page] ".repeat(6)) == "large: A || A || A || A || A || A"
expect outline("A [page] ".repeat(7)) == "too_long"
expect outline("[font=large] A", Survey(Board(60, 8))) == "too_long"

test "dead rows cost a line, then the font, and then the message" {
  (rows, expected) =
    each((10, "large: ROAD || CLOSED"), (15, "small: ROAD CLOSED"), (19, "illegible"))
  survey = damaged(60, 20, Area { x: 0, y: 0, width: 60, height: rows })
  expect outline("ROAD CLOSED", survey) == expected
}

test "a word with nowhere to move is shown while it's nearest to itself, and refused from a tie" {
  for (dead_pixels, expected) in [(1, "medium: ICE"), (2, "illegible"), (4, "illegible")] {
    survey = damaged(17, 7, Area { x: 13, y: 6, width: dead_pixels })
    expect outline("[font=medium] ICE", survey) == expected
  }
}
