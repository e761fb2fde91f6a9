import ./board { Area, Board, Pixel }
import ./wrapping

// Returns where the lines go in the medium font, on a board of 31 by 20 pixels.
fn spots(text: Str, faults: [(Area, Pixel)] = []) -> List<(Int, Int)> {
  var survey = Survey(Board(31, 20))
  for (area, kind) in faults { survey.set(area, kind) }
  message = markup.parse(text)
  var pages = wrapping.wrap(message.words, :medium, survey) else panic("it doesn't fit")
  place(edit pages[0], :medium, message.alignment, survey)
  pages[0].lines.map(line => (line.x, line.y))
}

expect spots("ICE") == [(7, 6)]
expect spots("GO SLOW") == [(10, 2), (4, 11)]
expect spots("[align=left] GO SLOW") == [(0, 2), (0, 11)]
expect spots("[align=right] GO SLOW") == [(20, 2), (8, 11)]

test "text stays where it is if a dead pixel is one that it leaves dark" {
  expect spots("ICE", [(Area { x: 15, y: 9 }, :dead)]) == [(7, 6)]
}

test "text moves off a failed pixel even if it would be legible there" {
  expect spots("ICE", [(Area { x: 23, y: 12 }, :dead)]) == [(7, 5)]
  expect spots("ICE", [(Area { x: 23, y: 11 }, :stuck)]) == [(7, 5)]
}

test "a line that moves pushes the next one ahead of it" {
  expect spots("GO SLOW", [(Area { x: 0, y: 0, width: 31, height: 4 }, :dead)])
    == [(10, 4), (4, 13)]
}

test "lines part around dead rows" {
  expect spots("GO SLOW", [(Area { x: 0, y: 8, width: 31, height: 4 }, :dead)])
    == [(10, 1), (4, 12)]
}
