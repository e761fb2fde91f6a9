test "every undamaged character reads as itself" {
  font = each(Font.all)
  for char in alphabet.bytes { expect font.reads_as(font.shape(char), char) }
}

test "an L is its left column and its bottom row" {
  font = Font.medium
  var drawn: Shape = 0
  for row in 0..7 { drawn |= font.dot(0, row) }
  for column in 0..5 { drawn |= font.dot(column, 6) }
  expect font.shape('L') == drawn
}

// A medium E differs from an F in the last four pixels of its bottom row.
fn e_without(dead_pixels: Int) -> Shape {
  var seen = Font.medium.shape('E')
  for column in 5 - dead_pixels..5 { seen ^= Font.medium.dot(column, 6) }
  seen
}

test "an E that loses its foot is legible, then ambiguous, and then an F" {
  font = Font.medium
  expect font.reads_as(e_without(1), 'E')
  expect not font.reads_as(e_without(2), 'E') and not font.reads_as(e_without(2), 'F')
  expect not font.reads_as(e_without(3), 'E') and font.reads_as(e_without(3), 'F')
}

test "a decimal point can neither vanish nor appear" {
  font = each(Font.all)
  expect not font.reads_as(0, '.')
  expect not font.reads_as(font.shape('.'), ' ')
}
