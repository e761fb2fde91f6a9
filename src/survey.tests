import ./picture { Picture }

data Change { x: u8, y: u8, width: u8, height: u8, kind: Pixel }

test "after any changes, the survey agrees with drawing each character" (
  changes: [Change; 4],
  font: Font,
  pick: u8,
) {
  var survey = Survey(Board(14, 11))
  for Change { x, y, width, height, kind } in changes {
    survey.set(Area { x: x % 12, y: y % 9, width: 1 + width % 3, height: 1 + height % 3 }, kind)
  }

  char = alphabet[pick % alphabet.size]
  for y in 0..=11 - font.height {
    for x in -font.pitch()..16 {
      var picture = Picture.blank(survey.board)
      expect survey.is_legible(font, ' ', x, y) == picture.is_legible(font, ' ', x, y)
      if char == ' ' { continue }

      is_inside = 0 <= x <= 14 - font.width
      if is_inside { picture.draw(survey.board, font, font.shape(char), x, y) }
      expect survey.is_legible(font, char, x, y)
        == (is_inside and picture.is_legible(font, char, x, y))
    }
  }
}

test "a blank cell that's just off the board is read with its border, like any other" {
  (column, left) = each((7, 3), (7, 8), (0, -4), (13, 14))  // The first two are on the board.
  var survey = Survey(Board(14, 5))
  survey.set(Area { x: column, y: 0, height: 5 }, :stuck)
  expect not survey.is_legible(:small, ' ', left, 0)
}
