// Breaks words into lines and pages, around the failed pixels.
//
// Taking as many words as possible at each step never does harm, since the tail of a legible line
// is legible where it stands. So this finds the fewest pages that any layout could have.
import ./font { Font }
import ./layout { Line, Page, max_pages }
import ./markup { Word }
import ./survey { Survey }

// A line that holds words[start..end].
data Span { start: Int, end: Int, x: Int, y: Int }

// Returns none if the words can't be shown in this font. Each line is put somewhere legible, with
// no regard for how it looks.
pub fn wrap(words: [Word], font: Font, survey: Survey) -> List<Page>? {
  var pages = List<Page>(), start = 0
  while start < words.size {
    if pages.size == max_pages { return none }
    rest = until_page_break(words[start..])
    spans = fill_page(rest, font, survey)
    start += (try spans.last()).end
    lines = spans.map(span => Line {
      words: rest[span.start..span.end].map(word => word.text),
      x: span.x,
      y: span.y,
    })

    pages.push(Page { lines })
  }

  pages
}

fn until_page_break(words: [Word]) -> [Word] {
  for index in 1..words.size {
    if words[index].break_before is :page { return words[..index] }
  }

  words
}

// Returns the lines that get the most words onto one page.
fn fill_page(words: [Word], font: Font, survey: Survey) -> List<Span> {
  // best_by_row[y] is the best page whose last line starts no lower than row y.
  var best_by_row = List<List<Span>>(), best = List<Span>()
  for y in 0..=survey.board.height - font.height {
    var spans: List<Span> = best_by_row.get(y - font.line_pitch()) else []
    if longest_line(words, word_count(spans), y, font, survey) is some(span) { spans.push(span) }
    if (word_count(spans), -spans.size) > (word_count(best), -best.size) { best = spans }
    best_by_row.push(best)
  }

  best
}

fn word_count(spans: [Span]) -> Int { spans.last()?.end else 0 }

fn longest_line(words: [Word], start: Int, y: Int, font: Font, survey: Survey) -> Span? {
  if start == words.size { return none }
  var best = Span { start, end: start, x: 0, y }
  for x in 0..survey.board.width {
    end = start + legible_words(words[start..], x, y, font, survey)
    if end <= best.end { continue }
    best = Span { start, end, x, y }

    // Stop if no place further right could take another word.
    if end == words.size or words[end].break_before is not :space { break }
    characters = words[start..=end].sum(word => word.text.size) + (end - start)
    if x + characters * font.pitch() > survey.board.width { break }
  }

  if best.end > start { best } else { none }
}

// Counts how many of the words can go on a line that starts at x and y.
fn legible_words(words: [Word], x: Int, y: Int, font: Font, survey: Survey) -> Int {
  if not survey.is_legible(font, ' ', x - font.pitch(), y) { return 0 }
  var left = x
  for count, word in words {
    if count > 0 and word.break_before is not :space { return count }
    for char in word.text.bytes {
      if not survey.is_legible(font, char, left, y) { return count }
      left += font.pitch()
    }

    if not survey.is_legible(font, ' ', left, y) { return count }
    left += font.pitch()
  }

  words.size
}
