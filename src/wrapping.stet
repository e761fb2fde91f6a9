// Breaks words into lines and pages, around the failed pixels.
//
// Taking as many words as possible at each step never does harm, since the tail of a legible line
// is legible where it stands. So this finds the fewest pages that any layout could have.
import ./font { Font }
import ./layout { Line, Page, max_pages }
import ./markup { Word }
import ./survey { Survey }

// A line that holds words[start..end].
data Span { start: Int, end: Int, x: Int, y: Int }

// Returns none if the words can't be shown in this font. Each line is put somewhere legible, with
// no regard for how it looks.
pub fn wrap(words: [Word], font: Font, survey: Survey) -> List<Page>? {
  var pages = List<Page>(), start = 0
  while start < words.size {
    if pages.size == max_pages { return none }
    rest = until_page_break(words[start..])
    spans = fill_page(rest, font, survey)
    start += (try spans.last()).end
    lines = spans.map(span => Line {
      words: rest[span.start..span.end].map(word => word.text),
      x: span.x,
      y: span.y,
    })

    pages.push(Page { lines })
  }

  pages
}

fn until_page_break(words: [Word]) -> [Word] {
  for index in 1..words.size {
    if words[index].break_before is :page { return words[..index] }
  }

  words
}

// Returns the lines that get the most words onto one page. Of those it takes the fewest lines, and
// then the latest breaks. Where the lines are legible plays no part, since they'll be moved.
fn fill_page(words: [Word], font: Font, survey: Survey) -> List<Span> {
  row_count = max(survey.board.height - font.height + 1, 0)  // The font may be too tall.

  // Each round adds a line. above[y] has the best lines so far that let the next start at row y.
  var above = List<List<Span>?>.filled(row_count, []), fullest = List<Span>()
  while word_count(fullest) < words.size {
    var next_above = List<List<Span>?>.filled(row_count, none), best: List<Span>? = none
    for y in 0..row_count {
      if above[y] is some(earlier)
          and longest_line(words, word_count(earlier), y, font, survey) is some(span) {
        spans = earlier + [span]
        if best is not some(rival) or ends_from_last(spans) > ends_from_last(rival) { best = spans }
      }

      if y + font.line_pitch() < row_count { next_above[y + font.line_pitch()] = best }
    }

    spans = best else break
    if word_count(spans) > word_count(fullest) { fullest = spans }
    above = next_above
  }

  fullest
}

fn ends_from_last(spans: [Span]) -> List<Int> { spans.reversed().map(span => span.end) }

fn word_count(spans: [Span]) -> Int { spans.last()?.end else 0 }

fn longest_line(words: [Word], start: Int, y: Int, font: Font, survey: Survey) -> Span? {
  var best = Span { start, end: start, x: 0, y }

  // Further right than this, there's no room for a line that's longer than the best.
  var last_x = survey.board.width - font.text_width(words[start].text)
  for x in 0..survey.board.width {
    if x > last_x { break }
    end = start + legible_words(words[start..], x, y, font, survey)
    if end <= best.end { continue }
    best = Span { start, end, x, y }
    if end == words.size or words[end].break_before is not :space { break }
    characters = words[start..=end].sum(word => word.text.size) + (end - start)
    last_x = survey.board.width + 1 - characters * font.pitch()
  }

  if best.end > start { best } else { none }
}

// Counts how many of the words can go on a line that starts at x and y.
fn legible_words(words: [Word], x: Int, y: Int, font: Font, survey: Survey) -> Int {
  if not survey.is_legible(font, ' ', x - font.pitch(), y) { return 0 }
  var left = x
  for count, word in words {
    if count > 0 and word.break_before is not :space { return count }
    for char in word.text.bytes {
      if not survey.is_legible(font, char, left, y) { return count }
      left += font.pitch()
    }

    if not survey.is_legible(font, ' ', left, y) { return count }
    left += font.pitch()
  }

  words.size
}
