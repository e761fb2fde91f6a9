// Chooses a message's font and layout, or says why there's none.
import ./board { Board }
import ./font { Font }
import ./layout { Layout }
import ./markup { Message }
import ./placing
import ./rejection { Rejection }
import ./survey { Survey }
import ./wrapping

// A driver has time for this many pages, so a smaller font isn't worth it to have fewer.
const comfortable_pages = 2

pub fn lay_out(message: Message, survey: Survey) -> Layout? {
  claim if result is some(layout) { layout.conveys(message, survey.board) }

  var layout = try choose_font(message, survey)
  for edit page in layout.pages {
    placing.place(edit page, layout.font, message.alignment, survey)
  }

  if not layout.is_faithful(message, survey.board) { panic("the search found a bad layout") }
  layout
}

// Explains why `lay_out` found nothing.
pub fn refusal(message: Message, board: Board) -> Rejection {
  smallest = message.font else Font.small
  if message.words.first_where(word => smallest.text_width(word.text) > board.width) is some(word) {
    return :too_wide(word.text)
  }

  repaired = Survey(Board(board.width, board.height))
  if choose_font(message, repaired) is none { :too_long } else { :illegible }
}

// Takes the largest font that needs no more than `comfortable_pages`, or else the largest of those
// that need the fewest.
fn choose_font(message: Message, survey: Survey) -> Layout? {
  var best: Layout? = none
  for font in Font.all {
    if message.font is some(wanted) and font != wanted { continue }
    pages = wrapping.wrap(message.words, font, survey) else continue
    if pages.size <= comfortable_pages { return Layout { font, pages } }
    if best is some(larger) and larger.pages.size <= pages.size { continue }
    best = Layout { font, pages }
  }

  best
}
