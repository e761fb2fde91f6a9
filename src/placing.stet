// Aligns a page's lines, and shifts them away from failed pixels.
import ./font { Font }
import ./layout { Line, Page }
import ./markup { Alignment }
import ./survey { Survey }

// Fewer wrong pixels always win. After that, it's the distance from where the lines would be on a
// healthy board.
data Cost { wrong_pixels: Int = 0, shift: Int = 0 }

Cost is Ordered

fn Cost.plus(self, other: Cost) -> Cost {
  Cost { wrong_pixels: @wrong_pixels + other.wrong_pixels, shift: @shift + other.shift }
}

data Spot { x: Int, y: Int, cost: Cost }

// Spots for a page's first lines.
data Plan { spots: List<Spot> = [], cost: Cost = Cost {} }

// Moves the lines to their cheapest legible spots. They have to be in legible ones already.
pub fn place(edit page: Page, font: Font, alignment: Alignment, survey: Survey) {
  text_height = page.lines.size * font.line_pitch() - font.line_gap
  ideal_top = (survey.board.height - text_height) / 2
  row_count = survey.board.height - font.height + 1

  // above[y] is the cheapest plan for the lines so far that lets the next one start at row y.
  var above = List<Plan?>.filled(row_count, Plan {}), best: Plan? = none
  for index, line in page.lines {
    text = line.text()
    ideal = Spot {
      x: aligned_x(alignment, survey.board.width - font.text_width(text)),
      y: ideal_top + index * font.line_pitch(),
      cost: Cost {},
    }

    var next_above = List<Plan?>.filled(row_count, none)
    best = none
    for y in 0..row_count {
      if above[y] is some(plan) and best_in_row(text, y, ideal, font, survey) is some(spot) {
        cost = plan.cost.plus(spot.cost)
        if best is not some(rival) or cost < rival.cost {
          best = Plan { spots: plan.spots + [spot], cost }
        }
      }

      if y + font.line_pitch() < row_count { next_above[y + font.line_pitch()] = best }
    }

    above = next_above
  }

  for index, spot in (best else panic("the lines had no legible spots")).spots {
    page.lines[index].x = spot.x
    page.lines[index].y = spot.y
  }
}

fn aligned_x(alignment: Alignment, spare_columns: Int) -> Int {
  match alignment {
    :left => 0
    :center => spare_columns / 2
    :right => spare_columns
  }
}

// Searches outward from the ideal column, so a spot has to have fewer wrong pixels to be better.
fn best_in_row(text: Str, y: Int, ideal: Spot, font: Font, survey: Survey) -> Spot? {
  padded = " {text} "
  last_x = survey.board.width - font.text_width(text)
  var best: Spot? = none, to_beat = Int.max_value()
  for offset in 0..=max(ideal.x, last_x - ideal.x) {
    for x in [ideal.x - offset, ideal.x + offset] {
      if not (0 <= x <= last_x) { continue }
      wrong_pixels =
        survey.wrong_pixels(font, padded, x - font.pitch(), y, below: to_beat) else continue
      best = Spot { x, y, cost: Cost { wrong_pixels, shift: offset + (y - ideal.y).abs() } }
      if wrong_pixels == 0 { return best }
      to_beat = wrong_pixels
    }
  }

  best
}
