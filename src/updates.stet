// The rules for giving an active message new words, which README.md has under Updates.
//
// An update restarts a pass when it sends the message back to its first page. In each function,
// `message` is the new words, and `layout` is theirs.
import ./activation { Activation, a_pass_reaches_every_page, slots }
import ./layout { Layout }
import ./markup { Message }
import ./pass { Pace, Pass }
import ./rejection { Rejection }
import ./timeline { is_on_top, is_settled, is_sound }

// Returns why the words can't be changed now, if they can't.
pub fn refusal(active: Activation, message: Message, layout: Layout, now: Int) -> Rejection? {
  if not has_time_for_words(active, message, layout, now) {
    return :too_short(Pace(message, layout).pass_seconds())
  }

  // If a pass could be restarted twice, updates could keep it from ever finishing.
  if active.pass.is_restarted and restarts_pass(active, message, layout) {
    return :too_soon(active.pass.left_ms(active.pace()))
  }

  none
}

pub fn apply(edit active: Activation, message: Message, layout: Layout) {
  if restarts_pass(active, message, layout) { active.pass = Pass.restarted() }
  active.message = message
  active.layout = layout
}

// A pass can only go on at the same pace. If it has several pages, what drivers have read of them
// has to stay as it was.
fn restarts_pass(active: Activation, message: Message, layout: Layout) -> Bool {
  claim result == must_restart(active, message, layout)

  earlier = active.layout else return false
  if not active.pass.has_begun() { return false }
  pace = Pace(message, layout)
  if pace != active.pace() { return true }
  if pace.page_count == 1 { return false }
  for index, page in layout.pages {
    if active.pass.has_shown_page(pace, index) and page.words() != earlier.pages[index].words() {
      return true
    }
  }

  false
}

// Whether the lifetime would cut none of the new words off. With less than a pass left, several
// pages have to keep their pace and their pass, and any that changes has to come up in time.
fn has_time_for_words(active: Activation, message: Message, layout: Layout, now: Int) -> Bool {
  claim result == fits_lifetime(active, message, layout, now)

  pace = Pace(message, layout)
  if pace.can_be_read_in(active.expires_at - now) { return true }

  earlier = active.layout else return false
  if pace != active.pace() or restarts_pass(active, message, layout) { return false }
  for index, page in layout.pages {
    if page.words() != earlier.pages[index].words() and not comes_to_page(active, index, now) {
      return false
    }
  }

  true
}

// Whether a page that has had no time in this pass would come up within the lifetime. A sharing
// message either finishes its pass or expires before it.
fn comes_to_page(active: Activation, index: Int, now: Int) -> Bool {
  if active.is_sharing { return active.has_time_for_turn(now) }
  active.pass.shows_page_within(active.pace(), index, active.expires_at - now)
}

// ## The terms that the claims use

// README.md's rule for the updates that restart a pass.
pub spec fn must_restart(active: Activation, message: Message, layout: Layout) -> Bool {
  active.pass.elapsed_ms >= 1
    and active.layout is some(was)
    and (was.pages.size != layout.pages.size
      or active.message.page_seconds != message.page_seconds
      or (was.pages.size > 1 and any page in 0..was.pages.size {
        active.has_shown_page(page) and was.pages[page].words() != layout.pages[page].words()
      }))
}

// README.md's rule for the updates that aren't `too_short`.
pub spec fn fits_lifetime(active: Activation, message: Message, layout: Layout, now: Int) -> Bool {
  if layout.pages.size == 1 { return true }
  if now + layout.pages.size * (message.page_seconds * 1000) <= active.expires_at { return true }
  active.layout is some(was)
    and was.pages.size == layout.pages.size
    and active.message.page_seconds == message.page_seconds
    and not must_restart(active, message, layout)
    and every page in 0..layout.pages.size {
      was.pages[page].words() == layout.pages[page].words() or would_come_up(active, page, now)
    }
}

spec fn would_come_up(active: Activation, page: Int, now: Int) -> Bool {
  if active.is_sharing { return active.slot().can_finish(now) }
  now + page * active.page_ms() - active.pass.elapsed_ms < active.expires_at
}

// It has other words, and nothing else has changed but that its pass may have been restarted.
pub spec fn is_reworded(latest: Activation, earlier: Activation) -> Bool {
  layout = latest.layout else return false
  latest == Activation { ..earlier, message: latest.message, layout, pass: latest.pass }
    and if must_restart(earlier, latest.message, layout) {
      latest.pass.elapsed_ms == 0 and latest.pass.is_restarted
    } else {
      latest.pass == earlier.pass
    }
}

// A page needs no time of its own if it has the words that it had, and comes when it would have.
pub spec fn reaches_every_new_page(
  latest: Activation,
  earlier: Activation,
  within_ms: Int,
) -> Bool {
  latest.layout is some(layout) and every page in 0..layout.pages.size {
    (any ms in 0..within_ms { latest.page_after(layout, ms) == page })
      or (latest.has_pace_of(earlier)
        and earlier.layout is some(was)
        and was.pages[page].words() == layout.pages[page].words())
  }
}

// ## Why no new words are cut off

pub proof fn new_words_have_their_time(earlier: Activation, latest: Activation, now: Int) {
  require is_reworded(latest, earlier), earlier.slot().is_sound(), now < earlier.expires_at
  require latest.layout is some(layout) and fits_lifetime(earlier, latest.message, layout, now)
  claim reaches_every_new_page(latest, earlier, latest.expires_at - now)

  layout = latest.layout else return
  left_ms = latest.expires_at - now
  if layout.pages.size == 1 or left_ms >= layout.pages.size * latest.page_ms() {
    a_pass_reaches_every_page(latest, left_ms)
    return
  }

  prove every page in 0..layout.pages.size {
    if not earlier.has_shown_page(page) and would_come_up(earlier, page, now) {
      any ms in 0..left_ms { latest.page_after(layout, ms) == page }
    }
  } by {
    // The pass goes on, so the new page is up just when the old one would have been.
    prove latest.page_after(layout, page * earlier.page_ms() - earlier.pass.elapsed_ms) == page
  }
}

// ## Why an update brings on no turn

pub proof fn new_words_leave_it_settled(
  before: [Activation],
  index: Int,
  latest: Activation,
  now: Int,
  is_lit: Bool,
) {
  require 0 <= index < before.size, is_sound(slots(before)), is_settled(slots(before), now, is_lit)

  spec earlier = before[index]
  spec after = slots(before.with_item_at(index, latest))

  require earlier.layout is not none, is_reworded(latest, earlier)
  require latest.layout is some(layout) and fits_lifetime(earlier, latest.message, layout, now)

  claim is_settled(after, now, is_lit)

  prove every i in 0..before.size { is_on_top(after, i, now) == is_on_top(slots(before), i, now) }
}
