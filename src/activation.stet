// One active message: what its client asked for, its layout, and how long it has shown.
import ./board { Board }
import ./layout { Layout }
import ./markup { Message }
import ./name { Name }
import ./pass { Pace, Pass }
import ./shortcuts
import ./timeline { Slot }

// A higher priority is more urgent.
pub type Priority = Int where 1 <= it <= 255

pub data Tally { shown_ms: Int = 0, passes: Int = 0 }

pub data Activation {
  name: Name,
  message: Message,
  layout: Layout?,  // This is none while failed pixels make the message illegible.
  priority: Priority,
  expires_at: Int,
  is_sharing: Bool = false,

  // This goes up each time that it goes to the back of its queue.
  laps: Int = 0,

  tally: Tally = Tally {},
  pass: Pass = Pass(),
}

pub fn Activation.can_show(self, time: Int) -> Bool { @layout is not none and time < @expires_at }

pub fn Activation.pace(self) -> Pace {
  Pace { page_count: @layout?.pages.size else 0, page_seconds: @message.page_seconds }
}

pub fn Activation.has_time_for_turn(self, now: Int) -> Bool {
  @pass.can_be_read_in(@pace(), @expires_at - now)
}

pub fn Activation.is_in_queue(self, priority: Priority) -> Bool {
  @is_sharing and @priority == priority
}

// Each time that a message comes onto the sign, it starts from its first page.
pub fn Activation.page_index(self, layout: Layout) -> Int {
  claim result == @page_after(layout, 0)

  @pass.page_index(Pace(@message, layout))
}

pub fn Activation.show_for(edit self, ms: Int) {
  proved require @layout is not none and @slot().is_sound() and ms >= 0
  claim @slot() == shortcuts.shown_for((old self).slot(), ms) and @has_message_of(old self)

  passes = @pass.advance(@pace(), ms)
  @tally.shown_ms += ms
  @tally.passes += passes
  if @is_sharing { @laps += passes }
}

// ## The terms that the claims use

pub spec fn Activation.slot(self) -> Slot {
  page_count = if @layout is some(layout) { layout.pages.size } else { 0 }
  Slot {
    priority: @priority,
    is_sharing: @is_sharing,
    is_legible: @layout is not none,
    has_one_page: page_count == 1,
    pass_ms: page_count * (@message.page_seconds * 1000),
    expires_at: @expires_at,
    laps: @laps,
    into_pass_ms: @pass.elapsed_ms,
    is_restarted: @pass.is_restarted,
    shown_ms: @tally.shown_ms,
    passes: @tally.passes,
  }
}

pub spec fn slots(activations: [Activation]) -> [Slot] {
  claim result.size == activations.size
  claim every i in 0..activations.size { result[i] == activations[i].slot() }

  activations.map(each => each.slot())
}

// It has no layout, or one that conveys its message on this board.
pub spec fn Activation.suits(self, board: Board) -> Bool {
  if @layout is some(layout) { layout.conveys(@message, board) }
}

pub spec fn Activation.has_message_of(self, other: Activation) -> Bool {
  @name == other.name and @message == other.message and @layout == other.layout
}

pub spec fn have_same_messages(a: [Activation], b: [Activation]) -> Bool {
  a.size == b.size and every i in 0..a.size { a[i].has_message_of(b[i]) }
}

pub spec fn Activation.page_ms(self) -> Int { @message.page_seconds * 1000 }

// The page that's up once it has stayed on the sign for `ms` more.
pub spec fn Activation.page_after(self, layout: Layout, ms: Int) -> Int {
  (@pass.elapsed_ms + ms).floor_div(@message.page_seconds * 1000)
    .floor_mod(max(layout.pages.size, 1))
}

pub spec fn Activation.reaches_every_page(self, within_ms: Int) -> Bool {
  @layout is some(layout) and every page in 0..layout.pages.size {
    any ms in 0..within_ms { @page_after(layout, ms) == page }
  }
}

// Whether a page has had a millisecond or more in this pass.
pub spec fn Activation.has_shown_page(self, page: Int) -> Bool {
  @pass.elapsed_ms - page * (@message.page_seconds * 1000) >= 1
}

pub spec fn Activation.has_pace_of(self, other: Activation) -> Bool {
  @layout?.pages.size == other.layout?.pages.size
    and @message.page_seconds == other.message.page_seconds
}

// It's just as far into the same pass, and all that drivers have read of several pages still
// stands.
pub spec fn Activation.continues(self, earlier: Activation) -> Bool {
  @name == earlier.name
    and @pass == earlier.pass
    and @has_pace_of(earlier)
    and @layout is some(layout)
    and earlier.layout is some(was)
    and (layout == was or layout.pages.size == 1 or every page in 0..layout.pages.size {
      if @has_shown_page(page) { layout.pages[page].words() == was.pages[page].words() }
    })
}

// Its pass has had no time, or it's where one of these was, with the same words.
pub spec fn Activation.has_pass_from(self, before: [Activation]) -> Bool {
  @pass.elapsed_ms == 0
    or any earlier in before { @has_message_of(earlier) and @pass == earlier.pass }
}

// ## Why one pass is enough, whichever page it starts on

pub proof fn a_pass_reaches_every_page(activation: Activation, within_ms: Int) {
  require activation.layout is some(layout)
    and within_ms > 0
    and (layout.pages.size == 1 or within_ms >= layout.pages.size * activation.page_ms())
  claim activation.reaches_every_page(within_ms)

  layout = activation.layout else return
  page_ms = activation.page_ms()
  prove every page in 0..layout.pages.size {
    any ms in 0..within_ms { activation.page_after(layout, ms) == page }
  } by {
    turns = (page - activation.page_after(layout, 0)).floor_mod(layout.pages.size)
    prove (activation.pass.elapsed_ms + turns * page_ms).floor_div(page_ms)
      == activation.pass.elapsed_ms.floor_div(page_ms) + turns

    // That's fewer turns than there are pages, so the page is up before a pass has gone by.
    prove 0 <= turns * page_ms < within_ms
      and activation.page_after(layout, turns * page_ms) == page
  }
}

pub proof fn one_pass_is_enough(activations: [Activation], now: Int) {
  claim every each in activations {
    if each.layout is some(layout)
        and now < each.expires_at
        and (layout.pages.size == 1 or each.slot().pass_ms <= each.expires_at - now) {
      each.reaches_every_page(each.expires_at - now)
    }
  } by {
    a_pass_reaches_every_page(each, each.expires_at - now)
  }
}
