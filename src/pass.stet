// A pass is one unbroken showing of all of a message's pages, in order.
import ./layout { Layout }
import ./markup { Message, PageSeconds }

// ## How long it is

// An illegible message has no pages, so its pass takes no time.
pub data Pace { page_count: Size, page_seconds: PageSeconds }

pub fn Pace.new(message: Message, layout: Layout) -> Pace {
  Pace { page_count: layout.pages.size, page_seconds: message.page_seconds }
}

fn Pace.page_ms(self) -> Int { @page_seconds * 1000 }

pub fn Pace.pass_ms(self) -> Int { @page_count * @page_ms() }

pub fn Pace.pass_seconds(self) -> Int { @pass_ms() / 1000 }

// Whether drivers could read the message in this time, from its first page.
pub fn Pace.can_be_read_in(self, ms: Int) -> Bool { Pass().can_be_read_in(self, ms) }

// ## How far it has got

pub type Pass {
  pub readonly elapsed_ms: Size = 0,

  // Whether an update restarted it, so that no other may.
  pub readonly is_restarted: Bool = false,
}

// The pass of a message that's off the sign, or has just come onto it.
pub fn Pass.new() -> Pass { Pass {} }

// The pass that takes the place of one that an update has cut short.
pub fn Pass.restarted() -> Pass { Pass { is_restarted: true } }

// Shows the pages for `ms`, going round as often as that takes. Returns how many passes finished.
pub fn Pass.advance(edit self, pace: Pace, ms: Int) -> Int {
  finished = (@elapsed_ms + ms) / pace.pass_ms()
  @elapsed_ms = (@elapsed_ms + ms) % pace.pass_ms()
  if finished > 0 { @is_restarted = false }
  finished
}

pub fn Pass.has_begun(self) -> Bool { @elapsed_ms > 0 }

pub fn Pass.left_ms(self, pace: Pace) -> Int { pace.pass_ms() - @elapsed_ms }

// A single page is read as soon as it shows, but several need the rest of their pass.
pub fn Pass.can_be_read_in(self, pace: Pace, ms: Int) -> Bool {
  pace.page_count == 1 or @left_ms(pace) <= ms
}

pub fn Pass.page_index(self, pace: Pace) -> Int { @elapsed_ms / pace.page_ms() % pace.page_count }

// Whether a page has had a millisecond or more.
pub fn Pass.has_shown_page(self, pace: Pace, index: Int) -> Bool {
  index * pace.page_ms() < @elapsed_ms
}

// Whether a page will have had a millisecond or more, once another `ms` have gone by.
pub fn Pass.shows_page_within(self, pace: Pace, index: Int, ms: Int) -> Bool {
  index * pace.page_ms() - @elapsed_ms < ms
}
