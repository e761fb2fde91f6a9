// Decides which active message is on the sign, and counts how long each one has shown.
//
// Times are in milliseconds since the sign started. Nothing runs on a timer. Only expiries change
// what's shown between two requests, so `advance` works out afterward what happened meanwhile.
import ./layout { Layout }
import ./markup { Message }
import ./name { Name }
import ./survey { Survey }
import ./typesetting

// A higher priority is more urgent.
pub type Priority = Int where 1 <= it <= 255

// A pass is one uninterrupted showing of every page.
pub data Tally { shown_ms: Int = 0, passes: Int = 0 }

pub data Activation {
  name: Name,
  message: Message,
  layout: Layout?,  // This is none while failed pixels make the message illegible.
  priority: Priority,
  expires_at: Int,
  tally: Tally = Tally {},
  streak_ms: Int = 0,  // How long it has been on the sign without a break.
}

fn Activation.can_show(self, time: Int) -> Bool { @layout is not none and time < @expires_at }

fn Activation.page_ms(self) -> Int { @message.page_seconds * 1000 }

// Each time that a message comes onto the sign, it starts from its first page.
pub fn Activation.page_index(self, layout: Layout) -> Int {
  @streak_ms / @page_ms() % layout.pages.size
}

// The activations are in the order that they were made.
pub type Schedule { pub readonly now: Int = 0, pub readonly activations: List<Activation> = [] }

pub fn Schedule.new() -> Schedule { Schedule {} }

fn outranks(activations: [Activation], a: Int, b: Int) -> Bool {
  activations[a].priority > activations[b].priority
    or (activations[a].priority == activations[b].priority and a > b)
}

// Returns the position of the activation that's shown if the sign is lit.
pub fn Schedule.top(self) -> Size? {
  var best: Size? = none
  for index, activation in @activations {
    if not activation.can_show(@now) { continue }
    if best is some(rival) and outranks(@activations, rival, index) { continue }
    best = index
  }

  best
}

pub fn Schedule.find(self, name: Name) -> Size? {
  @activations.find_where(each => each.name == name)
}

pub fn Schedule.add(edit self, take activation: Activation) { @activations.push(activation) }

pub fn Schedule.remove(edit self, index: Size) -> Activation { @activations.remove(index) }

// Call this when pixels have changed. A message starts again only if its words change pages.
pub fn Schedule.lay_out_again(edit self, survey: Survey) {
  for edit activation in @activations {
    layout = typesetting.lay_out(activation.message, survey)
    if words_by_page(layout) != words_by_page(activation.layout) { activation.streak_ms = 0 }
    activation.layout = layout
  }
}

fn words_by_page(layout: Layout?) -> List<List<Text>>? {
  (try layout).pages.map(page => page.words())
}

// Moves time forward. `is_lit` says whether the sign had power in the meantime.
pub fn Schedule.advance(edit self, to: Int, is_lit: Bool) {
  require to >= @now

  turns = List.filled_by(@activations.size, index => turn_start(@activations, index, @now))
  for index, edit activation in @activations {
    if is_lit { activation.take_turn(@now, turns[index], to) } else { activation.streak_ms = 0 }
  }

  @now = to
}

// Returns the time at which the last of the messages that hide this one expires.
fn turn_start(activations: [Activation], index: Size, now: Int) -> Int {
  var start = now
  for rival, activation in activations {
    if activation.layout is not none and outranks(activations, rival, index) {
      start = max(start, activation.expires_at)
    }
  }

  start
}

// Counts the part of now..to that's after the turn's start and before the expiry.
fn Activation.take_turn(edit self, now: Int, start: Int, to: Int) {
  if start > now or @layout is none { @streak_ms = 0 }
  layout = @layout else return
  end = min(to, @expires_at)
  if end <= start { return }

  pass_ms = layout.pages.size * @page_ms()
  passes_before = @streak_ms / pass_ms
  @streak_ms += end - start
  @tally.shown_ms += end - start
  @tally.passes += @streak_ms / pass_ms - passes_before
}
