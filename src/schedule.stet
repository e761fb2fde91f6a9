// Decides which active message is on the sign, and counts how long each one has shown.
//
// Times are in milliseconds since the sign started. Nothing runs on a timer, so `advance` works
// out afterward what happened between two requests.
import ./board { Board }
import ./layout { Layout }
import ./markup { Message }
import ./name { Name }
import ./survey { Survey }
import ./typesetting

// A higher priority is more urgent.
pub type Priority = Int where 1 <= it <= 255

// A pass is one uninterrupted showing of every page.
pub data Tally { shown_ms: Int = 0, passes: Int = 0 }

pub data Activation {
  name: Name,
  message: Message,
  layout: Layout?,  // This is none while failed pixels make the message illegible.
  priority: Priority,
  expires_at: Int,
  is_sharing: Bool = false,

  // This goes up each time that it goes to the back of its queue.
  laps: Int = 0,

  tally: Tally = Tally {},
  // How much of the current pass has shown. It's 0 while it's off the sign.
  into_pass_ms: Size = 0,
}

fn Activation.can_show(self, time: Int) -> Bool { @layout is not none and time < @expires_at }

// It has no layout, or one that conveys its message on this board.
pub spec fn Activation.suits(self, board: Board) -> Bool {
  if @layout is some(layout) { layout.conveys(@message, board) }
}

fn Activation.page_ms(self) -> Int { @message.page_seconds * 1000 }

// An illegible message has no pages, so its pass takes no time.
fn Activation.pass_ms(self) -> Int { (@layout?.pages.size else 0) * @page_ms() }

// A single page is read as soon as it shows, but several need the rest of their pass.
fn Activation.has_time_for_turn(self, now: Int) -> Bool {
  @layout?.pages.size == 1 or @pass_ms() - @into_pass_ms <= @expires_at - now
}

pub fn Activation.is_in_queue(self, priority: Priority) -> Bool {
  @is_sharing and @priority == priority
}

// Each time that a message comes onto the sign, it starts from its first page.
pub fn Activation.page_index(self, layout: Layout) -> Int {
  claim result == @page_after(layout, 0)

  @into_pass_ms / @page_ms() % layout.pages.size
}

// The page that's up once it has stayed on the sign for `ms` more.
spec fn Activation.page_after(self, layout: Layout, ms: Int) -> Int {
  (@into_pass_ms + ms).floor_div(@message.page_seconds * 1000).floor_mod(max(layout.pages.size, 1))
}

pub spec fn Activation.reaches_every_page(self, within_ms: Int) -> Bool {
  @layout is some(layout) and every page in 0..layout.pages.size {
    any ms in 0..within_ms { @page_after(layout, ms) == page }
  }
}

// The plain activations are in the order that they were made. Those of a queue form a ring, in the
// order that their turns come round, and its front is the first of those with the fewest laps.
pub type Schedule { pub readonly now: Int = 0, pub readonly activations: List<Activation> = [] }

pub fn Schedule.new() -> Schedule { Schedule {} }

fn outranks(activations: [Activation], a: Int, b: Int) -> Bool {
  first = activations[a]
  second = activations[b]
  if first.priority != second.priority { return first.priority > second.priority }
  if first.is_sharing != second.is_sharing { return second.is_sharing }
  if first.is_sharing { is_ahead(activations, a, b) } else { a > b }
}

// Whether both are in one queue, and `a` is nearer to its front.
fn is_ahead(activations: [Activation], a: Int, b: Int) -> Bool {
  first = activations[a]
  second = activations[b]
  first.is_sharing
    and second.is_in_queue(first.priority)
    and (first.laps < second.laps or (first.laps == second.laps and a < b))
}

spec fn is_valid(activation: Activation, time: Int) -> Bool {
  activation.layout is not none and time < activation.expires_at
}

// It's valid, and so is nothing with a higher priority, or with the same one and made later.
pub spec fn is_on_top(activations: [Activation], index: Int, time: Int) -> Bool {
  0 <= index < activations.size
    and is_valid(activations[index], time)
    and every rival in 0..activations.size {
      if is_valid(activations[rival], time) {
        activations[rival].priority <= activations[index].priority
          and (rival <= index or activations[rival].priority < activations[index].priority)
      }
    }
}

// Counts the milliseconds in from..to, one by one, in which an activation is on top.
spec fn time_on_top(activations: [Activation], index: Int, from: Int, to: Int) -> Int {
  decreases max(to - from, 0)

  if to <= from { return 0 }
  time_on_top(activations, index, from, to - 1)
    + if is_on_top(activations, index, to - 1) { 1 } else { 0 }
}

// Returns the position of the activation that's shown if the sign is lit.
pub fn Schedule.top(self) -> Size? {
  claim if result is some(index) { is_on_top(@activations, index, @now) }

  // The sign is never blank while there's something to show.
  claim (result is none) == every activation in @activations { not is_valid(activation, @now) }

  var best: Size? = none
  for index, activation in @activations {
    if not activation.can_show(@now) { continue }
    if best is some(rival) and outranks(@activations, rival, index) { continue }
    best = index
  }

  best
}

pub fn Schedule.ranked_names(self) -> List<Name> {
  var indexes = List.filled_by(@activations.size, index => index)
  indexes.sort_with((a, b) => outranks(@activations, a, b))
  indexes.map(index => @activations[index].name)
}

pub fn Schedule.find(self, name: Name) -> Size? {
  @activations.find_where(each => each.name == name)
}

// Returns a sharing message's place in its queue, where 1 is the front.
pub fn Schedule.place(self, index: Size) -> Int? {
  if not @activations[index].is_sharing { return none }
  var place = 1
  for other in 0..@activations.size {
    if is_ahead(@activations, other, index) { place += 1 }
  }

  place
}

// A plain message becomes the latest, and a sharing one joins the back of its queue.
pub fn Schedule.add(edit self, take activation: Activation) {
  if activation.is_sharing and @back_of_queue(activation.priority) is some(back) {
    activation.laps = @activations[back].laps
    @activations.insert(back + 1, activation)
  } else {
    @activations.push(activation)
  }
}

fn Schedule.back_of_queue(self, priority: Priority) -> Size? {
  var back: Size? = none
  for index, activation in @activations {
    if not activation.is_in_queue(priority) { continue }
    if back is some(other) and is_ahead(@activations, index, other) { continue }
    back = index
  }

  back
}

// Changes a lifetime, and leaves the message where it is.
pub fn Schedule.set_expiry(edit self, index: Size, expires_at: Int) {
  @activations[index].expires_at = expires_at
}

pub fn Schedule.remove(edit self, index: Size) -> Activation { @activations.remove(index) }

// Call this when pixels have changed. A message starts again only if its words change pages.
pub fn Schedule.lay_out_again(edit self, survey: Survey) {
  claim every activation in @activations { activation.suits(survey.board) }
  claim @now == old @now and @activations.size == old @activations.size
  claim every index, before in old @activations {
    @activations[index] == Activation {
      ..before,
      layout: typesetting.lay_out(before.message, survey),
      into_pass_ms: @activations[index].into_pass_ms,
    }
  }

  for edit activation in @activations {
    layout = typesetting.lay_out(activation.message, survey)
    if words_by_page(layout) != words_by_page(activation.layout) { activation.into_pass_ms = 0 }
    activation.layout = layout
  }
}

fn words_by_page(layout: Layout?) -> List<List<Text>>? {
  (try layout).pages.map(page => page.words())
}

// Moves time forward. `is_lit` says whether the sign had power in the meantime.
pub fn Schedule.advance(edit self, to: Int, is_lit: Bool) {
  require to >= @now
  claim @now == to and @activations.size == old @activations.size

  // Each message gains exactly the time for which it was on top of a lit sign.
  claim every index in 0..@activations.size {
    @activations[index].tally.shown_ms - (old @activations)[index].tally.shown_ms
      == if is_lit { time_on_top(old @activations, index, old @now, to) } else { 0 }
  }

  // Time changes nothing but the counts.
  claim every index in 0..@activations.size {
    has_same_terms(@activations[index], (old @activations)[index])
  }

  @settle(is_lit)
  while @now < to {
    limit = @next_expiry(to)
    if is_lit { @skip_rounds(limit) }
    @run(limit, is_lit)
    @settle(is_lit)
  }
}

// Returns when the next lifetime ends, or `limit` if that's sooner.
fn Schedule.next_expiry(self, limit: Int) -> Int {
  var soonest = limit
  for activation in @activations {
    if @now < activation.expires_at { soonest = min(soonest, activation.expires_at) }
  }

  soonest
}

// A round gives each message in a queue its turn, and leaves their order as it was, so many can be
// counted at once. The last before `limit` is left to `run`, since a lifetime may be ending.
fn Schedule.skip_rounds(edit self, limit: Int) {
  top = @activations[@top() else return]
  if not top.is_sharing or top.into_pass_ms > 0 { return }
  priority = top.priority
  round_ms = @activations.sum(each => if each.is_in_queue(priority) and each.can_show(@now) {
    each.pass_ms()
  } else {
    0
  })

  rounds = (limit - @now) / round_ms - 1
  if rounds <= 0 { return }

  for edit activation in @activations {
    if not activation.is_in_queue(priority) { continue }
    if activation.can_show(@now) {
      activation.show_for(rounds * activation.pass_ms())
    } else {
      activation.laps += rounds
    }
  }

  @now += rounds * round_ms
}

// Moves time to `limit`, or to the end of a turn if that's sooner. No lifetime may end before then.
fn Schedule.run(edit self, limit: Int, is_lit: Bool) {
  var end = limit
  if is_lit and @top() is some(index) {
    edit top = @activations[index]
    if top.is_sharing { end = min(limit, @now + top.pass_ms() - top.into_pass_ms) }
    top.show_for(end - @now)
  }

  @now = end
}

fn Activation.show_for(edit self, ms: Int) {
  passes = (@into_pass_ms + ms) / @pass_ms()
  @tally.shown_ms += ms
  @tally.passes += passes
  if @is_sharing { @laps += passes }
  @into_pass_ms = (@into_pass_ms + ms) % @pass_ms()
}

// Brings on any turn that's due, and ends the pass of a message that has just left the sign.
fn Schedule.settle(edit self, is_lit: Bool) {
  if is_lit { @start_turn() }
  shown = if is_lit { @top() } else { none }
  for index, edit activation in @activations {
    if shown != index { activation.into_pass_ms = 0 }
  }
}

// This changes nothing while a turn is under way, or a plain message has the sign.
fn Schedule.start_turn(edit self) {
  while @top() is some(index) and @activations[index].is_sharing {
    @pass_over_those_ahead(index)
    if @activations[index].has_time_for_turn(@now) { return }
    @activations[index].expires_at = @now
  }
}

// Those that are ahead of the message on top can't be shown, so they go to the back.
fn Schedule.pass_over_those_ahead(edit self, top: Size) {
  for index in 0..@activations.size {
    if is_ahead(@activations, index, top) { @activations[index].laps += 1 }
  }
}

spec fn has_same_terms(a: Activation, b: Activation) -> Bool {
  a.name == b.name
    and a.message == b.message
    and a.layout == b.layout
    and a.priority == b.priority
    and a.expires_at == b.expires_at
}

// ## Why one pass is enough, whichever page it starts on

pub proof fn a_pass_reaches_every_page(activation: Activation, within_ms: Int) {
  require activation.layout is some(layout)
    and within_ms > 0
    and (layout.pages.size == 1 or within_ms >= layout.pages.size * activation.page_ms())
  claim activation.reaches_every_page(within_ms)

  layout = activation.layout else return
  page_ms = activation.page_ms()
  prove every page in 0..layout.pages.size {
    any ms in 0..within_ms { activation.page_after(layout, ms) == page }
  } by {
    turns = (page - activation.page_after(layout, 0)).floor_mod(layout.pages.size)
    prove (activation.into_pass_ms + turns * page_ms).floor_div(page_ms)
      == activation.into_pass_ms.floor_div(page_ms) + turns

    // That's fewer turns than there are pages, so the page is up before a pass has gone by.
    prove 0 <= turns * page_ms < within_ms
      and activation.page_after(layout, turns * page_ms) == page
  }
}
