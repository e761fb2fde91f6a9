// Decides which active message is on the sign, and counts how long each one has shown.
//
// Times are in milliseconds since the sign started. Nothing runs on a timer, so `advance_to` works
// out afterward what happened between two requests.
import ./activation { Activation, Priority, have_same_messages, slots }
import ./bookings { have_distinct_names, is_booked, is_booked_at }
import ./layout { Layout }
import ./markup { Message }
import ./name { Name }
import ./pass { Pass }
import ./shortcuts
import ./survey { Survey }
import ./timeline { Slot, is_on_top, is_settled, is_sound, later, settled }
import ./typesetting
import ./updates

// The plain activations are in the order that they were made. Those of a queue form a ring, in the
// order that their turns come round, and its front is the first of those with the fewest laps.
pub type Schedule { pub readonly now: Int = 0, pub readonly activations: List<Activation> = [] }
  claim is_sound(slots(@activations))

pub fn Schedule.new() -> Schedule { Schedule {} }

fn outranks(activations: [Activation], a: Int, b: Int) -> Bool {
  first = activations[a]
  second = activations[b]
  if first.priority != second.priority { return first.priority > second.priority }
  if first.is_sharing != second.is_sharing { return second.is_sharing }
  if first.is_sharing { is_ahead(activations, a, b) } else { a > b }
}

// Whether both are in one queue, and `a` is nearer to its front.
fn is_ahead(activations: [Activation], a: Int, b: Int) -> Bool {
  first = activations[a]
  second = activations[b]
  first.is_sharing
    and second.is_in_queue(first.priority)
    and (first.laps < second.laps or (first.laps == second.laps and a < b))
}

// Returns the position of the activation that's shown if the sign is lit.
pub fn Schedule.top(self) -> Size? {
  claim if result is some(index) { is_on_top(slots(@activations), index, @now) }

  // The sign is never blank while there's something to show.
  claim (result is none)
    == every activation in @activations { not activation.slot().is_valid(@now) }

  var best: Size? = none
  for index, activation in @activations {
    if not activation.can_show(@now) { continue }
    if best is some(rival) and outranks(@activations, rival, index) { continue }
    best = index
  }

  best
}

pub fn Schedule.ranked_names(self) -> List<Name> {
  var indexes = List.filled_by(@activations.size, index => index)
  indexes.sort_with((a, b) => outranks(@activations, a, b))
  indexes.map(index => @activations[index].name)
}

pub fn Schedule.find(self, name: Name) -> Size? {
  @activations.find_where(each => each.name == name)
}

// Returns a sharing message's place in its queue, where 1 is the front.
pub fn Schedule.place(self, index: Size) -> Int? {
  if not @activations[index].is_sharing { return none }
  var place = 1
  for other in 0..@activations.size {
    if is_ahead(@activations, other, index) { place += 1 }
  }

  place
}

// Puts an activation on the schedule, which renews its message if that's there already.
pub fn Schedule.book(edit self, take asked: Activation) {
  proved require have_distinct_names(@activations) and asked.slot().is_sound()
  proved require every each in @activations {
    if each.name == asked.name { each.has_message_of(asked) }
  }

  claim @now == old @now and is_booked(@activations, old @activations, old asked)

  if @find(asked.name) is some(index) { @renew(index, asked) } else { @add(asked) }
  proof bookings.booking_keeps_the_others(@activations, old @activations, old asked)
}

// A renewal replaces the priority and the lifetime. The pages keep turning, or a client that
// renewed a message often would hold it on the first. If it stays in its queue, it keeps its place.
fn Schedule.renew(edit self, index: Size, take asked: Activation) {
  proved require have_distinct_names(@activations) and asked.slot().is_sound()
  proved require index < @activations.size and @activations[index].has_message_of(asked)
  claim @now == old @now
  claim any at in 0..@activations.size {
    is_booked_at(@activations, old @activations, old asked, at)
  }

  proof bookings.a_name_is_there_once(@activations, index)
  if asked.is_sharing and @activations[index].is_in_queue(asked.priority) {
    @activations[index].expires_at = asked.expires_at
    prove is_booked_at(@activations, old @activations, old asked, index)
    return
  }

  earlier = @activations.remove(index)
  asked.tally = earlier.tally
  asked.pass = earlier.pass
  @add(asked)
}

// A plain message becomes the latest, and a sharing one joins the back of its queue.
fn Schedule.add(edit self, take activation: Activation) {
  proved require activation.slot().is_sound()
  claim @now == old @now
  claim any at in 0..@activations.size {
    is_added_at(@activations, old @activations, old activation, at)
  }

  if activation.is_sharing and @back_of_queue(activation.priority) is some(back) {
    activation.laps = @activations[back].laps
    @activations.insert(back + 1, activation)
    prove is_added_at(@activations, old @activations, old activation, back + 1)
  } else {
    @activations.push(activation)
  }
}

fn Schedule.back_of_queue(self, priority: Priority) -> Size? {
  claim (result is none) == every each in @activations { not each.is_in_queue(priority) }
  claim if result is some(back) {
    back < @activations.size
      and @activations[back].is_in_queue(priority)
      and every other in 0..@activations.size {
        not timeline.is_ahead(slots(@activations), back, other)
      }
  }

  var back: Size? = none
  for index, activation in @activations {
    if not activation.is_in_queue(priority) { continue }
    if back is some(other) and is_ahead(@activations, index, other) { continue }
    back = index
  }

  back
}

// Changes a message's words, and leaves it where it is.
pub fn Schedule.reword(edit self, index: Size, message: Message, layout: Layout) {
  proved require index < @activations.size and layout.pages.size > 0
  proved require if @activations[index].layout is none { @activations[index].pass.elapsed_ms == 0 }
  claim @now == old @now
  claim @activations == (old @activations).with_item_at(index, @activations[index])
  claim @activations[index].message == message and @activations[index].layout == layout
  claim updates.is_reworded(@activations[index], (old @activations)[index])

  updates.apply(edit @activations[index], message, layout)
}

pub fn Schedule.remove(edit self, index: Size) -> Activation { @activations.remove(index) }

// Call this when pixels have changed. A message starts again only if its words change pages.
pub fn Schedule.lay_out_again(edit self, survey: Survey) {
  claim every activation in @activations { activation.suits(survey.board) }
  claim @now == old @now and @activations.size == old @activations.size
  claim every index, before in old @activations {
    if before.pass.elapsed_ms == 0 or before.layout is not none {
      @activations[index].pass.elapsed_ms == 0 or @activations[index].continues(before)
    }
  }

  claim every index, before in old @activations {
    @activations[index] == Activation {
      ..before,
      layout: typesetting.lay_out(before.message, survey),
      pass: @activations[index].pass,
    }
  }

  for edit activation in @activations {
    layout = typesetting.lay_out(activation.message, survey)
    if words_by_page(layout) != words_by_page(activation.layout) { activation.pass = Pass() }
    activation.layout = layout
  }
}

fn words_by_page(layout: Layout?) -> List<List<Text>>? {
  (try layout).pages.map(page => page.words())
}

// Moves time forward. `is_lit` says whether the sign had power in the meantime.
pub fn Schedule.advance_to(edit self, to: Int, is_lit: Bool) {
  require to >= @now
  claim @now == to and @activations.size == old @activations.size

  // However long the step, it comes to the same as one millisecond after another.
  spec start = settled(slots(old @activations), old @now, is_lit)
  claim slots(@activations) == later(start, old @now, to, is_lit)
  claim have_same_messages(@activations, old @activations)
  claim timeline.is_fair(slots(old @activations), slots(@activations), to)

  proof timeline.turns_are_fair(slots(@activations), @now, to, is_lit)
  @settle(is_lit)
  while @now < to {
    invariant slots(@activations) == later(start, old @now, @now, is_lit)

    limit = @next_expiry(to)
    spec first = @now
    if is_lit { @skip_rounds(limit) }
    proof timeline.waits_add_up(start, old @now, first, @now, is_lit)
    spec second = @now
    @run(limit, is_lit)
    @settle(is_lit)
    proof timeline.waits_add_up(start, old @now, second, @now, is_lit)
  }
}

// Returns when the next lifetime ends, or `limit` if that's sooner.
fn Schedule.next_expiry(self, limit: Int) -> Int {
  claim if @now < limit { @now < result <= limit }
  claim shortcuts.is_quiet(slots(@activations), @now, result)

  var soonest = limit
  for activation in @activations {
    if @now < activation.expires_at { soonest = min(soonest, activation.expires_at) }
  }

  soonest
}

// A round gives each message in a queue its turn, and leaves their order as it was, so many can be
// counted at once. The last before `limit` is left to `run`, since a lifetime may be ending.
fn Schedule.skip_rounds(edit self, limit: Int) {
  proved require @now < limit and is_settled(slots(@activations), @now, true)
  proved require shortcuts.is_quiet(slots(@activations), @now, limit)
  claim old @now <= @now < limit and have_same_messages(@activations, old @activations)
  claim slots(@activations) == later(slots(old @activations), old @now, @now, true)
  claim is_settled(slots(@activations), @now, true)
  claim shortcuts.is_quiet(slots(@activations), @now, limit)

  front = @top() else return
  top = @activations[front]
  if not top.is_sharing or top.pass.has_begun() { return }
  priority = top.priority
  round_ms = @activations.sum(each => if each.is_in_queue(priority) and each.can_show(@now) {
    each.pace().pass_ms()
  } else {
    0
  })

  rounds = (limit - @now) / round_ms - 1
  if rounds <= 0 { return }

  spec before = slots(@activations)
  prove round_ms == shortcuts.round_ms(before, before[front], @now)
  proof shortcuts.rounds_are_one_step(before, front, @now, limit, rounds)
  proof timeline.waiting_keeps_the_rules(before, @now, @now + rounds * round_ms, true)
  spec goal = shortcuts.after_rounds(before, before[front], @now, rounds)
  for index, edit activation in @activations {
    invariant every i in 0..before.size {
      @activations[i].slot() == if i < index { goal[i] } else { before[i] }
    }

    if not activation.is_in_queue(priority) { continue }
    if activation.can_show(@now) {
      activation.show_for(rounds * activation.pace().pass_ms())
    } else {
      activation.laps += rounds
    }
  }

  @now += rounds * round_ms
}

// Moves time to `limit`, or to the end of a turn if that's sooner. No lifetime may end before then.
fn Schedule.run(edit self, limit: Int, is_lit: Bool) {
  proved require @now < limit and is_settled(slots(@activations), @now, is_lit)
  proved require shortcuts.is_quiet(slots(@activations), @now, limit)
  claim old @now < @now <= limit and have_same_messages(@activations, old @activations)
  claim settled(slots(@activations), @now, is_lit)
    == later(slots(old @activations), old @now, @now, is_lit)

  spec before = slots(@activations)
  var end = limit
  if is_lit and @top() is some(index) {
    edit top = @activations[index]
    if top.is_sharing { end = min(limit, @now + top.pass.left_ms(top.pace())) }
    top.show_for(end - @now)
  }

  prove slots(@activations) == shortcuts.stretched(before, @now, end, is_lit)
  proof shortcuts.a_stretch_is_one_step(before, @now, end, is_lit)
  @now = end
}

// Brings on any turn that's due, and ends the pass of a message that has just left the sign.
fn Schedule.settle(edit self, is_lit: Bool) {
  claim @now == old @now and have_same_messages(@activations, old @activations)
  claim slots(@activations) == settled(slots(old @activations), @now, is_lit)
  claim is_settled(slots(@activations), @now, is_lit)

  proof timeline.settling_settles(slots(@activations), @now, is_lit)
  if is_lit { @start_turn() }
  shown = if is_lit { @top() } else { none }
  for index, edit activation in @activations {
    if shown != index { activation.pass = Pass() }
  }
}

// This changes nothing while a turn is under way, or a plain message has the sign.
fn Schedule.start_turn(edit self) {
  claim @now == old @now and have_same_messages(@activations, old @activations)
  claim slots(@activations) == timeline.with_turn(slots(old @activations), @now)

  while @top() is some(index) and @activations[index].is_sharing {
    invariant timeline.with_turn(slots(@activations), @now)
      == timeline.with_turn(slots(old @activations), @now)

    spec before = slots(@activations)
    @pass_over_those_ahead(index)
    if @activations[index].has_time_for_turn(@now) { return }
    @activations[index].expires_at = @now
    prove slots(@activations) == timeline.passed_over(before, index)
      .with_item_at(index, Slot { ..before[index], expires_at: @now })
  }
}

// Those that are ahead of the message on top can't be shown, so they go to the back.
fn Schedule.pass_over_those_ahead(edit self, top: Size) {
  proved require top < @activations.size
  claim @now == old @now and have_same_messages(@activations, old @activations)
  claim slots(@activations) == timeline.passed_over(slots(old @activations), top)

  for index in 0..@activations.size {
    if is_ahead(@activations, index, top) { @activations[index].laps += 1 }
  }
}

// ## The terms that the claims use

// The others are as they were. The newcomer is last if it's plain, or else ahead of nobody.
spec fn is_added_at(
  after: [Activation],
  before: [Activation],
  newcomer: Activation,
  at: Int,
) -> Bool {
  0 <= at < after.size
    and after.without(at) == before
    and after[at] == Activation { ..newcomer, laps: after[at].laps }
    and (newcomer.is_sharing or at == before.size)
    and every other in 0..after.size { not timeline.is_ahead(slots(after), at, other) }
}
