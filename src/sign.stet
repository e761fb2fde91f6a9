// The whole sign. Each request edits a draft of it, which is dropped if the request is refused.
import shared_state { Table, Visitor }
import ./activation { Activation, Priority, Tally, a_pass_reaches_every_page, slots }
import ./board { Area, Board, Pixel }
import ./bookings {
  Booking, all_but, booking, booking_of, have_distinct_names, leaving_keeps_the_others, named,
  plain_bookings, routine_count, same_plain_bookings, same_routine_count,
}
import ./layout { Layout, is_lit }
import ./markup { Message }
import ./name { Name }
import ./pass { Pace }
import ./picture { Picture }
import ./rejection { Rejection }
import ./schedule { Schedule }
import ./sensors { Celsius, Lux, Sensors }
import ./survey { Survey }
import ./timeline { is_on_top, is_settled, later, settled, time_on_top }
import ./typesetting
import ./updates {
  is_reworded, must_restart, new_words_have_their_time, new_words_leave_it_settled,
  reaches_every_new_page,
}

const max_messages = 10_000
const max_uptime_ms = 1 << 53  // Only a manual clock could get this far.

// An active message is routine unless it's an emergency.
const max_active = 72
const max_routine = 64
const emergency_priority = 255

pub type LifetimeSeconds = Int where 1 <= it <= 1_000_000_000

// The first three are for a message that isn't active.
pub type State = stored | expired | canceled | showing | waiting | hidden | illegible | overheated

// While a message is active, its state and its tally come from the schedule instead.
data Stored { message: Message, state: Ending = :stored, tally: Tally = Tally {} }

type Ending = State where it is :stored | :expired | :canceled

pub type Sign {
  survey: Frozen<Survey>,
  messages: Table<Name, Stored> = Table(),
  schedule: Schedule = Schedule(),
  pub readonly sensors: Sensors = Sensors(),
}
  // No layout outlives the pixels that it was checked against.
  claim every activation in @schedule.activations { activation.suits(@survey.board) }

  // A message is only illegible while the search finds no layout, so a repair brings it back.
  claim every activation in @schedule.activations {
    activation.layout == typesetting.lay_out(activation.message, @survey.value)
  }

  // An active message is stored, is on the schedule once, and hasn't expired.
  claim are_stored(@schedule.activations, @messages)
  claim have_distinct_names(@schedule.activations)
  claim every activation in @schedule.activations { @schedule.now < activation.expires_at }

  // The schedule is within its limits, which leave room for eight emergencies.
  claim @schedule.activations.size <= 72 and routine_count(@schedule.activations) <= 64

  // No turn is overdue, and a sharing message of several pages that's showing has time to finish.
  claim is_settled(slots(@schedule.activations), @schedule.now, not @sensors.is_overheated)

  // Whatever is done to the sign, each message gains just the time for which a passerby saw it.
  claim every method except [delete] {
    every name: Name {
      @shown_ms(name) == (old self).shown_ms(name) + (old self).time_seen(name, @schedule.now)
    }
  }

  // Only a client or a lifetime that has run out starts, changes or ends an activation.
  claim every method except [activate, cancel] {
    @plain_bookings() == (old self).plain_bookings().filter(each => @schedule.now < each.expires_at)
      and every name: Name { @honors(name, (old self).booking(name)) }
  }

  // Only time moves a pass on, and none goes on once a page that drivers have read has changed.
  claim every method except [advance_to, advance_by] {
    every latest in @schedule.activations {
      latest.pass.elapsed_ms == 0
        or any earlier in old @schedule.activations { latest.continues(earlier) }
    }
  }

  // A stored message keeps its words until it's updated or deleted, so old ones never come back.
  claim every method except [update, delete] {
    every name: Name {
      if (old @messages).get(name) is some(stored) {
        @messages.get(name)?.message == stored.message
      }
    }
  }

  // Time only passes, and the sensors only change, when the sign is told so.
  claim every method except [advance_to, advance_by] { @schedule.now == old @schedule.now }
  claim every method except [set_light, set_temperature] { @sensors == old @sensors }

pub fn Sign.new(take board: Board) -> Sign { Sign { survey: Frozen.of(Survey(board)) } }

pub fn Sign.visit_tables(edit self, edit visitor: Visitor) { @messages.visit(edit visitor) }

// ## Stored messages

// A name that's in use is refused, so that only `update` changes a message's words.
// Storing the same one again is a harmless retry.
pub fn Sign.store(edit self, name: Name, message: Message) {
  if @messages.get(name) is some(stored) {
    if stored.message.markup != message.markup { fail Rejection.name_taken }
    return
  }

  if @messages.size() >= max_messages { fail Rejection.memory_full }
  @messages.put(name, Stored { message })
}

fn Sign.stored(self, name: Name) -> read Stored {
  @messages.get(name) else fail Rejection.no_such_message
}

pub fn Sign.message(self, name: Name) -> Message { @stored(name).message }

pub fn Sign.delete(edit self, name: Name) {
  claim every other: Name {
    if fails or other != name { @shown_ms(other) == (old self).shown_ms(other) }
  }

  if not @messages.has(name) { fail Rejection.no_such_message }
  if @schedule.find(name) is not none { fail Rejection.active }
  @messages.remove(name)
}

// Returns the layout that the message would have on the board as it is now.
pub fn Sign.preview(self, name: Name) -> Layout {
  claim if succeeds {
    @messages.get(name) is some(stored) and result.conveys(stored.message, @survey.board)
  }

  @lay_out(@message(name))
}

fn Sign.lay_out(self, message: Message) -> Layout {
  typesetting.lay_out(message, @survey.value) else fail typesetting.refusal(message, @board())
}

// Replaces a message's words, and keeps its times and any activation.
pub fn Sign.update(edit self, name: Name, message: Message) {
  claim if fails { identical(self, old self) }
  claim if succeeds { @messages.get(name)?.message == message }
  claim every other: Name {
    if other != name {
      @messages.get(other)?.message == (old @messages).get(other)?.message
    }
  }

  // It's never an activation. Unless it ends a message's illegibility, nothing on the schedule
  // moves.
  spec before = old @schedule.activations
  claim @booking(name) == (old self).booking(name)
  claim if every each in before { each.name != name or each.layout is not none } {
    @schedule.activations.size == before.size and every index, earlier in before {
      later = @schedule.activations[index]
      if succeeds and earlier.name == name { is_reworded(later, earlier) } else { later == earlier }
    }
  }

  // Only an active message needs a layout. One page or the time for a pass is then enough, unless
  // it would restart one pass for a second time.
  claim if not (old @messages).has(name) {
    fails Rejection.no_such_message
  } else if named(before, name) is some(earlier) {
    if typesetting.lay_out(message, old @survey.value) is some(layout) {
      one_pass = layout.pages.size * message.page_seconds
      restarts = must_restart(earlier, message, layout)
      if layout.pages.size != 1 and earlier.expires_at - old @schedule.now < one_pass * 1000 {
        (succeeds and not restarts) or (fails Rejection.too_short(needed) and needed == one_pass)
      } else if restarts and earlier.pass.is_restarted {
        fails Rejection.too_soon(ms) and ms == earlier.slot().pass_ms - earlier.pass.elapsed_ms
      } else {
        succeeds
      }
    } else {
      fails and not fails Rejection.too_short(_) and not fails Rejection.too_soon(_)
    }
  } else {
    succeeds
  }

  // No new words are cut off: if it stays up, each page that changed comes round in its lifetime.
  claim if succeeds and named(before, name) is some(earlier) {
    named(@schedule.activations, name) is some(latest)
      and reaches_every_new_page(latest, earlier, latest.expires_at - @schedule.now)
  }

  if not @messages.has(name) { fail Rejection.no_such_message }
  index = @schedule.find(name) else {
    @messages.at_to_edit(name).message = message
    return
  }

  layout = @lay_out(message)
  activation = @schedule.activations[index]
  if updates.refusal(activation, message, layout, @schedule.now) is some(reason) { fail reason }

  was_illegible = activation.layout is none
  @messages.at_to_edit(name).message = message
  @schedule.reword(index, message, layout)
  spec reworded = @schedule.activations
  proof same_plain_bookings(reworded, before)
  proof same_routine_count(reworded, before)
  proof bookings.none_has_expired(before, @schedule.now)
  prove every other: Name {
    reworded.find_where(each => each.name == other) == before.find_where(each => each.name == other)
  }

  prove every other: Name {
    recorded_ms(reworded, @messages, other) == (old self).shown_ms(other)
  }

  proof new_words_have_their_time(before[index], reworded[index], @schedule.now)

  // Only a message that has become legible can change who has the sign.
  if was_illegible {
    catch_up(edit @schedule, edit @messages, @schedule.now, is_lit: not @sensors.is_overheated)
    prove booking(@schedule.activations, name) == booking(before, name)
    prove every latest in @schedule.activations {
      if latest.name == name { latest.reaches_every_page(latest.expires_at - @schedule.now) }
    } by {
      a_pass_reaches_every_page(latest, latest.expires_at - @schedule.now)
    }
  } else {
    proof new_words_leave_it_settled(
      before,
      index,
      reworded[index],
      @schedule.now,
      not @sensors.is_overheated,
    )
  }
}

// ## Active messages

// Moves time forward to `to`. On a real clock, each request begins with this.
pub fn Sign.advance_to(edit self, to: Int) {
  claim @schedule.now == to

  proof seen_means_on_top(self, to)
  catch_up(edit @schedule, edit @messages, to, is_lit: not @sensors.is_overheated)
}

// Moves time forward, and ends the activations that expire. A request that changes what's on the
// sign calls this too, since a turn may come at that instant, and a message may expire as it does.
fn catch_up(edit schedule: Schedule, edit messages: Table<Name, Stored>, to: Int, is_lit: Bool) {
  proved require are_stored(schedule.activations, messages)
    and have_distinct_names(schedule.activations)
  spec before = old schedule.activations
  spec start = settled(slots(before), old schedule.now, is_lit)
  claim schedule.now == to and schedule.activations.size <= before.size
  claim routine_count(schedule.activations) <= routine_count(before)
  claim are_stored(schedule.activations, messages) and have_distinct_names(schedule.activations)
  claim is_settled(slots(schedule.activations), to, is_lit)
  claim every activation in schedule.activations {
    to < activation.expires_at and any earlier in before { activation.has_message_of(earlier) }
  }

  claim if to == old schedule.now {
    every activation in schedule.activations { activation.has_pass_from(before) }
  }

  // Bookings end only by expiring, and none is changed.
  claim plain_bookings(schedule.activations)
    == plain_bookings(before).filter(each => to < each.expires_at)
  claim every name: Name {
    booking(schedule.activations, name) == booking(before, name)
      or (booking(schedule.activations, name) is none
        and before.find_where(each => each.name == name) is some(index)
        and before[index].slot().may_expire_by(to))
  }

  claim every name: Name {
    recorded_ms(schedule.activations, messages, name)
      == recorded_ms(before, old messages, name) + time_gained(old schedule, name, to, is_lit)
  }

  claim every name: Name {
    messages.get(name)?.message == (old messages).get(name)?.message
  }

  proof timeline.settling_settles(slots(before), schedule.now, is_lit)
  schedule.advance_to(to, is_lit)
  proof timeline.waiting_keeps_the_rules(start, old schedule.now, to, is_lit)
  spec moved = schedule.activations
  prove every i in 0..before.size {
    moved[i].slot().has_terms_of(before[i].slot())
      and moved[i].slot().keeps_lifetime_of(before[i].slot(), old schedule.now, to)
  }

  proof same_plain_bookings(moved, before)
  while schedule.activations.find_where(each => each.expires_at <= to) is some(index) {
    invariant plain_bookings(schedule.activations).filter(each => to < each.expires_at)
      == plain_bookings(before).filter(each => to < each.expires_at)
    invariant every name: Name {
      booking(schedule.activations, name) == booking(moved, name)
        or (booking(schedule.activations, name) is none
          and booking(moved, name) is some(ended)
          and ended.expires_at <= to)
    }

    // The time has all been counted, and an expiry only moves it to the stored message.
    invariant every name: Name {
      recorded_ms(schedule.activations, messages, name) == recorded_ms(moved, old messages, name)
    }

    proof timeline.the_expired_are_not_missed(slots(schedule.activations), index, to, is_lit)
    proof bookings.the_expired_leave_no_booking(schedule.activations, index, to)
    retire(edit schedule, edit messages, index, :expired)
  }
}

// Moves a manual clock, as ADVANCE asks.
pub fn Sign.advance_by(edit self, ms: Int) {
  claim @schedule.now == old @schedule.now + if succeeds { ms } else { 0 }

  time_left = max_uptime_ms - @schedule.now
  if not (0 <= ms <= time_left) { fail Rejection.bad_argument("0 to {time_left} milliseconds") }
  @advance_to(@schedule.now + ms)
}

// Activating an active message renews it.
pub fn Sign.activate(
  edit self,
  name: Name,
  priority: Priority,
  lifetime: LifetimeSeconds,
  is_sharing: Bool = false,
) {
  claim if succeeds {
    asked = Booking { name, priority, expires_at: @schedule.now + lifetime * 1000, is_sharing }
    @booking(name) == asked
      and @plain_bookings()
        == (old self).plain_bookings().filter(other => other.name != name)
          + if is_sharing { [] } else { [asked] }
  }

  claim every other: Name {
    if other != name { @honors(other, (old self).booking(other)) }
  }

  claim if fails { identical(self, old self) }

  // It's accepted whenever the message has a layout, there's room, and its pages have time to show.
  // It's refused as too short only if time is all that it lacks.
  spec others = all_but(old @schedule.activations, name)
  claim if (old @messages).get(name) is some(stored)
      and typesetting.lay_out(stored.message, old @survey.value) is some(layout)
      and others.size + 1 <= 72
      and routine_count(others) + Int(priority < 255) <= 64 {
    one_pass = layout.pages.size * stored.message.page_seconds
    if layout.pages.size == 1 or lifetime >= one_pass {
      succeeds
    } else {
      fails Rejection.too_short(needed) and needed == one_pass
    }
  } else {
    fails and not fails Rejection.too_short(_)
  }

  // Only eight other emergencies can keep one out, however many lesser messages are active.
  claim if priority == 255 and (old @schedule.activations).count(each => each.priority == 255) < 8 {
    never fails Rejection.schedule_full
  }

  // No words are cut off: if it stays up, each page comes round within its lifetime.
  claim if succeeds {
    any latest in @schedule.activations {
      latest.name == name and latest.reaches_every_page(latest.expires_at - @schedule.now)
    }
  }

  layout = @preview(name)
  Stored { message, tally, .. } = @stored(name)
  if not @has_room(name, priority) { fail Rejection.schedule_full }
  pace = Pace(message, layout)
  if not pace.can_be_read_in(lifetime * 1000) { fail Rejection.too_short(pace.pass_seconds()) }

  expires_at = @schedule.now + lifetime * 1000
  activation = Activation { name, message, layout, priority, expires_at, is_sharing, tally }
  prove activation.slot().is_sound()
  spec made = booking_of(activation)
  @schedule.book(activation)
  prove every each in @schedule.activations { @schedule.now < each.expires_at }
  proof bookings.none_has_expired(@schedule.activations, @schedule.now)
  spec booked = plain_bookings(@schedule.activations)
  prove booked
    == (old self).plain_bookings().filter(other => other.name != name)
      + if is_sharing { [] } else { [made] }
  prove are_stored(@schedule.activations, @messages)
  prove every other: Name {
    recorded_ms(@schedule.activations, @messages, other) == (old self).shown_ms(other)
  }

  prove every each in @schedule.activations {
    each.suits(@survey.board) and each.layout == typesetting.lay_out(each.message, @survey.value)
  }

  catch_up(edit @schedule, edit @messages, @schedule.now, is_lit: not @sensors.is_overheated)
  prove booking(@schedule.activations, name) == made
  prove plain_bookings(@schedule.activations) == booked
  prove every latest in @schedule.activations {
    if latest.name == name { latest.reaches_every_page(latest.expires_at - @schedule.now) }
  } by {
    a_pass_reaches_every_page(latest, lifetime * 1000)
  }
}

// A renewal takes the place of the earlier activation, so only the other messages count.
fn Sign.has_room(self, name: Name, priority: Priority) -> Bool {
  spec rest = all_but(@schedule.activations, name)
  claim result == (rest.size < 72 and (priority == 255 or routine_count(rest) < 64))

  others = @schedule.activations.count(each => each.name != name)
  routine =
    @schedule.activations.count(each => each.name != name and each.priority < emergency_priority)
  others < max_active and (priority == emergency_priority or routine < max_routine)
}

// Does nothing to a message that isn't active, since it may just have expired.
pub fn Sign.cancel(edit self, name: Name) {
  claim @plain_bookings() == (old self).plain_bookings().filter(other => other.name != name)
  claim @booking(name) is none
  claim every other: Name {
    if other != name { @honors(other, (old self).booking(other)) }
  }

  if not @messages.has(name) { fail Rejection.no_such_message }
  if @schedule.find(name) is some(index) {
    proof leaving_keeps_the_others(@schedule.activations, index)
    retire(edit @schedule, edit @messages, index, :canceled)
    prove plain_bookings(@schedule.activations)
      == (old self).plain_bookings().filter(other => other.name != name)
    proof bookings.none_has_expired(@schedule.activations, @schedule.now)
    catch_up(edit @schedule, edit @messages, @schedule.now, is_lit: not @sensors.is_overheated)
  }
}

// Ends an activation, and leaves its times with the stored message.
fn retire(edit schedule: Schedule, edit messages: Table<Name, Stored>, index: Size, state: Ending) {
  proved require index < schedule.activations.size
  proved require are_stored(schedule.activations, messages)
    and have_distinct_names(schedule.activations)
  claim schedule.now == old schedule.now
    and schedule.activations == (old schedule.activations).without(index)
  claim are_stored(schedule.activations, messages) and have_distinct_names(schedule.activations)
  claim every name: Name {
    recorded_ms(schedule.activations, messages, name)
      == recorded_ms(old schedule.activations, old messages, name)
  }

  claim every name: Name {
    messages.get(name)?.message == (old messages).get(name)?.message
  }

  claim routine_count(schedule.activations) <= routine_count(old schedule.activations)

  spec gone = (old schedule.activations)[index].name
  claim every name: Name {
    booking(schedule.activations, name)
      == if name == gone { none } else { booking(old schedule.activations, name) }
  }

  activation = schedule.remove(index)
  edit stored = messages.at_to_edit(activation.name)
  stored.state = state
  stored.tally = activation.tally
}

// ## Reading back

pub data Status { state: State, tally: Tally, lease: Lease? = none }
pub data Lease { priority: Priority, remaining_ms: Int, place: Int? }

pub fn Sign.status(self, name: Name) -> Status {
  claim succeeds == @messages.has(name)
  claim if succeeds { result.tally.shown_ms == @shown_ms(name) }
  claim if succeeds { (result.state is :showing) == @is_seen(name, @schedule.now) }

  index = @schedule.find(name) else {
    stored = @stored(name)
    return Status { state: stored.state, tally: stored.tally }
  }

  Activation { priority, expires_at, tally, .. } = @schedule.activations[index]
  lease = Lease {
    priority,
    remaining_ms: expires_at - @schedule.now,
    place: @schedule.place(index),
  }

  Status { state: @active_state(index), tally, lease }
}

fn Sign.active_state(self, index: Size) -> State {
  activation = @schedule.activations[index]
  if activation.layout is none { return :illegible }
  top = @schedule.top() else panic("a legible message is active, so something is on top")
  is_in_top_queue =
    activation.is_sharing and @schedule.activations[top].is_in_queue(activation.priority)
  if top != index and not is_in_top_queue { return :hidden }
  if @sensors.is_overheated { :overheated } else if top == index { :showing } else { :waiting }
}

// Returns the names of the active messages, from the highest rank down.
pub fn Sign.active_names(self) -> List<Name> { @schedule.ranked_names() }

pub data View { picture: Picture, caption: Caption? = none }
pub data Caption { name: Name, page_number: Int, page_count: Int }

// Returns what a passerby sees now.
pub fn Sign.view(self) -> View {
  // It names the message that's gaining time, and no other.
  claim every name: Name {
    (result.caption?.name == name) == @is_seen(name, @schedule.now)
  }

  // It draws the page that it names, from a layout that conveys the stored message.
  claim if result.caption is some(caption) {
    any activation in @schedule.activations {
      activation.name == caption.name
        and @messages.get(caption.name) is some(stored)
        and activation.layout is some(layout)
        and layout.conveys(stored.message, @survey.board)
        and caption.page_count == layout.pages.size
        and layout.pages.get(caption.page_number - 1) is some(page)
        and result.picture.shows(
          @survey.board,
          (x, y) => is_lit(page.lines, layout.font, @survey.board, x, y),
        )
    }
  }

  // With no message, only stuck pixels are lit, and not even those if the sign is overheated.
  claim if result.caption is none {
    result.picture.shows(
      @survey.board,
      (x, y) => not @sensors.is_overheated and @survey.board.is_stuck(x, y),
    )
  }

  if @sensors.is_overheated { return View { picture: Picture.dark(@board()) } }
  top = @schedule.activations[@schedule.top() else return View { picture: Picture.blank(@board()) }]
  layout = top.layout else panic("a message without a layout is never on top")
  index = top.page_index(layout)
  View {
    picture: layout.pages[index].picture(layout.font, @board()),
    caption: Caption { name: top.name, page_number: index + 1, page_count: layout.pages.size },
  }
}

// ## The hardware

pub fn Sign.board(self) -> read Board { @survey.board }

pub fn Sign.set_pixels(edit self, area: Area, kind: Pixel) {
  @survey.edit_value(survey => survey.set(area, kind))
  @schedule.lay_out_again(@survey.value)
  proof same_routine_count(@schedule.activations, old @schedule.activations)
  prove every index, earlier in old @schedule.activations {
    @schedule.activations[index].pass.elapsed_ms == 0
      or @schedule.activations[index].continues(earlier)
  }

  catch_up(edit @schedule, edit @messages, @schedule.now, is_lit: not @sensors.is_overheated)
}

pub fn Sign.set_light(edit self, lux: Lux) {
  claim @sensors.lux == lux and @sensors.celsius == old @sensors.celsius
  claim @sensors.is_overheated == old @sensors.is_overheated

  @sensors.set_light(lux)
}

pub fn Sign.set_temperature(edit self, celsius: Celsius) {
  claim @sensors.celsius == celsius and @sensors.lux == old @sensors.lux

  // Between the two limits, it stays as it was, so a hot sign doesn't light before it has cooled.
  claim if 75 < celsius < 85 { @sensors.is_overheated == old @sensors.is_overheated }

  @sensors.set_temperature(celsius)
  catch_up(edit @schedule, edit @messages, @schedule.now, is_lit: not @sensors.is_overheated)
}

// ## The terms that the claims use

spec fn Sign.booking(self, name: Name) -> Booking? { booking(@schedule.activations, name) }

// The active messages that don't share, with the latest activation last.
spec fn Sign.plain_bookings(self) -> [Booking] { plain_bookings(@schedule.activations) }

// A booking stands until its lifetime ends. A sharing message of several pages may go sooner, but
// only with less than one pass left.
spec fn Sign.honors(self, name: Name, earlier: Booking?) -> Bool {
  if @booking(name) == earlier { return true }
  ended = earlier else return false
  left_ms = ended.expires_at - @schedule.now
  @booking(name) is none
    and (left_ms <= 0
      or (ended.is_sharing
        and @messages.get(name) is some(stored)
        and typesetting.lay_out(stored.message, @survey.value) is some(layout)
        and layout.pages.size > 1
        and left_ms < layout.pages.size * (stored.message.page_seconds * 1000)))
}

spec fn are_stored(activations: [Activation], messages: Table<Name, Stored>) -> Bool {
  every activation in activations {
    messages.get(activation.name) is some(stored) and stored.message == activation.message
  }
}

// Whether a passerby sees this message at `time`, if no request comes before then.
spec fn Sign.is_seen(self, name: Name, time: Int) -> Bool {
  not @sensors.is_overheated and any index, activation in @schedule.activations {
    activation.name == name
      and is_on_top(later(slots(@schedule.activations), @schedule.now, time, true), index, time)
  }
}

// Counts the milliseconds from now until `to`, one by one, in which a passerby sees this message.
spec fn Sign.time_seen(self, name: Name, to: Int) -> Int {
  decreases max(to - @schedule.now, 0)

  if to <= @schedule.now { 0 } else { @time_seen(name, to - 1) + Int(@is_seen(name, to - 1)) }
}

// The same count, for a schedule in which a turn may still be due.
spec fn time_gained(schedule: Schedule, name: Name, to: Int, is_lit: Bool) -> Int {
  index = schedule.activations.find_where(each => each.name == name) else return 0
  start = settled(slots(schedule.activations), schedule.now, is_lit)
  time_on_top(start, index, schedule.now, to, is_lit)
}

// The time that STATUS reports.
spec fn Sign.shown_ms(self, name: Name) -> Int {
  recorded_ms(@schedule.activations, @messages, name)
}

spec fn recorded_ms(activations: [Activation], messages: Table<Name, Stored>, name: Name) -> Int {
  if activations.find_where(each => each.name == name) is some(index) {
    return activations[index].tally.shown_ms
  }

  if messages.get(name) is some(stored) { stored.tally.shown_ms } else { 0 }
}

// A client is never told that two messages had the sign at the same time.
pub proof fn time_is_never_counted_twice(sign: Sign, a: Name, b: Name, to: Int) {
  require a != b, to >= sign.schedule.now
  claim sign.time_seen(a, to) + sign.time_seen(b, to) <= to - sign.schedule.now
  decreases to - sign.schedule.now

  if to > sign.schedule.now { time_is_never_counted_twice(sign, a, b, to - 1) }
}

proof fn seen_means_on_top(sign: Sign, to: Int) {
  claim every name: Name {
    sign.time_seen(name, to) == time_gained(sign.schedule, name, to, not sign.sensors.is_overheated)
  }

  decreases max(to - sign.schedule.now, 0)

  timeline.settling_twice_does_nothing(
    slots(sign.schedule.activations),
    sign.schedule.now,
    not sign.sensors.is_overheated,
  )
  if to > sign.schedule.now { seen_means_on_top(sign, to - 1) }
}
