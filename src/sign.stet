// The whole sign. Each request edits a draft of it, which is dropped if the request is refused.
// The terms that its claims use are in promises.stet.
import shared_state { Visitor }
import ./activation { Activation, Priority, Tally, one_pass_is_enough, slots }
import ./board { Area, Board, Pixel }
import ./bookings { Booking, all_but, booking, named, plain_bookings, routine_count }
import ./layout { Layout, is_lit }
import ./markup { Message }
import ./name { Name }
import ./pass { Pace }
import ./picture { Picture }
import ./rejection { Rejection }
import ./roster { Roster, State, Stored }
import ./sensors { Celsius, Lux, Sensors }
import ./survey { Survey }
import ./timeline { is_on_top, is_settled, later }
import ./typesetting
import ./updates

part promises

const max_uptime_ms = 1 << 53  // Only a manual clock could get this far.

// An active message is routine unless it's an emergency.
const max_active = 72
const max_routine = 64
const emergency_priority = 255

pub type LifetimeSeconds = Int where 1 <= it <= 1_000_000_000

pub type Sign {
  survey: Frozen<Survey>,
  roster: Roster = Roster(),
  pub readonly sensors: Sensors = Sensors(),
}
  // No layout outlives the pixels that it was checked against.
  claim every activation in @roster.active() { activation.suits(@survey.board) }

  // A message is only illegible while the search finds no layout, so a repair brings it back.
  claim every activation in @roster.active() {
    activation.layout == typesetting.lay_out(activation.message, @survey.value)
  }

  // No active message has expired.
  claim every activation in @roster.active() { @roster.now() < activation.expires_at }

  // The schedule is within its limits, which leave room for eight emergencies.
  claim @roster.active().size <= 72 and routine_count(@roster.active()) <= 64

  // No turn is overdue, and a sharing message of several pages that's showing has time to finish.
  claim is_settled(slots(@roster.active()), @roster.now(), not @sensors.is_overheated)

  // Whatever is done to the sign, each message gains just the time for which a passerby saw it.
  claim every method except [delete] {
    every name: Name {
      @shown_ms(name) == (old self).shown_ms(name) + (old self).time_seen(name, @roster.now())
    }
  }

  // Only a client or a lifetime that has run out starts, changes or ends an activation.
  claim every method except [activate, cancel] {
    @plain_bookings() == (old self).plain_bookings().filter(each => @roster.now() < each.expires_at)
      and every name: Name { @honors(name, (old self).booking(name)) }
  }

  // Only time moves a pass on, and none goes on once a page that drivers have read has changed.
  claim every method except [advance_to, advance_by] {
    every latest in @roster.active() {
      latest.pass.elapsed_ms == 0
        or any earlier in (old @roster).active() { latest.continues(earlier) }
    }
  }

  // A stored message keeps its words until it's updated or deleted, so old ones never come back.
  claim every method except [update, delete] {
    every name: Name {
      if (old @roster.messages).get(name) is some(stored) {
        @roster.messages.get(name)?.message == stored.message
      }
    }
  }

  // Time only passes, and the sensors only change, when the sign is told so.
  claim every method except [advance_to, advance_by] { @roster.now() == (old @roster).now() }
  claim every method except [set_light, set_temperature] { @sensors == old @sensors }

pub fn Sign.new(take board: Board) -> Sign { Sign { survey: Frozen.of(Survey(board)) } }

pub fn Sign.visit_tables(edit self, edit visitor: Visitor) { @roster.visit_tables(edit visitor) }

// ## Stored messages

pub fn Sign.store(edit self, name: Name, message: Message) { @roster.store(name, message) }

pub fn Sign.message(self, name: Name) -> Message { @roster.stored(name).message }

pub fn Sign.delete(edit self, name: Name) {
  claim every other: Name {
    if fails or other != name { @shown_ms(other) == (old self).shown_ms(other) }
  }

  @roster.delete(name)
}

// Returns the layout that the message would have on the board as it is now.
pub fn Sign.preview(self, name: Name) -> Layout {
  claim if succeeds {
    @roster.messages.get(name) is some(stored) and result.conveys(stored.message, @survey.board)
  }

  @lay_out(@message(name))
}

fn Sign.lay_out(self, message: Message) -> Layout {
  typesetting.lay_out(message, @survey.value) else fail typesetting.refusal(message, @board())
}

// Replaces a message's words, and keeps its times and any activation.
pub fn Sign.update(edit self, name: Name, message: Message) {
  claim match (old self).verdict_on_update(name, message) {
    :accepted => succeeds
    :no_such_message => fails Rejection.no_such_message
    :no_layout => fails and not fails Rejection.too_short(_) and not fails Rejection.too_soon(_)
    :too_short(seconds) => fails Rejection.too_short(needed) and needed == seconds
    :maybe_too_short(seconds) =>
      succeeds or (fails Rejection.too_short(needed) and needed == seconds)
    :too_soon(ms) => fails Rejection.too_soon(wait_ms) and wait_ms == ms
  }

  claim if fails { identical(self, old self) }
  claim if succeeds {
    @has_new_words(name, message, old self) and @moves_nothing(name, old self)
  }

  claim if succeeds { @has_time_for_new_pages(name, old self) }

  index = @roster.schedule.find(name) else return @roster.reword_inactive(name, message)
  layout = @lay_out(message)
  activation = @roster.schedule.activations[index]
  if updates.refusal(activation, message, layout, @roster.schedule.now) is some(reason) {
    fail reason
  }

  // Only a message that becomes legible can change who has the sign.
  was_illegible = activation.layout is none
  @roster.reword_active(index, message, layout)
  if was_illegible { @roster.bring_on_turn(@sensors.is_lit()) }
  proof bookings.none_has_expired((old @roster).active(), @roster.now())
  proof one_pass_is_enough(@roster.active(), @roster.now())
}

// ## Active messages

// Moves time forward to `to`. On a real clock, each request begins with this.
pub fn Sign.advance_to(edit self, to: Int) {
  claim @roster.now() == to

  proof seen_means_on_top(self, to)
  @roster.take_turns_until(to, @sensors.is_lit())
}

// Moves a manual clock, as ADVANCE asks.
pub fn Sign.advance_by(edit self, ms: Int) {
  claim @roster.now() == (old @roster).now() + if succeeds { ms } else { 0 }

  time_left = max_uptime_ms - @roster.schedule.now
  if not (0 <= ms <= time_left) { fail Rejection.bad_argument("0 to {time_left} milliseconds") }
  @advance_to(@roster.schedule.now + ms)
}

// Activating an active message renews it.
pub fn Sign.activate(
  edit self,
  name: Name,
  priority: Priority,
  lifetime: LifetimeSeconds,
  is_sharing: Bool = false,
) {
  claim match (old self).verdict_on_activation(name, priority, lifetime) {
    :accepted => succeeds
    :too_short(seconds) => fails Rejection.too_short(needed) and needed == seconds
    :refused_otherwise => fails and not fails Rejection.too_short(_)
  }

  claim if (old self).owes_room_to(priority) { never fails Rejection.schedule_full }
  claim if fails { identical(self, old self) }
  claim if succeeds { @has_booked(name, priority, lifetime, is_sharing, old self) }
  claim if succeeds { @has_time_for_every_page(name) }
  claim @honors_all_but(name, old self)

  Stored { message, tally, .. } = @roster.stored(name)
  layout = @lay_out(message)
  if not @has_room(name, priority) { fail Rejection.schedule_full }
  pace = Pace(message, layout)
  if not pace.can_be_read_in(lifetime * 1000) { fail Rejection.too_short(pace.pass_seconds()) }

  expires_at = @roster.schedule.now + lifetime * 1000
  @roster.book(Activation { name, message, layout, priority, expires_at, is_sharing, tally })
  @roster.bring_on_turn(@sensors.is_lit())
  proof one_pass_is_enough(@roster.active(), @roster.now())
}

// A renewal takes the place of the earlier activation, so only the other messages count.
fn Sign.has_room(self, name: Name, priority: Priority) -> Bool {
  spec rest = all_but(@roster.active(), name)
  claim result == (rest.size < 72 and (priority == 255 or routine_count(rest) < 64))

  active = @roster.schedule.activations
  others = active.count(each => each.name != name)
  routine = active.count(each => each.name != name and each.priority < emergency_priority)
  others < max_active and (priority == emergency_priority or routine < max_routine)
}

// Does nothing to a message that isn't active, since it may just have expired.
pub fn Sign.cancel(edit self, name: Name) {
  claim @plain_bookings() == (old self).plain_bookings().filter(other => other.name != name)
  claim @booking(name) is none and @honors_all_but(name, old self)

  if @roster.cancel(name) { @roster.bring_on_turn(@sensors.is_lit()) }
}

// ## Reading back

pub data Status { state: State, tally: Tally, lease: Lease? = none }
pub data Lease { priority: Priority, remaining_ms: Int, place: Int? }

pub fn Sign.status(self, name: Name) -> Status {
  claim succeeds == @roster.messages.has(name)
  claim if succeeds { result.tally.shown_ms == @shown_ms(name) }
  claim if succeeds { (result.state is :showing) == @is_seen(name, @roster.now()) }

  index = @roster.schedule.find(name) else {
    stored = @roster.stored(name)
    return Status { state: stored.state, tally: stored.tally }
  }

  Activation { priority, expires_at, tally, .. } = @roster.schedule.activations[index]
  lease = Lease {
    priority,
    remaining_ms: expires_at - @roster.schedule.now,
    place: @roster.schedule.place(index),
  }

  Status { state: @active_state(index), tally, lease }
}

fn Sign.active_state(self, index: Size) -> State {
  activation = @roster.schedule.activations[index]
  if activation.layout is none { return :illegible }
  top = @roster.schedule.top() else panic("a legible message is active, so something is on top")
  is_in_top_queue =
    activation.is_sharing and @roster.schedule.activations[top].is_in_queue(activation.priority)
  if top != index and not is_in_top_queue { return :hidden }
  if @sensors.is_overheated { :overheated } else if top == index { :showing } else { :waiting }
}

// Returns the names of the active messages, from the highest rank down.
pub fn Sign.active_names(self) -> List<Name> { @roster.schedule.ranked_names() }

pub data View { picture: Picture, caption: Caption? = none }
pub data Caption { name: Name, page_number: Int, page_count: Int }

// Returns what a passerby sees now.
pub fn Sign.view(self) -> View {
  // It names the message that's gaining time, and no other.
  claim every name: Name {
    (result.caption?.name == name) == @is_seen(name, @roster.now())
  }

  // It draws the page that it names, from a layout that conveys the stored message.
  claim if result.caption is some(caption) {
    any activation in @roster.active() {
      activation.name == caption.name
        and @roster.messages.get(caption.name) is some(stored)
        and activation.layout is some(layout)
        and layout.conveys(stored.message, @survey.board)
        and caption.page_count == layout.pages.size
        and layout.pages.get(caption.page_number - 1) is some(page)
        and result.picture.shows(
          @survey.board,
          (x, y) => is_lit(page.lines, layout.font, @survey.board, x, y),
        )
    }
  }

  // With no message, only stuck pixels are lit, and not even those if the sign is overheated.
  claim if result.caption is none {
    result.picture.shows(
      @survey.board,
      (x, y) => not @sensors.is_overheated and @survey.board.is_stuck(x, y),
    )
  }

  if @sensors.is_overheated { return View { picture: Picture.dark(@board()) } }
  position = @roster.schedule.top() else return View { picture: Picture.blank(@board()) }
  top = @roster.schedule.activations[position]
  layout = top.layout else panic("a message without a layout is never on top")
  index = top.page_index(layout)
  View {
    picture: layout.pages[index].picture(layout.font, @board()),
    caption: Caption { name: top.name, page_number: index + 1, page_count: layout.pages.size },
  }
}

// ## The hardware

pub fn Sign.board(self) -> read Board { @survey.board }

pub fn Sign.set_pixels(edit self, area: Area, kind: Pixel) {
  @survey.edit_value(survey => survey.set(area, kind))
  @roster.lay_out_again(@survey.value)
  @roster.bring_on_turn(@sensors.is_lit())
}

pub fn Sign.set_light(edit self, lux: Lux) {
  claim @sensors.lux == lux and @sensors.celsius == old @sensors.celsius
  claim @sensors.is_overheated == old @sensors.is_overheated

  @sensors.set_light(lux)
}

pub fn Sign.set_temperature(edit self, celsius: Celsius) {
  claim @sensors.celsius == celsius and @sensors.lux == old @sensors.lux

  // Between the two limits, it stays as it was, so a hot sign doesn't light before it has cooled.
  claim if 75 < celsius < 85 { @sensors.is_overheated == old @sensors.is_overheated }

  @sensors.set_temperature(celsius)
  @roster.bring_on_turn(@sensors.is_lit())
}
