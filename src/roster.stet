// The stored messages, and the schedule of those that are active.
import shared_state { Table, Visitor }
import ./activation { Activation, Tally, have_same_messages, slots }
import ./bookings { booking, have_distinct_names, is_booked, plain_bookings, routine_count }
import ./layout { Layout }
import ./markup { Message }
import ./name { Name }
import ./rejection { Rejection }
import ./schedule { Schedule }
import ./survey { Survey }
import ./timeline { is_settled, settled, time_on_top }
import ./updates

const max_messages = 10_000

// The first three are for a message that isn't active.
pub type State = stored | expired | canceled | showing | waiting | hidden | illegible | overheated

pub type Ending = State where it is :stored | :expired | :canceled

// While a message is active, its state and its tally come from the schedule instead.
pub data Stored { message: Message, state: Ending = :stored, tally: Tally = Tally {} }

pub type Roster {
  pub readonly messages: Table<Name, Stored> = Table(),
  pub readonly schedule: Schedule = Schedule(),
}
  // An active message is stored, and is on the schedule once.
  claim every activation in @schedule.activations {
    @messages.get(activation.name) is some(stored) and stored.message == activation.message
  }

  claim have_distinct_names(@schedule.activations)

pub fn Roster.new() -> Roster { Roster {} }

pub fn Roster.visit_tables(edit self, edit visitor: Visitor) { @messages.visit(edit visitor) }

// ## Stored messages

// A name that's in use is refused, so that only an update changes a message's words.
// Storing the same one again is a harmless retry.
pub fn Roster.store(edit self, name: Name, message: Message) {
  if @messages.get(name) is some(stored) {
    if stored.message.markup != message.markup { fail Rejection.name_taken }
    return
  }

  if @messages.size() >= max_messages { fail Rejection.memory_full }
  @messages.put(name, Stored { message })
}

pub fn Roster.stored(self, name: Name) -> read Stored {
  @messages.get(name) else fail Rejection.no_such_message
}

pub fn Roster.delete(edit self, name: Name) {
  if not @messages.has(name) { fail Rejection.no_such_message }
  if @schedule.find(name) is not none { fail Rejection.active }
  @messages.remove(name)
}

pub fn Roster.reword_inactive(edit self, name: Name, message: Message) {
  proved require every each in @active() { each.name != name }
  claim @has_times_of(old self) and identical(@schedule, old @schedule)

  if not @messages.has(name) { fail Rejection.no_such_message }
  @messages.at_to_edit(name).message = message
}

// ## Changes to the schedule
// Any of these may make a turn due, and it's for the caller to bring that on.

pub fn Roster.book(edit self, take asked: Activation) {
  proved require asked.slot().is_sound()
  proved require @messages.get(asked.name) is some(stored)
    and stored.message == asked.message
    and stored.tally == asked.tally
  proved require every each in @active() { each.name != asked.name or each.layout == asked.layout }
  claim @now() == (old self).now() and identical(@messages, old @messages)
  claim is_booked(@active(), (old self).active(), old asked) and @has_times_of(old self)

  @schedule.book(asked)
}

pub fn Roster.reword_active(edit self, index: Size, message: Message, layout: Layout) {
  proved require index < @active().size and layout.pages.size > 0
  proved require if @active()[index].layout is none { @active()[index].pass.elapsed_ms == 0 }
  proved require @now() < @active()[index].expires_at
  proved require updates.fits_lifetime(@active()[index], message, layout, @now())
  spec before = (old self).active()
  claim @has_reworded(index, message, layout, old self)

  // No turn becomes due, unless the message was illegible.
  claim every is_lit: Bool {
    if before[index].layout is not none and is_settled(slots(before), @now(), is_lit) {
      is_settled(slots(@active()), @now(), is_lit)
    }
  } by {
    updates.new_words_leave_it_settled(before, index, @active()[index], @now(), is_lit)
  }

  @messages.at_to_edit(@schedule.activations[index].name).message = message
  @schedule.reword(index, message, layout)
  proof bookings.same_plain_bookings(@active(), before)
  proof bookings.same_routine_count(@active(), before)
  proof updates.new_words_have_their_time(before[index], @active()[index], @now())
}

pub fn Roster.lay_out_again(edit self, survey: Survey) {
  claim routine_count(@active()) == routine_count((old self).active()) and @has_times_of(old self)
  claim every index, earlier in (old self).active() {
    if earlier.pass.elapsed_ms == 0 or earlier.layout is not none {
      @active()[index].pass.elapsed_ms == 0 or @active()[index].continues(earlier)
    }
  }

  @schedule.lay_out_again(survey)
}

// Returns whether the message was active.
pub fn Roster.cancel(edit self, name: Name) -> Bool {
  claim plain_bookings(@active())
    == plain_bookings((old self).active()).filter(other => other.name != name)

  if not @messages.has(name) { fail Rejection.no_such_message }
  index = @schedule.find(name) else return false
  proof bookings.leaving_keeps_the_others(@active(), index)
  @retire(index, :canceled)
  true
}

// Ends an activation, and leaves its times with the stored message.
fn Roster.retire(edit self, index: Size, state: Ending) {
  proved require index < @active().size
  spec before = (old self).active()
  claim @now() == (old self).now() and @active() == before.without(index)
  claim @has_times_of(old self) and @has_words_of(old self)
  claim routine_count(@active()) <= routine_count(before)
  claim every name: Name {
    booking(@active(), name)
      == if name == before[index].name { none } else { booking(before, name) }
  }

  activation = @schedule.remove(index)
  edit stored = @messages.at_to_edit(activation.name)
  stored.state = state
  stored.tally = activation.tally
}

// ## Turns

// Brings on any turn that a request has made due. No time passes, but a message may expire as its
// turn comes.
pub fn Roster.bring_on_turn(edit self, is_lit: Bool) {
  proved require every each in @active() { @now() < each.expires_at }
  claim @now() == (old self).now() and @follows(old self, is_lit) and @has_times_of(old self)
  claim plain_bookings(@active()) == plain_bookings((old self).active())

  proof bookings.none_has_expired(@active(), @now())
  @take_turns_until(@schedule.now, is_lit)
}

// Moves time forward, with each turn that comes meanwhile, and ends the activations that expire.
pub fn Roster.take_turns_until(edit self, to: Int, is_lit: Bool) {
  claim @now() == to and @follows(old self, is_lit)
  claim every name: Name {
    @shown_ms(name) == (old self).shown_ms(name) + (old self).time_gained(name, to, is_lit)
  }

  @schedule.advance_to(to, is_lit)
  proof time_keeps_the_terms(@active(), (old self).active(), (old self).now(), to, is_lit)
  @retire_expired()
  proof bookings.none_has_expired(@active(), to)
}

fn Roster.retire_expired(edit self) {
  spec before = (old self).active()
  spec now = (old self).now()
  claim @now() == now and @has_times_of(old self) and @has_words_of(old self)
  claim @has_lost_only_the_expired(before) and every each in @active() { now < each.expires_at }
  claim @stays_settled(before)

  while @schedule.activations.find_where(each => each.expires_at <= @schedule.now) is some(index) {
    invariant @stays_settled(before)

    prove every is_lit: Bool {
      if is_settled(slots(@active()), now, is_lit) {
        is_settled(slots(@active().without(index)), now, is_lit)
      }
    } by {
      timeline.the_expired_are_not_missed(slots(@active()), index, now, is_lit)
      prove slots(@active().without(index)) == slots(@active()).without(index)
    }

    proof bookings.the_expired_leave_no_booking(@active(), index, now)
    @retire(index, :expired)
  }
}

// ## The terms that the claims use

pub spec fn Roster.now(self) -> Int { @schedule.now }

pub spec fn Roster.active(self) -> [Activation] { @schedule.activations }

// The time that STATUS reports.
pub spec fn Roster.shown_ms(self, name: Name) -> Int {
  if @active().find_where(each => each.name == name) is some(index) {
    return @active()[index].tally.shown_ms
  }

  if @messages.get(name) is some(stored) { stored.tally.shown_ms } else { 0 }
}

// Counts the milliseconds until `to` in which a message has the sign, once any due turn has come.
pub spec fn Roster.time_gained(self, name: Name, to: Int, is_lit: Bool) -> Int {
  index = @active().find_where(each => each.name == name) else return 0
  time_on_top(settled(slots(@active()), @now(), is_lit), index, @now(), to, is_lit)
}

pub spec fn Roster.has_times_of(self, earlier: Roster) -> Bool {
  every name: Name { @shown_ms(name) == earlier.shown_ms(name) }
}

pub spec fn Roster.has_words_of(self, earlier: Roster) -> Bool {
  every name: Name {
    @messages.get(name)?.message == earlier.messages.get(name)?.message
  }
}

// One active message has new words, none of which are cut off, and nothing else has changed.
spec fn Roster.has_reworded(
  self,
  index: Int,
  message: Message,
  layout: Layout,
  earlier: Roster,
) -> Bool {
  before = earlier.active()
  was = before.get(index) else return false
  latest = @active().get(index) else return false
  @now() == earlier.now()
    and @active() == before.with_item_at(index, latest)
    and latest.message == message
    and latest.layout == layout
    and updates.is_reworded(latest, was)
    and updates.reaches_every_new_page(latest, was, latest.expires_at - @now())
    and (latest.pass.elapsed_ms == 0 or latest.continues(was))
    and @has_times_of(earlier)
    and plain_bookings(@active()) == plain_bookings(before)
    and routine_count(@active()) == routine_count(before)
    and every name: Name {
      @active().find_where(each => each.name == name)
          == before.find_where(each => each.name == name)
        and booking(@active(), name) == booking(before, name)
        and @messages.get(name)?.message
          == if name == was.name { message } else { earlier.messages.get(name)?.message }
    }
}

// Every activation that hasn't expired is still there, as it was.
spec fn Roster.has_lost_only_the_expired(self, before: [Activation]) -> Bool {
  @active().size <= before.size
    and routine_count(@active()) <= routine_count(before)
    and (every each in @active() { before.has(each) })
    and plain_bookings(@active()).filter(each => @now() < each.expires_at)
      == plain_bookings(before).filter(each => @now() < each.expires_at)
    and every name: Name {
      booking(@active(), name) == booking(before, name)
        or (booking(@active(), name) is none
          and booking(before, name) is some(ended)
          and ended.expires_at <= @now())
    }
}

// No turn has become due, whether or not the sign is lit.
spec fn Roster.stays_settled(self, before: [Activation]) -> Bool {
  every is_lit: Bool {
    if is_settled(slots(before), @now(), is_lit) { is_settled(slots(@active()), @now(), is_lit) }
  }
}

// Turns have come since `earlier`, and none is due. Bookings have ended only by expiring, none has
// changed, and unless time has passed, no pass has moved on.
pub spec fn Roster.follows(self, earlier: Roster, is_lit: Bool) -> Bool {
  before = earlier.active()
  @has_words_of(earlier)
    and is_settled(slots(@active()), @now(), is_lit)
    and @active().size <= before.size
    and routine_count(@active()) <= routine_count(before)
    and (every latest in @active() {
      @now() < latest.expires_at and any each in before { latest.has_message_of(each) }
    })
    and (@now() != earlier.now() or every latest in @active() { latest.has_pass_from(before) })
    and plain_bookings(@active()) == plain_bookings(before).filter(each => @now() < each.expires_at)
    and every name: Name {
      booking(@active(), name) == booking(before, name)
        or (booking(@active(), name) is none
          and before.find_where(each => each.name == name) is some(index)
          and before[index].slot().may_expire_by(@now()))
    }
}

// ## Why time changes no booking

proof fn time_keeps_the_terms(
  after: [Activation],
  before: [Activation],
  from: Int,
  to: Int,
  is_lit: Bool,
) {
  spec start = settled(slots(before), from, is_lit)

  require from <= to, timeline.is_sound(slots(before)), have_same_messages(after, before)
  require slots(after) == timeline.later(start, from, to, is_lit)

  claim is_settled(slots(after), to, is_lit)
  claim plain_bookings(after) == plain_bookings(before)
    and routine_count(after) == routine_count(before)
  claim every i in 0..before.size {
    after[i].slot().has_terms_of(before[i].slot())
      and after[i].slot().keeps_lifetime_of(before[i].slot(), from, to)
      and after[i].tally.shown_ms
        == before[i].tally.shown_ms + time_on_top(start, i, from, to, is_lit)
  }

  claim if to == from {
    every each in after { each.has_pass_from(before) }
  }

  timeline.settling_settles(slots(before), from, is_lit)
  timeline.waiting_keeps_the_rules(start, from, to, is_lit)

  bookings.same_plain_bookings(after, before)
}
