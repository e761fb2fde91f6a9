// The schedule as its clients see it, by name and not by position. Only claims use this.
import ./activation { Activation }
import ./name { Name }

// What a client asked for when it activated a message.
pub spec data Booking { name: Name, priority: Int, expires_at: Int, is_sharing: Bool }

pub spec fn booking_of(activation: Activation) -> Booking {
  Activation { name, priority, expires_at, is_sharing, .. } = activation
  Booking { name, priority, expires_at, is_sharing }
}

pub spec fn named(activations: [Activation], name: Name) -> Activation? {
  activations[try activations.find_where(each => each.name == name)]
}

pub spec fn booking(activations: [Activation], name: Name) -> Booking? {
  booking_of(try named(activations, name))
}

// The active messages that don't share, with the latest activation last.
pub spec fn plain_bookings(activations: [Activation]) -> [Booking] {
  activations.map(each => booking_of(each)).filter(each => not each.is_sharing)
}

pub spec fn have_distinct_names(activations: [Activation]) -> Bool {
  every j in 0..activations.size {
    every i in 0..j { activations[i].name != activations[j].name }
  }
}

// How many of them aren't emergencies.
pub spec fn routine_count(activations: [Activation]) -> Int {
  activations.count(each => each.priority < 255)
}

pub spec fn all_but(activations: [Activation], name: Name) -> [Activation] {
  activations.filter(each => each.name != name)
}

// What was asked for has taken the place of any earlier activation of its message, whose times it
// keeps. Every other message is as it was.
pub spec fn is_booked(after: [Activation], before: [Activation], asked: Activation) -> Bool {
  others = all_but(before, asked.name)
  have_distinct_names(after)
    and after.size == others.size + 1
    and routine_count(after) == routine_count(others) + Int(asked.priority < 255)
    and (every each in after { each.has_message_of(asked) or before.has(each) })
    and (asked.pass.elapsed_ms > 0 or every each in after { each.has_pass_from(before) })
    and plain_bookings(after)
      == plain_bookings(before).filter(other => other.name != asked.name)
        + (if asked.is_sharing { [] } else { [booking_of(asked)] })
    and (every name: Name {
      name == asked.name or named(after, name) == named(before, name)
    })
    and named(after, asked.name) is some(booked)
    and booking_of(booked) == booking_of(asked)
    and booked.has_message_of(asked)
    and booked.tally == (named(before, asked.name) else asked).tally
}

// The same thing by position. A plain message has to come last.
pub spec fn is_booked_at(
  after: [Activation],
  before: [Activation],
  asked: Activation,
  at: Int,
) -> Bool {
  earlier = named(before, asked.name) else asked
  0 <= at < after.size
    and after.without(at) == all_but(before, asked.name)
    and after[at]
      == Activation { ..asked, laps: after[at].laps, tally: earlier.tally, pass: earlier.pass }
    and (asked.is_sharing or at == after.size - 1)
}

// ## How they change

proof fn plain_bookings_around(activations: [Activation], at: Int) {
  require 0 <= at < activations.size

  spec ahead = plain_bookings(activations[..at])
  spec behind = plain_bookings(activations[at + 1..])
  claim plain_bookings(activations.without(at)) == ahead + behind
  claim plain_bookings(activations)
    == ahead
      + (if activations[at].is_sharing { [] } else { [booking_of(activations[at])] })
      + behind
}

proof fn a_stranger_has_no_booking(activations: [Activation], name: Name) {
  require every each in activations { each.name != name }
  claim plain_bookings(activations).filter(each => each.name != name) == plain_bookings(activations)
}

pub proof fn leaving_keeps_the_others(activations: [Activation], at: Int) {
  require 0 <= at < activations.size, have_distinct_names(activations)

  spec gone = activations[at].name
  spec rest = activations.without(at)
  claim have_distinct_names(rest)
    and every each in rest { each.name != gone and activations.has(each) }
  claim plain_bookings(rest) == plain_bookings(activations).filter(each => each.name != gone)
  claim every name: Name {
    named(rest, name) == if name == gone { none } else { named(activations, name) }
  }

  plain_bookings_around(activations, at)
  a_stranger_has_no_booking(activations[..at], gone)
  a_stranger_has_no_booking(activations[at + 1..], gone)
}

proof fn joining_keeps_the_others(activations: [Activation], at: Int) {
  require 0 <= at < activations.size

  spec newcomer = activations[at]
  spec others = activations.without(at)

  require have_distinct_names(others), every each in others { each.name != newcomer.name }
  require newcomer.is_sharing or at == others.size

  claim have_distinct_names(activations)
    and every each in activations { each == newcomer or others.has(each) }
  claim plain_bookings(activations)
    == plain_bookings(others) + if newcomer.is_sharing { [] } else { [booking_of(newcomer)] }
  claim every name: Name {
    named(activations, name) == if name == newcomer.name { newcomer } else { named(others, name) }
  }
}

pub proof fn booking_keeps_the_others(
  after: [Activation],
  before: [Activation],
  asked: Activation,
) {
  require have_distinct_names(before)
  require every each in before {
    if each.name == asked.name { each.has_message_of(asked) }
  }

  require any at in 0..after.size { is_booked_at(after, before, asked, at) }
  claim is_booked(after, before, asked)

  others = all_but(before, asked.name)
  if before.find_where(each => each.name == asked.name) is some(index) {
    leaving_keeps_the_others(before, index)
    a_name_is_there_once(before, index)
  } else {
    a_stranger_has_no_booking(before, asked.name)
    prove others == before
  }

  at = range_list(0, after.size).first_where(at => is_booked_at(after, before, asked, at)) else 0
  prove is_booked_at(after, before, asked, at)
  joining_keeps_the_others(after, at)
  each_takes_its_own_room(after, at)
}

pub proof fn the_expired_leave_no_booking(activations: [Activation], at: Int, time: Int) {
  require 0 <= at < activations.size, activations[at].expires_at <= time
  claim plain_bookings(activations.without(at)).filter(each => time < each.expires_at)
    == plain_bookings(activations).filter(each => time < each.expires_at)

  plain_bookings_around(activations, at)
}

pub proof fn same_plain_bookings(a: [Activation], b: [Activation]) {
  require a.size == b.size
  require every i in 0..a.size {
    booking_of(a[i]) == booking_of(b[i]) or (a[i].is_sharing and b[i].is_sharing)
  }

  claim plain_bookings(a) == plain_bookings(b)
  decreases a.size

  if a.size > 0 {
    last = a.size - 1
    same_plain_bookings(a[..last], b[..last])
  }
}

pub proof fn none_has_expired(activations: [Activation], time: Int) {
  require every each in activations { time < each.expires_at }
  claim plain_bookings(activations).filter(each => time < each.expires_at)
    == plain_bookings(activations)
}

// ## How much room they take

pub proof fn same_routine_count(a: [Activation], b: [Activation]) {
  require a.size == b.size, every i in 0..a.size { a[i].priority == b[i].priority }
  claim routine_count(a) == routine_count(b)
  decreases a.size

  if a.size > 0 { same_routine_count(a[..a.size - 1], b[..a.size - 1]) }
}

proof fn each_takes_its_own_room(activations: [Activation], at: Int) {
  require 0 <= at < activations.size
  claim routine_count(activations)
    == routine_count(activations.without(at)) + Int(activations[at].priority < 255)
}

pub proof fn a_name_is_there_once(activations: [Activation], at: Int) {
  require 0 <= at < activations.size, have_distinct_names(activations)
  claim all_but(activations, activations[at].name) == activations.without(at)
}
