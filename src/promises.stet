// What the sign's claims mean, in README.md's terms. None of this runs, and none of it may call the
// rules that it judges.
part of sign

// ## Which activations are accepted

spec type ActivationVerdict = accepted | too_short(pass_seconds: Int) | refused_otherwise

// It's accepted whenever the message has a layout, there's room, and its pages have time to show.
// It's refused as too short only if time is all that it lacks.
spec fn Sign.verdict_on_activation(
  self,
  name: Name,
  priority: Int,
  lifetime: Int,
) -> ActivationVerdict {
  stored = @roster.messages.get(name) else return :refused_otherwise
  layout = typesetting.lay_out(stored.message, @survey.value) else return :refused_otherwise
  others = all_but(@roster.active(), name)
  if others.size + 1 > 72 or routine_count(others) + Int(priority < 255) > 64 {
    return :refused_otherwise
  }

  one_pass = layout.pages.size * stored.message.page_seconds
  if layout.pages.size == 1 or lifetime >= one_pass { :accepted } else { :too_short(one_pass) }
}

// Only eight other emergencies can keep one out, however many lesser messages are active.
spec fn Sign.owes_room_to(self, priority: Int) -> Bool {
  priority == 255 and @roster.active().count(each => each.priority == 255) < 8
}

// ## What an activation does

// The message has just the terms that were asked for, and if it's plain it's the latest.
spec fn Sign.has_booked(
  self,
  name: Name,
  priority: Int,
  lifetime: Int,
  is_sharing: Bool,
  before: Sign,
) -> Bool {
  asked = Booking { name, priority, expires_at: @roster.now() + lifetime * 1000, is_sharing }
  @booking(name) == asked
    and @plain_bookings()
      == before.plain_bookings().filter(other => other.name != name)
        + if is_sharing { [] } else { [asked] }
}

// No words are cut off: if it stays up, each page comes round within its lifetime.
spec fn Sign.has_time_for_every_page(self, name: Name) -> Bool {
  any latest in @roster.active() {
    latest.name == name and latest.reaches_every_page(latest.expires_at - @roster.now())
  }
}

// ## Which updates are accepted

spec type UpdateVerdict =
  | accepted
  | no_such_message
  | no_layout
  | too_short(pass_seconds: Int)
  | maybe_too_short(pass_seconds: Int)  // This depends on which pages change, and may be accepted.
  | too_soon(wait_ms: Int)

// Only an active message needs a layout. One page or the time for a pass is then enough, unless
// it would restart one pass for a second time.
spec fn Sign.verdict_on_update(self, name: Name, message: Message) -> UpdateVerdict {
  if not @roster.messages.has(name) { return :no_such_message }
  active = named(@roster.active(), name) else return :accepted
  layout = typesetting.lay_out(message, @survey.value) else return :no_layout
  one_pass = layout.pages.size * message.page_seconds
  restarts = updates.must_restart(active, message, layout)
  if layout.pages.size != 1 and active.expires_at - @roster.now() < one_pass * 1000 {
    if restarts { :too_short(one_pass) } else { :maybe_too_short(one_pass) }
  } else if restarts and active.pass.is_restarted {
    :too_soon(active.slot().pass_ms - active.pass.elapsed_ms)
  } else {
    :accepted
  }
}

// ## What an update does

// The message has these words, and every other has the ones that it had.
spec fn Sign.has_new_words(self, name: Name, message: Message, before: Sign) -> Bool {
  @roster.messages.get(name)?.message == message and every other: Name {
    if other != name {
      @roster.messages.get(other)?.message == before.roster.messages.get(other)?.message
    }
  }
}

// An update is never an activation. Unless it ends a message's illegibility, nothing on the
// schedule moves.
spec fn Sign.moves_nothing(self, name: Name, before: Sign) -> Bool {
  if @booking(name) != before.booking(name) { return false }
  if any each in before.roster.active() { each.name == name and each.layout is none } {
    return true
  }

  @roster.active().size == before.roster.active().size
    and every index, earlier in before.roster.active() {
      latest = @roster.active()[index]
      if earlier.name == name { updates.is_reworded(latest, earlier) } else { latest == earlier }
    }
}

// No new words are cut off: if it stays up, each page that changed comes round in its lifetime.
spec fn Sign.has_time_for_new_pages(self, name: Name, before: Sign) -> Bool {
  earlier = named(before.roster.active(), name) else return true
  named(@roster.active(), name) is some(latest)
    and updates.reaches_every_new_page(latest, earlier, latest.expires_at - @roster.now())
}

// ## Bookings

spec fn Sign.booking(self, name: Name) -> Booking? { booking(@roster.active(), name) }

// The active messages that don't share, with the latest activation last.
spec fn Sign.plain_bookings(self) -> [Booking] { plain_bookings(@roster.active()) }

// A booking stands until its lifetime ends. A sharing message of several pages may go sooner, but
// only with less than one pass left.
spec fn Sign.honors(self, name: Name, earlier: Booking?) -> Bool {
  if @booking(name) == earlier { return true }
  ended = earlier else return false
  left_ms = ended.expires_at - @roster.now()
  @booking(name) is none
    and (left_ms <= 0
      or (ended.is_sharing
        and @roster.messages.get(name) is some(stored)
        and typesetting.lay_out(stored.message, @survey.value) is some(layout)
        and layout.pages.size > 1
        and left_ms < layout.pages.size * (stored.message.page_seconds * 1000)))
}

spec fn Sign.honors_all_but(self, name: Name, before: Sign) -> Bool {
  every other: Name {
    if other != name { @honors(other, before.booking(other)) }
  }
}

// ## Time on the sign

// Whether a passerby sees this message at `time`, if no request comes before then.
spec fn Sign.is_seen(self, name: Name, time: Int) -> Bool {
  not @sensors.is_overheated and any index, activation in @roster.active() {
    activation.name == name
      and is_on_top(later(slots(@roster.active()), @roster.now(), time, true), index, time)
  }
}

// Counts the milliseconds from now until `to`, one by one, in which a passerby sees this message.
spec fn Sign.time_seen(self, name: Name, to: Int) -> Int {
  decreases max(to - @roster.now(), 0)

  if to <= @roster.now() { 0 } else { @time_seen(name, to - 1) + Int(@is_seen(name, to - 1)) }
}

// The time that STATUS reports.
spec fn Sign.shown_ms(self, name: Name) -> Int { @roster.shown_ms(name) }

// A client is never told that two messages had the sign at the same time.
pub proof fn time_is_never_counted_twice(sign: Sign, a: Name, b: Name, to: Int) {
  require a != b, to >= sign.roster.now()
  claim sign.time_seen(a, to) + sign.time_seen(b, to) <= to - sign.roster.now()
  decreases to - sign.roster.now()

  if to > sign.roster.now() { time_is_never_counted_twice(sign, a, b, to - 1) }
}

proof fn seen_means_on_top(sign: Sign, to: Int) {
  claim every name: Name {
    sign.time_seen(name, to) == sign.roster.time_gained(name, to, not sign.sensors.is_overheated)
  }

  decreases max(to - sign.roster.now(), 0)

  timeline.settling_twice_does_nothing(
    slots(sign.roster.active()),
    sign.roster.now(),
    not sign.sensors.is_overheated,
  )
  if to > sign.roster.now() { seen_means_on_top(sign, to - 1) }
}
