// What happens on the sign between two requests, one millisecond at a time. Only claims use this.
// The schedule takes far longer steps, and is proved to come to the same.

// All that matters here of an active message.
pub spec data Slot {
  priority: Int,
  is_sharing: Bool,
  is_legible: Bool,
  has_one_page: Bool,
  pass_ms: Int,
  expires_at: Int,
  laps: Int,
  into_pass_ms: Int,
  is_restarted: Bool,
  shown_ms: Int,
  passes: Int,
}

// ## Who has the sign

pub spec fn Slot.is_valid(self, time: Int) -> Bool { @is_legible and time < @expires_at }

pub spec fn Slot.queues_with(self, other: Slot) -> Bool {
  @is_sharing and other.is_sharing and @priority == other.priority
}

pub spec fn is_ahead(slots: [Slot], a: Int, b: Int) -> Bool {
  0 <= a < slots.size
    and 0 <= b < slots.size
    and slots[a].queues_with(slots[b])
    and (slots[a].laps < slots[b].laps or (slots[a].laps == slots[b].laps and a < b))
}

// It's valid, and so is nothing with a higher priority. Within its own, a plain message gives way
// to a later plain one, and a sharing message to any plain one, or to one that's ahead of it.
pub spec fn is_on_top(slots: [Slot], index: Int, time: Int) -> Bool {
  0 <= index < slots.size and slots[index].is_valid(time) and every rival in 0..slots.size {
    if slots[rival].is_valid(time) {
      slots[rival].priority < slots[index].priority
        or (slots[rival].priority == slots[index].priority
          and if slots[rival].is_sharing {
            not is_ahead(slots, rival, index)
          } else {
            not slots[index].is_sharing and rival <= index
          })
    }
  }
}

pub spec fn on_top(slots: [Slot], time: Int) -> Int? {
  claim if result is some(index) { is_on_top(slots, index, time) }
  claim every index in 0..slots.size {
    if is_on_top(slots, index, time) { result == index }
  }

  range_list(0, slots.size).first_where(index => is_on_top(slots, index, time))
}

// ## An instant

pub spec fn Slot.can_finish(self, time: Int) -> Bool {
  @has_one_page or time + @pass_ms - @into_pass_ms <= @expires_at
}

// Everything that's ahead of `top` goes to the back.
pub spec fn passed_over(slots: [Slot], top: Int) -> [Slot] {
  claim result.size == slots.size
  claim every i in 0..slots.size {
    result[i] == Slot { ..slots[i], laps: slots[i].laps + Int(is_ahead(slots, i, top)) }
  }

  range_list(0, slots.size)
    .map(i => Slot { ..slots[i], laps: slots[i].laps + Int(is_ahead(slots, i, top)) })
}

// Turns come until one is taken. A message that couldn't finish its pass expires instead.
pub spec fn with_turn(slots: [Slot], time: Int) -> [Slot] {
  claim result.size == slots.size
  decreases slots.count(slot => time < slot.expires_at)

  top = on_top(slots, time) else return slots
  if not slots[top].is_sharing { return slots }
  moved = passed_over(slots, top)
  if slots[top].can_finish(time) { return moved }
  with_turn(moved.with_item_at(top, Slot { ..slots[top], expires_at: time }), time)
}

// Whatever is off the sign will start from its first page.
pub spec fn rewound(slots: [Slot], time: Int, is_lit: Bool) -> [Slot] {
  claim result.size == slots.size
  claim every i in 0..slots.size {
    result[i]
      == if is_lit and is_on_top(slots, i, time) {
        slots[i]
      } else {
        Slot { ..slots[i], into_pass_ms: 0, is_restarted: false }
      }
  }

  range_list(0, slots.size).map(i => if is_lit and is_on_top(slots, i, time) {
    slots[i]
  } else {
    Slot { ..slots[i], into_pass_ms: 0, is_restarted: false }
  })
}

pub spec fn settled(slots: [Slot], time: Int, is_lit: Bool) -> [Slot] {
  claim result.size == slots.size

  rewound(if is_lit { with_turn(slots, time) } else { slots }, time, is_lit)
}

// ## A millisecond

// At the end of its pass, a sharing message goes to the back.
pub spec fn Slot.ticked(self) -> Slot {
  shown = Slot { ..self, shown_ms: @shown_ms + 1, into_pass_ms: @into_pass_ms + 1 }
  if shown.into_pass_ms < @pass_ms { return shown }
  Slot {
    ..shown,
    into_pass_ms: 0,
    is_restarted: false,
    passes: @passes + 1,
    laps: @laps + Int(@is_sharing),
  }
}

pub spec fn ticked(slots: [Slot], time: Int, is_lit: Bool) -> [Slot] {
  claim result.size == slots.size

  if is_lit and on_top(slots, time) is some(top) {
    slots.with_item_at(top, slots[top].ticked())
  } else {
    slots
  }
}

// How things stand at `to`, if no request comes after `from`.
pub spec fn later(slots: [Slot], from: Int, to: Int, is_lit: Bool) -> [Slot] {
  claim result.size == slots.size
  decreases max(to - from, 0)

  if to <= from { return slots }
  settled(ticked(later(slots, from, to - 1, is_lit), to - 1, is_lit), to, is_lit)
}

// ## What always holds

pub spec fn Slot.is_sound(self) -> Bool {
  if @is_legible { 0 <= @into_pass_ms < @pass_ms }
}

// No pass is overdue, and nobody in a queue is more than one lap behind.
pub spec fn is_sound(slots: [Slot]) -> Bool {
  (every i in 0..slots.size { slots[i].is_sound() }) and every j in 0..slots.size {
    every i in 0..j {
      if slots[i].queues_with(slots[j]) { 0 <= slots[i].laps - slots[j].laps <= 1 }
    }
  }
}

// Only the message on the sign is partway through a pass. If it's sharing, it's at the front of its
// queue, and has one page or the time to finish.
pub spec fn is_settled(slots: [Slot], time: Int, is_lit: Bool) -> Bool {
  every i in 0..slots.size {
    if not (is_lit and is_on_top(slots, i, time)) {
      slots[i].into_pass_ms == 0 and not slots[i].is_restarted
    } else {
      if slots[i].is_sharing {
        slots[i].can_finish(time) and every j in 0..slots.size { not is_ahead(slots, j, i) }
      }
    }
  }
}

// It's the same message, though it may have shown, moved in its queue or expired early.
pub spec fn Slot.has_terms_of(self, before: Slot) -> Bool {
  @priority == before.priority
    and @is_sharing == before.is_sharing
    and @is_legible == before.is_legible
    and @has_one_page == before.has_one_page
    and @pass_ms == before.pass_ms
}

// A message only expires early if it's sharing, has several pages and is short of a pass.
pub spec fn Slot.keeps_lifetime_of(self, before: Slot, from: Int, to: Int) -> Bool {
  @expires_at == before.expires_at
    or (from <= @expires_at <= to
      and @expires_at < before.expires_at
      and @is_sharing
      and @is_legible
      and not @has_one_page
      and before.expires_at < @expires_at + @pass_ms)
}

pub spec fn Slot.may_expire_by(self, time: Int) -> Bool {
  @expires_at <= time
    or (@is_sharing and @is_legible and not @has_one_page and @expires_at < time + @pass_ms)
}

// ## Why those hold

pub proof fn a_turn_is_found(slots: [Slot], time: Int) {
  require is_sound(slots)

  spec after = with_turn(slots, time)
  claim is_sound(after)
  claim every i in 0..slots.size {
    after[i] == Slot { ..slots[i], laps: after[i].laps, expires_at: after[i].expires_at }
      and after[i].keeps_lifetime_of(slots[i], time, time)
  }

  claim every i in 0..slots.size {
    if is_on_top(after, i, time) and after[i].is_sharing {
      after[i].can_finish(time) and every j in 0..slots.size { not is_ahead(after, j, i) }
    }
  }

  decreases slots.count(slot => time < slot.expires_at)

  top = on_top(slots, time) else return
  if not slots[top].is_sharing { return }
  moved = passed_over(slots, top)
  if slots[top].can_finish(time) { return }
  a_turn_is_found(moved.with_item_at(top, Slot { ..slots[top], expires_at: time }), time)
}

pub proof fn settling_settles(slots: [Slot], time: Int, is_lit: Bool) {
  require is_sound(slots)

  spec after = settled(slots, time, is_lit)
  claim is_sound(after) and is_settled(after, time, is_lit)
  claim every i in 0..slots.size {
    after[i].has_terms_of(slots[i])
      and after[i].keeps_lifetime_of(slots[i], time, time)
      and after[i].shown_ms == slots[i].shown_ms
      and after[i].passes == slots[i].passes
  }

  claim every i in 0..slots.size {
    after[i].into_pass_ms == 0
      or (after[i].into_pass_ms == slots[i].into_pass_ms
        and after[i].is_restarted == slots[i].is_restarted)
  }

  a_turn_is_found(slots, time)
  turned = if is_lit { with_turn(slots, time) } else { slots }
  prove every i in 0..slots.size { is_on_top(after, i, time) == is_on_top(turned, i, time) }
}

pub proof fn settling_twice_does_nothing(slots: [Slot], time: Int, is_lit: Bool) {
  require is_settled(slots, time, is_lit)
  claim settled(slots, time, is_lit) == slots
}

// One long wait comes to the same as two shorter ones.
pub proof fn waits_add_up(slots: [Slot], from: Int, between: Int, to: Int, is_lit: Bool) {
  require from <= between <= to
  claim later(later(slots, from, between, is_lit), between, to, is_lit)
    == later(slots, from, to, is_lit)
  decreases to - between

  if to > between { waits_add_up(slots, from, between, to - 1, is_lit) }
}

// Counts the milliseconds in from..to, one by one, in which a message is on top of a lit sign.
pub spec fn time_on_top(slots: [Slot], index: Int, from: Int, to: Int, is_lit: Bool) -> Int {
  decreases max(to - from, 0)

  if to <= from { return 0 }
  time_on_top(slots, index, from, to - 1, is_lit)
    + Int(is_lit and is_on_top(later(slots, from, to - 1, is_lit), index, to - 1))
}

pub proof fn waiting_keeps_the_rules(slots: [Slot], from: Int, to: Int, is_lit: Bool) {
  require from <= to, is_sound(slots), is_settled(slots, from, is_lit)

  spec after = later(slots, from, to, is_lit)
  claim is_sound(after) and is_settled(after, to, is_lit)
  claim every i in 0..slots.size {
    after[i].has_terms_of(slots[i]) and after[i].keeps_lifetime_of(slots[i], from, to)
  }

  claim every i in 0..slots.size {
    after[i].shown_ms == slots[i].shown_ms + time_on_top(slots, i, from, to, is_lit)
  }

  decreases to - from

  if to == from { return }
  waiting_keeps_the_rules(slots, from, to - 1, is_lit)
  before = later(slots, from, to - 1, is_lit)
  settling_settles(ticked(before, to - 1, is_lit), to, is_lit)
}

// The sign is never blank while there's something to show.
pub proof fn something_is_on_top(slots: [Slot], time: Int) {
  claim (on_top(slots, time) is none) == every slot in slots { not slot.is_valid(time) }
  decreases slots.size

  if slots.size == 0 { return }
  last = slots.size - 1
  something_is_on_top(slots[..last], time)
}

pub proof fn the_expired_are_not_missed(slots: [Slot], index: Int, time: Int, is_lit: Bool) {
  require 0 <= index < slots.size, slots[index].expires_at <= time, is_settled(slots, time, is_lit)
  claim is_settled(slots.without(index), time, is_lit)
}

// ## What turns must never do

// While a message stays valid and finishes no turn, another in its queue finishes one only if it
// was ahead, and is then behind. Nothing that was behind gets ahead.
pub spec fn is_fair(before: [Slot], after: [Slot], time: Int) -> Bool {
  before.size == after.size and every waiter in 0..after.size {
    every other in 0..after.size {
      if after[waiter].is_valid(time)
          and after[waiter].passes == before[waiter].passes
          and after[other].queues_with(after[waiter]) {
        after[other].passes - before[other].passes + Int(is_ahead(after, other, waiter))
          <= Int(is_ahead(before, other, waiter))
      }
    }
  }
}

// A sharing message goes to the back after each turn, and otherwise only if it can't be shown.
spec fn laps_follow_turns(before: [Slot], after: [Slot], time: Int) -> Bool {
  before.size == after.size and every i in 0..after.size {
    turns = after[i].passes - before[i].passes
    laps = after[i].laps - before[i].laps
    if after[i].is_sharing {
      0 <= turns <= laps and (turns == laps or not after[i].is_valid(time))
    }
  }
}

proof fn starting_a_turn_skips_nobody(slots: [Slot], time: Int) {
  require is_sound(slots)
  claim laps_follow_turns(slots, with_turn(slots, time), time)
  decreases slots.count(slot => time < slot.expires_at)

  top = on_top(slots, time) else return
  if not slots[top].is_sharing or slots[top].can_finish(time) { return }
  next = passed_over(slots, top).with_item_at(top, Slot { ..slots[top], expires_at: time })
  a_turn_is_found(next, time)
  starting_a_turn_skips_nobody(next, time)
}

proof fn settling_skips_nobody(slots: [Slot], time: Int, is_lit: Bool) {
  require is_sound(slots)
  claim laps_follow_turns(slots, settled(slots, time, is_lit), time)

  starting_a_turn_skips_nobody(slots, time)
}

proof fn waiting_skips_nobody(slots: [Slot], from: Int, to: Int, is_lit: Bool) {
  require from <= to, is_sound(slots), is_settled(slots, from, is_lit)
  claim laps_follow_turns(slots, later(slots, from, to, is_lit), to)
  decreases to - from

  if to == from { return }
  waiting_skips_nobody(slots, from, to - 1, is_lit)
  waiting_keeps_the_rules(slots, from, to - 1, is_lit)
  next = ticked(later(slots, from, to - 1, is_lit), to - 1, is_lit)
  settling_settles(next, to, is_lit)
  settling_skips_nobody(next, to, is_lit)
}

pub proof fn turns_are_fair(slots: [Slot], from: Int, to: Int, is_lit: Bool) {
  require from <= to, is_sound(slots)

  spec start = settled(slots, from, is_lit)
  claim is_fair(slots, later(start, from, to, is_lit), to)

  settling_settles(slots, from, is_lit)
  settling_skips_nobody(slots, from, is_lit)
  waiting_keeps_the_rules(start, from, to, is_lit)
  waiting_skips_nobody(start, from, to, is_lit)
}

// Until a request comes, a sharing message of several pages stays on the sign to the end of its
// pass, whichever lifetimes end meanwhile.
pub proof fn a_turn_is_never_cut_off(slots: [Slot], top: Int, from: Int, time: Int) {
  require is_sound(slots), is_settled(slots, from, true), is_on_top(slots, top, from)
  require slots[top].is_sharing, not slots[top].has_one_page
  require from <= time < from + slots[top].pass_ms - slots[top].into_pass_ms

  spec shown = Slot {
    ..slots[top],
    shown_ms: slots[top].shown_ms + time - from,
    into_pass_ms: slots[top].into_pass_ms + time - from,
  }

  claim later(slots, from, time, true) == slots.with_item_at(top, shown)
  claim is_on_top(later(slots, from, time, true), top, time)

  decreases time - from

  after = slots.with_item_at(top, shown)
  if time == from { return }
  a_turn_is_never_cut_off(slots, top, from, time - 1)
  settling_twice_does_nothing(after, time, true)
}
