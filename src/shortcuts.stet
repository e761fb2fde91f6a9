// Why the schedule's long steps come to the same as the timeline's milliseconds.
import ./timeline {
  Slot, is_ahead, is_on_top, is_settled, is_sound, later, on_top, passed_over, settled,
}

// No lifetime ends after `from` and before `to`.
pub spec fn is_quiet(slots: [Slot], from: Int, to: Int) -> Bool {
  every slot in slots { slot.expires_at <= from or to <= slot.expires_at }
}

// ## A stretch in which one message shows

pub spec fn shown_for(slot: Slot, ms: Int) -> Slot {
  passes = (slot.into_pass_ms + ms).floor_div(max(slot.pass_ms, 1))
  Slot {
    ..slot,
    shown_ms: slot.shown_ms + ms,
    passes: slot.passes + passes,
    laps: slot.laps + if slot.is_sharing { passes } else { 0 },
    into_pass_ms: (slot.into_pass_ms + ms).floor_mod(max(slot.pass_ms, 1)),
    is_restarted: slot.is_restarted and passes == 0,
  }
}

pub spec fn stretched(slots: [Slot], from: Int, to: Int, is_lit: Bool) -> [Slot] {
  if is_lit and on_top(slots, from) is some(top) {
    slots.with_item_at(top, shown_for(slots[top], to - from))
  } else {
    slots
  }
}

proof fn one_more_millisecond(slot: Slot, ms: Int) {
  require 0 <= slot.into_pass_ms < slot.pass_ms, ms >= 0
  claim shown_for(slot, ms).ticked() == shown_for(slot, ms + 1)
  claim if slot.into_pass_ms + ms < slot.pass_ms {
    shown_for(slot, ms)
      == Slot { ..slot, shown_ms: slot.shown_ms + ms, into_pass_ms: slot.into_pass_ms + ms }
  }
}

pub proof fn a_stretch_is_one_step(slots: [Slot], from: Int, to: Int, is_lit: Bool) {
  require from < to, is_sound(slots), is_settled(slots, from, is_lit), is_quiet(slots, from, to)
  require if is_lit and on_top(slots, from) is some(top) and slots[top].is_sharing {
    slots[top].into_pass_ms + to - from <= slots[top].pass_ms
  }

  claim later(slots, from, to, is_lit) == settled(stretched(slots, from, to, is_lit), to, is_lit)
  decreases to - from

  before = stretched(slots, from, to - 1, is_lit)
  if is_lit and on_top(slots, from) is some(top) { one_more_millisecond(slots[top], to - 1 - from) }
  prove every i in 0..slots.size { is_on_top(before, i, to - 1) == is_on_top(slots, i, from) }
  if to - 1 > from {
    a_stretch_is_one_step(slots, from, to - 1, is_lit)
    timeline.settling_twice_does_nothing(before, to - 1, is_lit)
  }
}

// ## Whole rounds of turns

pub spec fn lapped(slot: Slot, now: Int, rounds: Int) -> Slot {
  if not slot.is_valid(now) { return Slot { ..slot, laps: slot.laps + rounds } }
  Slot {
    ..slot,
    laps: slot.laps + rounds,
    passes: slot.passes + rounds,
    shown_ms: slot.shown_ms + rounds * slot.pass_ms,
    is_restarted: slot.is_restarted and rounds == 0,
  }
}

pub spec fn after_rounds(slots: [Slot], top: Slot, now: Int, rounds: Int) -> [Slot] {
  claim result.size == slots.size
  claim every i in 0..slots.size {
    result[i] == if slots[i].queues_with(top) { lapped(slots[i], now, rounds) } else { slots[i] }
  }

  slots.map(slot => if slot.queues_with(top) { lapped(slot, now, rounds) } else { slot })
}

pub spec fn turn_ms(slot: Slot, top: Slot, now: Int) -> Int {
  if slot.queues_with(top) and slot.is_valid(now) { slot.pass_ms } else { 0 }
}

pub spec fn round_ms(slots: [Slot], top: Slot, now: Int) -> Int {
  slots.sum(slot => turn_ms(slot, top, now))
}

// A queue has the sign, and its front message's turn has just come.
pub spec fn starts_round(slots: [Slot], top: Int, now: Int) -> Bool {
  is_sound(slots)
    and is_settled(slots, now, true)
    and is_on_top(slots, top, now)
    and slots[top].is_sharing
    and slots[top].into_pass_ms == 0
}

// How things stand partway through a round, as the turn of `next` comes.
spec fn partway(slots: [Slot], next: Int, now: Int) -> [Slot] {
  claim result.size == slots.size
  claim every i in 0..slots.size {
    result[i] == if is_ahead(slots, i, next) { lapped(slots[i], now, 1) } else { slots[i] }
  }

  range_list(0, slots.size)
    .map(i => if is_ahead(slots, i, next) { lapped(slots[i], now, 1) } else { slots[i] })
}

// The time that's left of the round then, among the first `count` messages.
spec fn rest_ms(slots: [Slot], next: Int, now: Int, count: Int) -> Int {
  decreases max(count, 0)

  if not (0 < count <= slots.size and 0 <= next < slots.size) { return 0 }
  rest_ms(slots, next, now, count - 1)
    + if is_ahead(slots, count - 1, next) { 0 } else { turn_ms(slots[count - 1], slots[next], now) }
}

// Nothing valid is between these two in their queue.
spec fn follows(slots: [Slot], second: Int, first: Int, now: Int) -> Bool {
  is_ahead(slots, first, second) and slots[second].is_valid(now) and every i in 0..slots.size {
    if slots[i].is_valid(now) {
      not (is_ahead(slots, first, i) and is_ahead(slots, i, second))
    }
  }
}

spec fn is_last(slots: [Slot], index: Int, now: Int) -> Bool {
  every i in 0..slots.size {
    if slots[i].is_valid(now) { not is_ahead(slots, index, i) }
  }
}

proof fn the_rest_shrinks(slots: [Slot], next: Int, then: Int, now: Int, count: Int) {
  require is_sound(slots), 0 <= next < slots.size, 0 <= count <= slots.size
  require slots[next].is_sharing, slots[next].is_valid(now)

  spec own = if next < count { slots[next].pass_ms } else { 0 }
  claim rest_ms(slots, next, now, count) >= own
  claim if is_last(slots, next, now) { rest_ms(slots, next, now, count) == own }
  claim if follows(slots, then, next, now) {
    rest_ms(slots, next, now, count) == own + rest_ms(slots, then, now, count)
  }

  decreases count

  if count > 0 { the_rest_shrinks(slots, next, then, now, count - 1) }
}

proof fn the_rest_starts_whole(slots: [Slot], top: Int, now: Int, count: Int) {
  require starts_round(slots, top, now), 0 <= count <= slots.size
  claim rest_ms(slots, top, now, count) == round_ms(slots[..count], slots[top], now)
  claim every i in 0..count {
    0 <= turn_ms(slots[i], slots[top], now) <= rest_ms(slots, top, now, count)
  }

  claim rest_ms(slots, top, now, count) >= 0
  decreases count

  if count > 0 { the_rest_starts_whole(slots, top, now, count - 1) }
}

// No lifetime ends by `time`, and each message in the queue would still have time for a turn.
spec fn has_slack(slots: [Slot], top: Int, now: Int, time: Int) -> Bool {
  0 <= top < slots.size and now <= time and every slot in slots {
    slot.expires_at <= now
      or (time < slot.expires_at and time + turn_ms(slot, slots[top], now) <= slot.expires_at)
  }
}

// The message that's next shows for exactly its pass.
proof fn one_turn(slots: [Slot], top: Int, now: Int, next: Int, time: Int) {
  require starts_round(slots, top, now), 0 <= next < slots.size, now <= time
  require slots[next].queues_with(slots[top]), slots[next].is_valid(now)

  spec end = time + slots[next].pass_ms

  require has_slack(slots, top, now, end)

  spec during = partway(slots, next, now)
  claim later(during, time, end, true)
    == settled(during.with_item_at(next, lapped(slots[next], now, 1)), end, true)

  prove every i in 0..slots.size { slots[i].into_pass_ms == 0 }
  prove is_on_top(during, next, time)
  prove shown_for(slots[next], end - time) == lapped(slots[next], now, 1)
  a_stretch_is_one_step(during, time, end, true)
}

proof fn a_turn_comes(slots: [Slot], top: Int, time: Int) {
  require is_on_top(slots, top, time), slots[top].is_sharing, slots[top].can_finish(time)
  require every slot in slots { slot.into_pass_ms == 0 and not slot.is_restarted }
  claim settled(slots, time, true) == passed_over(slots, top)
}

// After that, the turn goes to the next valid message, or else the round is over.
proof fn the_next_turn(slots: [Slot], top: Int, now: Int, next: Int, end: Int) {
  require starts_round(slots, top, now), 0 <= next < slots.size, has_slack(slots, top, now, end)
  require slots[next].queues_with(slots[top]), slots[next].is_valid(now)

  spec done = partway(slots, next, now).with_item_at(next, lapped(slots[next], now, 1))
  claim if is_last(slots, next, now) {
    settled(done, end, true) == after_rounds(slots, slots[top], now, 1)
  } else {
    on_top(done, end) is some(then)
      and follows(slots, then, next, now)
      and settled(done, end, true) == partway(slots, then, now)
  }

  prove every slot in done { slot.into_pass_ms == 0 and not slot.is_restarted }
  prove every i in 0..slots.size { done[i].is_valid(end) == slots[i].is_valid(now) }
  if is_last(slots, next, now) {
    a_turn_comes(done, top, end)
    prove every i in 0..slots.size { is_ahead(done, i, top) == is_ahead(slots, next, i) }
  } else {
    timeline.something_is_on_top(done, end)
    prove done[next].is_valid(end)
    then = on_top(done, end) else return
    prove slots[then].queues_with(slots[top])
    prove is_ahead(slots, next, then)
    prove every i in 0..slots.size {
      is_ahead(done, i, then) == (is_ahead(slots, next, i) and is_ahead(slots, i, then))
    }

    prove passed_over(done, then) == partway(slots, then, now)
  }
}

proof fn the_rest_of_a_round(slots: [Slot], top: Int, now: Int, next: Int, time: Int) {
  require starts_round(slots, top, now), 0 <= next < slots.size, now <= time
  require slots[next].queues_with(slots[top]), slots[next].is_valid(now)

  spec finish = time + rest_ms(slots, next, now, slots.size)

  require has_slack(slots, top, now, finish)

  claim later(partway(slots, next, now), time, finish, true)
    == after_rounds(slots, slots[top], now, 1)

  decreases max(rest_ms(slots, next, now, slots.size), 0)

  end = time + slots[next].pass_ms
  done = partway(slots, next, now).with_item_at(next, lapped(slots[next], now, 1))
  then = on_top(done, end) else next
  the_rest_shrinks(slots, next, then, now, slots.size)
  one_turn(slots, top, now, next, time)
  the_next_turn(slots, top, now, next, end)
  if is_last(slots, next, now) { return }
  the_rest_of_a_round(slots, top, now, then, end)
  timeline.waits_add_up(partway(slots, next, now), time, end, finish, true)
}

proof fn one_round(slots: [Slot], top: Int, now: Int, limit: Int) {
  require starts_round(slots, top, now), is_quiet(slots, now, limit)

  spec end = now + round_ms(slots, slots[top], now)

  require end + round_ms(slots, slots[top], now) <= limit

  claim now < end and later(slots, now, end, true) == after_rounds(slots, slots[top], now, 1)

  the_rest_starts_whole(slots, top, now, slots.size)
  prove partway(slots, top, now) == slots
  the_rest_of_a_round(slots, top, now, top, now)
}

pub proof fn rounds_are_one_step(slots: [Slot], top: Int, now: Int, limit: Int, rounds: Int) {
  require starts_round(slots, top, now), is_quiet(slots, now, limit), rounds >= 1

  spec length = round_ms(slots, slots[top], now)

  require now + rounds * length + length <= limit

  claim length > 0
    and later(slots, now, now + rounds * length, true)
      == after_rounds(slots, slots[top], now, rounds)

  decreases rounds

  prove turn_ms(slots[top], slots[top], now) > 0
  one_round(slots, top, now, limit)
  if rounds == 1 { return }

  next = after_rounds(slots, slots[top], now, 1)
  then = now + length
  timeline.waiting_keeps_the_rules(slots, now, then, true)
  prove every i in 0..slots.size { next[i].is_valid(then) == slots[i].is_valid(now) }
  prove is_on_top(next, top, then)
  prove every i in 0..slots.size {
    turn_ms(next[i], next[top], then) == turn_ms(slots[i], slots[top], now)
  }

  rounds_are_one_step(next, top, then, limit, rounds - 1)
  timeline.waits_add_up(slots, now, then, now + rounds * length, true)
  prove every i in 0..slots.size {
    lapped(lapped(slots[i], now, 1), then, rounds - 1) == lapped(slots[i], now, rounds)
  }

  prove after_rounds(next, next[top], then, rounds - 1)
    == after_rounds(slots, slots[top], now, rounds)
}
