import ./activation { Tally }
import ./layout { Page }

// Its message has two pages of two seconds each.
fn activation(name: Name, priority: Priority, expires_at: Int) -> Activation {
  message = markup.parse("A [page] B") catch _ { panic("bad markup") }
  layout = Layout { font: :small, pages: [Page { lines: [] }, Page { lines: [] }] }
  Activation { name, message, layout, priority, expires_at }
}

fn Schedule.showing(self) -> Text {
  index = @top() else return "nothing"
  top = @activations[index]
  "{top.name} page {top.page_index(top.layout else panic("no layout")) + 1}"
}

fn Schedule.times(self) -> List<Int> { @activations.map(each => each.tally.shown_ms) }

test "when an urgent message expires, the best one that's still valid returns" {
  var schedule = Schedule()
  schedule.add(activation("works", 10, 60_000))
  schedule.add(activation("fog", 50, 4_000))
  schedule.advance_to(1_000, true)
  schedule.add(activation("crash", 200, 5_000))
  schedule.advance_to(4_999, true)
  expect schedule.showing() == "crash page 2"

  schedule.advance_to(5_000, true)
  expect schedule.showing() == "works page 1"
  expect schedule.times() == [0, 1_000, 4_000]
}

test "one long step shares out the time among messages that expire in turn" {
  var schedule = Schedule()
  schedule.add(activation("b", 2, 9_000))
  schedule.add(activation("a", 3, 2_000))
  schedule.add(activation("c", 1, 30_000))
  schedule.advance_to(1 << 50, true)
  expect schedule.times() == [7_000, 2_000, 21_000]
  expect schedule.activations.map(each => each.tally.passes) == [1, 0, 5]
  expect schedule.showing() == "nothing"
}

test "the later of two equal priorities shows" {
  var schedule = Schedule()
  schedule.add(activation("first", 5, 9_000))
  schedule.add(activation("second", 5, 1_000))
  expect schedule.showing() == "second page 1"
  schedule.advance_to(1_500, true)
  expect schedule.showing() == "first page 1" and schedule.times() == [500, 1_000]
}

test "an illegible message hides nothing and earns no time" {
  var schedule = Schedule()
  schedule.add(activation("works", 1, 9_000))
  schedule.add(Activation { ..activation("crash", 200, 9_000), layout: none })
  schedule.advance_to(1_000, true)
  expect schedule.showing() == "works page 1" and schedule.times() == [1_000, 0]
}

test "a message that's interrupted starts again, and its half passes don't add up" {
  var schedule = Schedule()
  schedule.add(activation("works", 1, 60_000))
  schedule.advance_to(3_000, true)
  expect schedule.showing() == "works page 2"

  is_lit = each(true, false)
  if is_lit { schedule.add(activation("crash", 200, 3_500)) }
  schedule.advance_to(3_500, is_lit)
  expect schedule.showing() == "works page 1"
  schedule.advance_to(6_500, true)
  expect schedule.activations[0].tally == Tally { shown_ms: 6_000, passes: 0 }
}

// ## Many rounds at once

type PageCount = Int where 0 <= it <= 3
type Level = Int where 1 <= it <= 2
type Seconds = Int where 0 <= it <= 200

// With no pages, it's illegible.
data Member { page_count: PageCount, priority: Level, seconds: Seconds, seconds_before_next: u8 }

fn Schedule.join(edit self, page_count: PageCount, priority: Priority, seconds: Int) {
  pages = List.filled(page_count, Page { lines: [] })
  @add(Activation {
    ..activation("m{@activations.size}", priority, @now + seconds * 1000),
    layout: if page_count == 0 { none } else { Layout { font: :small, pages } },
    is_sharing: true,
  })
}

// Steps of a second are too short for a round to be skipped.
fn Schedule.advance_both_ways(edit self, seconds: Int) {
  var twin = copy self
  for _ in 0..seconds { twin.advance_to(twin.now + 1_000, true) }
  @advance_to(@now + seconds * 1000, true)
  if seconds > 0 { expect self == twin }
}

test "one long step comes to the same as many short ones" (members: List<Member>, rest: Seconds) {
  var schedule = Schedule()
  for member in members {
    schedule.join(member.page_count, member.priority, member.seconds)
    schedule.advance_both_ways(member.seconds_before_next % 16)
  }

  schedule.advance_both_ways(rest)
}

test "illegible messages keep their order when the others expire just as a round ends" {
  var schedule = Schedule()
  for page_count in [1, 0, 1, 0] {
    schedule.join(page_count, 1, if page_count == 0 { 99 } else { 40 })
  }

  schedule.advance_both_ways(50)
  expect schedule.ranked_names().filter(name => name is "m1" | "m3") == ["m3", "m1"]
}
