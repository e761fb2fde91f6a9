// When a pass goes on, and when it goes back to its first page.
import tasks
import server/scenarios
import ./helpers {
  ask, reads, refusal, send, set_up, viewed, with_default_sign, with_queue, with_small_sign,
  with_two_pages,
}

with scenarios

// ## Renewals, pixels and heat

test "neither a renewal nor a small shift sends a message back to its first page" {
  with_small_sign(() => {
    set_up(["STORE slow GO SLOW", "ACTIVATE slow 1 4", "ADVANCE 1500", "ACTIVATE slow 1 4"])
    set_up(["PIXELS dead 0 0 24 1", "ADVANCE 500"])
    expect ask("VIEW").starts_with("OK showing name=slow page=2/2")
  })
}

test "a message starts again when failed pixels move its words to other pages" {
  with_small_sign(() => {
    set_up(["STORE lanes A B", "ACTIVATE lanes 1 60", "ADVANCE 3000", "PIXELS dead 0 0 16 8"])
    expect ask("VIEW").starts_with("OK showing name=lanes page=1/2")
  })
}

test "a message that's hidden for less than a millisecond still starts again" {
  with_small_sign(() => {
    set_up(["STORE a A [page] B", "ACTIVATE a 1 60", "ADVANCE 2000"])
    set_up(["TEMPERATURE 100", "TEMPERATURE 20"])
    expect viewed() == "a 1/2"
  })
}

// ## Which updates restart a pass

test "if the page that changes has had no time, an updated message's pages keep turning" {
  with_queue(["a", "t"], () => {
    set_up(["ADVANCE 4000", "UPDATE t ROAD CLOSED [page] TO BUSES"])
    expect viewed() == "t 2/2" and reads("t", 2, "TO BUSES")
    set_up(["ADVANCE 2000"])
    expect viewed() == "a 1/1"
    expect ask("STATUS t")
      == "OK waiting shown_ms=4000 passes=1 priority=10 remaining_ms=594000 place=2"
  })
}

test "with other pages or seconds, an updated message's turn comes afresh" {
  (markup, expected) = each(
    ("ROAD CLOSED [page] TO TRUCKS [page] USE EXIT_12", "t 1/3"),
    ("[seconds=3] ROAD CLOSED [page] TO TRUCKS", "t 1/2"),
  )
  with_queue(["a", "t"], () => {
    set_up(["ADVANCE 5000", "UPDATE t {markup}"])
    expect viewed() == expected
    set_up(["ADVANCE 6000"])
    expect ask("STATUS t")
      == "OK waiting shown_ms=9000 passes=1 priority=10 remaining_ms=589000 place=2"
  })
}

test "drivers never read half of the old message and half of the new" {
  ms = each(2000, 1999)
  with_two_pages(() => {
    set_up(["STORE l LEFT LANE [page] CLOSED", "ACTIVATE l 10 600 share"])
    set_up(["ACTIVATE t 10 600 share", "ADVANCE {ms}"])
    expect ask("UPDATE l RIGHT LANE [page] OPEN")
      == "OK showing shown_ms={ms} passes=0 priority=10 remaining_ms={600_000 - ms} place=1"
    expect viewed() == "l 1/2" and reads("l", 1, "RIGHT LANE")
    set_up(["ADVANCE 4000"])
    expect ask("STATUS l")
      == "OK waiting shown_ms={ms + 4000} passes=1 priority=10 remaining_ms={596_000 - ms} place=2"
  })
}

test "a new first page shows, though the turn in progress is the last" {
  with_two_pages(() => {
    set_up(["ACTIVATE t 10 7 share", "ADVANCE 2000", "UPDATE t BRIDGE OUT [page] TO TRUCKS"])
    expect viewed() == "t 1/2" and reads("t", 1, "BRIDGE OUT")
    set_up(["ADVANCE 4000"])
    expect ask("STATUS t") == "OK expired shown_ms=6000 passes=1"
  })
}

test "one millisecond of a page is enough for a change to it to restart the pass" {
  with_two_pages(() => {
    set_up(["ACTIVATE t 10 600", "ADVANCE 2000", "UPDATE t ROAD CLOSED [page] TO BUSES"])
    expect viewed() == "t 2/2"
    set_up(["ADVANCE 1", "UPDATE t ROAD CLOSED [page] TO CARS"])
    expect viewed() == "t 1/2"
  })
}

test "it's the words on each page that count, and not how they're written or drawn" {
  (markup, expected) = each(
    ("road  closed [page] to trucks", "t 2/2"),
    ("[font=small] [align=left] ROAD [line] CLOSED [page] TO TRUCKS", "t 2/2"),
    ("ROAD [page] CLOSED TO TRUCKS", "t 1/2"),
    ("ROAD_CLOSED [page] TO TRUCKS", "t 1/2"),
  )
  with_two_pages(() => {
    set_up(["ACTIVATE t 10 600", "ADVANCE 3000", "UPDATE t {markup}"])
    expect viewed() == expected
  })
}

// ## A pass is restarted only once

const two_times = "[seconds=15] DOWNTOWN 12 MIN [page] AIRPORT 20 MIN"

fn with_travel_times(scenario: fn()) {
  with_two_pages(() => {
    set_up(["STORE a {two_times}", "ACTIVATE a 10 4000 share", "ACTIVATE t 10 4000 share"])
    scenario()
  })
}

test "a page that keeps being added and dropped doesn't starve the queue" {
  with_travel_times(() => {
    set_up(["ADVANCE 20000", "UPDATE a {two_times} [page] DELAYS", "ADVANCE 20000"])
    expect ask("UPDATE a {two_times}") == "ERR too_soon wait 25000 ms"
    set_up(["ADVANCE 25000"])
    expect ask("LIST") == """
      OK lines=2
      t showing shown_ms=0 passes=0 priority=10 remaining_ms=3935000 place=1
      a waiting shown_ms=65000 passes=1 priority=10 remaining_ms=3935000 place=2
      """
  })
}

test "in an hour of such updates, both messages have their turns" {
  with_travel_times(() => {
    for round in 0..180 {
      set_up(["ADVANCE 20000"])
      reply = ask("UPDATE a {two_times}{if round % 2 == 0 { " [page] DELAYS" } else { "" }}")
      expect reply.starts_with("OK ") or reply.starts_with("ERR too_soon wait ")
    }

    // A round is at worst two passes of 45 seconds and one of 4, so 38 fit.
    for name in ["a", "t"] {
      passes = ask("STATUS {name}").words().list()[3].trim_prefix("passes=")
      expect passes.to_int() is some(count) and count >= 38
    }
  })
}

// An update restarted the pass of `t` a second ago.
fn with_a_restarted_pass(scenario: fn()) {
  with_two_pages(() => {
    set_up(["ACTIVATE t 10 600", "ADVANCE 1000", "UPDATE t RAMP CLOSED [page] TO TRUCKS"])
    set_up(["ADVANCE 1000"])
    scenario()
  })
}

test "a second restart of one pass is too_soon, and changes nothing" {
  with_a_restarted_pass(() => {
    before = [ask("VIEW"), ask("LIST"), ask("GET t")]
    for markup in ["EXIT CLOSED [page] TO TRUCKS", "ICE"] {
      expect ask("UPDATE t {markup}") == "ERR too_soon wait 3000 ms"
    }

    expect [ask("VIEW"), ask("LIST"), ask("GET t")] == before
  })
}

test "a restarted pass may have any new words until it has had a millisecond" {
  with_two_pages(() => {
    set_up(["ACTIVATE t 10 600", "ADVANCE 1000", "UPDATE t LANE CLOSED [page] TO TRUCKS"])
    expect ask("UPDATE t RAMP CLOSED [page] TO TRUCKS").starts_with("OK showing ")
    set_up(["ADVANCE 1000"])
    expect ask("UPDATE t ICE") == "ERR too_soon wait 3000 ms"
  })
}

test "until a restarted pass ends, only an update that lets it go on is accepted" {
  with_a_restarted_pass(() => {
    set_up(["UPDATE t RAMP CLOSED [page] TO BUSES", "ADVANCE 2999"])
    expect ask("UPDATE t ICE") == "ERR too_soon wait 1 ms"
    set_up(["ADVANCE 501"])
    expect ask("UPDATE t ICE")
      == "OK showing shown_ms=5500 passes=1 priority=10 remaining_ms=594500"
  })
}

test "a restarted message that's hidden may be updated" {
  with_a_restarted_pass(() => {
    set_up(["STORE i ICE", "ACTIVATE i 200 1"])
    expect ask("UPDATE t EXIT CLOSED [page] TO TRUCKS")
      == "OK hidden shown_ms=2000 passes=0 priority=10 remaining_ms=598000"
  })
}

test "leaving the sign, even for an instant, lets an update restart a pass again" {
  (away, back) = each(
    ("ACTIVATE i 200 1", "CANCEL i"),
    ("TEMPERATURE 90", "TEMPERATURE 20"),
    ("PIXELS dead 0 0 96 28", "PIXELS ok 0 0 96 28"),
    ("CANCEL t", "ACTIVATE t 10 600"),
  )
  with_a_restarted_pass(() => {
    set_up(["STORE i ICE", away, back, "ADVANCE 1", "UPDATE t ICE"])
  })
}

test "neither a renewal nor a small shift lifts too_soon" {
  request = each("ACTIVATE t 20 60", "ACTIVATE t 10 60 share", "PIXELS dead 0 0 96 6")
  with_a_restarted_pass(() => {
    set_up([request])
    expect ask("UPDATE t ICE") == "ERR too_soon wait 3000 ms"
  })
}

test "too_soon names the rest of the pass, even of one page whose lifetime ends sooner" {
  with_default_sign(() => {
    set_up(["STORE i [seconds=60] ICE", "ACTIVATE i 10 5", "ADVANCE 1000"])
    set_up(["UPDATE i [seconds=30] ICE", "ADVANCE 1000"])
    expect ask("UPDATE i FOG") == "ERR too_soon wait 29000 ms"
    expect ask("UPDATE i [seconds=30] FOG")
      == "OK showing shown_ms=2000 passes=0 priority=10 remaining_ms=3000"
  })
}

test "any other refusal comes before too_soon" {
  with_a_restarted_pass(() => {
    expect refusal("UPDATE t [font=large] TRANSPORTATION") == "too_wide"
    set_up(["ACTIVATE t 10 4", "ADVANCE 1"])
    expect ask("UPDATE t EXIT CLOSED [page] TO TRUCKS") == "ERR too_short needs 4 seconds"
  })
}

test "when clients update a message at once, it's restarted once and none is refused" {
  with_two_pages(() => {
    set_up(["ACTIVATE t 10 600", "ADVANCE 3000"])
    replies =
      simulate(only: [], () => tasks.map_index(3, i => send("c{i}", "UPDATE t {i} [page] A")))
    expect replies.all(reply => reply.starts_with("OK showing shown_ms=3000 passes=0 "))
    set_up(["ADVANCE 1"])
    expect ask("UPDATE t FOG") == "ERR too_soon wait 3999 ms"
  })
}
