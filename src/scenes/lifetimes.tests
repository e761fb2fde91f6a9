// How long a lifetime has to be, for an activation, a renewal or an update.
import server/scenarios
import ./helpers {
  ask, reads, refusal, set_up, state, viewed, with_default_sign, with_queue, with_two_pages,
}

with scenarios

// ## Activations and renewals

test "a lifetime that's shorter than one pass is refused" {
  with_two_pages(() => {
    for seconds in [2, 3] {
      expect ask("ACTIVATE t 10 {seconds}") == "ERR too_short needs 4 seconds"
    }

    expect ask("STATUS t") == "OK stored shown_ms=0 passes=0"
    expect ask("VIEW").starts_with("OK blank ")
  })
}

test "a lifetime of exactly one pass shows every page" {
  with_two_pages(() => {
    expect ask("ACTIVATE t 10 4") == "OK showing shown_ms=0 passes=0 priority=10 remaining_ms=4000"
    set_up(["ADVANCE 2000"])
    expect ask("VIEW").starts_with("OK showing name=t page=2/2 ")
    set_up(["ADVANCE 2000"])
    expect ask("STATUS t") == "OK expired shown_ms=4000 passes=1"
  })
}

test "a pass takes the message's own seconds for each page" {
  with_default_sign(() => {
    set_up(["STORE s [seconds=10] EXIT 12 OPEN [page] TO BUSES [page] ONLY"])
    expect ask("ACTIVATE s 10 29") == "ERR too_short needs 30 seconds"
    expect ask("ACTIVATE s 10 30").starts_with("OK showing ")
  })
}

test "a message of one page may have any lifetime" {
  with_default_sign(() => {
    set_up(["STORE i [seconds=60] ICE"])
    expect ask("ACTIVATE i 10 1") == "OK showing shown_ms=0 passes=0 priority=10 remaining_ms=1000"
  })
}

test "a refused renewal keeps the old priority, lifetime and page" {
  with_two_pages(() => {
    set_up(["ACTIVATE t 10 60", "ADVANCE 3000"])
    expect ask("ACTIVATE t 200 3") == "ERR too_short needs 4 seconds"
    expect ask("STATUS t") == "OK showing shown_ms=3000 passes=0 priority=10 remaining_ms=57000"
    expect ask("VIEW").starts_with("OK showing name=t page=2/2 ")
  })
}

test "a refused renewal keeps its place among equals" {
  with_two_pages(() => {
    set_up(["STORE i ICE", "ACTIVATE i 10 60", "ACTIVATE t 10 60"])
    expect refusal("ACTIVATE t 10 3") == "too_short" and state("t") == "showing"
    set_up(["ACTIVATE i 10 60"])
    expect refusal("ACTIVATE t 10 3") == "too_short" and state("t") == "hidden"
  })
}

test "failed pixels that add a page leave a lifetime alone, but count for a renewal" {
  with_default_sign(() => {
    set_up(["STORE w ROAD WORK AHEAD", "ACTIVATE w 10 3", "PIXELS dead 0 14 96 14"])
    expect ask("STATUS w") == "OK showing shown_ms=0 passes=0 priority=10 remaining_ms=3000"
    expect ask("ACTIVATE w 10 3") == "ERR too_short needs 4 seconds"
  })
}

test "a message needs a whole pass even if it starts out hidden, or on an overheated sign" {
  (cause, expected) = each(("ACTIVATE i 200 60", "hidden"), ("TEMPERATURE 90", "overheated"))
  with_two_pages(() => {
    set_up(["STORE i ICE", cause])
    expect ask("ACTIVATE t 10 3") == "ERR too_short needs 4 seconds"
    expect ask("ACTIVATE t 10 4")
      == "OK {expected} shown_ms=0 passes=0 priority=10 remaining_ms=4000"
  })
}

test "an illegible message is refused as that, however short its lifetime" {
  with_two_pages(() => {
    set_up(["PIXELS dead 0 0 96 28"])
    expect refusal("ACTIVATE t 10 1") == "illegible"
  })
}

test "renewals keep a sharing message in its queue only if they have a pass to spare" {
  (seconds, expected) = each(
    (27, "OK expired shown_ms=0 passes=0"),
    (28, "OK waiting shown_ms=512000 passes=128 priority=10 remaining_ms=4000 place=3"),
  )
  with_two_pages(() => {
    for number in 0..6 {
      set_up(["STORE n{number} ROAD WORK [page] AHEAD", "ACTIVATE n{number} 10 4000 share"])
    }

    for _ in 0..150 { set_up(["ACTIVATE t 10 {seconds} share", "ADVANCE 24000"]) }

    expect ask("STATUS t") == expected
  })
}

// ## Updates

test "words that restart a pass need one pass of the lifetime that's left" {
  option = each("", " share")
  with_default_sign(() => {
    set_up(["STORE i ICE", "ACTIVATE i 10 5{option}", "ADVANCE 1000"])
    set_up(["UPDATE i ICE [page] GO SLOW", "UPDATE i ICE", "ADVANCE 1"])
    before = [ask("VIEW"), ask("LIST")]
    expect ask("UPDATE i ICE [page] GO SLOW") == "ERR too_short needs 4 seconds"
    expect ask("GET i") == "OK ICE" and [ask("VIEW"), ask("LIST")] == before
    set_up(["ADVANCE 1999"])
    expect ask("UPDATE i [seconds=60] FOG").starts_with("OK showing ")
  })
}

test "new words need their time even if the message is off the sign" {
  cause = each("ACTIVATE t 200 60", "TEMPERATURE 90", "PIXELS dead 0 7 96 21")
  with_two_pages(() => {
    set_up(["STORE i [font=large] ICE", "ACTIVATE i 10 3", cause])
    expect ask("UPDATE i ICE [page] GO SLOW") == "ERR too_short needs 4 seconds"
    expect refusal("UPDATE i ICE [page] [font=large] TRANSPORTATION") == "too_wide"
  })
}

test "in its last pass, a message can only change a page that has had no time" {
  activation = each("ACTIVATE t 10 4", "ACTIVATE t 10 5", "ACTIVATE t 10 5 share")
  with_two_pages(() => {
    set_up([activation, "ADVANCE 2000"])
    expect ask("UPDATE t BRIDGE OUT [page] TO TRUCKS") == "ERR too_short needs 4 seconds"
    expect viewed() == "t 2/2"
    set_up(["UPDATE t ROAD CLOSED [page] TO BUSES"])
    expect viewed() == "t 2/2" and reads("t", 2, "TO BUSES")
    set_up(["ADVANCE 1"])
    expect ask("UPDATE t ROAD CLOSED [page] TO CARS") == "ERR too_short needs 4 seconds"
  })
}

test "with less than a pass left, a plain message can change a page only if it comes up" {
  with_two_pages(() => {
    set_up(["ACTIVATE t 10 6", "ADVANCE 4000", "UPDATE t ROAD OPEN [page] TO TRUCKS"])
    expect reads("t", 1, "ROAD OPEN")
    expect ask("UPDATE t ROAD OPEN [page] TO CARS") == "ERR too_short needs 4 seconds"
  })
}

test "a waiting message that won't get another turn can't change its pages" {
  with_queue(["a"], () => {
    set_up(["ACTIVATE t 10 4 share", "ADVANCE 1"])
    expect ask("UPDATE t ROAD OPEN [page] TO TRUCKS") == "ERR too_short needs 4 seconds"
    expect ask("UPDATE t ROAD CLOSED [page] TO TRUCKS").starts_with("OK waiting ")
  })
}

test "an update that adds a page can cost a waiting message its only turn" {
  with_queue(["t"], () => {
    set_up(["ACTIVATE a 10 7 share"])
    expect ask("UPDATE a DOWNTOWN 12 MIN [page] AIRPORT 20 MIN")
      == "OK waiting shown_ms=0 passes=0 priority=10 remaining_ms=7000 place=2"
    set_up(["ADVANCE 4000"])
    expect ask("STATUS a") == "OK expired shown_ms=0 passes=0"
  })
}
