// These tests run the real main on a simulated network and clock.
import tasks
import server/scenarios { checkpoint, move_clock, send_sigterm, wait, write_bytes }
import ./scenes/helpers {
  ask, listed, reads, refusal, send, set_up, state, viewed, with_default_sign, with_queue,
  with_real_clock, with_settings, with_small_sign, with_two_pages,
}

with scenarios

// ## Stored messages

test "clients share the stored messages" {
  with_real_clock(() => {
    expect send("a", "STORE fog FOG AHEAD") == "OK"
    expect send("b", "GET fog") == "OK FOG AHEAD"
    expect send("b", "DELETE fog") == "OK"
    expect refusal("GET fog") == "no_such_message"
    expect refusal("DELETE fog") == "no_such_message"
  })
}

test "a name can be stored again only with the same message" {
  with_real_clock(() => {
    for _ in 0..2 { expect ask("STORE fog FOG") == "OK" }
    expect refusal("STORE fog ICE") == "name_taken"
    expect ask("GET fog") == "OK FOG"
  })
}

test "repeated spaces in markup count as one, but capitals make it another message" {
  with_default_sign(() => {
    set_up(["STORE s [font=large]   go [font=small] slow"])
    expect ask("GET s") == "OK [font=large] go [font=small] slow"
    expect ask("PREVIEW s").starts_with("OK font=small pages=1 ")
    expect ask("STORE s [font=large] go [font=small] slow") == "OK"
    expect refusal("STORE s [font=large] GO [font=small] SLOW") == "name_taken"
  })
}

test "a message with bad markup isn't stored" {
  with_real_clock(() => {
    expect ask("STORE sale 50% OFF") == "ERR bad_markup the fonts have no %"
    expect refusal("GET sale") == "no_such_message"
  })
}

test "when clients store under one name at once, only one succeeds" {
  with_real_clock(() => {
    replies = simulate(only: [], () => tasks.map_index(3, i => send("c{i}", "STORE m LANE {i}")))
    expect replies.count(reply => reply == "OK") == 1
    expect ask("GET m") == "OK LANE {replies.find("OK") else -1}"
  })
}

// ## Layouts

test "a preview has each page's words and pixels" {
  with_real_clock(() => {
    expect ask("STORE slow GO SLOW") == "OK"
    expect ask("PREVIEW slow") == """
      OK font=medium pages=2 lines=18
      page 1: GO
      .......###...###........
      ......#...#.#...#.......
      ......#.....#...#.......
      ......#.###.#...#.......
      ......#...#.#...#.......
      ......#...#.#...#.......
      .......####..###........
      ........................
      page 2: SLOW
      .####.#......###..#...#.
      #.....#.....#...#.#...#.
      #.....#.....#...#.#...#.
      .###..#.....#...#.#.#.#.
      ....#.#.....#...#.#.#.#.
      ....#.#.....#...#.##.##.
      ####..#####..###..#...#.
      ........................
      """
  })
}

test "a word that's too wide is named, and not cut off" {
  with_real_clock(() => {
    expect ask("STORE closed ROAD CLOSED") == "OK"
    expect ask("PREVIEW closed") == "ERR too_wide CLOSED is wider than the sign"
  })
}

// ## Active messages

test "an urgent message hides another for its lifetime, whatever the date does" {
  with_real_clock(() => {
    set_up(["STORE slow SLOW", "STORE stop STOP", "ACTIVATE slow 10 60"])
    expect ask("ACTIVATE stop 200 9")
      == "OK showing shown_ms=0 passes=0 priority=200 remaining_ms=9000"
    move_clock(1h)
    expect state("slow") == "hidden"
    expect ask("VIEW").starts_with("OK showing name=stop page=1/1")

    wait(10s)
    expect ask("VIEW").starts_with("OK showing name=slow page=1/1")
    expect ask("STATUS stop") == "OK expired shown_ms=9000 passes=4"

    wait(60s)
    expect ask("VIEW").starts_with("OK blank")
    expect ask("STATUS slow").starts_with("OK expired shown_ms=51000 ")
  })
}

test "a refused request neither loses time nor counts it twice" {
  with_real_clock(() => {
    set_up(["STORE slow SLOW", "STORE stop STOP", "ACTIVATE slow 10 60", "ACTIVATE stop 200 9"])
    for request in ["DELETE slow", "PIXELS dead 99 0", "ACTIVATE fog 255 60"] {
      wait(5s)
      expect ask(request).starts_with("ERR ")
    }

    wait(60s)
    expect ask("STATUS stop") == "OK expired shown_ms=9000 passes=4"
    expect ask("STATUS slow").starts_with("OK expired shown_ms=51000 ")
  })
}

test "an active message has to be canceled before it's deleted" {
  with_real_clock(() => {
    set_up(["STORE slow SLOW", "ACTIVATE slow 10 60"])
    expect refusal("DELETE slow") == "active"
    for _ in 0..2 { expect ask("CANCEL slow").starts_with("OK canceled") }
    expect ask("DELETE slow") == "OK"
    expect refusal("ACTIVATE slow 10 60") == "no_such_message"
  })
}

test "when clients activate at once, the most urgent message gets the sign" {
  with_real_clock(() => {
    set_up(["STORE m0 A", "STORE m1 B", "STORE m2 C"])
    _ = simulate(only: [], () => tasks.map_index(3, i => send("c{i}", "ACTIVATE m{i} {3 - i} 60")))
    expect ["m0", "m1", "m2"].map(name => state(name)) == ["showing", "hidden", "hidden"]
  })
}

test "a list has the active messages by priority, and then the latest first" {
  with_small_sign(() => {
    expect ask("LIST") == "OK lines=0"
    set_up(["STORE a A", "STORE b B", "STORE c C", "STORE d D", "STORE idle E"])
    set_up(["ACTIVATE a 5 60", "ACTIVATE b 9 60", "ACTIVATE c 5 60", "ACTIVATE d 20 1"])
    set_up(["ADVANCE 3000"])
    expect ask("LIST") == """
      OK lines=3
      b showing shown_ms=2000 passes=1 priority=9 remaining_ms=57000
      c hidden shown_ms=0 passes=0 priority=5 remaining_ms=57000
      a hidden shown_ms=0 passes=0 priority=5 remaining_ms=57000
      """
    expect ask("LIST all") == "ERR bad_argument expected LIST"
  })
}

// ## The manual clock

test "a manual clock moves only when it's told to, and only forward" {
  with_small_sign(() => {
    set_up(["STORE slow GO SLOW", "ACTIVATE slow 1 60", "ADVANCE 2500"])
    wait(5s)
    expect ask("STATUS slow") == "OK showing shown_ms=2500 passes=0 priority=1 remaining_ms=57500"
    for ms in [-1, Int.max_value()] { expect refusal("ADVANCE {ms}") == "bad_argument" }
  })
}

test "a real clock can't be moved" {
  with_real_clock(() => { expect refusal("ADVANCE 1") == "real_clock" })
}

test "neither a renewal nor a small shift sends a message back to its first page" {
  with_small_sign(() => {
    set_up(["STORE slow GO SLOW", "ACTIVATE slow 1 4", "ADVANCE 1500", "ACTIVATE slow 1 4"])
    set_up(["PIXELS dead 0 0 24 1", "ADVANCE 500"])
    expect ask("VIEW").starts_with("OK showing name=slow page=2/2")
  })
}

test "a message starts again when failed pixels move its words to other pages" {
  with_small_sign(() => {
    set_up(["STORE lanes A B", "ACTIVATE lanes 1 60", "ADVANCE 3000", "PIXELS dead 0 0 16 8"])
    expect ask("VIEW").starts_with("OK showing name=lanes page=1/2")
  })
}

// ## Lifetimes that are too short

test "a lifetime that's shorter than one pass is refused" {
  with_two_pages(() => {
    for seconds in [2, 3] {
      expect ask("ACTIVATE t 10 {seconds}") == "ERR too_short needs 4 seconds"
    }

    expect ask("STATUS t") == "OK stored shown_ms=0 passes=0"
    expect ask("VIEW").starts_with("OK blank ")
  })
}

test "a lifetime of exactly one pass shows every page" {
  with_two_pages(() => {
    expect ask("ACTIVATE t 10 4") == "OK showing shown_ms=0 passes=0 priority=10 remaining_ms=4000"
    set_up(["ADVANCE 2000"])
    expect ask("VIEW").starts_with("OK showing name=t page=2/2 ")
    set_up(["ADVANCE 2000"])
    expect ask("STATUS t") == "OK expired shown_ms=4000 passes=1"
  })
}

test "a pass takes the message's own seconds for each page" {
  with_default_sign(() => {
    set_up(["STORE s [seconds=10] EXIT 12 OPEN [page] TO BUSES [page] ONLY"])
    expect ask("ACTIVATE s 10 29") == "ERR too_short needs 30 seconds"
    expect ask("ACTIVATE s 10 30").starts_with("OK showing ")
  })
}

test "a message of one page may have any lifetime" {
  with_default_sign(() => {
    set_up(["STORE i [seconds=60] ICE"])
    expect ask("ACTIVATE i 10 1") == "OK showing shown_ms=0 passes=0 priority=10 remaining_ms=1000"
  })
}

test "a refused renewal keeps the old priority, lifetime and page" {
  with_two_pages(() => {
    set_up(["ACTIVATE t 10 60", "ADVANCE 3000"])
    expect ask("ACTIVATE t 200 3") == "ERR too_short needs 4 seconds"
    expect ask("STATUS t") == "OK showing shown_ms=3000 passes=0 priority=10 remaining_ms=57000"
    expect ask("VIEW").starts_with("OK showing name=t page=2/2 ")
  })
}

test "a refused renewal keeps its place among equals" {
  with_two_pages(() => {
    set_up(["STORE i ICE", "ACTIVATE i 10 60", "ACTIVATE t 10 60"])
    expect refusal("ACTIVATE t 10 3") == "too_short" and state("t") == "showing"
    set_up(["ACTIVATE i 10 60"])
    expect refusal("ACTIVATE t 10 3") == "too_short" and state("t") == "hidden"
  })
}

test "failed pixels that add a page leave a lifetime alone, but count for a renewal" {
  with_default_sign(() => {
    set_up(["STORE w ROAD WORK AHEAD", "ACTIVATE w 10 3", "PIXELS dead 0 14 96 14"])
    expect ask("STATUS w") == "OK showing shown_ms=0 passes=0 priority=10 remaining_ms=3000"
    expect ask("ACTIVATE w 10 3") == "ERR too_short needs 4 seconds"
  })
}

test "a message needs a whole pass even if it starts out hidden, or on an overheated sign" {
  (cause, expected) = each(("ACTIVATE i 200 60", "hidden"), ("TEMPERATURE 90", "overheated"))
  with_two_pages(() => {
    set_up(["STORE i ICE", cause])
    expect ask("ACTIVATE t 10 3") == "ERR too_short needs 4 seconds"
    expect ask("ACTIVATE t 10 4")
      == "OK {expected} shown_ms=0 passes=0 priority=10 remaining_ms=4000"
  })
}

test "an illegible message is refused as that, however short its lifetime" {
  with_two_pages(() => {
    set_up(["PIXELS dead 0 0 96 28"])
    expect refusal("ACTIVATE t 10 1") == "illegible"
  })
}

// ## Taking turns

test "sharing messages of one priority show for a pass each" {
  with_queue(["a"], () => {
    set_up(["ADVANCE 1000"])
    expect ask("ACTIVATE t 10 3 share") == "ERR too_short needs 4 seconds"
    expect refusal("ACTIVATE t 10 600 shared") == "bad_argument"
    expect ask("ACTIVATE t 10 600 share")
      == "OK waiting shown_ms=0 passes=0 priority=10 remaining_ms=600000 place=2"
    for (ms, expected) in [(1000, "t 1/2"), (2000, "t 2/2"), (2000, "a 1/1")] {
      set_up(["ADVANCE {ms}"])
      expect viewed() == expected
    }

    set_up(["ADVANCE 54000"])
    expect ask("LIST") == """
      OK lines=2
      a showing shown_ms=20000 passes=10 priority=10 remaining_ms=540000 place=1
      t waiting shown_ms=40000 passes=10 priority=10 remaining_ms=541000 place=2
      """
  })
}

test "a renewal keeps a turn going, and a cancellation brings the next at once" {
  with_queue(["a", "t"], () => {
    set_up(["ADVANCE 5000", "ACTIVATE i 10 600 share"])
    expect ask("ACTIVATE t 10 60 share")
      == "OK showing shown_ms=3000 passes=0 priority=10 remaining_ms=60000 place=1"
    expect viewed() == "t 2/2"
    set_up(["ADVANCE 1000"])
    expect listed() == "a showing, i waiting, t waiting"
    expect ask("CANCEL a") == "OK canceled shown_ms=2000 passes=1"
    expect viewed() == "i 1/1"
  })
}

test "a plain message interrupts a turn, which comes afresh" {
  with_queue(["a", "t"], () => {
    set_up(["ADVANCE 5000"])
    set_up(["ACTIVATE i 10 3", "ACTIVATE a 10 600 share"])
    expect ask("LIST") == """
      OK lines=3
      i showing shown_ms=0 passes=0 priority=10 remaining_ms=3000
      t hidden shown_ms=3000 passes=0 priority=10 remaining_ms=595000 place=1
      a hidden shown_ms=2000 passes=1 priority=10 remaining_ms=600000 place=2
      """
    set_up(["ADVANCE 3000"])
    expect viewed() == "t 1/2"
    set_up(["ADVANCE 4000"])
    expect ask("STATUS t")
      == "OK waiting shown_ms=7000 passes=1 priority=10 remaining_ms=588000 place=2"
  })
}

test "an alert that recurs faster than a pass holds a message on its first page" {
  with_queue(["t", "a"], () => {
    for _ in 0..10 { set_up(["ADVANCE 2000", "ACTIVATE i 200 1", "ADVANCE 1000"]) }

    expect ask("LIST") == """
      OK lines=2
      t showing shown_ms=20000 passes=0 priority=10 remaining_ms=570000 place=1
      a waiting shown_ms=0 passes=0 priority=10 remaining_ms=570000 place=2
      """
  })
}

test "a message of several pages expires when its turn comes with less than a pass left" {
  with_queue(["a"], () => {
    set_up(["ACTIVATE t 10 11 share", "ADVANCE 7999"])
    expect ask("STATUS t")
      == "OK waiting shown_ms=4000 passes=1 priority=10 remaining_ms=3001 place=2"
    set_up(["ADVANCE 1"])
    expect ask("STATUS t") == "OK expired shown_ms=4000 passes=1"
    expect viewed() == "a 1/1"
  })
}

test "exactly one pass is enough for a turn" {
  with_queue(["a"], () => {
    set_up(["ACTIVATE t 10 12 share", "ADVANCE 12000"])
    expect ask("STATUS t") == "OK expired shown_ms=8000 passes=2"
  })
}

test "one page uses whatever time it has, and a message that starts sharing finishes its pass" {
  with_queue(["a"], () => {
    set_up(["ACTIVATE i 10 3 share", "ADVANCE 3000"])
    expect ask("STATUS i") == "OK expired shown_ms=1000 passes=0"
    expect viewed() == "a 1/1"
    set_up(["ACTIVATE t 20 60", "ADVANCE 3000", "ACTIVATE t 20 60 share", "ACTIVATE a 20 60 share"])
    expect viewed() == "t 2/2"
    set_up(["ADVANCE 1000"])
    expect viewed() == "a 1/1"
  })
}

test "heat interrupts a turn, which comes afresh" {
  with_queue(["a", "t"], () => {
    set_up(["ADVANCE 5000", "TEMPERATURE 85", "ADVANCE 10000"])
    expect ask("LIST") == """
      OK lines=2
      t overheated shown_ms=3000 passes=0 priority=10 remaining_ms=585000 place=1
      a overheated shown_ms=2000 passes=1 priority=10 remaining_ms=585000 place=2
      """
    set_up(["TEMPERATURE 75"])
    expect viewed() == "t 1/2"
  })
}

test "an illegible message goes to the back when its turn comes" {
  with_queue(["a"], () => {
    set_up(["STORE b [font=large] EXIT", "ACTIVATE b 10 600 share", "ACTIVATE i 10 600 share"])
    set_up(["PIXELS dead 0 7 96 21"])
    expect ask("STATUS b")
      == "OK illegible shown_ms=0 passes=0 priority=10 remaining_ms=600000 place=2"
    set_up(["ADVANCE 2000"])
    expect viewed() == "i 1/1"
    set_up(["PIXELS ok 0 7 96 21"])
    expect viewed() == "i 1/1"
    expect ask("STATUS b")
      == "OK waiting shown_ms=0 passes=0 priority=10 remaining_ms=598000 place=3"
  })
}

test "a lone message of several pages expires rather than start a pass that it can't finish" {
  with_two_pages(() => {
    set_up(["ACTIVATE t 10 7 share", "ADVANCE 4000"])
    expect ask("STATUS t") == "OK expired shown_ms=4000 passes=1"
    expect viewed().starts_with("OK blank ")
  })
}

test "a queue with nothing legible keeps its order" {
  with_queue(["a", "t"], () => {
    set_up(["ADVANCE 3000", "PIXELS dead 0 0 96 28", "ADVANCE 9000"])
    expect listed() == "t illegible, a illegible"
    set_up(["PIXELS ok 0 0 96 28"])
    expect viewed() == "t 1/2"
  })
}

test "a message that expires as its turn comes doesn't interrupt a lower queue" {
  with_default_sign(() => {
    set_up(["STORE b [font=large] EXIT [page] 12", "STORE s [font=small] GO [page] SLOW"])
    set_up(["ACTIVATE b 20 4 share", "ACTIVATE s 10 4 share", "PIXELS dead 0 7 96 21"])
    set_up(["ADVANCE 3000", "PIXELS ok 0 7 96 21"])
    expect state("b") == "expired" and viewed() == "s 2/2"
  })
}

test "turns come on a real clock" {
  with_real_clock(() => {
    set_up(["STORE slow [seconds=10] GO SLOW", "STORE ice [seconds=10] ICE"])
    set_up(["ACTIVATE slow 10 60 share", "ACTIVATE ice 10 60 share"])
    for expected in ["slow 1/2", "slow 2/2", "ice 1/1", "slow 1/2", "slow 2/2", "ice 1/1"] {
      expect viewed() == expected
      wait(10s)
    }

    expect ask("STATUS slow") == "OK expired shown_ms=40000 passes=2"
  })
}

test "when clients join a queue at once, each gets its own place and its turn" {
  with_small_sign(() => {
    set_up(["STORE m0 A", "STORE m1 B", "STORE m2 C"])
    replies =
      simulate(only: [], () => tasks.map_index(3, i => send("c{i}", "ACTIVATE m{i} 5 60 share")))
    for place in 1..=3 {
      client = replies.find_where(reply => reply.ends_with(" place={place}"))
        else panic("nobody has place {place}")
      expect viewed() == "m{client} 1/1"
      set_up(["ADVANCE 2000"])
    }
  })
}

test "renewals keep a sharing message in its queue only if they have a pass to spare" {
  (seconds, expected) = each(
    (27, "OK expired shown_ms=0 passes=0"),
    (28, "OK waiting shown_ms=512000 passes=128 priority=10 remaining_ms=4000 place=3"),
  )
  with_two_pages(() => {
    for number in 0..6 {
      set_up(["STORE n{number} ROAD WORK [page] AHEAD", "ACTIVATE n{number} 10 4000 share"])
    }

    for _ in 0..150 { set_up(["ACTIVATE t 10 {seconds} share", "ADVANCE 24000"]) }

    expect ask("STATUS t") == expected
  })
}

test "a billion seconds of turns are counted exactly" {
  with_queue(["a"], () => {
    set_up(["ACTIVATE a 10 1000000000 share", "ACTIVATE t 10 1000000000 share"])
    set_up(["ADVANCE 1000000000000"])
    expect ask("STATUS a") == "OK expired shown_ms=333333336000 passes=166666668"
    expect ask("STATUS t") == "OK expired shown_ms=666666664000 passes=166666666"
    expect ask("LIST") == "OK lines=0"
  })
}

// ## Updates

test "new words show at once, and the turn ends when it would have" {
  with_queue(["a", "t"], () => {
    set_up(["ADVANCE 1500"])
    expect ask("UPDATE a DOWNTOWN 14 MIN")
      == "OK showing shown_ms=1500 passes=0 priority=10 remaining_ms=598500 place=1"
    expect ask("GET a") == "OK DOWNTOWN 14 MIN" and reads("a", 1, "DOWNTOWN 14 MIN")
    set_up(["ADVANCE 500"])
    expect ask("STATUS a")
      == "OK waiting shown_ms=2000 passes=1 priority=10 remaining_ms=598000 place=2"
  })
}

test "if the page that changes has had no time, an updated message's pages keep turning" {
  with_queue(["a", "t"], () => {
    set_up(["ADVANCE 4000", "UPDATE t ROAD CLOSED [page] TO BUSES"])
    expect viewed() == "t 2/2" and reads("t", 2, "TO BUSES")
    set_up(["ADVANCE 2000"])
    expect viewed() == "a 1/1"
    expect ask("STATUS t")
      == "OK waiting shown_ms=4000 passes=1 priority=10 remaining_ms=594000 place=2"
  })
}

test "with other pages or seconds, an updated message's turn comes afresh" {
  (markup, expected) = each(
    ("ROAD CLOSED [page] TO TRUCKS [page] USE EXIT_12", "t 1/3"),
    ("[seconds=3] ROAD CLOSED [page] TO TRUCKS", "t 1/2"),
  )
  with_queue(["a", "t"], () => {
    set_up(["ADVANCE 5000", "UPDATE t {markup}"])
    expect viewed() == expected
    set_up(["ADVANCE 6000"])
    expect ask("STATUS t")
      == "OK waiting shown_ms=9000 passes=1 priority=10 remaining_ms=589000 place=2"
  })
}

test "a refused update changes nothing" {
  with_queue(["a", "t"], () => {
    before = [ask("VIEW"), ask("LIST")]
    expect refusal("UPDATE z ICE") == "no_such_message"
    expect ask("UPDATE a") == "ERR bad_argument expected UPDATE name markup"
    expect refusal("UPDATE a/b 50%") == "bad_argument"
    for name in ["a", "z"] { expect refusal("UPDATE {name} 50%") == "bad_markup" }
    expect refusal("UPDATE a [font=large] TRANSPORTATION") == "too_wide"
    expect refusal("UPDATE a {"A [page] ".repeat(7)}") == "too_long"
    expect refusal("STORE a ICE") == "name_taken"
    expect ask("GET a") == "OK DOWNTOWN 12 MIN" and [ask("VIEW"), ask("LIST")] == before
  })
}

test "a message that isn't active may be given words that don't fit" {
  with_queue(["a", "t"], () => {
    set_up(["CANCEL t"])
    expect ask("UPDATE t [font=large] TRANSPORTATION") == "OK canceled shown_ms=0 passes=0"
    expect refusal("ACTIVATE t 10 600") == "too_wide"
  })
}

test "an updated message keeps its rank among equals" {
  with_queue(["a", "t"], () => {
    set_up(["ACTIVATE a 10 600", "ACTIVATE t 10 600"])
    expect ask("UPDATE a ICE") == "OK hidden shown_ms=0 passes=0 priority=10 remaining_ms=600000"
    expect viewed() == "t 1/2"
    set_up(["CANCEL t"])
    expect viewed() == "a 1/1" and reads("a", 1, "ICE")
  })
}

test "illegible words are refused, and legible ones bring a message back" {
  with_queue(["a", "t"], () => {
    set_up(["UPDATE t [font=large] EXIT", "PIXELS dead 0 7 96 21"])
    expect ask("STATUS t")
      == "OK illegible shown_ms=0 passes=0 priority=10 remaining_ms=600000 place=2"
    expect refusal("UPDATE a [font=large] EXIT") == "illegible" and state("a") == "showing"
    expect ask("UPDATE t EXIT")
      == "OK waiting shown_ms=0 passes=0 priority=10 remaining_ms=600000 place=2"
  })
}

test "in a queue with nothing legible, an updated message gets its turn as after a repair" {
  with_queue(["a", "t"], () => {
    set_up(["UPDATE a [font=large] ICE", "UPDATE t [font=large] EXIT", "PIXELS dead 0 7 96 21"])
    expect listed() == "a illegible, t illegible"
    set_up(["UPDATE t EXIT"])
    expect listed() == "t showing, a illegible"
  })
}

test "a travel time that's refreshed every 20 seconds for an hour gets all of its turns" {
  with_default_sign(() => {
    for number in 0..6 {
      set_up(["STORE n{number} NOTICE [page] {number}", "ACTIVATE n{number} 10 7200 share"])
    }

    set_up(["STORE a DOWNTOWN 12 MIN", "ACTIVATE a 10 7200 share"])
    for minutes in 0..180 { set_up(["ADVANCE 20000", "UPDATE a DOWNTOWN {minutes} MIN"]) }

    // A round takes 26 seconds, and there's time for 138.
    expect ask("STATUS a").starts_with("OK waiting shown_ms=276000 passes=138 ")
  })
}

test "on a real clock, the time before an update is counted at the old pace" {
  with_real_clock(() => {
    set_up(["STORE m [seconds=10] ICE", "ACTIVATE m 10 60"])
    wait(25s)
    set_up(["UPDATE m [seconds=15] GO SLOW"])
    expect viewed() == "m 1/2"
    wait(60s)
    expect ask("UPDATE m ICE") == "OK expired shown_ms=60000 passes=3"
  })
}

test "when clients update one message at once, the sign shows the words that it stores" {
  with_queue(["a", "t"], () => {
    replies = simulate(only: [], () => tasks.map_index(3, i => send("c{i}", "UPDATE a LANE {i}")))
    status = "OK showing shown_ms=0 passes=0 priority=10 remaining_ms=600000 place=1"
    expect replies.all(reply => reply == status)
    words = ask("GET a").trim_prefix("OK ")
    expect words.starts_with("LANE ") and reads("a", 1, words)
  })
}

test "words that start afresh need one pass of the lifetime that's left" {
  option = each("", " share")
  with_default_sign(() => {
    set_up(["STORE i ICE", "ACTIVATE i 10 5{option}", "ADVANCE 1000"])
    set_up(["UPDATE i ICE [page] GO SLOW", "UPDATE i ICE", "ADVANCE 1"])
    before = [ask("VIEW"), ask("LIST")]
    expect ask("UPDATE i ICE [page] GO SLOW") == "ERR too_short needs 4 seconds"
    expect ask("GET i") == "OK ICE" and [ask("VIEW"), ask("LIST")] == before
    set_up(["ADVANCE 1999"])
    expect ask("UPDATE i [seconds=60] FOG").starts_with("OK showing ")
  })
}

test "new words need their time even if the message is off the sign" {
  cause = each("ACTIVATE t 200 60", "TEMPERATURE 90", "PIXELS dead 0 7 96 21")
  with_two_pages(() => {
    set_up(["STORE i [font=large] ICE", "ACTIVATE i 10 3", cause])
    expect ask("UPDATE i ICE [page] GO SLOW") == "ERR too_short needs 4 seconds"
    expect refusal("UPDATE i ICE [page] [font=large] TRANSPORTATION") == "too_wide"
  })
}

test "in its last pass, a message can only change a page that has had no time" {
  activation = each("ACTIVATE t 10 4", "ACTIVATE t 10 5", "ACTIVATE t 10 5 share")
  with_two_pages(() => {
    set_up([activation, "ADVANCE 2000"])
    expect ask("UPDATE t BRIDGE OUT [page] TO TRUCKS") == "ERR too_short needs 4 seconds"
    expect viewed() == "t 2/2"
    set_up(["UPDATE t ROAD CLOSED [page] TO BUSES"])
    expect viewed() == "t 2/2" and reads("t", 2, "TO BUSES")
    set_up(["ADVANCE 1"])
    expect ask("UPDATE t ROAD CLOSED [page] TO CARS") == "ERR too_short needs 4 seconds"
  })
}

test "with less than a pass left, a plain message can change a page only if it comes up" {
  with_two_pages(() => {
    set_up(["ACTIVATE t 10 6", "ADVANCE 4000", "UPDATE t ROAD OPEN [page] TO TRUCKS"])
    expect reads("t", 1, "ROAD OPEN")
    expect ask("UPDATE t ROAD OPEN [page] TO CARS") == "ERR too_short needs 4 seconds"
  })
}

test "a waiting message that won't get another turn can't change its pages" {
  with_queue(["a"], () => {
    set_up(["ACTIVATE t 10 4 share", "ADVANCE 1"])
    expect ask("UPDATE t ROAD OPEN [page] TO TRUCKS") == "ERR too_short needs 4 seconds"
    expect ask("UPDATE t ROAD CLOSED [page] TO TRUCKS").starts_with("OK waiting ")
  })
}

test "an update that adds a page can cost a waiting message its only turn" {
  with_queue(["t"], () => {
    set_up(["ACTIVATE a 10 7 share"])
    expect ask("UPDATE a DOWNTOWN 12 MIN [page] AIRPORT 20 MIN")
      == "OK waiting shown_ms=0 passes=0 priority=10 remaining_ms=7000 place=2"
    set_up(["ADVANCE 4000"])
    expect ask("STATUS a") == "OK expired shown_ms=0 passes=0"
  })
}

// ## Updates that start a message again

test "drivers never read half of the old message and half of the new" {
  ms = each(2000, 1999)
  with_two_pages(() => {
    set_up(["STORE l LEFT LANE [page] CLOSED", "ACTIVATE l 10 600 share"])
    set_up(["ACTIVATE t 10 600 share", "ADVANCE {ms}"])
    expect ask("UPDATE l RIGHT LANE [page] OPEN")
      == "OK showing shown_ms={ms} passes=0 priority=10 remaining_ms={600_000 - ms} place=1"
    expect viewed() == "l 1/2" and reads("l", 1, "RIGHT LANE")
    set_up(["ADVANCE 4000"])
    expect ask("STATUS l")
      == "OK waiting shown_ms={ms + 4000} passes=1 priority=10 remaining_ms={596_000 - ms} place=2"
  })
}

test "a new first page shows, though the turn in progress is the last" {
  with_two_pages(() => {
    set_up(["ACTIVATE t 10 7 share", "ADVANCE 2000", "UPDATE t BRIDGE OUT [page] TO TRUCKS"])
    expect viewed() == "t 1/2" and reads("t", 1, "BRIDGE OUT")
    set_up(["ADVANCE 4000"])
    expect ask("STATUS t") == "OK expired shown_ms=6000 passes=1"
  })
}

test "one millisecond of a page is enough for a change to it to start the message again" {
  with_two_pages(() => {
    set_up(["ACTIVATE t 10 600", "ADVANCE 2000", "UPDATE t ROAD CLOSED [page] TO BUSES"])
    expect viewed() == "t 2/2"
    set_up(["ADVANCE 1", "UPDATE t ROAD CLOSED [page] TO CARS"])
    expect viewed() == "t 1/2"
  })
}

test "it's the words on each page that count, and not how they're written or drawn" {
  (markup, expected) = each(
    ("road  closed [page] to trucks", "t 2/2"),
    ("[font=small] [align=left] ROAD [line] CLOSED [page] TO TRUCKS", "t 2/2"),
    ("ROAD [page] CLOSED TO TRUCKS", "t 1/2"),
    ("ROAD_CLOSED [page] TO TRUCKS", "t 1/2"),
  )
  with_two_pages(() => {
    set_up(["ACTIVATE t 10 600", "ADVANCE 3000", "UPDATE t {markup}"])
    expect viewed() == expected
  })
}

// ## Starting again only once

const two_times = "[seconds=15] DOWNTOWN 12 MIN [page] AIRPORT 20 MIN"

fn with_travel_times(scenario: fn()) {
  with_two_pages(() => {
    set_up(["STORE a {two_times}", "ACTIVATE a 10 4000 share", "ACTIVATE t 10 4000 share"])
    scenario()
  })
}

test "a page that keeps being added and dropped doesn't starve the queue" {
  with_travel_times(() => {
    set_up(["ADVANCE 20000", "UPDATE a {two_times} [page] DELAYS", "ADVANCE 20000"])
    expect ask("UPDATE a {two_times}") == "ERR too_soon wait 25000 ms"
    set_up(["ADVANCE 25000"])
    expect ask("LIST") == """
      OK lines=2
      t showing shown_ms=0 passes=0 priority=10 remaining_ms=3935000 place=1
      a waiting shown_ms=65000 passes=1 priority=10 remaining_ms=3935000 place=2
      """
  })
}

test "in an hour of such updates, both messages have their turns" {
  with_travel_times(() => {
    for round in 0..180 {
      set_up(["ADVANCE 20000"])
      reply = ask("UPDATE a {two_times}{if round % 2 == 0 { " [page] DELAYS" } else { "" }}")
      expect reply.starts_with("OK ") or reply.starts_with("ERR too_soon wait ")
    }

    // A round is at worst two passes of 45 seconds and one of 4, so 38 fit.
    for name in ["a", "t"] {
      passes = ask("STATUS {name}").words().list()[3].trim_prefix("passes=")
      expect passes.to_int() is some(count) and count >= 38
    }
  })
}

// An update restarted the pass of `t` a second ago.
fn with_a_restarted_pass(scenario: fn()) {
  with_two_pages(() => {
    set_up(["ACTIVATE t 10 600", "ADVANCE 1000", "UPDATE t RAMP CLOSED [page] TO TRUCKS"])
    set_up(["ADVANCE 1000"])
    scenario()
  })
}

test "a second restart of one pass is too_soon, and changes nothing" {
  with_a_restarted_pass(() => {
    before = [ask("VIEW"), ask("LIST"), ask("GET t")]
    for markup in ["EXIT CLOSED [page] TO TRUCKS", "ICE"] {
      expect ask("UPDATE t {markup}") == "ERR too_soon wait 3000 ms"
    }

    expect [ask("VIEW"), ask("LIST"), ask("GET t")] == before
  })
}

test "a restarted pass may have any new words until it has had a millisecond" {
  with_two_pages(() => {
    set_up(["ACTIVATE t 10 600", "ADVANCE 1000", "UPDATE t LANE CLOSED [page] TO TRUCKS"])
    expect ask("UPDATE t RAMP CLOSED [page] TO TRUCKS").starts_with("OK showing ")
    set_up(["ADVANCE 1000"])
    expect ask("UPDATE t ICE") == "ERR too_soon wait 3000 ms"
  })
}

test "until a restarted pass ends, only an update that lets it go on is accepted" {
  with_a_restarted_pass(() => {
    set_up(["UPDATE t RAMP CLOSED [page] TO BUSES", "ADVANCE 2999"])
    expect ask("UPDATE t ICE") == "ERR too_soon wait 1 ms"
    set_up(["ADVANCE 501"])
    expect ask("UPDATE t ICE")
      == "OK showing shown_ms=5500 passes=1 priority=10 remaining_ms=594500"
  })
}

test "a restarted message that's hidden may be updated" {
  with_a_restarted_pass(() => {
    set_up(["STORE i ICE", "ACTIVATE i 200 1"])
    expect ask("UPDATE t EXIT CLOSED [page] TO TRUCKS")
      == "OK hidden shown_ms=2000 passes=0 priority=10 remaining_ms=598000"
  })
}

test "leaving the sign, even for an instant, lets an update start a message again" {
  (away, back) = each(
    ("ACTIVATE i 200 1", "CANCEL i"),
    ("TEMPERATURE 90", "TEMPERATURE 20"),
    ("PIXELS dead 0 0 96 28", "PIXELS ok 0 0 96 28"),
    ("CANCEL t", "ACTIVATE t 10 600"),
  )
  with_a_restarted_pass(() => {
    set_up(["STORE i ICE", away, back, "ADVANCE 1", "UPDATE t ICE"])
  })
}

test "neither a renewal nor a small shift lifts too_soon" {
  request = each("ACTIVATE t 20 60", "ACTIVATE t 10 60 share", "PIXELS dead 0 0 96 6")
  with_a_restarted_pass(() => {
    set_up([request])
    expect ask("UPDATE t ICE") == "ERR too_soon wait 3000 ms"
  })
}

test "too_soon names the rest of the pass, even of one page whose lifetime ends sooner" {
  with_default_sign(() => {
    set_up(["STORE i [seconds=60] ICE", "ACTIVATE i 10 5", "ADVANCE 1000"])
    set_up(["UPDATE i [seconds=30] ICE", "ADVANCE 1000"])
    expect ask("UPDATE i FOG") == "ERR too_soon wait 29000 ms"
    expect ask("UPDATE i [seconds=30] FOG")
      == "OK showing shown_ms=2000 passes=0 priority=10 remaining_ms=3000"
  })
}

test "any other refusal comes before too_soon" {
  with_a_restarted_pass(() => {
    expect refusal("UPDATE t [font=large] TRANSPORTATION") == "too_wide"
    set_up(["ACTIVATE t 10 4", "ADVANCE 1"])
    expect ask("UPDATE t EXIT CLOSED [page] TO TRUCKS") == "ERR too_short needs 4 seconds"
  })
}

test "when clients update a message at once, it starts again once and none is refused" {
  with_two_pages(() => {
    set_up(["ACTIVATE t 10 600", "ADVANCE 3000"])
    replies =
      simulate(only: [], () => tasks.map_index(3, i => send("c{i}", "UPDATE t {i} [page] A")))
    expect replies.all(reply => reply.starts_with("OK showing shown_ms=3000 passes=0 "))
    set_up(["ADVANCE 1"])
    expect ask("UPDATE t FOG") == "ERR too_soon wait 3999 ms"
  })
}

// ## Room for an emergency

test "notices leave room for eight messages of priority 255" {
  with_two_pages(() => {
    for number in 0..64 {
      set_up(["STORE n{number} NOTICE", "ACTIVATE n{number} 1 600 share"])
    }

    set_up(["STORE w WRONG WAY DRIVER"])
    expect refusal("ACTIVATE w 254 60") == "schedule_full"
    expect ask("ACTIVATE w 255 60")
      == "OK showing shown_ms=0 passes=0 priority=255 remaining_ms=60000"
    expect refusal("ACTIVATE w 1 60") == "schedule_full" and state("w") == "showing"

    for number in 0..7 {
      set_up(["STORE e{number} CRASH", "ACTIVATE e{number} 255 60"])
    }

    expect refusal("ACTIVATE t 255 60") == "schedule_full"
    set_up(["ACTIVATE w 255 60", "ACTIVATE n0 2 600"])
    expect ask("LIST").starts_with("OK lines=72\n")
  })
}

test "an emergency can become a notice only once a notice has made room" {
  with_default_sign(() => {
    for number in 0..64 {
      set_up(["STORE n{number} NOTICE", "ACTIVATE n{number} 1 600"])
    }

    for number in 0..8 {
      set_up(["STORE e{number} CRASH", "ACTIVATE e{number} 255 600"])
    }

    expect refusal("ACTIVATE e0 1 60") == "schedule_full"
    set_up(["ACTIVATE n0 255 60", "ACTIVATE e0 1 60"])
    expect ask("LIST").starts_with("OK lines=72\n")
  })
}

test "when clients race for the last room, one notice and the emergency get it" {
  with_small_sign(() => {
    for number in 0..66 { set_up(["STORE n{number} A"]) }
    for number in 3..66 { set_up(["ACTIVATE n{number} 1 600"]) }

    requests = ["ACTIVATE n0 1 60", "ACTIVATE n1 1 60", "ACTIVATE n2 255 60"]
    replies = simulate(only: [], () => tasks.map_index(3, i => send("c{i}", requests[i])))
    expect replies[..2].count(reply => reply.starts_with("ERR schedule_full ")) == 1
    expect state("n2") == "showing" and ask("LIST").starts_with("OK lines=65\n")
  })
}

// ## Failed pixels

test "a message that becomes illegible gives way, and returns after a repair" {
  with_real_clock(() => {
    set_up(["STORE go GO", "STORE stop STOP", "ACTIVATE go 1 60", "ACTIVATE stop 200 60"])
    set_up(["PIXELS dead 0 0 12 8"])
    expect state("stop") == "illegible"
    expect refusal("ACTIVATE stop 255 60") == "illegible"
    expect ask("VIEW") == """
      OK showing name=go page=1/1 brightness=100 lines=8
      .............###...###..
      ............#...#.#...#.
      ............#.....#...#.
      ............#.###.#...#.
      ............#...#.#...#.
      ............#...#.#...#.
      .............####..###..
      ........................
      """

    set_up(["PIXELS ok 0 0 24 8"])
    expect state("stop") == "showing"
  })
}

test "an active L that a stuck column turns into a U leaves the sign, and earns no time" {
  with_settings(["--width", "5", "--height", "5", "--manual-clock"], () => {
    set_up(["STORE u [font=small] L", "ACTIVATE u 1 60", "ADVANCE 1000"])
    set_up(["PIXELS stuck 4 0 1 5", "ADVANCE 5000"])
    expect ask("STATUS u") == "OK illegible shown_ms=1000 passes=0 priority=1 remaining_ms=54000"
    expect ask("VIEW") == "OK blank brightness=100 lines=5{"\n....#".repeat(5)}"

    set_up(["PIXELS ok 4 0 1 5"])
    expect state("u") == "showing"
  })
}

test "a thin stuck line inside a space passes as a space" {
  with_default_sign(() => {
    set_up(["STORE d DELAY 5 MINS", "ACTIVATE d 10 60"])
    healthy = ask("PREVIEW d").lines().map(line => copy line)
    set_up(["PIXELS stuck 45 0 1 28"])
    expect ask("STATUS d") == "OK showing shown_ms=0 passes=0 priority=10 remaining_ms=60000"
    with_column_lit = healthy[..2] + healthy[2..].map(row => "{row[..45]}#{row[46..]}")
    expect ask("PREVIEW d") == with_column_lit.join("\n")
  })
}

test "a repair that adds a page can make a sharing message expire early" {
  with_default_sign(() => {
    for y in [0, 12, 24] { set_up(["PIXELS dead 0 {y} 96 4"]) }

    set_up(["STORE r ROAD CLOSED TO ALL TRUCKS"])
    expect ask("PREVIEW r").starts_with("OK font=medium pages=1 ")
    expect ask("ACTIVATE r 10 3 share").starts_with("OK showing ")
    set_up(["PIXELS ok 0 0 96 28"])
    expect ask("PREVIEW r").starts_with("OK font=large pages=2 ")
    expect ask("STATUS r") == "OK expired shown_ms=0 passes=0"
    expect ask("VIEW").starts_with("OK blank ")
  })
}

test "an illegible message can't be renewed, so it may expire before a repair" {
  with_default_sign(() => {
    set_up(["STORE i ICE", "ACTIVATE i 200 60", "PIXELS dead 0 0 96 28", "ADVANCE 50000"])
    expect refusal("ACTIVATE i 200 60") == "illegible"
    set_up(["ADVANCE 10000", "PIXELS ok 0 0 96 28"])
    expect ask("STATUS i") == "OK expired shown_ms=0 passes=0"
  })
}

test "failed pixels can be read back" {
  with_real_clock(() => {
    expect ask("PIXELS dead 2 0 3 2") == "OK"
    expect ask("PIXELS stuck 23 1") == "OK"
    expect refusal("PIXELS dead 23 0 2 1") == "bad_argument"
    expect refusal("PIXELS dim 0 0") == "bad_argument"
    expect ask("FAULTS").lines()[..4].join("\n") == """
      OK dead=6 stuck=1 lines=8
      ..xxx...................
      ..xxx..................*
      ........................
      """
  })
}

// ## Daylight and heat

test "the brightness follows the sensors" {
  with_real_clock(() => {
    expect ask("LIGHT 5000") == "OK brightness=70"
    expect ask("TEMPERATURE 70") == "OK brightness=60"
    for request in ["LIGHT -1", "LIGHT 200001", "TEMPERATURE 151", "TEMPERATURE hot"] {
      expect refusal(request) == "bad_argument"
    }

    expect ask("INFO") == "OK width=24 height=8 lux=5000 celsius=70 brightness=60"
  })
}

test "an overheated sign is dark, even its stuck pixels, and nothing earns time" {
  with_real_clock(() => {
    set_up(["PIXELS stuck 0 0", "TEMPERATURE 90", "STORE go GO", "ACTIVATE go 1 5"])
    expect state("go") == "overheated"
    view = ask("VIEW")
    expect view.starts_with("OK overheated brightness=0 lines=8") and not view.has('#')

    wait(10s)
    set_up(["TEMPERATURE 20"])
    expect ask("STATUS go") == "OK expired shown_ms=0 passes=0"
    expect ask("VIEW").starts_with("OK blank brightness=100 lines=8\n#.....")
  })
}

// ## Connections

test "a bad argument leaves the connection open" {
  with_real_clock(() => {
    expect ask("STORE fog") == "ERR bad_argument expected STORE name markup"
    expect refusal("STORE a/b FOG") == "bad_argument"
    expect ask("STORE fog FOG") == "OK"
  })
}

test "a line that isn't a command closes the connection, and the lines after it aren't run" {
  with_real_clock(() => {
    reply = write_bytes("stranger", "HELLO\nSTORE fog FOG\n", 1s)
    expect reply.bytes().starts_with("ERR unknown_command") and reply.is_closed()
    expect refusal("GET fog") == "no_such_message"
  })
}

test "a line that's too long is refused, and not cut short" {
  with_real_clock(() => {
    expect send("long", "STORE fog {"FOG ".repeat(300)}").starts_with("ERR long_line")
    expect refusal("GET fog") == "no_such_message"
  })
}

test "a shutdown doesn't wait for an idle client" {
  with_real_clock(() => {
    expect ask("STORE fog FOG") == "OK"
    since = checkpoint()
    send_sigterm()
    expect since.exit_codes() == [0]
    expect checkpoint().at - since.at < 1000
  })
}
