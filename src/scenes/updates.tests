// What an update changes and what it keeps. lifetimes.tests has too_short, and passes.tests has
// too_soon.
import tasks
import server/scenarios { wait }
import ./helpers {
  ask, listed, reads, refusal, send, set_up, state, viewed, with_default_sign, with_queue,
  with_real_clock,
}

with scenarios

test "new words show at once, and the turn ends when it would have" {
  with_queue(["a", "t"], () => {
    set_up(["ADVANCE 1500"])
    expect ask("UPDATE a DOWNTOWN 14 MIN")
      == "OK showing shown_ms=1500 passes=0 priority=10 remaining_ms=598500 place=1"
    expect ask("GET a") == "OK DOWNTOWN 14 MIN" and reads("a", 1, "DOWNTOWN 14 MIN")
    set_up(["ADVANCE 500"])
    expect ask("STATUS a")
      == "OK waiting shown_ms=2000 passes=1 priority=10 remaining_ms=598000 place=2"
  })
}

test "a refused update changes nothing" {
  with_queue(["a", "t"], () => {
    before = [ask("VIEW"), ask("LIST")]
    expect refusal("UPDATE z ICE") == "no_such_message"
    expect ask("UPDATE a") == "ERR bad_argument expected UPDATE name markup"
    expect refusal("UPDATE a/b 50%") == "bad_argument"
    for name in ["a", "z"] { expect refusal("UPDATE {name} 50%") == "bad_markup" }
    expect refusal("UPDATE a [font=large] TRANSPORTATION") == "too_wide"
    expect refusal("UPDATE a {"A [page] ".repeat(7)}") == "too_long"
    expect refusal("STORE a ICE") == "name_taken"
    expect ask("GET a") == "OK DOWNTOWN 12 MIN" and [ask("VIEW"), ask("LIST")] == before
  })
}

test "a message that isn't active may be given words that don't fit" {
  with_queue(["a", "t"], () => {
    set_up(["CANCEL t"])
    expect ask("UPDATE t [font=large] TRANSPORTATION") == "OK canceled shown_ms=0 passes=0"
    expect refusal("ACTIVATE t 10 600") == "too_wide"
  })
}

test "an updated message keeps its rank among equals" {
  with_queue(["a", "t"], () => {
    set_up(["ACTIVATE a 10 600", "ACTIVATE t 10 600"])
    expect ask("UPDATE a ICE") == "OK hidden shown_ms=0 passes=0 priority=10 remaining_ms=600000"
    expect viewed() == "t 1/2"
    set_up(["CANCEL t"])
    expect viewed() == "a 1/1" and reads("a", 1, "ICE")
  })
}

test "illegible words are refused, and legible ones bring a message back" {
  with_queue(["a", "t"], () => {
    set_up(["UPDATE t [font=large] EXIT", "PIXELS dead 0 7 96 21"])
    expect ask("STATUS t")
      == "OK illegible shown_ms=0 passes=0 priority=10 remaining_ms=600000 place=2"
    expect refusal("UPDATE a [font=large] EXIT") == "illegible" and state("a") == "showing"
    expect ask("UPDATE t EXIT")
      == "OK waiting shown_ms=0 passes=0 priority=10 remaining_ms=600000 place=2"
  })
}

test "in a queue with nothing legible, an updated message gets its turn as after a repair" {
  with_queue(["a", "t"], () => {
    set_up(["UPDATE a [font=large] ICE", "UPDATE t [font=large] EXIT", "PIXELS dead 0 7 96 21"])
    expect listed() == "a illegible, t illegible"
    set_up(["UPDATE t EXIT"])
    expect listed() == "t showing, a illegible"
  })
}

test "a travel time that's refreshed every 20 seconds for an hour gets all of its turns" {
  with_default_sign(() => {
    for number in 0..6 {
      set_up(["STORE n{number} NOTICE [page] {number}", "ACTIVATE n{number} 10 7200 share"])
    }

    set_up(["STORE a DOWNTOWN 12 MIN", "ACTIVATE a 10 7200 share"])
    for minutes in 0..180 { set_up(["ADVANCE 20000", "UPDATE a DOWNTOWN {minutes} MIN"]) }

    // A round takes 26 seconds, and there's time for 138.
    expect ask("STATUS a").starts_with("OK waiting shown_ms=276000 passes=138 ")
  })
}

test "on a real clock, the time before an update is counted at the old pace" {
  with_real_clock(() => {
    set_up(["STORE m [seconds=10] ICE", "ACTIVATE m 10 60"])
    wait(25s)
    set_up(["UPDATE m [seconds=15] GO SLOW"])
    expect viewed() == "m 1/2"
    wait(60s)
    expect ask("UPDATE m ICE") == "OK expired shown_ms=60000 passes=3"
  })
}

test "when clients update one message at once, the sign shows the words that it stores" {
  with_queue(["a", "t"], () => {
    replies = simulate(only: [], () => tasks.map_index(3, i => send("c{i}", "UPDATE a LANE {i}")))
    status = "OK showing shown_ms=0 passes=0 priority=10 remaining_ms=600000 place=1"
    expect replies.all(reply => reply == status)
    words = ask("GET a").trim_prefix("OK ")
    expect words.starts_with("LANE ") and reads("a", 1, words)
  })
}
