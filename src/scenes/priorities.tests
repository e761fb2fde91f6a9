// Which of the active messages has the sign.
import tasks
import server/scenarios { move_clock, wait }
import ./helpers { ask, send, set_up, state, with_real_clock, with_small_sign }

with scenarios

test "an urgent message hides another for its lifetime, whatever the date does" {
  with_real_clock(() => {
    set_up(["STORE slow SLOW", "STORE stop STOP", "ACTIVATE slow 10 60"])
    expect ask("ACTIVATE stop 200 9")
      == "OK showing shown_ms=0 passes=0 priority=200 remaining_ms=9000"
    move_clock(1h)
    expect state("slow") == "hidden"
    expect ask("VIEW").starts_with("OK showing name=stop page=1/1")

    wait(10s)
    expect ask("VIEW").starts_with("OK showing name=slow page=1/1")
    expect ask("STATUS stop") == "OK expired shown_ms=9000 passes=4"

    wait(60s)
    expect ask("VIEW").starts_with("OK blank")
    expect ask("STATUS slow").starts_with("OK expired shown_ms=51000 ")
  })
}

test "when clients activate at once, the most urgent message gets the sign" {
  with_real_clock(() => {
    set_up(["STORE m0 A", "STORE m1 B", "STORE m2 C"])
    _ = simulate(only: [], () => tasks.map_index(3, i => send("c{i}", "ACTIVATE m{i} {3 - i} 60")))
    expect ["m0", "m1", "m2"].map(name => state(name)) == ["showing", "hidden", "hidden"]
  })
}

test "a list has the active messages by priority, and then the latest first" {
  with_small_sign(() => {
    expect ask("LIST") == "OK lines=0"
    set_up(["STORE a A", "STORE b B", "STORE c C", "STORE d D", "STORE idle E"])
    set_up(["ACTIVATE a 5 60", "ACTIVATE b 9 60", "ACTIVATE c 5 60", "ACTIVATE d 20 1"])
    set_up(["ADVANCE 3000"])
    expect ask("LIST") == """
      OK lines=3
      b showing shown_ms=2000 passes=1 priority=9 remaining_ms=57000
      c hidden shown_ms=0 passes=0 priority=5 remaining_ms=57000
      a hidden shown_ms=0 passes=0 priority=5 remaining_ms=57000
      """
    expect ask("LIST all") == "ERR bad_argument expected LIST"
  })
}
