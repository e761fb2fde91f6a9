// Messages that share a priority, and take turns.
import tasks
import server/scenarios { wait }
import ./helpers {
  ask, listed, refusal, send, set_up, state, viewed, with_default_sign, with_queue, with_real_clock,
  with_small_sign, with_two_pages,
}

with scenarios

test "sharing messages of one priority show for a pass each" {
  with_queue(["a"], () => {
    set_up(["ADVANCE 1000"])
    expect ask("ACTIVATE t 10 3 share") == "ERR too_short needs 4 seconds"
    expect refusal("ACTIVATE t 10 600 shared") == "bad_argument"
    expect ask("ACTIVATE t 10 600 share")
      == "OK waiting shown_ms=0 passes=0 priority=10 remaining_ms=600000 place=2"
    for (ms, expected) in [(1000, "t 1/2"), (2000, "t 2/2"), (2000, "a 1/1")] {
      set_up(["ADVANCE {ms}"])
      expect viewed() == expected
    }

    set_up(["ADVANCE 54000"])
    expect ask("LIST") == """
      OK lines=2
      a showing shown_ms=20000 passes=10 priority=10 remaining_ms=540000 place=1
      t waiting shown_ms=40000 passes=10 priority=10 remaining_ms=541000 place=2
      """
  })
}

test "a renewal keeps a turn going, and a cancellation brings the next at once" {
  with_queue(["a", "t"], () => {
    set_up(["ADVANCE 5000", "ACTIVATE i 10 600 share"])
    expect ask("ACTIVATE t 10 60 share")
      == "OK showing shown_ms=3000 passes=0 priority=10 remaining_ms=60000 place=1"
    expect viewed() == "t 2/2"
    set_up(["ADVANCE 1000"])
    expect listed() == "a showing, i waiting, t waiting"
    expect ask("CANCEL a") == "OK canceled shown_ms=2000 passes=1"
    expect viewed() == "i 1/1"
  })
}

test "a plain message interrupts a turn, which comes afresh" {
  with_queue(["a", "t"], () => {
    set_up(["ADVANCE 5000"])
    set_up(["ACTIVATE i 10 3", "ACTIVATE a 10 600 share"])
    expect ask("LIST") == """
      OK lines=3
      i showing shown_ms=0 passes=0 priority=10 remaining_ms=3000
      t hidden shown_ms=3000 passes=0 priority=10 remaining_ms=595000 place=1
      a hidden shown_ms=2000 passes=1 priority=10 remaining_ms=600000 place=2
      """
    set_up(["ADVANCE 3000"])
    expect viewed() == "t 1/2"
    set_up(["ADVANCE 4000"])
    expect ask("STATUS t")
      == "OK waiting shown_ms=7000 passes=1 priority=10 remaining_ms=588000 place=2"
  })
}

test "an alert that recurs faster than a pass holds a message on its first page" {
  with_queue(["t", "a"], () => {
    for _ in 0..10 { set_up(["ADVANCE 2000", "ACTIVATE i 200 1", "ADVANCE 1000"]) }

    expect ask("LIST") == """
      OK lines=2
      t showing shown_ms=20000 passes=0 priority=10 remaining_ms=570000 place=1
      a waiting shown_ms=0 passes=0 priority=10 remaining_ms=570000 place=2
      """
  })
}

test "a message of several pages expires when its turn comes with less than a pass left" {
  with_queue(["a"], () => {
    set_up(["ACTIVATE t 10 11 share", "ADVANCE 7999"])
    expect ask("STATUS t")
      == "OK waiting shown_ms=4000 passes=1 priority=10 remaining_ms=3001 place=2"
    set_up(["ADVANCE 1"])
    expect ask("STATUS t") == "OK expired shown_ms=4000 passes=1"
    expect viewed() == "a 1/1"
  })
}

test "exactly one pass is enough for a turn" {
  with_queue(["a"], () => {
    set_up(["ACTIVATE t 10 12 share", "ADVANCE 12000"])
    expect ask("STATUS t") == "OK expired shown_ms=8000 passes=2"
  })
}

test "one page uses whatever time it has, and a message that starts sharing finishes its pass" {
  with_queue(["a"], () => {
    set_up(["ACTIVATE i 10 3 share", "ADVANCE 3000"])
    expect ask("STATUS i") == "OK expired shown_ms=1000 passes=0"
    expect viewed() == "a 1/1"
    set_up(["ACTIVATE t 20 60", "ADVANCE 3000", "ACTIVATE t 20 60 share", "ACTIVATE a 20 60 share"])
    expect viewed() == "t 2/2"
    set_up(["ADVANCE 1000"])
    expect viewed() == "a 1/1"
  })
}

test "heat interrupts a turn, which comes afresh" {
  with_queue(["a", "t"], () => {
    set_up(["ADVANCE 5000", "TEMPERATURE 85", "ADVANCE 10000"])
    expect ask("LIST") == """
      OK lines=2
      t overheated shown_ms=3000 passes=0 priority=10 remaining_ms=585000 place=1
      a overheated shown_ms=2000 passes=1 priority=10 remaining_ms=585000 place=2
      """
    set_up(["TEMPERATURE 75"])
    expect viewed() == "t 1/2"
  })
}

test "an illegible message goes to the back when its turn comes" {
  with_queue(["a"], () => {
    set_up(["STORE b [font=large] EXIT", "ACTIVATE b 10 600 share", "ACTIVATE i 10 600 share"])
    set_up(["PIXELS dead 0 7 96 21"])
    expect ask("STATUS b")
      == "OK illegible shown_ms=0 passes=0 priority=10 remaining_ms=600000 place=2"
    set_up(["ADVANCE 2000"])
    expect viewed() == "i 1/1"
    set_up(["PIXELS ok 0 7 96 21"])
    expect viewed() == "i 1/1"
    expect ask("STATUS b")
      == "OK waiting shown_ms=0 passes=0 priority=10 remaining_ms=598000 place=3"
  })
}

test "a lone message of several pages expires rather than start a pass that it can't finish" {
  with_two_pages(() => {
    set_up(["ACTIVATE t 10 7 share", "ADVANCE 4000"])
    expect ask("STATUS t") == "OK expired shown_ms=4000 passes=1"
    expect viewed().starts_with("OK blank ")
  })
}

test "a queue with nothing legible keeps its order" {
  with_queue(["a", "t"], () => {
    set_up(["ADVANCE 3000", "PIXELS dead 0 0 96 28", "ADVANCE 9000"])
    expect listed() == "t illegible, a illegible"
    set_up(["PIXELS ok 0 0 96 28"])
    expect viewed() == "t 1/2"
  })
}

test "a message that expires as its turn comes doesn't interrupt a lower queue" {
  with_default_sign(() => {
    set_up(["STORE b [font=large] EXIT [page] 12", "STORE s [font=small] GO [page] SLOW"])
    set_up(["ACTIVATE b 20 4 share", "ACTIVATE s 10 4 share", "PIXELS dead 0 7 96 21"])
    set_up(["ADVANCE 3000", "PIXELS ok 0 7 96 21"])
    expect state("b") == "expired" and viewed() == "s 2/2"
  })
}

test "turns come on a real clock" {
  with_real_clock(() => {
    set_up(["STORE slow [seconds=10] GO SLOW", "STORE ice [seconds=10] ICE"])
    set_up(["ACTIVATE slow 10 60 share", "ACTIVATE ice 10 60 share"])
    for expected in ["slow 1/2", "slow 2/2", "ice 1/1", "slow 1/2", "slow 2/2", "ice 1/1"] {
      expect viewed() == expected
      wait(10s)
    }

    expect ask("STATUS slow") == "OK expired shown_ms=40000 passes=2"
  })
}

test "when clients join a queue at once, each gets its own place and its turn" {
  with_small_sign(() => {
    set_up(["STORE m0 A", "STORE m1 B", "STORE m2 C"])
    replies =
      simulate(only: [], () => tasks.map_index(3, i => send("c{i}", "ACTIVATE m{i} 5 60 share")))
    for place in 1..=3 {
      client = replies.find_where(reply => reply.ends_with(" place={place}"))
        else panic("nobody has place {place}")
      expect viewed() == "m{client} 1/1"
      set_up(["ADVANCE 2000"])
    }
  })
}

test "a billion seconds of turns are counted exactly" {
  with_queue(["a"], () => {
    set_up(["ACTIVATE a 10 1000000000 share", "ACTIVATE t 10 1000000000 share"])
    set_up(["ADVANCE 1000000000000"])
    expect ask("STATUS a") == "OK expired shown_ms=333333336000 passes=166666668"
    expect ask("STATUS t") == "OK expired shown_ms=666666664000 passes=166666666"
    expect ask("LIST") == "OK lines=0"
  })
}
