// How many messages may be active, and the room that's kept for emergencies.
import tasks
import server/scenarios
import ./helpers {
  ask, refusal, send, set_up, state, with_default_sign, with_small_sign, with_two_pages,
}

with scenarios

test "notices leave room for eight messages of priority 255" {
  with_two_pages(() => {
    for number in 0..64 {
      set_up(["STORE n{number} NOTICE", "ACTIVATE n{number} 1 600 share"])
    }

    set_up(["STORE w WRONG WAY DRIVER"])
    expect refusal("ACTIVATE w 254 60") == "schedule_full"
    expect ask("ACTIVATE w 255 60")
      == "OK showing shown_ms=0 passes=0 priority=255 remaining_ms=60000"
    expect refusal("ACTIVATE w 1 60") == "schedule_full" and state("w") == "showing"

    for number in 0..7 {
      set_up(["STORE e{number} CRASH", "ACTIVATE e{number} 255 60"])
    }

    expect refusal("ACTIVATE t 255 60") == "schedule_full"
    set_up(["ACTIVATE w 255 60", "ACTIVATE n0 2 600"])
    expect ask("LIST").starts_with("OK lines=72\n")
  })
}

test "an emergency can become a notice only once a notice has made room" {
  with_default_sign(() => {
    for number in 0..64 {
      set_up(["STORE n{number} NOTICE", "ACTIVATE n{number} 1 600"])
    }

    for number in 0..8 {
      set_up(["STORE e{number} CRASH", "ACTIVATE e{number} 255 600"])
    }

    expect refusal("ACTIVATE e0 1 60") == "schedule_full"
    set_up(["ACTIVATE n0 255 60", "ACTIVATE e0 1 60"])
    expect ask("LIST").starts_with("OK lines=72\n")
  })
}

test "when clients race for the last room, one notice and the emergency get it" {
  with_small_sign(() => {
    for number in 0..66 { set_up(["STORE n{number} A"]) }
    for number in 3..66 { set_up(["ACTIVATE n{number} 1 600"]) }

    requests = ["ACTIVATE n0 1 60", "ACTIVATE n1 1 60", "ACTIVATE n2 255 60"]
    replies = simulate(only: [], () => tasks.map_index(3, i => send("c{i}", requests[i])))
    expect replies[..2].count(reply => reply.starts_with("ERR schedule_full ")) == 1
    expect state("n2") == "showing" and ask("LIST").starts_with("OK lines=65\n")
  })
}
