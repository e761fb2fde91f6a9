// How many messages may be active, and the room that's kept for emergencies.
import tasks
import server/scenarios
import ../requests { share_if }
import ./helpers {
  ask, refusal, send, set_up, state, with_default_sign, with_small_sign, with_two_pages,
}

with scenarios

test "a full schedule can still be renewed, and has room again after an expiry" {
  with_small_sign(() => {
    for number in 0..=64 { set_up(["STORE m{number} A"]) }
    for number in 0..64 { set_up(["ACTIVATE m{number} 1 {1 + number}"]) }

    expect refusal("ACTIVATE m64 1 60") == "schedule_full"
    set_up(["ACTIVATE m5 2 60", "ADVANCE 1000", "ACTIVATE m64 1 60"])
  })
}

test "plain and sharing messages count toward the same 64" {
  is_sharing = each(false, true)
  with_small_sign(() => {
    for number in 0..=64 { set_up(["STORE m{number} A"]) }
    for number in 0..64 {
      set_up(["ACTIVATE m{number} 1 60{share_if(number % 2 == 0)}"])
    }

    expect refusal("ACTIVATE m64 1 60{share_if(is_sharing)}") == "schedule_full"
    set_up(["ACTIVATE m5 1 60{share_if(is_sharing)}"])
  })
}

test "a full schedule is refused before a short lifetime, unless a renewal fits" {
  with_small_sign(() => {
    for number in 0..=64 { set_up(["STORE m{number} A [page] B"]) }
    for number in 0..64 { set_up(["ACTIVATE m{number} 1 60"]) }

    expect refusal("ACTIVATE m64 1 3") == "schedule_full"
    expect ask("ACTIVATE m5 1 3") == "ERR too_short needs 4 seconds"
    set_up(["ACTIVATE m64 255 60"])
    expect refusal("ACTIVATE m64 1 3") == "schedule_full"
  })
}

test "however the schedule is made up, an activation is refused just when it would break a limit" {
  (routine, emergencies) = each((63, 8), (64, 0), (64, 7), (64, 8), (63, 9), (0, 71), (0, 72))
  (name, asked) = (each("new", "m0", "m{routine + emergencies - 1}"), each(1, 254, 255))
  is_sharing = each(false, true)
  with_small_sign(() => {
    var priorities = Map<Text, Int>()
    for number in 0..routine + emergencies {
      priority = if number < emergencies { 255 } else { 254 }
      set_up(["STORE m{number} A", "ACTIVATE m{number} {priority} 60"])
      priorities["m{number}"] = priority
    }

    set_up(["STORE new A"])
    priorities[name] = asked
    reply = ask("ACTIVATE {name} {asked} 60{share_if(is_sharing)}")
    is_within_limits = priorities.size <= 72 and priorities.values().count(each => each < 255) <= 64
    expect reply.starts_with(if is_within_limits { "OK " } else { "ERR schedule_full " })
  })
}

test "notices leave room for eight messages of priority 255" {
  with_two_pages(() => {
    for number in 0..64 {
      set_up(["STORE n{number} NOTICE", "ACTIVATE n{number} 1 600 share"])
    }

    set_up(["STORE w WRONG WAY DRIVER"])
    expect refusal("ACTIVATE w 254 60") == "schedule_full"
    expect ask("ACTIVATE w 255 60")
      == "OK showing shown_ms=0 passes=0 priority=255 remaining_ms=60000"
    expect refusal("ACTIVATE w 1 60") == "schedule_full" and state("w") == "showing"

    for number in 0..7 {
      set_up(["STORE e{number} CRASH", "ACTIVATE e{number} 255 60"])
    }

    expect refusal("ACTIVATE t 255 60") == "schedule_full"
    set_up(["ACTIVATE w 255 60", "ACTIVATE n0 2 600"])
    expect ask("LIST").starts_with("OK lines=72\n")
  })
}

test "an emergency can become a notice only once a notice has made room" {
  with_default_sign(() => {
    for number in 0..64 {
      set_up(["STORE n{number} NOTICE", "ACTIVATE n{number} 1 600"])
    }

    for number in 0..8 {
      set_up(["STORE e{number} CRASH", "ACTIVATE e{number} 255 600"])
    }

    expect refusal("ACTIVATE e0 1 60") == "schedule_full"
    set_up(["ACTIVATE n0 255 60", "ACTIVATE e0 1 60"])
    expect ask("LIST").starts_with("OK lines=72\n")
  })
}

test "when clients race for the last room, one notice and the emergency get it" {
  with_small_sign(() => {
    for number in 0..66 { set_up(["STORE n{number} A"]) }
    for number in 3..66 { set_up(["ACTIVATE n{number} 1 600"]) }

    requests = ["ACTIVATE n0 1 60", "ACTIVATE n1 1 60", "ACTIVATE n2 255 60"]
    replies = simulate(only: [], () => tasks.map_index(3, i => send("c{i}", requests[i])))
    expect replies[..2].count(reply => reply.starts_with("ERR schedule_full ")) == 1
    expect state("n2") == "showing" and ask("LIST").starts_with("OK lines=65\n")
  })
}
