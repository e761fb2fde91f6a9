// The server's clocks and connections. The scenes about the sign's own rules are in scenes/.
import server/scenarios { checkpoint, send_sigterm, wait, write_bytes }
import ./scenes/helpers { ask, refusal, send, set_up, with_real_clock, with_small_sign }

with scenarios

// ## Clocks

test "a manual clock moves only when it's told to, and only forward" {
  with_small_sign(() => {
    set_up(["STORE slow GO SLOW", "ACTIVATE slow 1 60", "ADVANCE 2500"])
    wait(5s)
    expect ask("STATUS slow") == "OK showing shown_ms=2500 passes=0 priority=1 remaining_ms=57500"
    for ms in [-1, Int.max_value()] { expect refusal("ADVANCE {ms}") == "bad_argument" }
  })
}

test "a real clock can't be moved" {
  with_real_clock(() => { expect refusal("ADVANCE 1") == "real_clock" })
}

test "a refused request neither loses time nor counts it twice" {
  with_real_clock(() => {
    set_up(["STORE slow SLOW", "STORE stop STOP", "ACTIVATE slow 10 60", "ACTIVATE stop 200 9"])
    for request in ["DELETE slow", "PIXELS dead 99 0", "ACTIVATE fog 255 60"] {
      wait(5s)
      expect ask(request).starts_with("ERR ")
    }

    wait(60s)
    expect ask("STATUS stop") == "OK expired shown_ms=9000 passes=4"
    expect ask("STATUS slow").starts_with("OK expired shown_ms=51000 ")
  })
}

// ## Connections

test "a bad argument leaves the connection open" {
  with_real_clock(() => {
    expect ask("STORE fog") == "ERR bad_argument expected STORE name markup"
    expect refusal("STORE a/b FOG") == "bad_argument"
    expect ask("STORE fog FOG") == "OK"
  })
}

test "a line that isn't a command closes the connection, and the lines after it aren't run" {
  with_real_clock(() => {
    reply = write_bytes("stranger", "HELLO\nSTORE fog FOG\n", 1s)
    expect reply.bytes().starts_with("ERR unknown_command") and reply.is_closed()
    expect refusal("GET fog") == "no_such_message"
  })
}

test "a line that's too long is refused, and not cut short" {
  with_real_clock(() => {
    expect send("long", "STORE fog {"FOG ".repeat(300)}").starts_with("ERR long_line")
    expect refusal("GET fog") == "no_such_message"
  })
}

test "a shutdown doesn't wait for an idle client" {
  with_real_clock(() => {
    expect ask("STORE fog FOG") == "OK"
    since = checkpoint()
    send_sigterm()
    expect since.exit_codes() == [0]
    expect checkpoint().at - since.at < 1000
  })
}
