// Failed pixels, daylight and heat.
import server/scenarios { wait }
import ./helpers { ask, refusal, set_up, state, with_default_sign, with_real_clock, with_settings }

with scenarios

// ## Failed pixels

test "a message that becomes illegible gives way, and returns after a repair" {
  with_real_clock(() => {
    set_up(["STORE go GO", "STORE stop STOP", "ACTIVATE go 1 60", "ACTIVATE stop 200 60"])
    set_up(["PIXELS dead 0 0 12 8"])
    expect state("stop") == "illegible"
    expect refusal("ACTIVATE stop 255 60") == "illegible"
    expect ask("VIEW") == """
      OK showing name=go page=1/1 brightness=100 lines=8
      .............###...###..
      ............#...#.#...#.
      ............#.....#...#.
      ............#.###.#...#.
      ............#...#.#...#.
      ............#...#.#...#.
      .............####..###..
      ........................
      """

    set_up(["PIXELS ok 0 0 24 8"])
    expect state("stop") == "showing"
  })
}

test "an active L that a stuck column turns into a U leaves the sign, and earns no time" {
  with_settings(["--width", "5", "--height", "5", "--manual-clock"], () => {
    set_up(["STORE u [font=small] L", "ACTIVATE u 1 60", "ADVANCE 1000"])
    set_up(["PIXELS stuck 4 0 1 5", "ADVANCE 5000"])
    expect ask("STATUS u") == "OK illegible shown_ms=1000 passes=0 priority=1 remaining_ms=54000"
    expect ask("VIEW") == "OK blank brightness=100 lines=5{"\n....#".repeat(5)}"

    set_up(["PIXELS ok 4 0 1 5"])
    expect state("u") == "showing"
  })
}

test "a thin stuck line inside a space passes as a space" {
  with_default_sign(() => {
    set_up(["STORE d DELAY 5 MINS", "ACTIVATE d 10 60"])
    healthy = ask("PREVIEW d").lines().map(line => copy line)
    set_up(["PIXELS stuck 45 0 1 28"])
    expect ask("STATUS d") == "OK showing shown_ms=0 passes=0 priority=10 remaining_ms=60000"
    with_column_lit = healthy[..2] + healthy[2..].map(row => "{row[..45]}#{row[46..]}")
    expect ask("PREVIEW d") == with_column_lit.join("\n")
  })
}

test "a repair that adds a page can make a sharing message expire early" {
  with_default_sign(() => {
    for y in [0, 12, 24] { set_up(["PIXELS dead 0 {y} 96 4"]) }

    set_up(["STORE r ROAD CLOSED TO ALL TRUCKS"])
    expect ask("PREVIEW r").starts_with("OK font=medium pages=1 ")
    expect ask("ACTIVATE r 10 3 share").starts_with("OK showing ")
    set_up(["PIXELS ok 0 0 96 28"])
    expect ask("PREVIEW r").starts_with("OK font=large pages=2 ")
    expect ask("STATUS r") == "OK expired shown_ms=0 passes=0"
    expect ask("VIEW").starts_with("OK blank ")
  })
}

test "an illegible message can't be renewed, so it may expire before a repair" {
  with_default_sign(() => {
    set_up(["STORE i ICE", "ACTIVATE i 200 60", "PIXELS dead 0 0 96 28", "ADVANCE 50000"])
    expect refusal("ACTIVATE i 200 60") == "illegible"
    set_up(["ADVANCE 10000", "PIXELS ok 0 0 96 28"])
    expect ask("STATUS i") == "OK expired shown_ms=0 passes=0"
  })
}

test "failed pixels can be read back" {
  with_real_clock(() => {
    expect ask("PIXELS dead 2 0 3 2") == "OK"
    expect ask("PIXELS stuck 23 1") == "OK"
    expect refusal("PIXELS dead 23 0 2 1") == "bad_argument"
    expect refusal("PIXELS dim 0 0") == "bad_argument"
    expect ask("FAULTS").lines()[..4].join("\n") == """
      OK dead=6 stuck=1 lines=8
      ..xxx...................
      ..xxx..................*
      ........................
      """
  })
}

// ## Daylight and heat

test "the brightness follows the sensors" {
  with_real_clock(() => {
    expect ask("LIGHT 5000") == "OK brightness=70"
    expect ask("TEMPERATURE 70") == "OK brightness=60"
    for request in ["LIGHT -1", "LIGHT 200001", "TEMPERATURE 151", "TEMPERATURE hot"] {
      expect refusal(request) == "bad_argument"
    }

    expect ask("INFO") == "OK width=24 height=8 lux=5000 celsius=70 brightness=60"
  })
}

test "an overheated sign is dark, even its stuck pixels, and nothing earns time" {
  with_real_clock(() => {
    set_up(["PIXELS stuck 0 0", "TEMPERATURE 90", "STORE go GO", "ACTIVATE go 1 5"])
    expect state("go") == "overheated"
    view = ask("VIEW")
    expect view.starts_with("OK overheated brightness=0 lines=8") and not view.has('#')

    wait(10s)
    set_up(["TEMPERATURE 20"])
    expect ask("STATUS go") == "OK expired shown_ms=0 passes=0"
    expect ask("VIEW").starts_with("OK blank brightness=100 lines=8\n#.....")
  })
}
