// Storing messages, and previewing their layouts.
import tasks
import server/scenarios
import ./helpers { ask, refusal, send, set_up, with_default_sign, with_real_clock }

with scenarios

// ## Stored messages

test "clients share the stored messages" {
  with_real_clock(() => {
    expect send("a", "STORE fog FOG AHEAD") == "OK"
    expect send("b", "GET fog") == "OK FOG AHEAD"
    expect send("b", "DELETE fog") == "OK"
    expect refusal("GET fog") == "no_such_message"
    expect refusal("DELETE fog") == "no_such_message"
  })
}

test "a name can be stored again only with the same message" {
  with_real_clock(() => {
    for _ in 0..2 { expect ask("STORE fog FOG") == "OK" }
    expect refusal("STORE fog ICE") == "name_taken"
    expect ask("GET fog") == "OK FOG"
  })
}

test "repeated spaces in markup count as one, but capitals make it another message" {
  with_default_sign(() => {
    set_up(["STORE s [font=large]   go [font=small] slow"])
    expect ask("GET s") == "OK [font=large] go [font=small] slow"
    expect ask("PREVIEW s").starts_with("OK font=small pages=1 ")
    expect ask("STORE s [font=large] go [font=small] slow") == "OK"
    expect refusal("STORE s [font=large] GO [font=small] SLOW") == "name_taken"
  })
}

test "a message with bad markup isn't stored" {
  with_real_clock(() => {
    expect ask("STORE sale 50% OFF") == "ERR bad_markup the fonts have no %"
    expect refusal("GET sale") == "no_such_message"
  })
}

test "when clients store under one name at once, only one succeeds" {
  with_real_clock(() => {
    replies = simulate(only: [], () => tasks.map_index(3, i => send("c{i}", "STORE m LANE {i}")))
    expect replies.count(reply => reply == "OK") == 1
    expect ask("GET m") == "OK LANE {replies.find("OK") else -1}"
  })
}

test "an active message has to be canceled before it's deleted" {
  with_real_clock(() => {
    set_up(["STORE slow SLOW", "ACTIVATE slow 10 60"])
    expect refusal("DELETE slow") == "active"
    for _ in 0..2 { expect ask("CANCEL slow").starts_with("OK canceled") }
    expect ask("DELETE slow") == "OK"
    expect refusal("ACTIVATE slow 10 60") == "no_such_message"
  })
}

// ## Layouts

test "a preview has each page's words and pixels" {
  with_real_clock(() => {
    expect ask("STORE slow GO SLOW") == "OK"
    expect ask("PREVIEW slow") == """
      OK font=medium pages=2 lines=18
      page 1: GO
      .......###...###........
      ......#...#.#...#.......
      ......#.....#...#.......
      ......#.###.#...#.......
      ......#...#.#...#.......
      ......#...#.#...#.......
      .......####..###........
      ........................
      page 2: SLOW
      .####.#......###..#...#.
      #.....#.....#...#.#...#.
      #.....#.....#...#.#...#.
      .###..#.....#...#.#.#.#.
      ....#.#.....#...#.#.#.#.
      ....#.#.....#...#.##.##.
      ####..#####..###..#...#.
      ........................
      """
  })
}

test "a word that's too wide is named, and not cut off" {
  with_real_clock(() => {
    expect ask("STORE closed ROAD CLOSED") == "OK"
    expect ask("PREVIEW closed") == "ERR too_wide CLOSED is wider than the sign"
  })
}
