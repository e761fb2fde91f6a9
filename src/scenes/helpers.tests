// A scene runs the real main on a simulated network and clock, and talks to it as a client would.
import server/scenarios { write_bytes }
import ../main

// ## Starting a sign

pub fn with_settings(settings: List<Text>, scenario: fn()) {
  scenarios.run(main.main, settings: ["--listen", "127.0.0.1:8090"] + settings, scenario)
}

// This has room for one line of four medium characters, with a pixel to spare each way.
const small_size: List<Text> = ["--width", "24", "--height", "8"]

// This is a small sign, and the only one here whose clock isn't manual.
pub fn with_real_clock(scenario: fn()) { with_settings(small_size, scenario) }

pub fn with_small_sign(scenario: fn()) { with_settings(small_size + ["--manual-clock"], scenario) }

pub fn with_default_sign(scenario: fn()) { with_settings(["--manual-clock"], scenario) }

// On a sign of the default size, `t` is stored, and has two pages of two seconds.
pub fn with_two_pages(scenario: fn()) {
  with_default_sign(() => {
    set_up(["STORE t ROAD CLOSED [page] TO TRUCKS"])
    scenario()
  })
}

// `a` and `i` are stored as well, with one page of two seconds each. The `members` have joined one
// queue in that order, so the first one's turn has only just come.
pub fn with_queue(members: [Str], scenario: fn()) {
  with_two_pages(() => {
    set_up(["STORE a DOWNTOWN 12 MIN", "STORE i ICE"])
    for name in members { set_up(["ACTIVATE {name} 10 600 share"]) }
    scenario()
  })
}

// ## Talking to it

// Sends a request on the named connection, which stays open, and returns the reply.
pub fn send(connection: Str, request: Str) -> Text {
  write_bytes(connection, "{request}\n", 1s).bytes().utf8_lossy().trim_end()
}

pub fn ask(request: Str) -> Text { send("client", request) }

// Returns the code of a refusal.
pub fn refusal(request: Str) -> Text {
  reply = ask(request)
  ["ERR", code, ..] = reply.words().list()[..] else return reply
  code
}

// Returns the first word of a message's status.
pub fn state(name: Str) -> Text { ask("STATUS {name}").words().list()[1] }

pub fn set_up(requests: [Str]) {
  for request in requests { expect ask(request).starts_with("OK") }
}

// Returns the name and the page in VIEW's reply, such as "t 1/2".
pub fn viewed() -> Text {
  reply = ask("VIEW")
  ["OK", "showing", name, page, ..] = reply.words().list()[..] else return reply
  "{name.trim_prefix("name=")} {page.trim_prefix("page=")}"
}

// Returns each name and state in LIST's reply, such as "a showing, t waiting".
pub fn listed() -> Text {
  ask("LIST").lines()[1..].map(line => line.words().list()[..2].join(" ")).join(", ")
}

// Whether VIEW has the pixels of the page that PREVIEW gives for `name`, which has these words.
pub fn reads(name: Str, page: Int, words: Str) -> Bool {
  (_, pixels) = ask("VIEW").cut('\n')
  ask("PREVIEW {name}")
    .replace(" | ", " ")
    .contains("page {page}: {words}\n{pixels else return false}")
}
