// Carries out a command on the sign, and words the reply.
import ./protocol { Command }
import ./sign { Sign }

pub fn run(edit sign: Sign, command: Command) -> Text {
  match command {
    :store(name, message) => {
      sign.store(name, message)
      "OK"
    }
    :get(name) => "OK {sign.message(name).markup}"
    :delete(name) => {
      sign.delete(name)
      "OK"
    }
    :set_pixels(area, kind) => {
      sign.set_pixels(area, kind)
      "OK"
    }
    :faults => listing(
      "OK dead={sign.board.count(:dead)} stuck={sign.board.count(:stuck)}",
      sign.board.fault_map(),
    )
  }
}

// A reply of several lines says at the end of its first how many follow.
fn listing(heading: Str, lines: [Text]) -> Text {
  var reply = "{heading} lines={lines.size}"
  for line in lines { reply.add("\n{line}") }
  reply
}
