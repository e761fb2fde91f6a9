// Carries out a command on the sign, and words the reply.
import ./protocol { Command }
import ./sign { Sign }

pub fn run(edit sign: Sign, command: Command) -> Text {
  match command {
    :store(name, markup) => {
      sign.store(name, markup)
      "OK"
    }
    :get(name) => "OK {sign.message(name)}"
    :delete(name) => {
      sign.delete(name)
      "OK"
    }
  }
}
