// Carries out a command on the sign, and words the reply.
import ./protocol { Command }
import ./sign { Sign }

pub fn run(edit sign: Sign, command: Command) -> Text {
  match command {
    :store(name, message) => {
      sign.store(name, message)
      "OK"
    }
    :get(name) => "OK {sign.message(name).markup}"
    :delete(name) => {
      sign.delete(name)
      "OK"
    }
  }
}
