// Helpers for tests that send requests straight to a Sign, with no server between.
import ./commands
import ./protocol
import ./sign { Sign }

pub fn ask(edit sign: Sign, request: Str) -> Text {
  commands.run(edit sign, protocol.parse(request)) catch rejection { rejection.reply() }
}

pub fn tell(edit sign: Sign, request: Str) { expect ask(edit sign, request).starts_with("OK") }

// Returns the ending of an ACTIVATE.
pub fn share_if(is_sharing: Bool) -> Str {
  if is_sharing { " share" } else { "" }
}
