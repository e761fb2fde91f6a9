// Parses a line into a command. README.md lists the commands.
import ./name { Name }
import ./rejection { Rejection }

pub type Command = store(name: Name, markup: Text) | get(name: Name) | delete(name: Name)

table usage(verb: Str) -> Str? {
  "STORE"  => "STORE name markup"
  "GET"    => "GET name"
  "DELETE" => "DELETE name"
  else     => none
}

pub fn parse(line: [u8]) -> Command {
  text = line.utf8_lossy()
  match text.words().list()[..] {
    ["STORE", name, _, ..] => {
      markup = text.words().list()[2..].join(" ")
      :store(parse_name(name), markup)
    }
    ["GET", name] => :get(parse_name(name))
    ["DELETE", name] => :delete(parse_name(name))
    [verb, ..] if usage(verb) is some(form) => fail Rejection.bad_argument(form)
    else => fail Rejection.unknown_command
  }
}

fn parse_name(word: Str) -> Name {
  Name.of(word) else fail Rejection.bad_argument("a name of 1 to 64 letters, digits, -, _ or .")
}
