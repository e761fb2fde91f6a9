// Parses a line into a command. README.md lists the commands.
import ./markup { Message }
import ./name { Name }
import ./rejection { Rejection }

pub type Command = store(name: Name, message: Message) | get(name: Name) | delete(name: Name)

table usage(verb: Str) -> Str? {
  "STORE"  => "STORE name markup"
  "GET"    => "GET name"
  "DELETE" => "DELETE name"
  else     => none
}

pub fn parse(line: [u8]) -> Command {
  text = line.utf8_lossy()
  words = text.words().list()
  match words[..] {
    ["STORE", name, _, ..] => :store(parse_name(name), markup.parse(words[2..].join(" ")))
    ["GET", name] => :get(parse_name(name))
    ["DELETE", name] => :delete(parse_name(name))
    [verb, ..] if usage(verb) is some(form) => fail Rejection.bad_argument(form)
    else => fail Rejection.unknown_command
  }
}

fn parse_name(word: Str) -> Name {
  Name.of(word) else fail Rejection.bad_argument("a name of 1 to 64 letters, digits, -, _ or .")
}
