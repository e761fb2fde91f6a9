// Parses a line into a command. README.md lists the commands.
import ./activation { Priority }
import ./board { Area, Pixel }
import ./markup { Message }
import ./name { Name }
import ./rejection { Rejection }
import ./sensors { Celsius, Lux }
import ./sign { LifetimeSeconds }

pub type Command =
  | store(name: Name, message: Message)
  | update(name: Name, message: Message)
  | get(name: Name)
  | delete(name: Name)
  | preview(name: Name)
  | activate(name: Name, priority: Priority, lifetime: LifetimeSeconds, is_sharing: Bool)
  | cancel(name: Name)
  | status(name: Name)
  | list
  | view
  | set_pixels(area: Area, kind: Pixel)
  | faults
  | set_light(lux: Lux)
  | set_temperature(celsius: Celsius)
  | info
  | advance(ms: Int)

table usage(verb: Str) -> Str? {
  "STORE"       => "STORE name markup"
  "UPDATE"      => "UPDATE name markup"
  "GET"         => "GET name"
  "DELETE"      => "DELETE name"
  "PREVIEW"     => "PREVIEW name"
  "ACTIVATE"    => "ACTIVATE name priority seconds [share]"
  "CANCEL"      => "CANCEL name"
  "STATUS"      => "STATUS name"
  "LIST"        => "LIST"
  "VIEW"        => "VIEW"
  "PIXELS"      => "PIXELS dead|stuck|ok x y [width height]"
  "FAULTS"      => "FAULTS"
  "LIGHT"       => "LIGHT lux"
  "TEMPERATURE" => "TEMPERATURE celsius"
  "INFO"        => "INFO"
  "ADVANCE"     => "ADVANCE milliseconds"
  else          => none
}

pub fn parse(line: [u8]) -> Command {
  text = line.utf8_lossy()
  words = text.words().list()
  match words[..] {
    ["STORE", name, _, ..] => :store(parse_name(name), markup.parse(words[2..].join(" ")))
    ["UPDATE", name, _, ..] => :update(parse_name(name), markup.parse(words[2..].join(" ")))
    ["GET", name] => :get(parse_name(name))
    ["DELETE", name] => :delete(parse_name(name))
    ["PREVIEW", name] => :preview(parse_name(name))
    ["ACTIVATE", name, priority, seconds] =>
      :activate(parse_name(name), parse_priority(priority), parse_lifetime(seconds), false)
    ["ACTIVATE", name, priority, seconds, "share"] =>
      :activate(parse_name(name), parse_priority(priority), parse_lifetime(seconds), true)
    ["CANCEL", name] => :cancel(parse_name(name))
    ["STATUS", name] => :status(parse_name(name))
    ["LIST"] => :list
    ["VIEW"] => :view
    ["PIXELS", kind, x, y] => :set_pixels(parse_area(x, y, "1", "1"), parse_pixel(kind))
    ["PIXELS", kind, x, y, width, height] =>
      :set_pixels(parse_area(x, y, width, height), parse_pixel(kind))
    ["FAULTS"] => :faults
    ["LIGHT", lux] => :set_light(parse_lux(lux))
    ["TEMPERATURE", celsius] => :set_temperature(parse_celsius(celsius))
    ["INFO"] => :info
    ["ADVANCE", ms] => :advance(parse_number(ms))
    [verb, ..] if usage(verb) is some(form) => fail Rejection.bad_argument(form)
    else => fail Rejection.unknown_command
  }
}

fn parse_name(word: Str) -> Name {
  Name.of(word) else fail Rejection.bad_argument("a name of 1 to 64 letters, digits, -, _ or .")
}

fn parse_number(word: Str) -> Int {
  word.to_int() else fail Rejection.bad_argument("a whole number")
}

fn parse_priority(word: Str) -> Priority {
  Priority.of(parse_number(word)) else fail Rejection.bad_argument("a priority from 1 to 255")
}

fn parse_lifetime(word: Str) -> LifetimeSeconds {
  LifetimeSeconds.of(parse_number(word)) else fail Rejection.bad_argument("1 to 1000000000 seconds")
}

fn parse_lux(word: Str) -> Lux {
  Lux.of(parse_number(word)) else fail Rejection.bad_argument("0 to 200000 lux")
}

fn parse_celsius(word: Str) -> Celsius {
  Celsius.of(parse_number(word)) else fail Rejection.bad_argument("-90 to 150 degrees Celsius")
}

fn parse_pixel(word: Str) -> Pixel {
  Pixel.from_name(word) else fail Rejection.bad_argument("dead, stuck or ok")
}

fn parse_area(x: Str, y: Str, width: Str, height: Str) -> Area {
  Area {
    x: parse_number(x),
    y: parse_number(y),
    width: parse_number(width),
    height: parse_number(height),
  }
}
