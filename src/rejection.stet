// The reasons that a request is refused. A refused request changes nothing.

pub type Rejection =
  | unknown_command
  | bad_argument(expected: Text)
  | bad_markup(reason: Text)
  | no_such_message
  | name_taken
  | memory_full
  | schedule_full
  | active
  | too_wide(word: Text)
  | too_long
  | illegible
  | too_short(pass_seconds: Int)
  | too_soon(wait_ms: Int)
  | real_clock

// Returns the reply: a code for programs, and then a reason for people.
pub fn Rejection.reply(self) -> Text {
  match self {
    :unknown_command => "ERR unknown_command that isn't a command"
    :bad_argument(expected) => "ERR bad_argument expected {expected}"
    :bad_markup(reason) => "ERR bad_markup {reason}"
    :no_such_message => "ERR no_such_message nothing is stored under that name"
    :name_taken => "ERR name_taken a different message has that name"
    :memory_full => "ERR memory_full delete a message first"
    :schedule_full => "ERR schedule_full cancel a message first"
    :active => "ERR active cancel the message first"
    :too_wide(word) => "ERR too_wide {word} is wider than the sign"
    :too_long => "ERR too_long the words don't fit on the sign's pages"
    :illegible => "ERR illegible failed pixels would change a character wherever it went"
    :too_short(pass_seconds) => "ERR too_short needs {pass_seconds} seconds"
    :too_soon(wait_ms) => "ERR too_soon wait {wait_ms} ms"
    :real_clock => "ERR real_clock the sign wasn't started with --manual-clock"
  }
}
