// Reads a message's markup, such as `[font=large] ROAD CLOSED [page] USE EXIT_12`.
import ./font { Font, alphabet }
import ./rejection { Rejection }

// What separates a word from the one before it. The sign may turn a space into a stronger break.
pub type Break = space | line | page

pub type Alignment = left | center | right
pub type PageSeconds = Int where 1 <= it <= 60

// A word is never split. It has only characters of the alphabet, with a space for each `_`.
pub data Word { text: Text, break_before: Break }

pub type Message {
  pub readonly markup: Text,
  pub readonly words: List<Word> = [],
  pub readonly font: Font? = none,  // If this is none, the sign chooses.
  pub readonly alignment: Alignment = :center,
  pub readonly page_seconds: PageSeconds = 2,
}

pub fn parse(markup: Str) -> Message {
  // Refusals quote the markup, so it mustn't hold anything that could garble a reply.
  if not markup.bytes.all(byte => byte is ' '..='~') {
    fail Rejection.bad_markup("only printable ASCII can be shown")
  }

  // A tag ends a word, as a space does.
  spaced = markup.upper_ascii().replace("[", " [").replace("]", "] ")
  var message = Message { markup }, next_break = Break.space
  for token in spaced.words() {
    if token == "[PAGE]" {
      next_break = :page
    } else if token == "[LINE]" {
      if next_break is :space { next_break = :line }
    } else if token.starts_with("[") {
      message.apply_setting(token)
    } else {
      message.words.push(Word { text: parse_word(token), break_before: next_break })
      next_break = :space
    }
  }

  if message.words.is_empty() { fail Rejection.bad_markup("the message has no words") }
  message
}

fn parse_word(token: Str) -> Text {
  if token.starts_with("_") or token.ends_with("_") {
    fail Rejection.bad_markup("a _ has to be inside a word")
  }

  text = token.replace("_", " ")
  if text.bytes.first_where(char => not alphabet.has(char)) is some(char) {
    fail Rejection.bad_markup("the fonts have no {Char(char)}")
  }

  text
}

fn Message.apply_setting(edit self, tag: Str) {
  unknown = Rejection.bad_markup("{tag} isn't a valid tag")
  setting = (tag.trim_prefix("[").strip_suffix("]") else fail unknown).lower_ascii()
  match setting.split('=').list()[..] {
    ["font", name] => @font = Font.from_name(name) else fail unknown
    ["align", name] => @alignment = Alignment.from_name(name) else fail unknown
    ["seconds", digits] if digits.to_int() is some(seconds) =>
      @page_seconds = PageSeconds.of(seconds) else fail unknown
    else => fail unknown
  }
}
