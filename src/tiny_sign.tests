// The sign, the messages and the clock that the tests with drawn requests share. They're all small,
// so that drawn requests often meet.
import ./board { Area, Board, Pixel }
import ./requests { tell }
import ./sign { Sign }

// ## The board

// It has room for three small characters.
pub const board_width = 14
pub const board_height = 5

pub fn blank_sign() -> Sign { Sign(Board(board_width, board_height)) }

// The left of the board can die, which leaves room for one character. Stuck pixels at the right can
// close the mouth of a C there. The other letters have those pixels lit anyway.
pub const left_side: Area = Area { x: 0, y: 0, width: 10, height: 5 }
pub const mouth: Area = Area { x: 13, y: 1, height: 3 }

fn pixels_request(area: Area, kind: Pixel) -> Text {
  "PIXELS {kind.name} {area.x} {area.y} {area.width} {area.height}"
}

pub fn left_side_request(is_dead: Bool) -> Text {
  pixels_request(left_side, if is_dead { :dead } else { :ok })
}

pub fn mouth_request(is_stuck: Bool) -> Text {
  pixels_request(mouth, if is_stuck { :stuck } else { :ok })
}

// ## The clock

// A test looks at the sign once in each tick.
pub const ticks_per_second = 4
pub const tick_ms = 1000 / ticks_per_second

pub type Ticks = Int where 0 <= it <= 16
pub type Seconds = Int where 1 <= it <= 9

// ## The messages

// Each of these is the name of a message.
pub table Letter | first_script: Script {
  a              | :an
  b              | :mu
  c              | :dchc
}

// `mn` keeps the pace of `mu`, and `un` that of `an` on a narrow board. A pass of `u` is as long as
// one of `un`, but it has fewer pages.
pub table Script | words: Str       | page_seconds: Int {
  an             | "A N"            | 1
  mu             | "M [page] U"     | 2
  dchc           | "D C H [page] C" | 1
  mn             | "M [page] N"     | 2
  un             | "U [page] N"     | 1
  u              | "U"              | 2
}

pub fn Script.markup(self) -> Text { "[seconds={@page_seconds}] {@words}" }

pub fn Script.ticks_per_page(self) -> Int { @page_seconds * ticks_per_second }

// Returns a sign on which each letter is stored, with its first script.
pub fn sign_with_letters() -> Sign {
  var sign = blank_sign()
  for letter in Letter.all {
    tell(edit sign, "STORE {letter.name} {letter.first_script.markup()}")
  }

  sign
}
