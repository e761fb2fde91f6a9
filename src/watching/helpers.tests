// The tests in this folder use no model. Each watches the sign for one harm that must never happen.
// The message that they watch is called `m`.
import ../sign { Sign }
import ../tiny_sign { ticks_per_second }

pub type PageSeconds = Int where 1 <= it <= 3
pub type Lifetime = Int where 1 <= it <= 20

type PageCount = Int where 1 <= it <= 3

// Its pages have one letter each, which is a `B` where `is_b` says so and otherwise an `A`.
pub data Wording { page_count: PageCount, is_b: [Bool; 3], page_seconds: PageSeconds }

pub fn Wording.pages(self) -> List<Text> {
  @is_b[..@page_count].map(is_b => if is_b { "B" } else { "A" })
}

pub fn Wording.markup(self) -> Text { "[seconds={@page_seconds}] {@pages().join(" [page] ")}" }

pub fn Wording.pass_seconds(self) -> Int { @page_count * @page_seconds }

pub fn Wording.pass_ticks(self) -> Int { @pass_seconds() * ticks_per_second }

// Returns the number and the words of the page that's on the sign, if it's one of `m`'s.
pub fn page_up(sign: Sign) -> (Int, Text)? {
  view = sign.view()
  caption = try view.caption
  if caption.name != "m" { return none }
  page = sign.preview("m").pages[caption.page_number - 1]
  expect view.picture == page.picture(:small, sign.board())
  (caption.page_number, page.words().join(" "))
}
