// A lifetime that's accepted is long enough, and so is one that's renewed as README.md advises.
import ../markup { Break }
import ../requests { ask, tell }
import ../sign { Sign }
import ../tiny_sign { Ticks, blank_sign, left_side_request, tick_ms, ticks_per_second }
import ./helpers { Lifetime, PageSeconds, Wording }

// ## Time for every page

type WordCount = Int where 1 <= it <= 6

// Watches `m` for this long, and says whether a passerby could read it all. Each page of several
// has to be up for its full time. A single page is read as soon as it shows.
fn is_read_in(take sign: Sign, seconds: Int, page_seconds: Int) -> Bool {
  page_count = sign.preview("m").pages.size
  var ms_by_page = List.filled(page_count, 0)
  for _ in 0..seconds * ticks_per_second {
    if sign.view().caption is some(caption) { ms_by_page[caption.page_number - 1] += tick_ms }
    sign.advance_by(tick_ms)
  }

  ms_by_page.all(ms => ms >= if page_count == 1 { 1 } else { page_seconds * 1000 })
}

test "an accepted lifetime shows every page, and a refusal names the shortest that would" (
  word_count: WordCount,
  breaks: [Break; 6],
  page_seconds: PageSeconds,
  ticks_before_renewal: Ticks?,
  is_narrow: Bool,
  lifetime: Lifetime,
) {
  var sign = blank_sign()
  words = breaks[..word_count].map(kind => if kind is :space { "A" } else { "[{kind.name}] A" })
  tell(edit sign, "STORE m [seconds={page_seconds}] {words.join(" ")}")
  if ticks_before_renewal is some(ticks) {
    tell(edit sign, "ACTIVATE m 1 60")
    tell(edit sign, "ADVANCE {ticks * tick_ms}")
  }

  if is_narrow { tell(edit sign, left_side_request(is_dead: true)) }

  reply = ask(edit sign, "ACTIVATE m 1 {lifetime}")
  if reply.starts_with("OK") {
    expect is_read_in(sign, lifetime, page_seconds)
    return
  }

  needed = reply.trim_prefix("ERR too_short needs ").trim_suffix(" seconds").to_int()
    else panic("another refusal: {reply}")
  expect lifetime < needed
  tell(edit sign, "ACTIVATE m 1 {needed}")
  expect is_read_in(sign, needed, page_seconds) and not is_read_in(sign, needed - 1, page_seconds)
}

// ## README.md's advice on renewals

test "a message that's renewed as README.md advises shows as if it had one long lifetime" (
  wording: Wording,
  is_sharing: Bool,
  notices: [Wording?; 4],
  gap_seconds: Lifetime,
) {
  var renewed = blank_sign()
  for number, drawn in notices {
    notice = drawn else continue
    tell(edit renewed, "STORE n{number} {notice.markup()}")
    tell(edit renewed, "ACTIVATE n{number} 1 9999 share")
  }

  tell(edit renewed, "STORE m {wording.markup()}")
  var lasting = copy renewed
  lasting.activate("m", 1, 9999, is_sharing)

  one_pass = wording.pass_seconds()
  advised = if wording.page_count == 1 {
    gap_seconds + 1
  } else if is_sharing {
    gap_seconds + one_pass
  } else {
    max(gap_seconds + 1, one_pass)
  }

  for _ in 0..40 {
    renewed.activate("m", 1, advised, is_sharing)
    renewed.advance_by(gap_seconds * 1000)
    lasting.advance_by(gap_seconds * 1000)
    expect renewed.status("m").tally == lasting.status("m").tally
    expect renewed.status("m").state == lasting.status("m").state
  }
}
