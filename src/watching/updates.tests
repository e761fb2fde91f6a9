// Updates never lose words, mix two messages in one pass, or keep a pass from finishing. These
// tests know nothing of when an update restarts a pass.
import ../requests { ask, share_if, tell }
import ../sign { Sign }
import ../tiny_sign { Seconds, Ticks, blank_sign, left_side_request, tick_ms, ticks_per_second }
import ./helpers { Wording, page_up }

// ## Accepted words are seen

// Watches `m` for up to this long, and returns each page that was up.
fn watch_pages(edit sign: Sign, ticks: Int) -> List<(Int, Text)> {
  var seen = List<(Int, Text)>()
  for _ in 0..ticks {
    seen.push_unique(page_up(sign) else break)
    sign.advance_by(tick_ms)
  }

  seen
}

fn expect_last_words_seen(
  first: Wording,
  lifetime: Seconds,
  is_sharing: Bool,
  updates: [(Ticks, Wording, Bool)],
) {
  var sign = blank_sign(), latest = first
  tell(edit sign, "STORE m {first.markup()}")
  one_pass = first.pass_seconds()
  tell(edit sign, "ACTIVATE m 1 {one_pass + lifetime - 1}{share_if(is_sharing)}")
  var seen = List<(Int, Text)>(), passes_at_update: Int? = none
  for (ticks, drawn, keeps_pace) in updates {
    seen.append(watch_pages(edit sign, ticks))
    left_ms = sign.status("m").lease?.remaining_ms else break
    wording = if keeps_pace { Wording { ..latest, is_b: drawn.is_b } } else { drawn }
    needed = wording.pass_seconds()
    passes = sign.status("m").tally.passes
    reply = ask(edit sign, "UPDATE m {wording.markup()}")
    if not reply.starts_with("OK showing ") {
      if wording.page_count > 1 and left_ms < needed * 1000 {
        expect reply == "ERR too_short needs {needed} seconds"
      } else {
        expect reply.starts_with("ERR too_soon wait ") and passes_at_update == passes
      }

      continue
    }

    latest = wording
    passes_at_update = passes
  }

  seen.append(watch_pages(edit sign, 100))
  for index, words in latest.pages() { expect seen.has((index + 1, words)) }
}

test "however a message is updated, each page of its last accepted words is seen" (
  first: Wording,
  lifetime: Seconds,
  is_sharing: Bool,
  updates: List<(Ticks, Wording, Bool)>,
) {
  expect_last_words_seen(first, lifetime, is_sharing, updates)
}

// Drawn updates seldom come in a message's last two passes, so this tries all of those.
test "whichever pages change, however late in a lifetime, the accepted words are seen" {
  first = Wording { page_count: each(2, 3), is_b: [false; 3], page_seconds: 1 }
  second = Wording { ..first, is_b: [each(false, true), each(false, true), each(false, true)] }
  expect_last_words_seen(first, each(1..=4), each(false, true), [(each(0..=16), second, true)])
}

// ## What a counted pass must be
// This only reads the sign, and its `passes`.

type Meddling =
  | reword(is_b: [Bool; 3])
  | rewrite(Wording)
  | renew(is_sharing: Bool)
  | interrupt
  | narrow(Bool)

// Every page but the last gets a second word, which a narrow board moves to a page of its own.
fn wide_markup(wording: Wording) -> Text { wording.markup().replace("[page]", "H [page]") }

// Returns the words of each page of `m`, on the board as it is.
fn page_texts(sign: Sign) -> List<Text> {
  sign.preview("m").pages.map(page => page.words().join(" "))
}

test "a pass of several pages is counted only after each has had its full time, in order" (
  first: Wording,
  steps: List<(Meddling, Ticks)>,
) {
  var sign = blank_sign(), latest = first, seen = List<Text?>()
  for request in ["STORE m {wide_markup(first)}", "STORE urgent U", "ACTIVATE m 1 9999"] {
    tell(edit sign, request)
  }

  for (meddling, ticks) in steps {
    var wording = latest
    request = match meddling {
      :reword(is_b) => {
        wording.is_b = is_b
        "UPDATE m {wide_markup(wording)}"
      }
      :rewrite(other) => {
        wording = other
        "UPDATE m {wide_markup(wording)}"
      }
      :renew(is_sharing) => "ACTIVATE m 1 9999{share_if(is_sharing)}"
      :interrupt => "ACTIVATE urgent 2 1"
      :narrow(is_dead) => left_side_request(is_dead)
    }

    var passes = sign.status("m").tally.passes
    if ask(edit sign, request).starts_with("OK") { latest = wording }
    expect sign.status("m").tally.passes == passes
    whole_pass = page_texts(sign)
      .flat_map(words => List<Text?>.filled(latest.page_seconds * ticks_per_second, words))
    for _ in 0..ticks {
      seen.push(page_up(sign).map(((_, words)) => words))
      sign.advance_by(tick_ms)
      if sign.status("m").tally.passes == passes { continue }
      if page_texts(sign).size > 1 { expect seen.last_items(whole_pass.size) == whole_pass }
      passes += 1
      seen.clear()
    }
  }
}

// ## Every pass gets to its end
// This only times how long a pass has to go.

// Returns how long `m` would take to finish a pass, if no request came.
fn ticks_to_finish(take sign: Sign) -> Int {
  passes = sign.status("m").tally.passes
  for ticks in 1..=100 {
    sign.advance_by(tick_ms)
    if sign.status("m").tally.passes > passes { return ticks }
  }

  panic("it never finishes")
}

test "between two updates that restart a message, it finishes a pass" (
  first: Wording,
  is_sharing: Bool,
  steps: List<(Ticks, Wording, Bool, Bool)>,
) {
  var sign = blank_sign(), latest = first
  activation = "ACTIVATE m 1 9999{share_if(is_sharing)}"
  for request in ["STORE m {first.markup()}", activation, "STORE n N", "ACTIVATE n 1 9999 share"] {
    tell(edit sign, request)
  }

  var passes_at_restart: Int? = none
  for (ticks, drawn, keeps_pace, is_renewed) in steps {
    sign.advance_by(ticks * tick_ms)
    if is_renewed { tell(edit sign, activation) }
    passes = sign.status("m").tally.passes
    ticks_to_go = ticks_to_finish(sign)
    is_partway = ticks_to_go < latest.pass_ticks()
    wording = if keeps_pace { Wording { ..latest, is_b: drawn.is_b } } else { drawn }
    reply = ask(edit sign, "UPDATE m {wording.markup()}")
    if reply.starts_with("OK") {
      latest = wording
    } else {
      expect reply == "ERR too_soon wait {ticks_to_go * tick_ms} ms" and passes_at_restart == passes
    }

    if not is_partway { continue }
    if ticks_to_finish(sign) == latest.pass_ticks() {
      expect passes_at_restart != passes
      passes_at_restart = passes
    } else {
      expect ticks_to_finish(sign) == ticks_to_go
    }
  }
}
