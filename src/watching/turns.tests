// What turns must never do. This knows nothing of a queue's order. It only reads each message's
// status, before and after each request.
import ../requests { ask, tell }
import ../sign { Sign, Status }
import ../tiny_sign {
  Letter, Script, Seconds, Ticks, left_side_request, mouth_request, sign_with_letters, tick_ms,
}
import ./helpers { Lifetime }

type Hazard =
  | join(Letter, Lifetime)
  | leave(Letter)
  | update(Letter, Script)
  | wait(Ticks)
  | outrank(Seconds)
  | heat(Bool)
  | narrow(Bool)
  | stick(Bool)

type Auditor {
  // How many turns one message has finished while another stayed legible and finished none.
  leads: [[Int; 3]; 3] = [[0; 3]; 3],
}

fn statuses(sign: Sign) -> List<Status> { Letter.all.map(letter => sign.status(letter.name)) }

fn is_queued_and_legible(status: Status) -> Bool {
  status.lease is not none and status.state is not :illegible
}

// Sends a request. Returns the messages that it took off the sign partway through several pages.
fn Auditor.audit(edit self, edit sign: Sign, request: Str) -> List<Letter> {
  before = statuses(sign)
  caption = sign.view().caption
  _ = ask(edit sign, request)
  after = statuses(sign)
  finished = List.filled_by(3, at => after[at].tally.passes - before[at].tally.passes)
  for other in 0..3 {
    is_passed_by = is_queued_and_legible(before[other])
      and is_queued_and_legible(after[other])
      and finished[other] == 0
    for at in 0..3 {
      @leads[at][other] = if is_passed_by { @leads[at][other] + finished[at] } else { 0 }
      expect @leads[at][other] < 2
    }
  }

  Letter.all.filter(letter => {
    caption is some(was)
      and was.name == letter.name
      and was.page_count > 1
      and finished[Int(letter)] == 0
      and not (sign.view().caption is some(now)
        and now.name == was.name
        and now.page_number >= was.page_number)
  })
}

test "turns are fair, and neither time nor the rest of the queue cuts one short" (
  hazards: List<Hazard>,
) {
  var sign = sign_with_letters(), auditor = Auditor {}
  tell(edit sign, "STORE urgent U")
  for letter in Letter.all { tell(edit sign, "ACTIVATE {letter.name} 1 19 share") }

  for hazard in hazards {
    match hazard {
      :join(letter, seconds) =>
        expect auditor.audit(edit sign, "ACTIVATE {letter.name} 1 {seconds} share") == []
      :leave(letter) =>
        expect auditor.audit(edit sign, "CANCEL {letter.name}").all(cut => cut == letter)
      :update(letter, script) => {
        request = "UPDATE {letter.name} {script.markup()}"
        expect auditor.audit(edit sign, request).all(cut => cut == letter)
      }
      :wait(ticks) => for _ in 0..ticks {
        expect auditor.audit(edit sign, "ADVANCE {tick_ms}") == []
      }
      :outrank(seconds) => _ = auditor.audit(edit sign, "ACTIVATE urgent 1 {seconds}")
      :heat(is_hot) => _ = auditor.audit(edit sign, "TEMPERATURE {if is_hot { 100 } else { 20 }}")
      :narrow(is_dead) => _ = auditor.audit(edit sign, left_side_request(is_dead))
      :stick(is_stuck) => _ = auditor.audit(edit sign, mouth_request(is_stuck))
    }
  }
}
