// Compares the sign with a passerby who has a stopwatch, and who looks up every quarter second.

// The board has room for one small character, and each message is its name on two pages.
type Letter = a | b | c
type Level = Int where 1 <= it <= 3
type Seconds = Int where 1 <= it <= 5
type Ticks = Int where 0 <= it <= 16

type Step =
  | activate(Letter, Level, Seconds)
  | cancel(Letter)
  | wait(Ticks)
  | toggle_heat
  | toggle_pixel

const tick_ms = 250

data Request { letter: Letter, priority: Int, ticks_left: Int }

type Model {
  requests: List<Request> = [],  // The newest comes first.
  is_hot: Bool = false,
  is_broken: Bool = false,
  watched: Letter? = none,
  watched_ticks: Int = 0,
  tallies: [Tally; 3] = [Tally {}; 3],
}

fn Model.is_legible(self, letter: Letter) -> Bool { not (@is_broken and letter is :c) }

fn Model.showing(self) -> Letter? {
  if @is_hot { return none }
  for priority in [3, 2, 1] {
    for request in @requests {
      is_valid = request.ticks_left > 0 and @is_legible(request.letter)
      if is_valid and request.priority == priority { return request.letter }
    }
  }

  none
}

fn Model.look(edit self) {
  if @showing() != @watched { @watched_ticks = 0 }
  @watched = @showing()
}

// Each page stays up for 4 ticks.
fn Model.tick(edit self) {
  if @watched is some(letter) {
    @watched_ticks += 1
    @tallies[Int(letter)].shown_ms += tick_ms
    if @watched_ticks % 8 == 0 { @tallies[Int(letter)].passes += 1 }
  }

  for edit request in @requests { request.ticks_left -= 1 }

  @look()
}

fn take_step(edit sign: Sign, edit model: Model, step: Step) {
  match step {
    :activate(letter, priority, seconds) => {
      if not model.is_legible(letter) {
        expect sign.activate(letter.name, priority, seconds) fails :illegible
        return
      }

      sign.activate(letter.name, priority, seconds)
      model.requests.retain(request => request.letter != letter)
      model.requests.insert(0, Request { letter, priority, ticks_left: seconds * 4 })
    }
    :cancel(letter) => {
      sign.cancel(letter.name)
      model.requests.retain(request => request.letter != letter)
    }
    :wait(ticks) => {
      sign.skip(ticks * tick_ms)
      for _ in 0..ticks { model.tick() }
    }
    :toggle_heat => {
      model.is_hot = not model.is_hot
      sign.set_temperature(if model.is_hot { 100 } else { 20 })
    }
    :toggle_pixel => {
      // These close the C's mouth, and leave the A and the B legible.
      model.is_broken = not model.is_broken
      kind: Pixel = if model.is_broken { :stuck } else { :ok }
      sign.set_pixels(Area { x: 3, y: 1, height: 3 }, kind)
    }
  }

  model.look()
}

test "the sign agrees with a passerby who has a stopwatch" (steps: List<Step>) {
  var sign = Sign(Board(4, 5)), model = Model {}
  for letter in Letter.all {
    sign.store(letter.name, markup.parse("[seconds=1] {letter.name} [page] {letter.name}"))
  }

  for step in steps {
    take_step(edit sign, edit model, step)
    caption = sign.view().caption
    expect caption?.name == model.watched?.name
    if caption is some(shown) { expect shown.page_number == model.watched_ticks / 4 % 2 + 1 }
    for letter in Letter.all {
      status = sign.status(letter.name)
      expect status.tally == model.tallies[Int(letter)]
      expect (status.state is :showing) == (model.watched == letter)
    }
  }
}

test "a message that's hidden for less than a millisecond still starts again" {
  var sign = Sign(Board(4, 5))
  sign.store("a", markup.parse("A [page] B"))
  sign.activate("a", 1, 60)
  sign.skip(2_000)
  sign.set_temperature(100)
  sign.set_temperature(20)
  expect sign.view().caption?.page_number == 1
}

test "a full schedule can still be renewed, and has room again after an expiry" {
  var sign = Sign(Board(4, 5))
  for number in 0..=64 { sign.store("m{number}", markup.parse("A")) }
  for number in 0..64 { sign.activate("m{number}", 1, 1 + number) }

  expect sign.activate("m64", 1, 60) fails :schedule_full
  sign.activate("m5", 2, 60)
  sign.skip(1_000)
  sign.activate("m64", 1, 60)
}
