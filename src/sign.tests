// Compares the sign with a slow model of README.md, which keeps time in ticks. The requests and the
// replies are the ones that a client would see.
import ./font { Font }
import ./requests { ask, share_if, tell }
import ./tiny_sign {
  Letter, Script, Seconds, Ticks, board_height, board_width, left_side, left_side_request, mouth,
  mouth_request, sign_with_letters, tick_ms, ticks_per_second,
}

// The words of each page, when the board's left side is dead or not, and its mouth stuck or not.
table pages(script: Script, is_narrow: Bool, has_stuck: Bool) -> Str? {
  :an   | false | _     => "A N"
  :an   | true  | _     => "A/N"
  :mu   | _     | _     => "M/U"
  :dchc | false | false => "D C/H/C"
  :dchc | false | true  => "D/C H/C"
  :dchc | true  | false => "D/C/H/C"
  :dchc | true  | true  => none
  :mn   | _     | _     => "M/N"
  :un   | _     | _     => "U/N"
  :u    | _     | _     => "U"
}

type Level = Int where 1 <= it <= 3

// A warm sign stays as it was, whether that's lit or dark.
table Weather | celsius: Int {
  cool        | 20
  warm        | 80
  hot         | 100
}

type Step =
  | activate(Letter, Level, Seconds)
  | share(Letter, Level, Seconds)
  | cancel(Letter)
  | store_afresh(Letter)
  | update(Letter, Script)
  | wait(Ticks)
  | weather(Weather)
  | toggle_left_side
  | toggle_mouth

// ## The model

data Request { letter: Letter, priority: Int, ticks_left: Int, is_sharing: Bool }

// A message that's on the sign, with the words of each of its pages.
data Sight { letter: Letter, pages: List<Text>, ticks_per_page: Int }

fn Sight.pass_ticks(self) -> Int { @pages.size * @ticks_per_page }

fn Sight.has_pace_of(self, other: Sight) -> Bool {
  @pages.size == other.pages.size and @ticks_per_page == other.ticks_per_page
}

fn Sight.too_short_reply(self) -> Text {
  "ERR too_short needs {@pass_ticks() / ticks_per_second} seconds"
}

type Model {
  // The plain ones come first, from the newest, and then the sharing ones, from the front.
  requests: List<Request> = [],

  scripts: List<Script> = Letter.all.map(letter => letter.first_script),
  weather: Weather = :cool,
  is_hot: Bool = false,
  is_narrow: Bool = false,
  has_stuck: Bool = false,
  watched: Sight? = none,
  watched_ticks: Int = 0,
  is_restarted: Bool = false,  // Whether an update restarted the pass that's being watched.
  tallies: [Tally; 3] = [Tally {}; 3],
  endings: [State; 3] = [State.stored; 3],
}

fn Model.sight(self, letter: Letter) -> Sight? { @sight_with(letter, @scripts[Int(letter)]) }

fn Model.sight_with(self, letter: Letter, script: Script) -> Sight? {
  texts = try pages(script, @is_narrow, @has_stuck)
  Sight {
    letter,
    pages: texts.split('/').map(text => copy text),
    ticks_per_page: script.ticks_per_page(),
  }
}

fn Model.request(self, letter: Letter) -> Request? {
  @requests.first_where(request => request.letter == letter)
}

fn Model.ranked(self) -> List<Request> { @requests.sorted_by(request => -request.priority) }

fn Model.queue(self, priority: Int) -> List<Letter> {
  @requests.filter(each => each.is_sharing and each.priority == priority).map(each => each.letter)
}

fn Model.most_urgent(self) -> Request? {
  @ranked().first_where(request => @sight(request.letter) is not none)
}

fn Model.forget(edit self, letter: Letter) { @requests.retain(request => request.letter != letter) }

fn Model.send_to_back(edit self, letter: Letter) {
  request = @request(letter) else panic("it isn't active")
  @forget(letter)
  @requests.push(request)
}

fn Model.activate(edit self, request: Request) {
  @endings[Int(request.letter)] = :expired
  if request.is_sharing and @queue(request.priority).has(request.letter) {
    for edit earlier in @requests {
      if earlier.letter == request.letter { earlier.ticks_left = request.ticks_left }
    }
  } else {
    @forget(request.letter)
    @requests.insert(if request.is_sharing { @requests.size } else { 0 }, request)
  }
}

// Gives out turns until a message takes one, and returns what's then on the sign.
fn Model.next_sight(edit self) -> Sight? {
  if @is_hot { return none }
  loop {
    urgent = try @most_urgent()
    if not urgent.is_sharing { return @sight(urgent.letter) }

    front = @queue(urgent.priority)[0]
    sight = @sight(front) else {
      @send_to_back(front)
      continue
    }

    is_under_way = @watched == sight
    if is_under_way or sight.pages.size == 1 or urgent.ticks_left >= sight.pass_ticks() {
      return sight
    }

    @forget(front)
  }
}

fn Model.look(edit self) {
  sight = @next_sight()
  if sight != @watched {
    @watched_ticks = 0
    @is_restarted = false
  }

  @watched = sight
}

fn Model.tick(edit self) {
  if @watched is some(sight) {
    letter = sight.letter
    @watched_ticks += 1
    @tallies[Int(letter)].shown_ms += tick_ms
    if @watched_ticks % sight.pass_ticks() == 0 {
      @tallies[Int(letter)].passes += 1
      @is_restarted = false
      if @request(letter)?.is_sharing == true {
        @send_to_back(letter)
        @watched = none
      }
    }
  }

  for edit request in @requests { request.ticks_left -= 1 }

  @requests.retain(request => request.ticks_left > 0)
  @look()
}

// ## The model's rules for updates, which follow README.md's

// Returns the pages that an active message would still show, if it had a cool sign to itself.
fn pages_to_come(take model: Model, letter: Letter) -> Set<Int> {
  model.requests.retain(request => request.letter == letter)
  model.is_hot = false
  model.look()
  var seen = Set<Int>()
  while model.watched is some(sight) {
    seen.add(model.watched_ticks / sight.ticks_per_page % sight.pages.size)
    model.tick()
  }

  seen
}

// Returns how far a message is into its pass, which is 0 unless it's showing.
fn Model.ticks_into_pass(self, letter: Letter) -> Int {
  sight = @watched else return 0
  if sight.letter == letter { @watched_ticks % sight.pass_ticks() } else { 0 }
}

// An update restarts a pass that has had some time if the pace changes, or if there are several
// pages and the words change on one that has had some.
fn Model.would_restart(self, after: Sight) -> Bool {
  before = @watched else return false
  ticks = @ticks_into_pass(after.letter)
  if ticks == 0 { return false }
  if not after.has_pace_of(before) { return true }
  pages_read = ticks.ceil_div(before.ticks_per_page)
  after.pages.size > 1 and after.pages[..pages_read] != before.pages[..pages_read]
}

// Several pages need a pass of the lifetime, unless they keep the pace, don't restart the pass, and
// change only on pages that are up or would still come up.
fn Model.is_too_short(self, after: Sight, ticks_left: Int) -> Bool {
  if after.pages.size == 1 or ticks_left >= after.pass_ticks() { return false }
  before = @sight(after.letter) else return true
  if not after.has_pace_of(before) or @would_restart(after) { return true }
  to_come = pages_to_come(self, after.letter)
  for index, words in after.pages {
    if words != before.pages[index] and not to_come.has(index) { return true }
  }

  false
}

// Returns how the reply begins if it's a refusal. A message that isn't active is never refused.
fn Model.update_refusal(self, letter: Letter, script: Script) -> Text? {
  request = try @request(letter)
  after = @sight_with(letter, script) else return "ERR illegible "
  if @is_too_short(after, request.ticks_left) { return after.too_short_reply() }
  if @is_restarted and @would_restart(after) and @watched is some(before) {
    return "ERR too_soon wait {(before.pass_ticks() - @ticks_into_pass(letter)) * tick_ms} ms"
  }

  none
}

// If it's showing, the new words are on the sign at once, and its pass either restarts or goes on.
fn Model.update(edit self, letter: Letter, script: Script) {
  if @watched?.letter == letter and @sight_with(letter, script) is some(after) {
    restarts = @would_restart(after)
    if restarts { @is_restarted = true }
    @watched_ticks = if restarts { 0 } else { @ticks_into_pass(letter) }
    @watched = after
  }

  @scripts[Int(letter)] = script
  @look()
}

// ## What the model would reply

fn Model.state(self, request: Request) -> State {
  if @sight(request.letter) is none { return :illegible }
  if @watched?.letter == request.letter { return :showing }
  urgent = @most_urgent() else panic("nothing is legible")
  is_next = urgent == request or (urgent.is_sharing and @queue(urgent.priority).has(request.letter))
  if not is_next { :hidden } else if @is_hot { :overheated } else { :waiting }
}

fn Model.status(self, letter: Letter) -> Text {
  tally = @tallies[Int(letter)]
  times = "shown_ms={tally.shown_ms} passes={tally.passes}"
  request = @request(letter) else return "OK {@endings[Int(letter)].name} {times}"
  lease = "priority={request.priority} remaining_ms={request.ticks_left * tick_ms}"
  place = if @queue(request.priority).find(letter) is some(at) { " place={at + 1}" } else { "" }
  "OK {@state(request).name} {times} {lease}{place}"
}

fn is_inside(area: Area, x: Int, y: Int) -> Bool {
  0 <= x - area.x < area.width and 0 <= y - area.y < area.height
}

// Returns the rows of a lit board that was told to show this text from column `left` on.
fn Model.drawing(self, text: Str, left: Int) -> List<Text> {
  List.filled_by(board_height, y => {
    List
      .filled_by(board_width, x => {
        (index, column) = ((x - left).floor_div(5), (x - left).floor_mod(5))
        is_driven = column < 4
          and text.get(index) is some(char)
          and ((Font.small.shape(char) >> (4 * y + column)) & 1) == 1
        is_stuck = @has_stuck and is_inside(mouth, x, y)
        is_dead = @is_narrow and is_inside(left_side, x, y)
        if is_stuck or (is_driven and not is_dead) { "#" } else { "." }
      })
      .join("")
  })
}

// ## The comparison

fn expect_view(edit sign: Sign, model: Model) {
  reply = ask(edit sign, "VIEW").lines()
  (heading, rows) = (reply[0], reply[1..].map(row => copy row))
  ending = "brightness={if model.weather is :warm { 40 } else { 100 }} lines=5"
  if model.watched is some(Sight { letter, pages: texts, ticks_per_page }) {
    page = model.watched_ticks / ticks_per_page % texts.size
    expect heading == "OK showing name={letter.name} page={page + 1}/{texts.size} {ending}"

    // The words may be anywhere that has them whole, and on pixels that aren't dead.
    first = if model.is_narrow { left_side.width } else { 0 }
    last = board_width + 1 - 5 * texts[page].size
    expect List.filled_by(last - first + 1, at => model.drawing(texts[page], first + at)).has(rows)
  } else if model.is_hot {
    expect heading == "OK overheated brightness=0 lines=5"
    expect rows == List.filled(board_height, ".".repeat(board_width))
  } else {
    expect heading == "OK blank {ending}"
    expect rows == model.drawing("", 0)
  }
}

fn expect_agreement(edit sign: Sign, model: Model) {
  expect_view(edit sign, model)
  for letter in Letter.all {
    expect ask(edit sign, "STATUS {letter.name}") == model.status(letter)
  }

  lines = model.ranked().map(each => "\n{each.letter.name}{model.status(each.letter)[2..]}")
  expect ask(edit sign, "LIST") == "OK lines={lines.size}{lines.join("")}"
}

fn take_step(edit sign: Sign, edit model: Model, step: Step) {
  match step {
    :activate(letter, priority, seconds) | :share(letter, priority, seconds) => {
      is_sharing = step is :share(_, _, _)
      reply = ask(edit sign, "ACTIVATE {letter.name} {priority} {seconds}{share_if(is_sharing)}")
      sight = model.sight(letter) else {
        expect reply.starts_with("ERR illegible ")
        return
      }

      if sight.pages.size >= 2 and seconds * ticks_per_second < sight.pass_ticks() {
        expect reply == sight.too_short_reply()
        return
      }

      model.activate(Request {
        letter,
        priority,
        ticks_left: seconds * ticks_per_second,
        is_sharing,
      })

      model.look()
      expect reply == model.status(letter)
    }
    :cancel(letter) => {
      if model.request(letter) is not none { model.endings[Int(letter)] = :canceled }
      model.forget(letter)
      expect ask(edit sign, "CANCEL {letter.name}") == model.status(letter)
    }
    :store_afresh(letter) => {
      reply = ask(edit sign, "DELETE {letter.name}")
      if model.request(letter) is none {
        expect reply == "OK"
        model.tallies[Int(letter)] = Tally {}
        model.endings[Int(letter)] = :stored
        model.scripts[Int(letter)] = letter.first_script
      } else {
        expect reply.starts_with("ERR active ")
      }

      tell(edit sign, "STORE {letter.name} {model.scripts[Int(letter)].markup()}")
    }
    :update(letter, script) => {
      reply = ask(edit sign, "UPDATE {letter.name} {script.markup()}")
      if model.update_refusal(letter, script) is some(refusal) {
        expect reply.starts_with(refusal)
      } else {
        model.update(letter, script)
        expect reply == model.status(letter)
      }

      expect ask(edit sign, "GET {letter.name}") == "OK {model.scripts[Int(letter)].markup()}"
    }
    :wait(ticks) => {
      // A copy of the sign is looked at all along, while the sign itself takes one long step.
      var twin = copy sign
      for _ in 0..ticks {
        tell(edit twin, "ADVANCE {tick_ms}")
        model.tick()
        expect_agreement(edit twin, model)
      }

      tell(edit sign, "ADVANCE {ticks * tick_ms}")
    }
    :weather(weather) => {
      model.weather = weather
      if weather is not :warm { model.is_hot = weather is :hot }
      tell(edit sign, "TEMPERATURE {weather.celsius}")
    }
    :toggle_left_side => {
      model.is_narrow = not model.is_narrow
      tell(edit sign, left_side_request(model.is_narrow))
    }
    :toggle_mouth => {
      model.has_stuck = not model.has_stuck
      tell(edit sign, mouth_request(model.has_stuck))
    }
  }

  model.look()
}

fn watch(steps: [Step]) {
  var sign = sign_with_letters(), model = Model {}
  for step in steps {
    take_step(edit sign, edit model, step)
    expect_agreement(edit sign, model)
  }
}

test "whatever is sent, the sign agrees with the model" (steps: List<Step>) { watch(steps) }

// Drawn steps seldom catch a message partway through its pages, so this tries every three there.
test "whatever happens to a message on its second page, the model agrees" {
  letter = each(Letter.all)
  rival = Letter.all[(Int(letter) + 1) % 3]
  events: List<Step> = [
    :toggle_left_side,
    :toggle_mouth,
    :weather(:hot),
    :weather(:cool),
    :activate(letter, 2, 9),
    :activate(letter, 3, 1),  // This is refused if it has several pages.
    :activate(rival, 2, 4),
    :cancel(letter),
    :cancel(rival),
  ]

  start: List<Step> = [:activate(letter, 2, 9), :wait(letter.first_script.ticks_per_page() + 1)]
  watch(start + [each(events), each(events), each(events), :wait(12), :wait(12)])
}

// Drawn steps seldom fill one queue, either. Its front is on its second page, and `c` is anywhere.
test "whatever happens to a queue during a turn, the model agrees" {
  first = each(0..3)
  (front, second, back) =
    (Letter.all[first], Letter.all[(first + 1) % 3], Letter.all[(first + 2) % 3])
  events: List<Step> = [
    :toggle_left_side,
    :toggle_mouth,
    :weather(:hot),
    :share(front, 2, 4),
    :share(front, 3, 4),
    :share(second, 2, 9),
    :share(second, 1, 9),
    :activate(front, 2, 4),
    :activate(back, 2, 4),
    :cancel(front),
    :cancel(second),
    :wait(7),
  ]

  start: List<Step> = [
    :share(front, 2, 9),
    :share(second, 2, 9),
    :share(back, 2, 9),
    :wait(front.first_script.ticks_per_page() + 1),
  ]
  watch(start + [each(events), each(events), :weather(:cool), :wait(3), :toggle_mouth, :wait(16)])
}

// Drawn steps seldom update a message partway through a pass, or with little of its lifetime left.
test "whichever words replace whichever, at whatever point, the model agrees" {
  start: List<Step> = [
    :update(:a, each(Script.all)),
    each(Step.activate(:a, 2, 5), :share(:a, 2, 5)),
    :share(:b, 2, 9),
    :wait(each(3, 5, 9, 13, 16)),
  ]
  event = each(Step.wait(0), :toggle_left_side, :weather(:hot))
  watch(start + [event, :update(:a, each(Script.all)), :weather(:cool), :wait(16)])
}

// Drawn steps seldom restart one pass twice, so this tries every two things in between.
test "whatever happens to a pass that an update restarted, the model agrees" {
  events: List<Step> = [
    :wait(3),
    :wait(16),
    :toggle_left_side,
    :toggle_mouth,
    :weather(:hot),
    :weather(:cool),
    :activate(:a, 2, 9),
    :share(:a, 2, 9),
    :share(:a, 3, 9),
    :activate(:b, 2, 4),
    :cancel(:a),
    :cancel(:b),
    :update(:a, :mn),
  ]

  start: List<Step> = [
    each(Step.activate(:a, 2, 9), :share(:a, 2, 9)),
    :share(:c, 2, 9),
    :wait(1),
    :update(:a, each(Script.mu, :dchc)),
  ]
  watch(start + [each(events), each(events), :wait(1), :update(:a, :u), :wait(8)])
}

test "whichever words an illegible message gets, the model agrees" {
  start: List<Step> = [
    :update(:b, each(Script.mu, :dchc)),
    :share(:b, 2, 9),
    each(Step.activate(:c, 2, 5), :share(:c, 1, 5), :share(:c, 2, 5), :share(:c, 3, 5)),
    :wait(each(1, 5, 9)),
    :toggle_left_side,
    :toggle_mouth,
  ]
  watch(start + [:update(:c, each(Script.all)), :toggle_mouth, :wait(16)])
}
