// Carries out a command on the sign, and words the reply.
import ./board { Board }
import ./layout { Layout }
import ./protocol { Command }
import ./sensors { Sensors }
import ./sign { Sign, Status, View }

pub fn run(edit sign: Sign, command: Command) -> Text {
  match command {
    :store(name, message) => {
      sign.store(name, message)
      "OK"
    }
    :update(name, message) => {
      sign.update(name, message)
      "OK {describe(sign.status(name))}"
    }
    :get(name) => "OK {sign.message(name).markup}"
    :delete(name) => {
      sign.delete(name)
      "OK"
    }
    :preview(name) => preview(sign.preview(name), sign.board())
    :activate(name, priority, lifetime, is_sharing) => {
      sign.activate(name, priority, lifetime, is_sharing)
      "OK {describe(sign.status(name))}"
    }
    :cancel(name) => {
      sign.cancel(name)
      "OK {describe(sign.status(name))}"
    }
    :status(name) => "OK {describe(sign.status(name))}"
    :list => listing("OK", sign.active_names().map(name => "{name} {describe(sign.status(name))}"))
    :view => view(sign.view(), sign.sensors)
    :set_pixels(area, kind) => {
      sign.set_pixels(area, kind)
      "OK"
    }
    :faults => faults(sign.board())
    :set_light(lux) => {
      sign.set_light(lux)
      "OK brightness={sign.sensors.brightness()}"
    }
    :set_temperature(celsius) => {
      sign.set_temperature(celsius)
      "OK brightness={sign.sensors.brightness()}"
    }
    :info => info(sign.board(), sign.sensors)
    :advance(ms) => {
      sign.advance_by(ms)
      "OK"
    }
  }
}

fn describe(status: Status) -> Text {
  text = "{status.state.name} shown_ms={status.tally.shown_ms} passes={status.tally.passes}"
  lease = status.lease else return text
  place = if lease.place is some(number) { " place={number}" } else { "" }
  "{text} priority={lease.priority} remaining_ms={lease.remaining_ms}{place}"
}

fn view(seen: View, sensors: Sensors) -> Text {
  heading = match seen.caption {
    some(caption) => "showing name={caption.name} page={caption.page_number}/{caption.page_count}"
    none => if sensors.is_overheated { "overheated" } else { "blank" }
  }

  listing("OK {heading} brightness={sensors.brightness()}", seen.picture.rows())
}

fn preview(layout: Layout, board: Board) -> Text {
  var lines = List<Text>()
  for index, page in layout.pages {
    lines.push("page {index + 1}: {page.lines.map(line => line.text()).join(" | ")}")
    lines.append(page.picture(layout.font, board).rows())
  }

  listing("OK font={layout.font.name} pages={layout.pages.size}", lines)
}

fn faults(board: Board) -> Text {
  listing("OK dead={board.count(:dead)} stuck={board.count(:stuck)}", board.fault_map())
}

fn info(board: Board, sensors: Sensors) -> Text {
  size = "width={board.width} height={board.height}"
  "OK {size} lux={sensors.lux} celsius={sensors.celsius} brightness={sensors.brightness()}"
}

// A reply of several lines says at the end of its first how many follow.
fn listing(heading: Str, lines: [Text]) -> Text {
  var reply = "{heading} lines={lines.size}"
  for line in lines { reply.add("\n{line}") }
  reply
}
