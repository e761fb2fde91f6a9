// Handles one connection: it reads each line, runs it on the shared sign, and sends the reply.
import net
import shared_state { SharedState }
import tasks
import server/listener
import ./commands
import ./protocol
import ./rejection { Rejection }
import ./sign { Sign }

pub shared port SharedSign = SharedState<Sign>

pub type Timing = real(started: MonotonicTime) | manual

const max_line_size = 1_024

pub const options: listener.Options = listener.Options {
  idle_timeout: 10m,
  request_read_timeout: 30s,
  shutdown_timeout: 4s,
  limits: tasks.Limits { cpu: :per_slice(10s), memory: 32 << 20 },
}

pub fn handle_connection(edit connection: listener.Connection, timing: Timing) {
  loop {
    connection.mark_idle()  // A shutdown doesn't wait for a connection that is between requests.
    line = connection.read_line(max_line_size)
    reply = respond(line, timing) catch rejection {
      // The client may be speaking another protocol, so its later lines mustn't run as commands.
      if rejection is :unknown_command { return connection.send("{rejection.reply()}\n") }
      rejection.reply()
    }

    connection.send("{reply}\n")
  }
}

fn respond(line: [u8], timing: Timing) -> Text {
  // On a real clock, the sign is moved forward before every command. How far is only tested.
  claim before commands.run(_, _) { timing is :manual or Sign.advance_to returned _ }

  command = protocol.parse(line)
  shared_state.change(SharedSign, (sign, _) => {
    if timing is :real(started) {
      if command is :advance(_) { fail Rejection.real_clock }

      // The clock is read inside the change, so that changes see it in order.
      sign.advance_to((Clock.monotonic() - started).ms())
    }

    commands.run(edit sign, command)
  })
}

pub fn send_goodbye(socket: net.Conn, reason: listener.EndReason) {
  match reason {
    :full => _ = Net.write(socket, "ERR busy there are too many connections\n")
    :too_long => _ = Net.write(socket, "ERR long_line the limit is {max_line_size} bytes\n")
    :draining | :idle | :stopped(_) | :closed | :aborted => {}
  }
}
