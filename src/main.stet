// A simulated roadside message sign, driven over TCP. README.md lists its commands.
import cli
import net
import shared_state
import tasks
import server/listener
import ./board { Board, Height, Width }
import ./sign { Sign }
import ./talk { SharedSign, Timing }

data Options is cli.Cli {
  listen: net.Address,  // where clients connect
  width: Width = 96,    // in pixels
  height: Height = 28,  // in pixels
  manual_clock: Bool,   // time passes only by the ADVANCE command
}

// The exit code is 2 for a bad option, and 1 for any other failure.
fn main() {
  Options { listen: address, width, height, manual_clock } = cli.read<Options>("sign")
  timing: Timing = if manual_clock { :manual } else { :real(Clock.monotonic()) }
  with SharedSign = shared_state.new(Sign(Board(width, height)), Sign.visit_tables) {
    has_listened = listener.serve(
      address.host,
      address.port,
      talk.options,
      port => Console.line("listening on {address.line_with_port(port)}"),
      connection => talk.handle_connection(edit connection, timing),
      talk.send_goodbye,
    )
    if not has_listened { tasks.quit(1) }
  }
}
