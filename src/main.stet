// rack --listen HOST:PORT --rig FILE
//
// A simulated rack of theater dimmers, which takes level frames and commands on one UDP port.

must only panic explicitly

import cli
import io
import net
import serving
import settings
import tasks
import ./rig { Rig }
import ./server { Server }

data Options is cli.Cli {
  listen: net.Address,  // where desks send to
  rig: cli.File,        // a JSON file that describes the supply and the circuits
}

const max_rig_size = 1 << 20

// The exit code is 2 for a bad option or rig file, and 1 for any other failure.
fn main() -> u8 {
  options = cli.read<Options>("rack")
  rig = settings.json_file<Rig>(options.rig.path(), max_rig_size)
  var server = Server(rig, Clock.monotonic()) catch e { fail settings.invalid("--rig", "{e}") }

  _serving = serving.begin()
  socket = net.listen_udp(options.listen.host, options.listen.port)
  port = net.LocalPort.of_socket(socket) else return io.report(1, "rack: the socket has no port")
  Console.line("listening on {options.listen.line_with_port(port)}")

  was_told_to_stop = tasks.cancel_when(
    () => {
      server.serve(socket)
      tasks.is_canceled()
    },
    () => { _ = Signal.wait_for_term() },
  )
  if was_told_to_stop { 0 } else { io.report(1, "rack: the socket failed") }
}
