// The loop that owns the rack. It handles one datagram at a time, so there's no state to share.
import net
import ./command
import ./rack { Rack }

const max_datagram_size = 1024

// Returns when the task is canceled or the socket fails.
pub fn serve(socket: net.Socket, edit rack: Rack) {
  loop {
    var datagram = List<u8>()
    match Udp.receive(socket, edit datagram, max_datagram_size) {
      :ok(_, sender) => if command.answer(edit rack, datagram) is some(reply) {
        _ = Udp.reply(socket, sender, reply)  // A desk that misses its reply asks again.
      }
      :refused | :timed_out => {}
      :closed | :canceled | :malformed => return
    }
  }
}
