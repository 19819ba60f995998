// The loop that owns the rack. It handles one datagram at a time, so there's no state to share.
import net
import ./artnet
import ./command
import ./rack { Rack }
import ./rig { Rig }

const max_datagram_size = 1024

pub type Server { rack: Rack, frames: artnet.Receiver }

pub fn Server.new(rig: Rig) -> Server {
  Server { rack: Rack(rig), frames: artnet.Receiver(rig.universe) }
}

fn Server.handle(edit self, socket: net.Socket, sender: net.Peer, datagram: [u8]) {
  if artnet.parse(datagram) is some(frame) {
    if @frames.accept(frame, sender, Clock.monotonic()) { @rack.follow(frame.levels) }
  } else if command.answer(edit @rack, datagram) is some(reply) {
    _ = Udp.reply(socket, sender, reply)  // A desk that misses its reply asks again.
  }
}

// Returns when the task is canceled or the socket fails.
pub fn Server.serve(edit self, socket: net.Socket) {
  loop {
    var datagram = List<u8>()
    match Udp.receive(socket, edit datagram, max_datagram_size) {
      :ok(_, sender) => @handle(socket, sender, datagram)
      :refused | :timed_out => {}
      :closed | :canceled | :malformed => return
    }
  }
}
