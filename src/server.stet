// The loop that owns the rack. It handles one datagram at a time, so there's no state to share.
import net
import tasks
import server/rate
import ./artnet
import ./command
import ./rack { Rack }
import ./rig { Rig }
import ./units { tick_ms }

const max_datagram_size = 1024
const tick = tick_ms * 1ms

// Only a datagram can see the rack, so its ticks are run in batches: before each datagram is
// handled, and at least this often.
const batch_interval = 100ms

// After a longer stall, such as a suspended machine, the rack goes on from where it was.
const max_backlog = 5s

// A reply can be far larger than its command, and a sender's address can be forged. This limits how
// much anyone can be flooded with, and how much of the rack's time one address can take.
const command_rate: rate.Rate = rate.Rate { name: "commands", n: 500, burst: 1000 }

fn may_command(sender: net.Peer) -> Bool {
  endpoint = sender.endpoint() else panic("a UDP sender has an address")
  rate.spend(command_rate, "{endpoint.address}", 1)
}

pub type Server { rack: Rack, frames: artnet.Receiver, simulated_until: MonotonicTime }

pub fn Server.new(rig: Rig, now: MonotonicTime) -> Server {
  Server { rack: Rack(rig), frames: artnet.Receiver(rig.universe), simulated_until: now }
}

fn Server.catch_up(edit self, now: MonotonicTime) {
  backlog = now - @simulated_until
  if backlog > max_backlog {
    Log.line("the rack was stalled for {backlog}, which it won't simulate")
    @simulated_until = now
  }

  while @simulated_until + tick <= now {
    @rack.tick()
    @simulated_until += tick
  }
}

fn Server.handle(edit self, socket: net.Socket, sender: net.Peer, datagram: [u8]) {
  // A desk's allowance is spent only on what's answered, and nothing is answered without it.
  claim after rate.spend(_, _, _) returned true { Udp.reply called }
  claim before Udp.reply(_, desk, _) { may_command(desk) returned true }

  if artnet.parse(datagram) is some(frame) {
    if @frames.accept(frame, sender, Clock.monotonic()) { @rack.follow(frame.levels) }
  } else if command.read_request(datagram) is some(request) and may_command(sender) {
    reply = request.answer(edit @rack)
    _ = Udp.reply(socket, sender, reply)  // A desk that misses its reply asks again.
  }
}

// Returns when the task is canceled or the socket fails.
pub fn Server.serve(edit self, socket: net.Socket) {
  while not tasks.is_canceled() {
    var datagram = List<u8>()
    received =
      tasks.limit_waits(batch_interval, () => Udp.receive(socket, edit datagram, max_datagram_size))
    @catch_up(Clock.monotonic())
    match received {
      :ok(_, sender) => @handle(socket, sender, datagram)
      :refused | :timed_out | :canceled => {}  // The time limit can end a wait in either way.
      :closed | :malformed => return
    }
  }
}
