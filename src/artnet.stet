// Level frames, which are Art-Net's ArtDmx packets.
import net

const signature = "Art-Net\0"
const dmx_opcode = 0x5000
const oldest_version = 14
const header_size = 18
const max_slots = 512

// A sequence number counts from 1 to 255 and starts again. It's 0 if the desk doesn't count.
const sequence_period = 255

// A desk that has restarted may seem to be behind, so an old frame is only compared for this long.
const reordering_window = 1s

pub data Frame { sequence: u8, universe: u16, levels: [u8] }

pub fn parse(datagram: [u8]) -> Frame? {
  if not datagram.starts_with(signature) or datagram.le16(8) != dmx_opcode { return none }
  if try datagram.be16(10) < oldest_version { return none }
  slots = Int(try datagram.be16(16))
  if slots > max_slots { return none }

  Frame {
    sequence: try datagram.get(12),
    universe: try datagram.le16(14),
    levels: try datagram.slice(header_size, header_size + slots),
  }
}

fn comes_before(sequence: u8, other: u8) -> Bool {
  if sequence == 0 or other == 0 { return false }
  (Int(sequence) - Int(other)).floor_mod(sequence_period) > sequence_period / 2
}

type Accepted { sender: net.Peer, sequence: u8, at: MonotonicTime }

// Picks out the frames that the rack should follow.
pub type Receiver { universe: Int, latest: Accepted? = none }

pub fn Receiver.new(universe: Int) -> Receiver { Receiver { universe } }

// Returns false for a frame that's for another rack, or that a later one has overtaken.
pub fn Receiver.accept(edit self, frame: Frame, sender: net.Peer, now: MonotonicTime) -> Bool {
  if frame.universe != @universe { return false }
  if @latest is some(latest) and latest.sender == sender and now - latest.at < reordering_window {
    if comes_before(frame.sequence, latest.sequence) { return false }
  }

  @latest = Accepted { sender, sequence: frame.sequence, at: now }
  true
}
