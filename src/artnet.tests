pub fn packet(levels: [u8], sequence: u8 = 0, universe: u16 = 0) -> List<u8> {
  var bytes = concat(["Art-Net\0", [0x00, 0x50, 0, 14, sequence, 0]])
  bytes.put_le16(universe)
  bytes.put_be16(u16(levels.size))
  bytes.extend(levels)
  bytes
}

test "a frame's fields are read from where Art-Net puts them" {
  bytes = concat(["Art-Net\0", [0x00, 0x50, 0, 14, 9, 3, 0x21, 0x01, 0, 2, 10, 20, 99]])
  frame = parse(bytes) else panic("it's a frame")
  expect frame.sequence == 9 and frame.universe == 0x121 and frame.levels == [10, 20]
}

test "a frame that's cut short or too long is dropped" {
  bytes = packet([1, 2, 3, 4])
  for size in 0..bytes.size { expect parse(bytes[..size]) is none }
  expect parse(packet(List.filled(512, u8(1)))) is not none
  expect parse(packet(List.filled(513, u8(1)))) is none
}

test "a packet with another signature, opcode or version is dropped" {
  var bytes = packet([1, 2])
  bytes[each(0, 9, 11)] = 13
  expect parse(bytes) is none
}

test "sequence numbers wrap from 255 to 1, and 0 is never late" {
  expect comes_before(4, 5) and comes_before(255, 1)
  expect not comes_before(5, 4) and not comes_before(1, 255) and not comes_before(5, 5)
  expect not comes_before(0, 5) and not comes_before(250, 0)
}

test "a sequence number is late if it's less than half of a round behind" {
  expect comes_before(1, 128) and not comes_before(128, 1)
  expect comes_before(129, 1) and not comes_before(1, 129)
}

test "a later version of Art-Net is accepted" {
  var bytes = packet([1, 2])
  bytes[11] = 15
  expect parse(bytes) is not none
}
