import ./rig { LampWatts, Rig, Wiring }

// Many of these add up to another, and no two totals are within 5 W without being equal.
table Bulb | watts: LampWatts {
  tiny     | 250
  small    | 500
  medium   | 750
  large    | 1000
  huge     | 2000
}

type Socket { first: Bulb, bulb: Bulb, blows: Bool }

// Tries each count from the lowest, and each of the circuit's own lamps.
fn fewest_lamps(sockets: [Socket], lost: Int) -> Text {
  for count in 1..=sockets.size {
    for socket in sockets {
      alike = sockets.count(other => other.bulb == socket.bulb)
      if count <= alike and count * socket.bulb.watts == lost {
        return "{count}x{socket.bulb.watts}"
      }
    }
  }

  "mixed"
}

test "a poll names the fewest of a circuit's own lamps that add up to its loss" (
  drawn: List<Socket>,
) {
  sockets = drawn.first_items(rig.max_lamps)
  lamps = sockets.map(socket => socket.first.watts)
  var rack = Rack(Rig {
    phase_limit_amps: [1000; 3],
    circuits: [
      Wiring { number: 1, phase: 2, lamps: Bulb.all.map(bulb => bulb.watts) },
      Wiring { number: 2, phase: 1, lamps, breaker_amps: 1000 },
    ],
  })

  for at, socket in sockets {
    rack.fit(2, at + 1, socket.bulb.watts)
    if socket.blows { rack.blow(2, at + 1) }
  }

  rack.set_level(2, 255)
  for _ in 0..500 { rack.tick() }

  lost = sockets.sum(socket => if socket.blows { socket.bulb.watts } else { 0 })
  ending = if lost == 0 { "lamps=ok" } else { "watts={lost} likely={fewest_lamps(sockets, lost)}" }
  expect status(rack, 2).ends_with("{ending}\n")
}

test "a page of results fits one packet beside the longest totals and the longest command" {
  circuits = List.filled_by(512, at => {
    Wiring { number: at + 1, phase: at % 3 + 1, lamps: [25], breaker_amps: 100 }
  })

  var rack = Rack(Rig { phase_limit_amps: [1000; 3], circuits })
  rack.follow(List.filled_by(512, at => if at % 4 == 0 { u8(30) } else { 255 }))
  for number in 2..=512 by 4 { rack.blow(number, 1) }
  for _ in 0..2 * ticks_per_second { rack.tick() }
  rack.check(1, 400)
  rack.tick()
  rack.check(1, 512)

  expect results(rack, 1).starts_with("left=512 ok=200 faults=100 unknown=100 untested=112\n")
  for first in 1..=512 { expect "ok \n".size + 64 + results(rack, first).size <= 1400 }
}
