// Learning the normal loads, and finding the lamps that have blown.
import server/scenarios { wait }
import ../artnet { packet }
import ../main { with_rack }
import ./desk { light_one_by_one, order, poll, send, watch }
import ./rigs { circuit, spot, unheated_32_amp, wash }

with scenarios

test "a poll names the circuit that lost a lamp, and the lamp's likely wattage" {
  with_rack([wash, spot], () => {
    expect poll("status", "normal lamps why")
      == "unlearned unknown too_dim, unlearned unknown too_dim"
    order("level 1 255")
    wait(200ms)
    expect poll("status", "lamps why") == "unknown settling, unknown too_dim"
    expect poll("faults", "unknown") == "2"
    wait(3s)
    expect poll("status", "normal lamps") == "1650 ok, unlearned unknown"

    order("level 1 30")
    order("blow 1 2")
    wait(10s)
    expect send("faults") == "ok faults\nfaults=0 unknown=2\n"

    order("level 1 128")
    wait(10s)
    expect send("faults") == """
      ok faults
      faults=1 unknown=1
      circuit=1 phase=1 level=128 state=on output=50.2 amps=2.84 heat=5.7 normal=1650 lamps=lost watts=650 likely=1x650

      """

    order("blow 1 1")
    wait(2s)
    expect poll("faults", "watts likely") == "1650 mixed"
  })
}

test "a lamp that blows before its circuit is first measured is reported" {
  with_rack([circuit(1, [1000, 650, 650]), circuit(2, [500])], () => {
    order("blow 1 2")
    order("blow 2 1")
    expect poll("status", "normal lamps why")
      == "unlearned unknown too_dim, unlearned unknown too_dim"

    _ = send(packet([255, 255]))
    wait(6s)
    expect poll("faults", "faults normal lamps watts likely")
      == "2, 2300 lost 650 1x650, 500 lost 500 1x500"

    order("fit 1 2 650")
    order("learn 2")
    wait(6s)
    expect poll("status", "normal lamps") == "2300 ok, 0 ok"
  })
}

test "a smaller lamp that's fitted before the first measurement isn't a loss" {
  with_rack([circuit(1, [1000])], () => {
    order("fit 1 1 575")
    order("level 1 255")
    wait(6s)
    expect poll("status", "normal lamps") == "575 ok"
  })
}

test "a circuit that's told to learn before it's ever measured accepts what it finds" {
  with_rack([wash], () => {
    order("learn 1")
    order("blow 1 2")
    order("level 1 255")
    wait(6s)
    expect poll("status", "normal lamps") == "1000 ok"
  })
}

test "a load that has changed is a fault until it's put back or learned" {
  with_rack([wash], () => {
    for step in ["fit 1 2 1200", "blow 1 2", "learn 1", "level 1 255"] { order(step) }
    wait(3s)
    order("fit 1 2 1200")
    wait(3s)
    expect poll("faults", "lamps watts") == "extra 1200"

    order("learn 1")
    wait(2s)
    expect poll("status", "normal lamps") == "2200 ok"

    order("blow 1 2")
    wait(2s)
    expect poll("faults", "likely") == "1x1200"

    order("fit 1 2 1200")
    wait(3s)
    expect send("faults") == "ok faults\nfaults=0 unknown=0\n"
  })
}

test "a circuit whose wattage has changed is unknown until it's measured against its new lamps" {
  circuits = [circuit(1, [1000, 500]), circuit(2, [500, 500]), circuit(3, [1000])]
  with_rack(circuits, () => {
    _ = send(packet([255; 4]))
    wait(9s)
    for (number, watts) in [(1, 500), (2, 1000), (3, 100)] {
      order("fit {number} 1 {watts}")
      expect poll("status {number}", "normal lamps").starts_with("unlearned unknown")
    }

    var seen = List.filled_by(3, _ => List<Text>())
    until = Clock.monotonic() + 6s
    while Clock.monotonic() < until {
      expect poll("faults", "faults") == "0"
      for at, line in poll("status", "normal lamps").split(',').list() {
        seen[at].push(line.trim())
      }

      wait(5ms)
    }

    for at, watts in [1000, 1500, 100] {
      seen[at].dedup()
      expect seen[at] == ["unlearned unknown", "{watts} ok"]
    }

    order("blow 2 2")
    wait(4s)
    expect poll("faults", "circuit normal lamps watts likely") == "2 1500 lost 500 1x500"
  })
}

test "a new socket cancels an earlier learn, and a socket's own wattage doesn't" {
  (command, found) = each(("fit 1 3 500", "2150 lost 650 1x650"), ("fit 1 2 650", "1000 extra 650"))
  with_rack([circuit(1, [1000, 650])], () => {
    for step in ["blow 1 2", "learn 1", "level 1 255"] { order(step) }
    wait(6s)
    expect poll("status", "normal lamps") == "1000 ok"
    expect send("fit 1 4 500") == "error fit 1 4 500: there's no such socket\n"
    expect watch("status", "normal lamps", 100ms) == ["1000 ok"]

    order(command)
    wait(6s)
    expect poll("status", "normal lamps watts likely") == found
  })
}

test "a wattage that's changed and changed back still cancels learn" {
  with_rack([circuit(1, [1000, 650])], () => {
    for step in ["blow 1 2", "learn 1", "level 1 255"] { order(step) }
    wait(6s)
    expect poll("status", "normal lamps") == "1000 ok"

    for step in ["fit 1 1 500", "fit 1 1 1000"] { order(step) }
    expect poll("status", "normal lamps") == "unlearned unknown"
    wait(6s)
    expect poll("status", "normal lamps watts likely") == "1650 lost 650 1x650"
  })
}

test "a lamp that's refused for its load leaves the normal load alone" {
  with_rack([circuit(1, [5000], "safety")], () => {
    light_one_by_one([1])
    expect send("fit 1 2 5000").starts_with("error")
    expect watch("status", "normal lamps", 100ms) == ["5000 ok"]
  })
}

test "learning one circuit again doesn't hide another's lost lamp" {
  with_rack([wash, circuit(2, [500, 300], breaker_amps: none)], () => {
    _ = send(packet([255, 255]))
    wait(5s)
    for number in 1..=2 { order("blow {number} 2") }
    order("learn 2")
    wait(2s)
    expect poll("status", "normal lamps") == "1650 lost, 500 ok"
  })
}

test "the likely lamps are ones that the circuit has" {
  circuits = [circuit(1, [1000, 1000]), circuit(2, [2000]), circuit(3, [500, 300, 700])]
  with_rack(circuits, () => {
    _ = send(packet([255; 4]))
    wait(6s)
    for lamp in ["1 1", "1 2", "3 2", "3 3"] { order("blow {lamp}") }
    wait(3s)
    expect poll("status", "lamps watts likely") == "lost 2000 2x1000, ok, lost 1000 mixed"
  })
}

test "a lamp that has been taken out is never the likely one" {
  with_rack([circuit(1, [1000, 500])], () => {
    order("level 1 255")
    wait(3s)
    order("fit 1 1 500")
    for socket in 1..=2 { order("blow 1 {socket}") }
    order("fit 1 3 500")
    wait(3s)
    expect poll("faults", "watts likely") == "1000 2x500"
  })
}

test "a lamp that was refused is never the likely one" {
  with_rack([wash], () => {
    order("level 1 255")
    wait(3s)
    expect send("fit 1 9 1650") == "error fit 1 9 1650: there's no such socket\n"
    for socket in 1..=2 { order("blow 1 {socket}") }
    wait(2s)
    expect poll("faults", "watts likely") == "1650 mixed"
  })
}

test "a circuit that has been reduced or has tripped isn't said to have lost a lamp" {
  overloaded = circuit(3, [2000, 2000], phase: 2, breaker_amps: none)
  circuits = [unheated_32_amp(1, [5000], "high"), unheated_32_amp(2, [5000], "low"), overloaded]
  with_rack(circuits, () => {
    _ = send(packet([0, 255, 255]))
    wait(5s)
    order("level 1 255")
    for _ in 0..100 {
      wait(200ms)
      expect poll("status", "likely") == ""
    }

    expect poll("status", "state normal lamps")
      == "on 5000 ok, reduced 5000 ok, tripped 4000 unknown"
    expect poll("faults", "circuit") == "3"
  })
}
