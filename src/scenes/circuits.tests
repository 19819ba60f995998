// One circuit at a time: its curve, its preheat, its breaker and its lamps.
import server/scenarios { wait }
import ../main { with_rack, with_rig }
import ./desk { order, poll, send }
import ./rigs { circuit, rig_file, spot, unheated_32_amp, wash }

with scenarios

test "each circuit follows its own curve" {
  square = circuit(2, [500], curve: "square", phase: 2, breaker_amps: none)
  switched = circuit(3, [500], curve: "switched", phase: 3, breaker_amps: none)
  with_rack([wash, square, switched], () => {
    for number in 1..=3 { order("level {number} 153") }
    wait(1s)
    expect poll("status", "level output") == "153 60.0, 153 36.0, 153 100.0"
  })
}

test "the rig's voltage and preheat are used, and a phase remembers its peak" {
  circuits = [
    circuit(1, [300], breaker_amps: none, preheat_percent: 0),
    circuit(2, [], phase: 2, breaker_amps: none, preheat_percent: 10),
  ]
  with_rig(rig_file(circuits, `"phase_limit_amps": [30, 20, 10], "volts": 120`), () => {
    order("level 1 255")
    wait(2s)
    expect poll("status", "output") == "100.0, 10.0"
    expect poll("phases", "amps peak limit") == "2.50 25.00 30.00, 0.00 0.00 20.00, 0.00 0.00 10.00"
  })
}

test "a lamp settles at its rated current, and an idle one is kept warm unless it's switched" {
  switched = circuit(2, [500], curve: "switched", phase: 2, breaker_amps: none)
  unheated = circuit(3, [500], phase: 3, breaker_amps: none, preheat_percent: 0)
  with_rack([wash, switched, unheated, spot], () => {
    order("level 7 255")
    wait(2s)
    expect poll("status", "state output") == "preheat 3.0, off 0.0, off 0.0, on 100.0"
    expect poll("status 7", "amps") == "8.70"
  })
}

test "an overloaded circuit trips, and stays off until it has cooled and been reset" {
  with_rack([circuit(1, [2000, 2000], breaker_amps: none), spot], () => {
    order("level 1 255")
    order("level 7 255")
    wait(5s)
    expect poll("status", "state amps") == "on 17.39, on 8.70"

    wait(7s)
    expect poll("status", "state output amps") == "tripped 0.0 0.00, on 100.0 8.70"
    expect send("reset 1") == "error reset 1: the breaker is still hot\n"

    wait(20s)
    order("level 1 0")
    order("level 1 51")
    wait(1s)
    expect poll("status", "state output") == "tripped 0.0, on 100.0"

    order("reset 1")
    order("reset 1")
    wait(1s)
    expect poll("status", "state output") == "on 20.0, on 100.0"
  })
}

test "a smaller lamp doesn't close a breaker" {
  with_rack([circuit(1, [2000, 2000], breaker_amps: 10)], () => {
    order("level 1 255")
    wait(12s)
    expect poll("status", "state normal") == "tripped 4000"

    order("fit 1 2 100")
    expect poll("faults", "faults unknown state normal") == "1 1, tripped unlearned"
    expect send("reset 1") == "error reset 1: the breaker is still hot\n"
    wait(20s)
    expect poll("status", "state") == "tripped"

    order("reset 1")
    wait(6s)
    expect poll("status", "state amps normal lamps") == "on 9.13 2100 ok"
  })
}

test "blowing and fitting lamps changes the current" {
  with_rack([circuit(1, [920, 460], breaker_amps: none)], () => {
    order("level 1 255")
    steps = [
      ("blow 1 1", "2.00"),
      ("blow 1 1", "2.00"),
      ("fit 1 3 230", "3.00"),
      ("fit 1 1 920", "7.00"),
    ]
    for (command, amps) in steps {
      order(command)
      wait(3s)
      expect poll("status", "amps") == amps
    }

    order("fit 1 1 920")
    wait(10ms)
    expect poll("status", "amps") == "7.00"
  })
}

test "a lamp is refused if it has no socket, or would overload the safety lighting" {
  with_rack([unheated_32_amp(1, [4600], "safety")], () => {
    for command in ["blow 1 0", "blow 1 2", "fit 1 0 100", "fit 1 3 100"] {
      expect send(command) == "error {command}: there's no such socket\n"
    }

    expect send("fit 1 2 5000") == "error fit 1 2 5000: phase 1 can't carry its safety lighting\n"
    expect send("blow 1 2").starts_with("error")

    for socket in 2..=12 { order("fit 1 {socket} 25") }
    expect send("fit 1 13 25").starts_with("error")
  })
}

test "a blown lamp keeps its room on the phase, so that it can always be replaced" {
  circuits = [unheated_32_amp(1, [2000], "safety"), unheated_32_amp(2, [700], "low", "switched")]
  with_rack(circuits, () => {
    no_room = "the cold surge of switched circuit 2 would never fit its phase"
    order("blow 1 1")
    expect send("fit 2 1 900") == "error fit 2 1 900: {no_room}\n"
    order("fit 1 1 2000")

    order("blow 2 1")
    expect send("fit 1 2 1000") == "error fit 1 2 1000: {no_room}\n"
    order("fit 2 1 700")
  })
}
