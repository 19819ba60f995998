// Who goes short on a full phase, and when a switched circuit has power.
import server/scenarios { wait }
import ../artnet { packet }
import ../main { with_rack }
import ./desk { light_one_by_one, order, poll, send }
import ./rigs { circuit, spot, unheated_32_amp }

with scenarios

test "an overloaded phase reduces its least important circuits, and restores them afterward" {
  exits = unheated_32_amp(1, [460], "safety")
  key = unheated_32_amp(2, [4600], "high")
  fill = unheated_32_amp(3, [4600], "normal")
  cyclorama = unheated_32_amp(4, [2300], "low")
  with_rack([exits, key, fill, cyclorama, spot], () => {
    _ = send(packet([255; 8]))
    wait(10s)
    expect poll("status", "state amps") == "on 2.00, on 20.00, reduced 18.00, reduced 0.00, on 8.70"
    expect send("phases") == """
      ok phases
      phase=1 amps=40.00 peak=40.00 limit=40.00 reduced=2
      phase=2 amps=8.70 peak=40.00 limit=40.00 reduced=0
      phase=3 amps=0.00 peak=0.00 limit=40.00 reduced=0

      """

    order("level 2 0")
    wait(5s)
    expect poll("status", "state amps") == "on 2.00, off 0.00, on 20.00, on 10.00, on 8.70"
  })
}

test "a circuit with no priority gives way equally with a normal one" {
  plain = circuit(2, [5000], breaker_amps: 32)
  with_rack([unheated_32_amp(1, [5000], "normal"), plain], () => {
    _ = send(packet([255, 255]))
    wait(10s)
    expect poll("status", "state amps") == "reduced 20.00, reduced 20.00"
  })
}

test "a switched safety circuit may have the whole phase for its surge" {
  circuits = [unheated_32_amp(1, [5000], "high"), unheated_32_amp(2, [920], "safety", "switched")]
  with_rack(circuits, () => {
    order("level 1 255")
    wait(3s)
    order("level 2 255")
    wait(10ms)
    expect poll("status 2", "state") == "on"
  })
}

test "a switched circuit stays out until there's room for all of its surge" {
  circuits = [unheated_32_amp(1, [4600], "high"), unheated_32_amp(2, [690], "low", "switched")]
  with_rack(circuits, () => {
    order("level 1 255")
    wait(3s)
    order("level 2 255")
    wait(1s)
    expect poll("status 2", "state output") == "reduced 0.0"

    order("level 1 0")
    wait(1s)
    order("level 1 255")
    wait(3s)
    expect poll("status", "state output") == "on 100.0, on 100.0"
  })
}

test "a switched circuit that a safety surge has put out stays out until the load drops" {
  exits = circuit(1, [1000], "safety")
  work = circuit(2, [800], "normal", "switched")
  with_rack([exits, work, circuit(3, [5000, 2300], "high")], () => {
    light_one_by_one([2, 3, 1])
    expect poll("status", "state") == "on, reduced, on"

    order("level 3 0")
    wait(2s)
    expect poll("status", "state") == "on, on, preheat"
  })
}

test "a new lamp in one switched circuit doesn't put out another" {
  circuits = [
    unheated_32_amp(1, [100], "normal", "switched"),
    unheated_32_amp(2, [900], "normal", "switched"),
    unheated_32_amp(3, [4000], "high"),
    unheated_32_amp(4, [4100], "high"),
  ]
  with_rack(circuits, () => {
    _ = send(packet([255, 255]))
    wait(2s)
    _ = send(packet([255; 4]))
    order("blow 1 1")
    wait(10s)
    expect poll("status", "state") == "on, on, on, on"

    order("fit 1 1 100")
    wait(10s)
    expect poll("status", "state") == "reduced, on, on, on"
  })
}

test "the largest switched circuit that's accepted does start, beside the safety lighting" {
  circuits = [unheated_32_amp(1, [460], "safety"), unheated_32_amp(2, [874], "low", "switched")]
  with_rack(circuits, () => {
    _ = send(packet([255, 255]))
    wait(10s)
    expect poll("status", "state") == "on, on"
  })
}

test "a phase that's loaded exactly to its limit ends with nothing reduced" {
  circuits = [
    unheated_32_amp(1, [4600], "safety"),
    unheated_32_amp(2, [4600], each("safety", "low")),
  ]
  with_rack(circuits, () => {
    _ = send(packet([255, 255]))
    wait(30s)
    expect poll("status", "state amps") == "on 20.00, on 20.00"
  })
}

test "a switched circuit stays on while dimmers fill its phase exactly" {
  circuits = [
    unheated_32_amp(1, [200], "normal", "switched"),
    unheated_32_amp(2, [5000], "high"),
    unheated_32_amp(3, [4000], "high"),
  ]
  with_rack(circuits, () => {
    order("level 1 255")
    wait(2s)
    _ = send(packet([255; 3]))
    wait(30s)
    expect poll("status", "state amps") == "on 0.87, on 21.74, on 17.39"
  })
}
