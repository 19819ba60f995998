// Level frames, and which of them the rack follows.
import server/scenarios { udp_connect_to, wait }
import ../artnet { packet }
import ../main { with_rack, with_rig }
import ./desk { poll, send }
import ./rigs { circuit, rig_file, spot, wash }

with scenarios

test "a frame sets the circuits that it reaches, if it's for this universe" {
  with_rack([wash, spot], () => {
    expect send(packet([10, 0, 0, 0, 0, 0, 70, 80])) == ""
    expect poll("status", "level") == "10, 70"
    _ = send(packet([11, 0]))
    _ = send(packet([99, 0], universe: 1))
    expect poll("status", "level") == "11, 70"
  })
}

test "a full frame for the rig's own universe reaches the last circuit" {
  last = circuit(512, [], phase: 3, breaker_amps: none)
  with_rig(rig_file([last], `"phase_limit_amps": [1, 1, 1], "universe": 291`), () => {
    _ = send(packet([7; 512], universe: 291))
    _ = send(packet([9; 512], universe: 0))
    expect poll("status", "level") == "7"
  })
}

test "a frame counts as overtaken for just one second" {
  (delay, level) = each((850ms, "20"), (950ms, "10"))
  with_rack([wash], () => {
    _ = send(packet([20, 0], sequence: 50))  // This waits 100 ms for a reply.
    wait(delay)
    _ = send(packet([10, 0], sequence: 49))
    expect poll("status", "level") == level
  })
}

test "a frame that was overtaken is dropped, but a desk that restarts is followed" {
  with_rack([wash], () => {
    _ = send(packet([20, 0], sequence: 50))
    _ = send(packet([10, 0], sequence: 49))
    expect poll("status", "level") == "20"

    wait(1s)
    _ = send(packet([30, 0], sequence: 1))
    expect poll("status", "level") == "30"
  })
}

test "a second desk takes over, whatever its sequence numbers" {
  with_rack([wash], () => {
    udp_connect_to("backup", 8090)
    _ = send(packet([20, 0], sequence: 50))
    _ = send(packet([10, 0], sequence: 40), from: "backup")
    expect poll("status", "level") == "10"
  })
}
