// These tests run the real main on a simulated network and clock, and see only what a desk would.
import tasks
import server/scenarios {
  checkpoint, main_host, run_command, send_sigterm, udp_connect_to, wait, write_bytes, write_file,
}
import ./artnet { packet }
import ./scenes/desk {
  all_pages, light_one_by_one, lowest_output, order, order_at_once, poll, reading, send, totals,
  watch,
}
import ./scenes/rigs { circuit, rig_file, spot, unheated_32_amp, wash }

with scenarios

const arguments: List<Text> = ["--listen", "127.0.0.1:8090", "--rig", "rig.json"]

fn with_rack(circuits: [Text], scenario: fn()) { with_rig(rig_file(circuits), scenario) }

fn with_rig(file: Str, scenario: fn()) {
  settings = arguments.map(argument => argument[..])
  scenarios.run(main, settings: settings, files: [("rig.json", file)], () => {
    udp_connect_to("desk", 8090)
    scenario()
  })
}

// Returns what the rack says as it refuses to start with these circuits.
fn complaint_about(circuits: [Text]) -> Text {
  var complaint = ""
  scenarios.run(main, autostart: false, () => {
    write_file("rig.json", rig_file(circuits))
    outcome = run_command(arguments.join(" "))
    expect outcome.exit_code == 2
    complaint = outcome.stderr
  })

  complaint
}

test "a poll lists the circuits in order" {
  with_rack([spot, wash], () => {
    expect poll("status\n", "circuit phase") == "1 1, 7 2"
    expect poll("status 2", "circuit") == "7"
  })
}

test "a long list comes in pages that each fit one packet, and miss no circuit" {
  circuits = List.filled_by(512, i => circuit(i + 1, [], breaker_amps: none))
  with_rack(circuits, () => {
    expect all_pages("status") == List.filled_by(512, i => i + 1)
  })
}

test "faults come in pages too, and each page counts all of them" {
  circuits = List.filled_by(40, i => circuit(i + 1, [100], phase: i % 3 + 1, breaker_amps: none))
  with_rack(circuits, () => {
    _ = send(packet([255; 39]))
    wait(3s)
    blown = List.filled_by(40, i => i + 1).filter(number => number % 4 != 0)
    for number in blown { order("blow {number} 1") }
    wait(2s)

    expect poll("faults", "next") != ""
    expect all_pages("faults") == blown
    expect poll("faults 36", "faults unknown circuit") == "30 1, 37, 38, 39"
    expect send("faults 40") == "ok faults 40\nfaults=30 unknown=1\n"
  })
}

test "a bad command is told its usage, and anything else gets no reply" {
  with_rack([wash], () => {
    for command in ["status 0", "status 513", "status x", "status 1 2"] {
      expect send(command) == "error status: usage is status [FIRST_CIRCUIT]\n"
    }

    for noise in ["ok status\n", "error status: no", "hello", " "] { expect send(noise) == "" }
    expect send([0xff, 0]) == ""
  })
}

test "a command with too few numbers or too many is refused" {
  with_rack([wash], () => {
    for command in [
      "phases 1", "level 1", "level 1 2 3", "reset", "learn 1 1", "blow 1", "fit 1 1",
    ] {
      verb = command.cut(' ').0
      expect send(command).starts_with("error {verb}: usage is {verb}")
    }
  })
}

test "a command may have 64 bytes, and no more" {
  with_rack([wash], () => {
    expect send("level 1 10".pad_end(64)) == "ok level 1 10\n"
    expect send("level 1 20".pad_end(65)) == ""
    expect poll("status", "level") == "10"
  })
}

test "a bad rig file stops the rack from starting" {
  expect complaint_about([wash, wash]).contains("circuit 1 is listed twice")
}

test "a number that's out of range in the rig file is named" {
  expect complaint_about([circuit(1, [], phase: 4, breaker_amps: none)])
    .contains("phase must be 1 to 3")
}

test "the rack stops promptly when it's told to" {
  with_rack([wash], () => {
    since = checkpoint()
    send_sigterm()
    expect since.exit_codes() == [0] and checkpoint().at - since.at < 1000
  })
}

test "each circuit follows its own curve" {
  square = circuit(2, [500], curve: "square", phase: 2, breaker_amps: none)
  switched = circuit(3, [500], curve: "switched", phase: 3, breaker_amps: none)
  with_rack([wash, square, switched], () => {
    for number in 1..=3 { order("level {number} 153") }
    wait(1s)
    expect poll("status", "level output") == "153 60.0, 153 36.0, 153 100.0"
  })
}

test "a level that can't be set is refused" {
  with_rack([wash], () => {
    expect send("level 2 10") == "error level 2 10: there's no such circuit\n"
    expect send("level 1 256") == "error level: usage is level CIRCUIT LEVEL\n"
    expect poll("status", "level") == "0"
  })
}

test "a frame sets the circuits that it reaches, if it's for this universe" {
  with_rack([wash, spot], () => {
    expect send(packet([10, 0, 0, 0, 0, 0, 70, 80])) == ""
    expect poll("status", "level") == "10, 70"
    _ = send(packet([11, 0]))
    _ = send(packet([99, 0], universe: 1))
    expect poll("status", "level") == "11, 70"
  })
}

test "a full frame for the rig's own universe reaches the last circuit" {
  last = circuit(512, [], phase: 3, breaker_amps: none)
  with_rig(rig_file([last], `"phase_limit_amps": [1, 1, 1], "universe": 291`), () => {
    _ = send(packet([7; 512], universe: 291))
    _ = send(packet([9; 512], universe: 0))
    expect poll("status", "level") == "7"
  })
}

test "a frame counts as overtaken for just one second" {
  (delay, level) = each((850ms, "20"), (950ms, "10"))
  with_rack([wash], () => {
    _ = send(packet([20, 0], sequence: 50))  // This waits 100 ms for a reply.
    wait(delay)
    _ = send(packet([10, 0], sequence: 49))
    expect poll("status", "level") == level
  })
}

test "a frame that was overtaken is dropped, but a desk that restarts is followed" {
  with_rack([wash], () => {
    _ = send(packet([20, 0], sequence: 50))
    _ = send(packet([10, 0], sequence: 49))
    expect poll("status", "level") == "20"

    wait(1s)
    _ = send(packet([30, 0], sequence: 1))
    expect poll("status", "level") == "30"
  })
}

test "a second desk takes over, whatever its sequence numbers" {
  with_rack([wash], () => {
    udp_connect_to("backup", 8090)
    _ = send(packet([20, 0], sequence: 50))
    _ = send(packet([10, 0], sequence: 40), from: "backup")
    expect poll("status", "level") == "10"
  })
}

test "the rig's voltage and preheat are used, and a phase remembers its peak" {
  circuits = [
    circuit(1, [300], breaker_amps: none, preheat_percent: 0),
    circuit(2, [], phase: 2, breaker_amps: none, preheat_percent: 10),
  ]
  with_rig(rig_file(circuits, `"phase_limit_amps": [30, 20, 10], "volts": 120`), () => {
    order("level 1 255")
    wait(2s)
    expect poll("status", "output") == "100.0, 10.0"
    expect poll("phases", "amps peak limit") == "2.50 25.00 30.00, 0.00 0.00 20.00, 0.00 0.00 10.00"
  })
}

test "a lamp settles at its rated current, and an idle one is kept warm unless it's switched" {
  switched = circuit(2, [500], curve: "switched", phase: 2, breaker_amps: none)
  unheated = circuit(3, [500], phase: 3, breaker_amps: none, preheat_percent: 0)
  with_rack([wash, switched, unheated, spot], () => {
    order("level 7 255")
    wait(2s)
    expect poll("status", "state output") == "preheat 3.0, off 0.0, off 0.0, on 100.0"
    expect poll("status 7", "amps") == "8.70"
  })
}

test "an overloaded circuit trips, and stays off until it has cooled and been reset" {
  with_rack([circuit(1, [2000, 2000], breaker_amps: none), spot], () => {
    order("level 1 255")
    order("level 7 255")
    wait(5s)
    expect poll("status", "state amps") == "on 17.39, on 8.70"

    wait(7s)
    expect poll("status", "state output amps") == "tripped 0.0 0.00, on 100.0 8.70"
    expect send("reset 1") == "error reset 1: the breaker is still hot\n"

    wait(20s)
    order("level 1 0")
    order("level 1 51")
    wait(1s)
    expect poll("status", "state output") == "tripped 0.0, on 100.0"

    order("reset 1")
    order("reset 1")
    wait(1s)
    expect poll("status", "state output") == "on 20.0, on 100.0"
  })
}

test "an overloaded phase reduces its least important circuits, and restores them afterward" {
  exits = unheated_32_amp(1, [460], "safety")
  key = unheated_32_amp(2, [4600], "high")
  fill = unheated_32_amp(3, [4600], "normal")
  cyclorama = unheated_32_amp(4, [2300], "low")
  with_rack([exits, key, fill, cyclorama, spot], () => {
    _ = send(packet([255; 8]))
    wait(10s)
    expect poll("status", "state amps") == "on 2.00, on 20.00, reduced 18.00, reduced 0.00, on 8.70"
    expect send("phases") == """
      ok phases
      phase=1 amps=40.00 peak=40.00 limit=40.00 reduced=2
      phase=2 amps=8.70 peak=40.00 limit=40.00 reduced=0
      phase=3 amps=0.00 peak=0.00 limit=40.00 reduced=0

      """

    order("level 2 0")
    wait(5s)
    expect poll("status", "state amps") == "on 2.00, off 0.00, on 20.00, on 10.00, on 8.70"
  })
}

// Snaps on three high-priority circuits beside a lit one, and returns the states that follow.
fn snap_on_beside(priority: Str) -> List<Text> {
  priorities = ["high", "high", "high", priority]
  circuits = List.filled_by(4, at => unheated_32_amp(at + 1, [2000], priorities[at]))
  var seen = List<Text>()
  with_rack(circuits, () => {
    order("level 4 255")
    wait(3s)
    _ = send(packet([255; 4]))
    seen = watch("status", "state", 3s)
    expect poll("phases", "peak") == "40.00, 0.00, 0.00"
  })

  seen
}

test "cold lamps that are snapped on come up in turn, and a lit equal doesn't dip" {
  expect snap_on_beside("high") == [
    "warming, warming, warming, on",
    "on, warming, warming, on",
    "on, on, warming, on",
    "on, on, on, on",
  ]
}

test "cold lamps that are snapped on take turns with a less important one's current" {
  expect snap_on_beside("low") == [
    "warming, warming, warming, reduced",
    "on, warming, warming, reduced",
    "on, on, warming, reduced",
    "on, on, on, reduced",
    "on, on, on, warming",
    "on, on, on, on",
  ]
}

test "surges go by circuit number whatever the rig file's order, and don't count as reduced" {
  with_rack([unheated_32_amp(2, [2000], "normal"), unheated_32_amp(1, [700], "normal")], () => {
    order("level 2 255")
    order("level 1 255")
    wait(20ms)
    expect poll("status", "state") == "on, warming"
    expect poll("phases", "reduced") == "0, 0, 0"
  })
}

test "an important dimmer reaches a low level within a second on a full phase" {
  with_rack([circuit(1, [5000], "high"), circuit(2, [5000, 5000], "low")], () => {
    light_one_by_one([2])
    order("level 1 64")
    wait(1s)
    expect poll("status", "state output").starts_with("on 25.1, reduced ")
    expect poll("phases", "peak") == "40.00, 0.00, 0.00"
  })
}

test "a less important dimmer dips for a surge, and comes back by itself" {
  with_rack([circuit(1, [2000], "high"), circuit(2, [5000, 2000], "low")], () => {
    light_one_by_one([2])
    order("level 1 255")
    expect watch("status", "state", 1s).has("warming, reduced")
    expect poll("status", "state").starts_with("on, ")
    wait(2s)
    expect poll("status", "state output") == "on 100.0, on 100.0"
  })
}

// Raises circuit 1, which has to make do with the spare current while the rest stay as they are.
fn check_slow_start(others: Str) {
  order("level 1 255")
  expect watch("status 2", "state output", 1s) == [others]
  expect poll("status", "state").starts_with("warming, ")
  expect watch("status 2", "state output", 2s) == [others]
  expect poll("status", "state").starts_with("on, ")
}

test "an equal dimmer doesn't dip for a surge" {
  with_rack([circuit(1, [2000], "high"), circuit(2, [5000, 2000], "high")], () => {
    light_one_by_one([2])
    check_slow_start("on 100.0")
  })
}

test "a dimmer that has just reached its level doesn't dip when an equal starts" {
  with_rack([circuit(1, [2000]), circuit(2, [5000])], () => {
    order("level 2 255")
    while poll("status 2", "state") != "on" { wait(5ms) }
    wait(300ms)
    order("level 1 255")
    expect watch("status 2", "state output", 3s) == ["on 100.0"]
    expect poll("status", "state") == "on, on"
  })
}

test "a dimmer that's fading up keeps its current when an equal is snapped on" {
  with_rack([circuit(1, [2000, 2000]), circuit(2, [5000])], () => {
    wait(10s)
    start = Clock.monotonic()
    var is_back = false
    for frame in 0..5 * 44 {
      wait(start + 1s * frame / 44 - Clock.monotonic())
      if frame == 44 { expect poll("status 2", "state output") == "on 32.5" }
      if frame > 44 and not is_back {
        expect poll("status", "amps") == "17.39, 22.61" and reading(2, "output") >= 26.5
        is_back = reading(2, "output") >= 32.5
        expect is_back or frame < 44 + 17  // That's 0.4 seconds.
      }

      // A frame gets no reply, and waiting for one would slow the fade.
      order("level 2 {min(255 * frame / (3 * 44), 255)}")
      if frame == 44 { order("level 1 255") }
    }

    expect poll("status", "state output") == "on 100.0, on 100.0"
  })
}

test "a dimmer that goes short for an equal's settled current loses no more to its surge" {
  (lit, snapped) = each((2, 1), (1, 2))
  with_rack([circuit(snapped, [2000, 2000]), circuit(lit, [5000])], () => {
    wait(10s)
    order("level {lit} 128")
    wait(690ms)  // The poll takes the rest of 0.7 seconds.
    expect reading(lit, "output") == 50.2
    order("level {snapped} 255")
    wait(10ms)
    expect reading(lit, "output") == 48.2 and reading(lit, "amps") == 22.61
    expect lowest_output(lit, 130ms) >= 48.2
    expect poll("status {lit}", "state output").starts_with("on 50.2")
  })
}

test "dimmers that start in one frame have no place to keep, and surge in turn" {
  with_rack([circuit(1, [2000, 2000]), circuit(2, [5000])], () => {
    wait(10s)
    _ = send(packet([255, 255]))
    expect poll("status", "amps") == "18.26, 21.74"
    wait(1.4s)
    expect watch("status", "state", 200ms) == ["warming, warming", "on, warming"]
    wait(1.6s)
    expect watch("status", "state", 200ms) == ["on, warming", "on, on"]
  })
}

// Snaps circuit 1 on just after an equal has reached a low level.
fn with_overlapping_cues(priority: Str, scenario: fn()) {
  with_rack([circuit(1, [2000, 2000], priority), circuit(2, [2000], priority)], () => {
    wait(10s)
    order("level 2 64")
    wait(500ms)
    order("level 1 255")
    scenario()
  })
}

test "a fader that rises one step during an equal's surge doesn't dip its dimmer" {
  with_overlapping_cues(each("normal", "safety"), () => {
    expect lowest_output(2, 50ms) == 25.1
    order("level 2 65")
    expect lowest_output(2, 950ms) >= 25.1
    expect poll("status", "state output") == "on 100.0, on 25.5"
  })
}

test "a safety dimmer that's at its level doesn't dip when another is snapped on" {
  with_overlapping_cues("safety", () => {
    expect watch("status 2", "state output", 1s) == ["on 25.1"]
    expect poll("status", "state") == "on, on"
  })
}

test "nothing dips for a surge that the spare current is enough for" {
  with_rack([circuit(1, [1000], "high"), circuit(2, [5000], "low")], () => {
    light_one_by_one([2])
    order("level 1 255")
    expect watch("status 2", "state output", 1s) == ["on 100.0"]
    expect poll("status", "state") == "on, on"
  })
}

test "a dimmer doesn't dip for a surge while a less important switched circuit has power" {
  key = circuit(1, [2000], "high")
  work = circuit(3, [500], "low", "switched")
  with_rack([key, circuit(2, [5000, 1600]), work], () => {
    light_one_by_one([3, 2])
    check_slow_start("on 100.0, on 100.0")
  })
}

test "a circuit with no priority gives way equally with a normal one" {
  plain = circuit(2, [5000], breaker_amps: 32)
  with_rack([unheated_32_amp(1, [5000], "normal"), plain], () => {
    _ = send(packet([255, 255]))
    wait(10s)
    expect poll("status", "state amps") == "reduced 20.00, reduced 20.00"
  })
}

test "a switched safety circuit may have the whole phase for its surge" {
  circuits = [unheated_32_amp(1, [5000], "high"), unheated_32_amp(2, [920], "safety", "switched")]
  with_rack(circuits, () => {
    order("level 1 255")
    wait(3s)
    order("level 2 255")
    wait(10ms)
    expect poll("status 2", "state") == "on"
  })
}

test "a switched circuit stays out until there's room for all of its surge" {
  circuits = [unheated_32_amp(1, [4600], "high"), unheated_32_amp(2, [690], "low", "switched")]
  with_rack(circuits, () => {
    order("level 1 255")
    wait(3s)
    order("level 2 255")
    wait(1s)
    expect poll("status 2", "state output") == "reduced 0.0"

    order("level 1 0")
    wait(1s)
    order("level 1 255")
    wait(3s)
    expect poll("status", "state output") == "on 100.0, on 100.0"
  })
}

test "a switched circuit that a safety surge has put out stays out until the load drops" {
  exits = circuit(1, [1000], "safety")
  work = circuit(2, [800], "normal", "switched")
  with_rack([exits, work, circuit(3, [5000, 2300], "high")], () => {
    light_one_by_one([2, 3, 1])
    expect poll("status", "state") == "on, reduced, on"

    order("level 3 0")
    wait(2s)
    expect poll("status", "state") == "on, on, preheat"
  })
}

test "a new lamp in one switched circuit doesn't put out another" {
  circuits = [
    unheated_32_amp(1, [100], "normal", "switched"),
    unheated_32_amp(2, [900], "normal", "switched"),
    unheated_32_amp(3, [4000], "high"),
    unheated_32_amp(4, [4100], "high"),
  ]
  with_rack(circuits, () => {
    _ = send(packet([255, 255]))
    wait(2s)
    _ = send(packet([255; 4]))
    order("blow 1 1")
    wait(10s)
    expect poll("status", "state") == "on, on, on, on"

    order("fit 1 1 100")
    wait(10s)
    expect poll("status", "state") == "reduced, on, on, on"
  })
}

test "a rig whose safety lighting doesn't fit is refused" {
  circuits = [unheated_32_amp(1, [5000], "safety"), unheated_32_amp(2, [4300], "safety")]
  expect complaint_about(circuits).contains("phase 1 can't carry its safety lighting")
}

test "a rig with a switched circuit that could never start is refused" {
  circuits = [
    unheated_32_amp(1, [460], "safety"),
    unheated_32_amp(2, [900], each("high", "safety"), "switched"),
  ]
  expect complaint_about(circuits).contains("switched circuit 2 would never fit")
}

test "the largest switched circuit that's accepted does start, beside the safety lighting" {
  circuits = [unheated_32_amp(1, [460], "safety"), unheated_32_amp(2, [874], "low", "switched")]
  with_rack(circuits, () => {
    _ = send(packet([255, 255]))
    wait(10s)
    expect poll("status", "state") == "on, on"
  })
}

test "a phase that's loaded exactly to its limit ends with nothing reduced" {
  circuits = [
    unheated_32_amp(1, [4600], "safety"),
    unheated_32_amp(2, [4600], each("safety", "low")),
  ]
  with_rack(circuits, () => {
    _ = send(packet([255, 255]))
    wait(30s)
    expect poll("status", "state amps") == "on 20.00, on 20.00"
  })
}

test "a switched circuit stays on while dimmers fill its phase exactly" {
  circuits = [
    unheated_32_amp(1, [200], "normal", "switched"),
    unheated_32_amp(2, [5000], "high"),
    unheated_32_amp(3, [4000], "high"),
  ]
  with_rack(circuits, () => {
    order("level 1 255")
    wait(2s)
    _ = send(packet([255; 3]))
    wait(30s)
    expect poll("status", "state amps") == "on 0.87, on 21.74, on 17.39"
  })
}

test "blowing and fitting lamps changes the current" {
  with_rack([circuit(1, [920, 460], breaker_amps: none)], () => {
    order("level 1 255")
    steps = [
      ("blow 1 1", "2.00"),
      ("blow 1 1", "2.00"),
      ("fit 1 3 230", "3.00"),
      ("fit 1 1 920", "7.00"),
    ]
    for (command, amps) in steps {
      order(command)
      wait(3s)
      expect poll("status", "amps") == amps
    }

    order("fit 1 1 920")
    wait(10ms)
    expect poll("status", "amps") == "7.00"
  })
}

test "a lamp is refused if it has no socket, or would overload the safety lighting" {
  with_rack([unheated_32_amp(1, [4600], "safety")], () => {
    for command in ["blow 1 0", "blow 1 2", "fit 1 0 100", "fit 1 3 100"] {
      expect send(command) == "error {command}: there's no such socket\n"
    }

    expect send("fit 1 2 5000") == "error fit 1 2 5000: phase 1 can't carry its safety lighting\n"
    expect send("blow 1 2").starts_with("error")

    for socket in 2..=12 { order("fit 1 {socket} 25") }
    expect send("fit 1 13 25").starts_with("error")
  })
}

test "a blown lamp keeps its room on the phase, so that it can always be replaced" {
  circuits = [unheated_32_amp(1, [2000], "safety"), unheated_32_amp(2, [700], "low", "switched")]
  with_rack(circuits, () => {
    no_room = "the cold surge of switched circuit 2 would never fit its phase"
    order("blow 1 1")
    expect send("fit 2 1 900") == "error fit 2 1 900: {no_room}\n"
    order("fit 1 1 2000")

    order("blow 2 1")
    expect send("fit 1 2 1000") == "error fit 1 2 1000: {no_room}\n"
    order("fit 2 1 700")
  })
}

test "a poll names the circuit that lost a lamp, and the lamp's likely wattage" {
  with_rack([wash, spot], () => {
    expect poll("status", "normal lamps why")
      == "unlearned unknown too_dim, unlearned unknown too_dim"
    order("level 1 255")
    wait(200ms)
    expect poll("status", "lamps why") == "unknown settling, unknown too_dim"
    expect poll("faults", "unknown") == "2"
    wait(3s)
    expect poll("status", "normal lamps") == "1650 ok, unlearned unknown"

    order("level 1 30")
    order("blow 1 2")
    wait(10s)
    expect send("faults") == "ok faults\nfaults=0 unknown=2\n"

    order("level 1 128")
    wait(10s)
    expect send("faults") == """
      ok faults
      faults=1 unknown=1
      circuit=1 phase=1 level=128 state=on output=50.2 amps=2.84 heat=5.7 normal=1650 lamps=lost watts=650 likely=1x650

      """

    order("blow 1 1")
    wait(2s)
    expect poll("faults", "watts likely") == "1650 mixed"
  })
}

test "a lamp that blows before its circuit is first measured is reported" {
  with_rack([circuit(1, [1000, 650, 650]), circuit(2, [500])], () => {
    order("blow 1 2")
    order("blow 2 1")
    expect poll("status", "normal lamps why")
      == "unlearned unknown too_dim, unlearned unknown too_dim"

    _ = send(packet([255, 255]))
    wait(6s)
    expect poll("faults", "faults normal lamps watts likely")
      == "2, 2300 lost 650 1x650, 500 lost 500 1x500"

    order("fit 1 2 650")
    order("learn 2")
    wait(6s)
    expect poll("status", "normal lamps") == "2300 ok, 0 ok"
  })
}

test "a smaller lamp that's fitted before the first measurement isn't a loss" {
  with_rack([circuit(1, [1000])], () => {
    order("fit 1 1 575")
    order("level 1 255")
    wait(6s)
    expect poll("status", "normal lamps") == "575 ok"
  })
}

test "a circuit that's told to learn before it's ever measured accepts what it finds" {
  with_rack([wash], () => {
    order("learn 1")
    order("blow 1 2")
    order("level 1 255")
    wait(6s)
    expect poll("status", "normal lamps") == "1000 ok"
  })
}

test "a load that has changed is a fault until it's put back or learned" {
  with_rack([wash], () => {
    for step in ["fit 1 2 1200", "blow 1 2", "learn 1", "level 1 255"] { order(step) }
    wait(3s)
    order("fit 1 2 1200")
    wait(3s)
    expect poll("faults", "lamps watts") == "extra 1200"

    order("learn 1")
    wait(2s)
    expect poll("status", "normal lamps") == "2200 ok"

    order("blow 1 2")
    wait(2s)
    expect poll("faults", "likely") == "1x1200"

    order("fit 1 2 1200")
    wait(3s)
    expect send("faults") == "ok faults\nfaults=0 unknown=0\n"
  })
}

test "a circuit whose wattage has changed is unknown until it's measured against its new lamps" {
  circuits = [circuit(1, [1000, 500]), circuit(2, [500, 500]), circuit(3, [1000])]
  with_rack(circuits, () => {
    _ = send(packet([255; 4]))
    wait(9s)
    for (number, watts) in [(1, 500), (2, 1000), (3, 100)] {
      order("fit {number} 1 {watts}")
      expect poll("status {number}", "normal lamps").starts_with("unlearned unknown")
    }

    var seen = List.filled_by(3, _ => List<Text>())
    until = Clock.monotonic() + 6s
    while Clock.monotonic() < until {
      expect poll("faults", "faults") == "0"
      for at, line in poll("status", "normal lamps").split(',').list() {
        seen[at].push(line.trim())
      }

      wait(5ms)
    }

    for at, watts in [1000, 1500, 100] {
      seen[at].dedup()
      expect seen[at] == ["unlearned unknown", "{watts} ok"]
    }

    order("blow 2 2")
    wait(4s)
    expect poll("faults", "circuit normal lamps watts likely") == "2 1500 lost 500 1x500"
  })
}

test "a new socket cancels an earlier learn, and a socket's own wattage doesn't" {
  (command, found) = each(("fit 1 3 500", "2150 lost 650 1x650"), ("fit 1 2 650", "1000 extra 650"))
  with_rack([circuit(1, [1000, 650])], () => {
    for step in ["blow 1 2", "learn 1", "level 1 255"] { order(step) }
    wait(6s)
    expect poll("status", "normal lamps") == "1000 ok"
    expect send("fit 1 4 500") == "error fit 1 4 500: there's no such socket\n"
    expect watch("status", "normal lamps", 100ms) == ["1000 ok"]

    order(command)
    wait(6s)
    expect poll("status", "normal lamps watts likely") == found
  })
}

test "a lamp that's refused for its load leaves the normal load alone" {
  with_rack([circuit(1, [5000], "safety")], () => {
    light_one_by_one([1])
    expect send("fit 1 2 5000").starts_with("error")
    expect watch("status", "normal lamps", 100ms) == ["5000 ok"]
  })
}

test "learning one circuit again doesn't hide another's lost lamp" {
  with_rack([wash, circuit(2, [500, 300], breaker_amps: none)], () => {
    _ = send(packet([255, 255]))
    wait(5s)
    for number in 1..=2 { order("blow {number} 2") }
    order("learn 2")
    wait(2s)
    expect poll("status", "normal lamps") == "1650 lost, 500 ok"
  })
}

test "the likely lamps are ones that the circuit has" {
  circuits = [circuit(1, [1000, 1000]), circuit(2, [2000]), circuit(3, [500, 300, 700])]
  with_rack(circuits, () => {
    _ = send(packet([255; 4]))
    wait(6s)
    for lamp in ["1 1", "1 2", "3 2", "3 3"] { order("blow {lamp}") }
    wait(3s)
    expect poll("status", "lamps watts likely") == "lost 2000 2x1000, ok, lost 1000 mixed"
  })
}

test "a lamp that has been taken out is never the likely one" {
  with_rack([circuit(1, [1000, 500])], () => {
    order("level 1 255")
    wait(3s)
    order("fit 1 1 500")
    for socket in 1..=2 { order("blow 1 {socket}") }
    order("fit 1 3 500")
    wait(3s)
    expect poll("faults", "watts likely") == "1000 2x500"
  })
}

test "a lamp that was refused is never the likely one" {
  with_rack([wash], () => {
    order("level 1 255")
    wait(3s)
    expect send("fit 1 9 1650") == "error fit 1 9 1650: there's no such socket\n"
    for socket in 1..=2 { order("blow 1 {socket}") }
    wait(2s)
    expect poll("faults", "watts likely") == "1650 mixed"
  })
}

test "a circuit that has been reduced or has tripped isn't said to have lost a lamp" {
  overloaded = circuit(3, [2000, 2000], phase: 2, breaker_amps: none)
  circuits = [unheated_32_amp(1, [5000], "high"), unheated_32_amp(2, [5000], "low"), overloaded]
  with_rack(circuits, () => {
    _ = send(packet([0, 255, 255]))
    wait(5s)
    order("level 1 255")
    for _ in 0..100 {
      wait(200ms)
      expect poll("status", "likely") == ""
    }

    expect poll("status", "state normal lamps")
      == "on 5000 ok, reduced 5000 ok, tripped 4000 unknown"
    expect poll("faults", "circuit") == "3"
  })
}

test "a check of circuits that don't exist is refused, and so are bad numbers" {
  with_rack([circuit(1, [1000]), circuit(2, [1000]), circuit(5, [1000])], () => {
    for command in ["check 3", "check 3 4"] {
      expect send(command) == "error {command}: there's no such circuit\n"
    }

    for command in [
      "check 0", "check 513", "check 1 513", "check 0 1", "check 5 2", "check 1 2 5",
    ] {
      expect send(command) == "error check: usage is check [FIRST_CIRCUIT [LAST_CIRCUIT]]\n"
    }

    expect send("results 0") == "error results: usage is results [FIRST_CIRCUIT]\n"
    expect send("cancel 1") == "error cancel: usage is cancel\n"
    expect watch("status", "state", 100ms) == ["preheat, preheat, preheat"]
  })
}

test "a check takes one circuit, a range or all of them, until it's canceled" {
  (command, states) = each(
    ("check", "testing, testing"),
    ("check 1", "testing, preheat"),
    ("check 7 7", "preheat, testing"),
    ("check 2 512", "preheat, testing"),
  )
  with_rack([wash, spot], () => {
    order(command)
    wait(10ms)
    expect poll("status", "state") == states
    order("cancel")
    wait(10ms)
    expect watch("status", "state", 100ms) == ["preheat, preheat"]
  })
}

test "a check finds a blown lamp, and its result lasts until the lamp is replaced" {
  circuits = [
    circuit(1, [1000, 650, 650]),
    circuit(2, [1000], curve: "square"),
    circuit(3, [500], curve: "switched", phase: 2),
  ]
  with_rack(circuits, () => {
    expect send("results") == "ok results\nleft=0 ok=0 faults=0 unknown=0 untested=3\n"
    order("blow 1 2")
    order("check")
    wait(1s)
    expect poll("status", "level state output") == "0 testing 50.0, 0 preheat 3.0, 0 testing 100.0"
    expect poll("results", "left") == "3"
    wait(5s)
    expect poll("status", "state output") == "preheat 3.0, testing 50.0, off 0.0"
    wait(6s)
    expect send("results") == """
      ok results
      left=0 ok=2 faults=1 unknown=0 untested=0
      circuit=1 age=8 lamps=lost watts=650 likely=1x650
      circuit=2 age=4 lamps=ok
      circuit=3 age=10 lamps=ok

      """
    expect poll("status", "state normal lamps why").starts_with("preheat 2300 unknown too_dim, ")
    expect send("faults") == "ok faults\nfaults=0 unknown=3\n"

    order("blow 2 1")
    wait(10s)
    expect poll("results", "age lamps watts") == "18 lost 650, 14 ok, 20 ok"
    order("fit 1 2 650")
    expect totals() == "left=0 ok=2 faults=0 unknown=0 untested=1"
    expect poll("results", "circuit") == "2, 3"
    order("check 1 2")
    wait(12s)
    expect poll("results", "lamps watts likely") == "ok, lost 1000 1x1000, ok"
    expect poll("results 3", "age") == "32"
  })
}

test "a check leaves lit circuits alone, and measures those that it can" {
  with_rack([circuit(1, [1000]), circuit(2, [1000]), circuit(3, [1000])], () => {
    _ = send(packet([255, 30]))
    wait(6s)
    order("check")
    expect watch("status", "output", 1s).all(outputs => outputs.starts_with("100.0, 11.8, "))
    expect poll("results", "circuit lamps why") == "1 ok, 2 unknown in_use"
    expect poll("status 3", "state") == "testing"

    order("level 3 20")
    wait(10ms)
    expect poll("status 3", "state output") == "on 7.8"
    expect send("results 3")
      == "ok results 3\nleft=0 ok=1 faults=0 unknown=2 untested=0\ncircuit=3 age=0 lamps=unknown why=in_use\n"
  })
}

test "a test takes nothing from less important lighting, and gives up if that leaves too little" {
  with_rack([circuit(1, [5000, 4000], "low"), circuit(2, [1000], "high")], () => {
    order("level 1 255")
    wait(20s)
    order("check 2")
    wait(10ms)
    expect watch("status", "state output", 19s)
      .all(states => states.starts_with("on 100.0, testing "))
    expect poll("phases", "reduced") == "0, 0, 0"
    expect poll("status 2", "state why") == "testing too_dim"
    wait(2s)
    expect poll("status", "state") == "on, preheat"
    expect poll("results", "circuit lamps why") == "2 unknown no_room"
  })
}

test "a switched circuit under test goes out for a dimmer's surge, and is measured afterward" {
  with_rack([circuit(1, [5000], "low"), circuit(2, [800], "high", "switched")], () => {
    order("check 2")
    wait(500ms)
    expect poll("status 2", "state output") == "testing 100.0"
    order("level 1 255")
    wait(10ms)
    expect poll("status", "amps") == "40.00, 0.00"
    expect watch("status 2", "state output", 10s) == ["testing 0.0", "testing 100.0", "off 0.0"]
    expect poll("results", "circuit lamps") == "2 ok"
  })
}

test "a test doesn't trip a breaker, or close one" {
  circuits = [
    circuit(1, [5000], breaker_amps: 5),
    circuit(2, [2000, 2000], phase: 2, breaker_amps: 10),
  ]
  with_rack(circuits, () => {
    order("level 2 255")
    while poll("status 2", "state") != "tripped" { wait(100ms) }
    order("level 2 0")
    order("check")
    for heats in watch("status", "heat", 2s) {
      expect heats.cut(',').0.to_float() is some(heat) and heat <= 90.0
    }

    expect poll("results", "lamps why") == "unknown hot, unknown tripped"
    expect poll("status", "state") == "preheat, tripped"
  })
}

test "a test doesn't trip another circuit whose breaker only just carries its preheat" {
  circuits = [
    circuit(1, [2000; 12], breaker_amps: 16, preheat_percent: 4),
    circuit(2, [5000; 4], preheat_percent: 0),
  ]
  supply = `"phase_limit_amps": [40, 40, 40], "volts": 238`
  with_rig(rig_file(circuits, supply), () => {
    wait(150s)
    expect poll("status", "state amps heat").starts_with("preheat 18.08 99.6, ")
    order("check 2")
    wait(21s)
    expect poll("results", "left lamps why") is "0, ok" | "0, unknown no_room"
    wait(150s)
    expect poll("status", "state") == "preheat, off"
  })
}

test "preheat that fills a phase gives way to a test, if it's no danger to its breakers" {
  circuits = List.filled_by(12, at => circuit(at + 1, [5000]))
  with_rack(circuits, () => {
    wait(30s)
    expect poll("phases", "amps") == "40.00, 0.00, 0.00"
    order("check 12")
    wait(12s)
    expect poll("results", "circuit lamps") == "12 ok"
  })
}

test "a result lasts through a trip and a reset, until a newer one replaces it" {
  with_rack([circuit(1, [2000, 2000], breaker_amps: none)], () => {
    order("check")
    wait(10s)
    order("level 1 255")
    while poll("status", "state") != "tripped" { wait(100ms) }
    order("level 1 30")
    wait(20s)
    order("reset 1")
    order("check")
    expect poll("results", "left lamps") == "1, ok"
    wait(10ms)
    expect poll("results", "left lamps why") == "0, unknown in_use"
  })
}

test "a fit or a learn forgets a result unless it's refused, and the circuit keeps its place" {
  command = each("fit 1 1 1000", "fit 1 3 500", "learn 1")
  with_rack([wash], () => {
    order("check")
    wait(6s)
    order("check")
    wait(each(0s, 1s))
    expect send("fit 1 9 100").starts_with("error")
    expect totals() == "left=1 ok=1 faults=0 unknown=0 untested=0"
    order(command)
    expect totals() == "left=1 ok=0 faults=0 unknown=0 untested=1"
    wait(6s)
    expect poll("results", "faults lamps watts") == "0, ok"
  })
}

test "a check reports an extra load as a fault" {
  with_rack([wash], () => {
    for step in ["blow 1 2", "learn 1", "check"] { order(step) }
    wait(6s)
    for step in ["fit 1 2 650", "check"] { order(step) }
    wait(6s)
    expect poll("results", "faults lamps watts") == "1, extra 650"
  })
}

test "desks that ask for checks at once have each circuit tested just once" {
  with_rack([circuit(1, [1000]), circuit(2, [1000]), circuit(3, [1000])], () => {
    order_at_once(["check 1", "check 1 2", "check 1 3", "check"])
    wait(14s)  // Each test takes about 4 seconds.
    expect totals() == "left=0 ok=3 faults=0 unknown=0 untested=0"
  })
}

test "a check ends when it's canceled, and keeps the results so far" {
  with_rack([circuit(1, [1000]), circuit(2, [1000]), circuit(5, [1000])], () => {
    for _ in 0..2 {
      order("check")
      wait(3s)
    }

    expect poll("status", "state") == "preheat, testing, preheat"
    order("cancel")
    wait(10ms)
    expect poll("status", "state") == "preheat, preheat, preheat"
    expect totals() == "left=0 ok=1 faults=0 unknown=0 untested=2"
    order("cancel")

    order("check 3 512")
    wait(10ms)
    expect watch("status", "state", 6s)
      == ["preheat, preheat, testing", "preheat, preheat, preheat"]
    expect poll("results", "circuit lamps") == "1 ok, 5 ok"
  })
}

test "results come in pages, and each page counts all of them" {
  circuits = List.filled_by(60, at => circuit(at + 1, [100]))
  with_rack(circuits, () => {
    _ = send(packet([255; 60]))
    wait(10s)
    order("check")
    wait(2s)
    expect poll("results", "next") != ""
    expect all_pages("results") == List.filled_by(60, at => at + 1)
    for first in 1..=61 {
      expect totals(first) == "left=0 ok=60 faults=0 unknown=0 untested=0"
    }
  })
}

test "a top scales the whole fader, but not the preheat or the wattage" {
  with_rack([circuit(1, [1000], top_percent: 80)], () => {
    light_one_by_one([1])
    expect send("status").contains(" level=255 top=80 state=on output=80.0 amps=3.79 ")
    expect poll("status", "normal lamps") == "1000 ok"
    expect poll("phases", "reduced") == "0, 0, 0"

    for (level, shown) in [
      (51, "on 16.0"),
      (10, "on 3.1"),
      (9, "preheat 3.0"),
      (0, "preheat 3.0"),
    ] {
      order("level 1 {level}")
      wait(10ms)
      expect poll("status", "state output") == shown
    }
  })
}

test "a circuit that its top scales to exactly 25% can be measured" {
  with_rack([circuit(1, [1000], top_percent: 75)], () => {
    order("level 1 85")
    wait(15s)
    expect poll("status", "output lamps") == "25.0 ok"
  })
}

test "a top of 100 isn't shown, and a switched circuit may have it" {
  with_rack([circuit(1, [500], curve: each("linear", "switched"), top_percent: 100)], () => {
    light_one_by_one([1])
    expect send("status").contains(" level=255 state=on output=100.0 ")
  })
}

test "a top that isn't a whole percentage from 50 to 100 makes a bad rig" {
  percent = each("49", "101", "80.5", `"80"`, "null")
  mistyped = circuit(1, [1000, 650], top_percent: 77).replace("77", percent)
  expect complaint_about([mistyped]).contains("top_percent")
}

test "a rig that gives a switched circuit a lower top is refused" {
  expect complaint_about([circuit(1, [500], curve: "switched", top_percent: each(50, 99))])
    .contains("top_percent must be 100 for a switched circuit")
}

test "whether lamps fit their phase is judged at full voltage, whatever their top" {
  expect complaint_about([circuit(1, [5000, 4300], "safety", top_percent: 50)])
    .contains("phase 1 can't carry its safety lighting")
}

test "a new top takes effect in the next tick, and no poll shows an output above its top" {
  with_rack([circuit(1, [1000], curve: "square")], () => {
    order("level 1 128")
    wait(1s)
    order("top 1 50")
    expect poll("status", "level top state output") == "128 on 25.2"
    wait(10ms)
    expect poll("status", "level top state output lamps why") == "128 50 on 12.6 unknown too_dim"

    _ = send(packet([255, 0]))
    wait(1s)
    expect poll("status", "level top output") == "255 50 50.0"
    order("top 1 100")
    wait(1s)
    expect send("status").contains(" level=255 state=on output=100.0 ")
  })
}

test "a new top raises no alarm, and a lamp that's lost under it has its rated wattage" {
  with_rack([circuit(1, [1000, 650, 650])], () => {
    light_one_by_one([1])
    order("top 1 90")
    expect watch("faults", "faults circuit", 8s) == ["0"]
    expect poll("status", "output amps normal lamps") == "90.0 9.37 2300 ok"

    order("blow 1 2")
    wait(4s)
    expect poll("faults", "circuit top lamps watts likely") == "1 90 lost 650 1x650"
  })
}

test "the current that a top saves is there for other circuits" {
  with_rack([circuit(1, [5000], "high"), circuit(2, [5000], "low")], () => {
    _ = send(packet([255, 255]))
    wait(20s)
    expect poll("status", "state") == "on, reduced"
    for number in 1..=2 { order("top {number} 80") }
    wait(10s)
    expect poll("status", "state output amps") == "on 80.0 18.93, on 80.0 18.93"
    expect poll("phases", "reduced") == "0, 0, 0"
  })
}

test "a test's 50% isn't scaled, and its result outlasts a new top" {
  with_rack([circuit(1, [1000], top_percent: 60)], () => {
    order("level 1 {each(0, 12)}")  // Scaled by this top, 12 isn't lit.
    order("check")
    wait(1s)
    expect poll("status", "top state output") == "60 testing 50.0"
    wait(7s)
    expect poll("results", "lamps") == "ok"

    order("top 1 70")
    wait(10ms)
    expect poll("results", "lamps") == "ok"
    expect poll("status", "top normal") == "70 1000"
  })
}

test "a circuit that a higher top lights is taken back from its test" {
  with_rack([circuit(1, [1000], top_percent: 60)], () => {
    order("level 1 12")
    order("check")
    wait(1s)
    order("top 1 100")
    wait(10ms)
    expect poll("status", "state output") == "on 4.7"
    expect poll("results", "lamps why") == "unknown in_use"
  })
}

test "a top that can't be set is refused, and changes nothing" {
  with_rack([circuit(1, [1000])], () => {
    light_one_by_one([1])
    for command in ["top 1 49", "top 1 101", "top 1 80.5", "top 1", "top 1 80 80"] {
      expect send(command) == "error top: usage is top CIRCUIT PERCENT\n"
    }

    expect send("top 2 80") == "error top 2 80: there's no such circuit\n"
    expect watch("status", "level top output", 100ms) == ["255 100.0"]
  })
}

test "a switched circuit is refused a lower top, and keeps its full power" {
  with_rack([circuit(1, [500], curve: "switched")], () => {
    light_one_by_one([1])
    expect send("top 1 99") == "error top 1 99: a switched circuit gets full power or none\n"
    expect watch("status", "top state output", 100ms) == ["on 100.0"]
    order("top 1 100")
  })
}

test "a top outlasts frames, a trip, a reset and a new lamp" {
  with_rack([circuit(1, [2000, 2000], breaker_amps: none), spot], () => {
    order("top 1 90")
    _ = send(packet([255; 8]))
    while poll("status", "state") != "tripped, on" { wait(100ms) }
    expect poll("faults", "circuit top") == "1 90"
    wait(20s)
    for command in ["reset 1", "fit 1 2 25", "learn 1"] { order(command) }
    wait(2s)
    expect poll("status", "top state output") == "90 on 90.0, on 100.0"
  })
}

test "desks that set tops at once each set their own circuit's" {
  with_rack([wash, spot], () => {
    order_at_once(["top 1 60", "top 7 70", "level 1 255", "level 7 255"])
    wait(2s)
    expect poll("status", "top output") == "60 60.0, 70 70.0"
  })
}

test "a flood of commands is cut off, but frames are still followed" {
  with_rack([wash], () => {
    since = checkpoint()
    answers = tasks.map_index(20, at => {
      sender = "sender-{at}"
      udp_connect_to(sender, 8090)
      var answered = 0
      while answered < 200 and send("phases", from: sender) != "" { answered += 1 }
      answered
    })

    expect 1000 <= answers.sum() <= 1000 + (checkpoint().at - since.at) / 2

    _ = send(packet([77, 0]))
    expect poll("status", "level") == "77"
  })
}

test "a desk may send a burst of 1,000 commands, and 500 more after a second" {
  with_rack([wash], () => {
    for at in 0..100 { udp_connect_to("sender-{at}", 8090) }
    for count in [1000, 500] {
      since = checkpoint()
      replies = tasks.map_index(
        100,
        at => List.filled_by(count / 100, _ => send("reset 1", from: "sender-{at}")),
      )
      expect replies.sum(own => own.count(reply => reply == "ok reset 1\n")) == count
      expect checkpoint().at - since.at <= 100  // Any slower, and it wouldn't be a burst.
      wait(1s)
    }
  })
}

test "datagrams that are ignored don't use up a desk's commands" {
  art_sync = concat(["Art-Net\0", [0x00, 0x52, 0, 14, 0, 0]])
  with_rack([wash], () => {
    for at in 0..100 { udp_connect_to("sender-{at}", 8090) }
    replies = tasks.map_index(100, at => {
      for _ in 0..15 { _ = send(art_sync, from: "sender-{at}") }
      List.filled_by(10, _ => send("reset 1", from: "sender-{at}"))
    })

    expect replies.sum(own => own.count(reply => reply == "ok reset 1\n")) == 1000
  })
}

test "desks that send at once each get their own reply, and no command is lost" {
  with_rack([wash, spot], () => {
    order_at_once(["level 1 10", "level 7 70", "fit 1 3 100", "blow 7 1"])
    expect poll("status", "level") == "10, 70"
    order("blow 1 3")
  })
}

// Freezes the rack, and checks how much of that time it then simulates. Its clock is read from a
// tripped breaker, which takes 13.9 s to cool.
fn check_stall(stall: Duration, simulated: Duration) {
  with_rack([circuit(1, [4600], breaker_amps: none)], () => {
    order("level 1 255")
    while poll("status", "state") != "tripped" { wait(10ms) }

    since = checkpoint()
    main_host().pause(stall)
    wait(stall + 13.4s - simulated)
    expect send("reset 1") == "error reset 1: the breaker is still hot\n"
    wait(700ms)
    order("reset 1")
    expect since.was_logged("the rack was stalled") == (simulated < stall)
  })
}

test "the rack catches up on a stall of up to 5 seconds" {
  stall = each(0s, 600ms, 4.8s)
  check_stall(stall, simulated: stall)
}

test "after a longer stall, the rack says so and goes on from where it was" {
  check_stall(each(5.1s, 60s), simulated: 0s)
}
