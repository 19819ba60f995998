// How cold lamps are brought up, and which dimmers may dip for them.
import server/scenarios { wait }
import ../artnet { packet }
import ../main { with_rack }
import ./desk { light_one_by_one, lowest_output, order, poll, reading, send, send_frame, watch }
import ./rigs { circuit, unheated_32_amp }

with scenarios

// Snaps on three high-priority circuits beside a lit one, and returns the states that follow.
fn snap_on_beside(priority: Str) -> List<Text> {
  priorities = ["high", "high", "high", priority]
  circuits = List.filled_by(4, at => unheated_32_amp(at + 1, [2000], priorities[at]))
  var seen = List<Text>()
  with_rack(circuits, () => {
    order("level 4 255")
    wait(3s)
    _ = send(packet([255; 4]))
    seen = watch("status", "state", 3s)
    expect poll("phases", "peak") == "40.00, 0.00, 0.00"
  })

  seen
}

// Raises circuit 1, which has to make do with the spare current while the rest stay as they are.
fn check_slow_start(others: Str) {
  order("level 1 255")
  expect watch("status 2", "state output", 1s) == [others]
  expect poll("status", "state").starts_with("warming, ")
  expect watch("status 2", "state output", 2s) == [others]
  expect poll("status", "state").starts_with("on, ")
}

// Snaps circuit 1 on just after an equal has reached a low level.
fn with_overlapping_cues(priority: Str, scenario: fn()) {
  with_rack([circuit(1, [2000, 2000], priority), circuit(2, [2000], priority)], () => {
    wait(10s)
    order("level 2 64")
    wait(500ms)
    order("level 1 255")
    scenario()
  })
}

test "cold lamps that are snapped on come up one by one, and a lit equal doesn't dip" {
  expect snap_on_beside("high") == [
    "warming, warming, warming, on",
    "on, warming, warming, on",
    "on, on, warming, on",
    "on, on, on, on",
  ]
}

test "cold lamps that are snapped on come up one by one, on a less important one's current" {
  expect snap_on_beside("low") == [
    "warming, warming, warming, reduced",
    "on, warming, warming, reduced",
    "on, on, warming, reduced",
    "on, on, on, reduced",
    "on, on, on, warming",
    "on, on, on, on",
  ]
}

test "surges go by circuit number whatever the rig file's order, and don't count as reduced" {
  with_rack([unheated_32_amp(2, [2000], "normal"), unheated_32_amp(1, [700], "normal")], () => {
    order("level 2 255")
    order("level 1 255")
    wait(20ms)
    expect poll("status", "state") == "on, warming"
    expect poll("phases", "reduced") == "0, 0, 0"
  })
}

test "an important dimmer reaches a low level within a second on a full phase" {
  with_rack([circuit(1, [5000], "high"), circuit(2, [5000, 5000], "low")], () => {
    light_one_by_one([2])
    order("level 1 64")
    wait(1s)
    expect poll("status", "state output").starts_with("on 25.1, reduced ")
    expect poll("phases", "peak") == "40.00, 0.00, 0.00"
  })
}

test "a less important dimmer dips for a surge, and comes back by itself" {
  with_rack([circuit(1, [2000], "high"), circuit(2, [5000, 2000], "low")], () => {
    light_one_by_one([2])
    order("level 1 255")
    expect watch("status", "state", 1s).has("warming, reduced")
    expect poll("status", "state").starts_with("on, ")
    wait(2s)
    expect poll("status", "state output") == "on 100.0, on 100.0"
  })
}

test "an equal dimmer doesn't dip for a surge" {
  with_rack([circuit(1, [2000], "high"), circuit(2, [5000, 2000], "high")], () => {
    light_one_by_one([2])
    check_slow_start("on 100.0")
  })
}

test "a dimmer that has just reached its level doesn't dip when an equal starts" {
  with_rack([circuit(1, [2000]), circuit(2, [5000])], () => {
    order("level 2 255")
    while poll("status 2", "state") != "on" { wait(5ms) }
    wait(300ms)
    order("level 1 255")
    expect watch("status 2", "state output", 3s) == ["on 100.0"]
    expect poll("status", "state") == "on, on"
  })
}

test "a dimmer that's fading up keeps its current when an equal is snapped on" {
  with_rack([circuit(1, [2000, 2000]), circuit(2, [5000])], () => {
    wait(10s)
    start = Clock.monotonic()
    var is_back = false
    for frame in 0..5 * 44 {
      wait(start + 1s * frame / 44 - Clock.monotonic())
      if frame == 44 { expect poll("status 2", "state output") == "on 32.5" }
      if frame > 44 and not is_back {
        expect poll("status", "amps") == "17.39, 22.61" and reading(2, "output") >= 26.5
        is_back = reading(2, "output") >= 32.5
        expect is_back or frame < 44 + 17  // That's 0.4 seconds.
      }

      // A frame gets no reply, and waiting for one would slow the fade.
      order("level 2 {min(255 * frame / (3 * 44), 255)}")
      if frame == 44 { order("level 1 255") }
    }

    expect poll("status", "state output") == "on 100.0, on 100.0"
  })
}

test "a dimmer that goes short for an equal's settled current loses no more to its surge" {
  (lit, snapped) = each((2, 1), (1, 2))
  with_rack([circuit(snapped, [2000, 2000]), circuit(lit, [5000])], () => {
    wait(10s)
    order("level {lit} 128")
    wait(690ms)  // The poll takes the rest of 0.7 seconds.
    expect reading(lit, "output") == 50.2
    order("level {snapped} 255")
    wait(10ms)
    expect reading(lit, "output") == 48.2 and reading(lit, "amps") == 22.61
    expect lowest_output(lit, 130ms) >= 48.2
    expect poll("status {lit}", "state output").starts_with("on 50.2")
  })
}

test "dimmers that start in one frame have no place to keep, and surge one after another" {
  with_rack([circuit(1, [2000, 2000]), circuit(2, [5000])], () => {
    wait(10s)
    _ = send(packet([255, 255]))
    expect poll("status", "amps") == "18.26, 21.74"
    wait(1.4s)
    expect watch("status", "state", 200ms) == ["warming, warming", "on, warming"]
    wait(1.6s)
    expect watch("status", "state", 200ms) == ["on, warming", "on, on"]
  })
}

test "a dimmer that's unlit loses its place" {
  (is_unlit, amps) = each((true, "18.26, 21.74"), (false, "17.39, 22.61"))
  with_rack([circuit(1, [2000, 2000]), circuit(2, [5000])], () => {
    wait(10s)
    order("level 2 128")
    wait(700ms)
    if is_unlit { order("level 2 0") }
    wait(20ms)
    send_frame([255, 255])
    wait(30ms)
    expect poll("status", "amps") == amps
  })
}

test "a fader that rises one step during an equal's surge doesn't dip its dimmer" {
  with_overlapping_cues(each("normal", "safety"), () => {
    expect lowest_output(2, 50ms) == 25.1
    order("level 2 65")
    expect lowest_output(2, 950ms) >= 25.1
    expect poll("status", "state output") == "on 100.0, on 25.5"
  })
}

test "a safety dimmer that's at its level doesn't dip when another is snapped on" {
  with_overlapping_cues("safety", () => {
    expect watch("status 2", "state output", 1s) == ["on 25.1"]
    expect poll("status", "state") == "on, on"
  })
}

test "nothing dips for a surge that the spare current is enough for" {
  with_rack([circuit(1, [1000], "high"), circuit(2, [5000], "low")], () => {
    light_one_by_one([2])
    order("level 1 255")
    expect watch("status 2", "state output", 1s) == ["on 100.0"]
    expect poll("status", "state") == "on, on"
  })
}

test "a dimmer doesn't dip for a surge while a less important switched circuit has power" {
  key = circuit(1, [2000], "high")
  work = circuit(3, [500], "low", "switched")
  with_rack([key, circuit(2, [5000, 1600]), work], () => {
    light_one_by_one([3, 2])
    check_slow_start("on 100.0, on 100.0")
  })
}

test "a shielded dimmer's settled current comes ahead of a more important one that's at its level" {
  is_shielded = each(true, false)
  circuits = [
    circuit(1, [25], "low", "switched"),
    circuit(2, [2000], "high"),
    circuit(3, [5000, 3000]),
  ]
  with_rack(circuits, () => {
    if is_shielded { order("level 1 255") }
    wait(10s)
    order("level 2 64")
    wait(300ms)
    expect poll("status 2", "state output").starts_with("on 25.1, ")
    order("level 3 255")
    if is_shielded {
      wait(10ms)
      expect poll("status 2", "state amps") == "warming 5.11, warming 34.78"
      expect 15.5 <= reading(2, "output") <= 16.5
      wait(1.45s)
      expect poll("status 2", "state output").starts_with("on 25.1, ")
    } else {
      expect watch("status 2", "state output", 3s).all(shown => shown.starts_with("on 25.1, "))
    }
  })
}
