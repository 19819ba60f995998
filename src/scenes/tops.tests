// Tops, from the rig file and from the `top` command.
import server/scenarios { wait }
import ../artnet { packet }
import ../main { complaint_about, with_rack }
import ./desk { light_one_by_one, order, order_at_once, poll, send, watch }
import ./rigs { circuit, spot, wash }

with scenarios

test "a top scales the whole fader, but not the preheat or the wattage" {
  with_rack([circuit(1, [1000], top_percent: 80)], () => {
    light_one_by_one([1])
    expect send("status").contains(" level=255 top=80 state=on output=80.0 amps=3.79 ")
    expect poll("status", "normal lamps") == "1000 ok"
    expect poll("phases", "reduced") == "0, 0, 0"

    for (level, shown) in [
      (51, "on 16.0"),
      (10, "on 3.1"),
      (9, "preheat 3.0"),
      (0, "preheat 3.0"),
    ] {
      order("level 1 {level}")
      wait(10ms)
      expect poll("status", "state output") == shown
    }
  })
}

test "a circuit that its top scales to exactly 25% can be measured" {
  with_rack([circuit(1, [1000], top_percent: 75)], () => {
    order("level 1 85")
    wait(15s)
    expect poll("status", "output lamps") == "25.0 ok"
  })
}

test "a top of 100 isn't shown, and a switched circuit may have it" {
  with_rack([circuit(1, [500], curve: each("linear", "switched"), top_percent: 100)], () => {
    light_one_by_one([1])
    expect send("status").contains(" level=255 state=on output=100.0 ")
  })
}

test "a top that isn't a whole percentage from 50 to 100 makes a bad rig" {
  percent = each("49", "101", "80.5", `"80"`, "null")
  mistyped = circuit(1, [1000, 650], top_percent: 77).replace("77", percent)
  expect complaint_about([mistyped]).contains("top_percent")
}

test "a rig that gives a switched circuit a lower top is refused" {
  expect complaint_about([circuit(1, [500], curve: "switched", top_percent: each(50, 99))])
    .contains("top_percent must be 100 for a switched circuit")
}

test "whether lamps fit their phase is judged at full voltage, whatever their top" {
  expect complaint_about([circuit(1, [5000, 4300], "safety", top_percent: 50)])
    .contains("phase 1 can't carry its safety lighting")
}

test "a new top takes effect in the next tick, and no poll shows an output above its top" {
  with_rack([circuit(1, [1000], curve: "square")], () => {
    order("level 1 128")
    wait(1s)
    order("top 1 50")
    expect poll("status", "level top state output") == "128 on 25.2"
    wait(10ms)
    expect poll("status", "level top state output lamps why") == "128 50 on 12.6 unknown too_dim"

    _ = send(packet([255, 0]))
    wait(1s)
    expect poll("status", "level top output") == "255 50 50.0"
    order("top 1 100")
    wait(1s)
    expect send("status").contains(" level=255 state=on output=100.0 ")
  })
}

test "a new top raises no alarm, and a lamp that's lost under it has its rated wattage" {
  with_rack([circuit(1, [1000, 650, 650])], () => {
    light_one_by_one([1])
    order("top 1 90")
    expect watch("faults", "faults circuit", 8s) == ["0"]
    expect poll("status", "output amps normal lamps") == "90.0 9.37 2300 ok"

    order("blow 1 2")
    wait(4s)
    expect poll("faults", "circuit top lamps watts likely") == "1 90 lost 650 1x650"
  })
}

test "the current that a top saves is there for other circuits" {
  with_rack([circuit(1, [5000], "high"), circuit(2, [5000], "low")], () => {
    _ = send(packet([255, 255]))
    wait(20s)
    expect poll("status", "state") == "on, reduced"
    for number in 1..=2 { order("top {number} 80") }
    wait(10s)
    expect poll("status", "state output amps") == "on 80.0 18.93, on 80.0 18.93"
    expect poll("phases", "reduced") == "0, 0, 0"
  })
}

test "a test's 50% isn't scaled, and its result outlasts a new top" {
  with_rack([circuit(1, [1000], top_percent: 60)], () => {
    order("level 1 {each(0, 12)}")  // Scaled by this top, 12 isn't lit.
    order("check")
    wait(1s)
    expect poll("status", "top state output") == "60 testing 50.0"
    wait(7s)
    expect poll("results", "lamps") == "ok"

    order("top 1 70")
    wait(10ms)
    expect poll("results", "lamps") == "ok"
    expect poll("status", "top normal") == "70 1000"
  })
}

test "a circuit that a higher top lights is taken back from its test" {
  with_rack([circuit(1, [1000], top_percent: 60)], () => {
    order("level 1 12")
    order("check")
    wait(1s)
    order("top 1 100")
    wait(10ms)
    expect poll("status", "state output") == "on 4.7"
    expect poll("results", "lamps why") == "unknown in_use"
  })
}

test "a top that can't be set is refused, and changes nothing" {
  with_rack([circuit(1, [1000])], () => {
    light_one_by_one([1])
    for command in ["top 1 49", "top 1 101", "top 1 80.5", "top 1", "top 1 80 80"] {
      expect send(command) == "error top: usage is top CIRCUIT PERCENT\n"
    }

    expect send("top 2 80") == "error top 2 80: there's no such circuit\n"
    expect watch("status", "level top output", 100ms) == ["255 100.0"]
  })
}

test "a switched circuit is refused a lower top, and keeps its full power" {
  with_rack([circuit(1, [500], curve: "switched")], () => {
    light_one_by_one([1])
    expect send("top 1 99") == "error top 1 99: a switched circuit gets full power or none\n"
    expect watch("status", "top state output", 100ms) == ["on 100.0"]
    order("top 1 100")
  })
}

test "a top outlasts frames, a trip, a reset and a new lamp" {
  with_rack([circuit(1, [2000, 2000], breaker_amps: none), spot], () => {
    order("top 1 90")
    _ = send(packet([255; 8]))
    while poll("status", "state") != "tripped, on" { wait(100ms) }
    expect poll("faults", "circuit top") == "1 90"
    wait(20s)
    for command in ["reset 1", "fit 1 2 25", "learn 1"] { order(command) }
    wait(2s)
    expect poll("status", "top state output") == "90 on 90.0, on 100.0"
  })
}

test "desks that set tops at once each set their own circuit's" {
  with_rack([wash, spot], () => {
    order_at_once(["top 1 60", "top 7 70", "level 1 255", "level 7 255"])
    wait(2s)
    expect poll("status", "top output") == "60 60.0, 70 70.0"
  })
}
