// The pre-show check and its results.
import server/scenarios { wait }
import ../artnet { packet }
import ../main { with_rack, with_rig }
import ./desk { all_pages, order, order_at_once, poll, reading, run_check, send, totals, watch }
import ./rigs { circuit, rig_file, spot, wash }

with scenarios

test "a check of circuits that don't exist is refused, and so are bad numbers" {
  with_rack([circuit(1, [1000]), circuit(2, [1000]), circuit(5, [1000])], () => {
    for command in ["check 3", "check 3 4"] {
      expect send(command) == "error {command}: there's no such circuit\n"
    }

    for command in [
      "check 0", "check 513", "check 1 513", "check 0 1", "check 5 2", "check 1 2 5",
    ] {
      expect send(command) == "error check: usage is check [FIRST_CIRCUIT [LAST_CIRCUIT]]\n"
    }

    expect send("results 0") == "error results: usage is results [FIRST_CIRCUIT]\n"
    expect send("cancel 1") == "error cancel: usage is cancel\n"
    expect watch("status", "state", 100ms) == ["preheat, preheat, preheat"]
  })
}

test "a check takes one circuit, a range or all of them, until it's canceled" {
  (command, states) = each(
    ("check", "testing, testing"),
    ("check 1", "testing, preheat"),
    ("check 7 7", "preheat, testing"),
    ("check 2 512", "preheat, testing"),
  )
  with_rack([wash, spot], () => {
    order(command)
    wait(10ms)
    expect poll("status", "state") == states
    order("cancel")
    wait(10ms)
    expect watch("status", "state", 100ms) == ["preheat, preheat"]
  })
}

test "a check finds a blown lamp, and its result lasts until the lamp is replaced" {
  circuits = [
    circuit(1, [1000, 650, 650]),
    circuit(2, [1000], curve: "square"),
    circuit(3, [500], curve: "switched", phase: 2),
  ]
  with_rack(circuits, () => {
    expect send("results") == "ok results\nleft=0 ok=0 faults=0 unknown=0 untested=3\n"
    order("blow 1 2")
    order("check")
    wait(1s)
    expect poll("status", "level state output") == "0 testing 50.0, 0 preheat 3.0, 0 testing 100.0"
    expect poll("results", "left") == "3"
    wait(5s)
    expect poll("status", "state output") == "preheat 3.0, testing 50.0, off 0.0"
    wait(6s)
    expect send("results") == """
      ok results
      left=0 ok=2 faults=1 unknown=0 untested=0
      circuit=1 age=8 lamps=lost watts=650 likely=1x650
      circuit=2 age=4 lamps=ok
      circuit=3 age=10 lamps=ok

      """
    expect poll("status", "state normal lamps why").starts_with("preheat 2300 unknown too_dim, ")
    expect send("faults") == "ok faults\nfaults=0 unknown=3\n"

    order("blow 2 1")
    wait(10s)
    expect poll("results", "age lamps watts") == "18 lost 650, 14 ok, 20 ok"
    order("fit 1 2 650")
    expect totals() == "left=0 ok=2 faults=0 unknown=0 untested=1"
    expect poll("results", "circuit") == "2, 3"
    order("check 1 2")
    wait(12s)
    expect poll("results", "lamps watts likely") == "ok, lost 1000 1x1000, ok"
    expect poll("results 3", "age") == "32"
  })
}

test "a check leaves lit circuits alone, and measures those that it can" {
  with_rack([circuit(1, [1000]), circuit(2, [1000]), circuit(3, [1000])], () => {
    _ = send(packet([255, 30]))
    wait(6s)
    order("check")
    expect watch("status", "output", 1s).all(outputs => outputs.starts_with("100.0, 11.8, "))
    expect poll("results", "circuit lamps why") == "1 ok, 2 unknown in_use"
    expect poll("status 3", "state") == "testing"

    order("level 3 20")
    wait(10ms)
    expect poll("status 3", "state output") == "on 7.8"
    expect send("results 3")
      == "ok results 3\nleft=0 ok=1 faults=0 unknown=2 untested=0\ncircuit=3 age=0 lamps=unknown why=in_use\n"
  })
}

test "a test takes nothing from less important lighting, and gives up if that leaves too little" {
  with_rack([circuit(1, [5000, 4000], "low"), circuit(2, [1000], "high")], () => {
    order("level 1 255")
    wait(20s)
    order("check 2")
    wait(10ms)
    expect watch("status", "state output", 19s)
      .all(states => states.starts_with("on 100.0, testing "))
    expect poll("phases", "reduced") == "0, 0, 0"
    expect poll("status 2", "state why") == "testing too_dim"
    wait(2s)
    expect poll("status", "state") == "on, preheat"
    expect poll("results", "circuit lamps why") == "2 unknown no_room"
  })
}

test "a switched circuit under test goes out for a dimmer's surge, and is measured afterward" {
  with_rack([circuit(1, [5000], "low"), circuit(2, [800], "high", "switched")], () => {
    order("check 2")
    wait(500ms)
    expect poll("status 2", "state output") == "testing 100.0"
    order("level 1 255")
    wait(10ms)
    expect poll("status", "amps") == "40.00, 0.00"
    expect watch("status 2", "state output", 10s) == ["testing 0.0", "testing 100.0", "off 0.0"]
    expect poll("results", "circuit lamps") == "2 ok"
  })
}

test "a test doesn't trip a breaker, or close one" {
  circuits = [
    circuit(1, [5000], breaker_amps: 5),
    circuit(2, [2000, 2000], phase: 2, breaker_amps: 10),
  ]
  with_rack(circuits, () => {
    order("level 2 255")
    while poll("status 2", "state") != "tripped" { wait(100ms) }
    order("level 2 0")
    order("check")
    for heats in watch("status", "heat", 2s) {
      expect heats.cut(',').0.to_float() is some(heat) and heat <= 90.0
    }

    expect poll("results", "lamps why") == "unknown hot, unknown tripped"
    expect poll("status", "state") == "preheat, tripped"
  })
}

test "a test doesn't trip another circuit whose breaker only just carries its preheat" {
  circuits = [
    circuit(1, [2000; 12], breaker_amps: 16, preheat_percent: 4),
    circuit(2, [5000; 4], preheat_percent: 0),
  ]
  supply = `"phase_limit_amps": [40, 40, 40], "volts": 238`
  with_rig(rig_file(circuits, supply), () => {
    wait(150s)
    expect poll("status", "state amps heat").starts_with("preheat 18.08 99.6, ")
    order("check 2")
    wait(21s)
    expect poll("results", "left lamps why") is "0, ok" | "0, unknown no_room"
    wait(150s)
    expect poll("status", "state") == "preheat, off"
  })
}

test "a cue just after a check can trip a breaker that would otherwise have held" {
  is_checked = each(false, true)
  supply = `"phase_limit_amps": [100, 100, 100]`
  with_rig(rig_file([circuit(1, [2000; 4], breaker_amps: 16)], supply), () => {
    wait(10s)
    if is_checked {
      run_check()
      expect poll("results", "lamps") == "ok"
    }

    order("level 1 255")
    wait(3s)
    expect poll("status", "state") == if is_checked { "tripped" } else { "on" }
    if not is_checked { expect 74.0 <= reading(1, "heat") <= 77.0 }
  })
}

test "preheat that fills a phase gives way to a test, if it's no danger to its breakers" {
  circuits = List.filled_by(12, at => circuit(at + 1, [5000]))
  with_rack(circuits, () => {
    wait(30s)
    expect poll("phases", "amps") == "40.00, 0.00, 0.00"
    order("check 12")
    wait(12s)
    expect poll("results", "circuit lamps") == "12 ok"
  })
}

test "a result lasts through a trip and a reset, until a newer one replaces it" {
  with_rack([circuit(1, [2000, 2000], breaker_amps: none)], () => {
    order("check")
    wait(10s)
    order("level 1 255")
    while poll("status", "state") != "tripped" { wait(100ms) }
    order("level 1 30")
    wait(20s)
    order("reset 1")
    order("check")
    expect poll("results", "left lamps") == "1, ok"
    wait(10ms)
    expect poll("results", "left lamps why") == "0, unknown in_use"
  })
}

test "a fit or a learn forgets a result unless it's refused, and the circuit stays in line" {
  command = each("fit 1 1 1000", "fit 1 3 500", "learn 1")
  with_rack([wash], () => {
    order("check")
    wait(6s)
    order("check")
    wait(each(0s, 1s))
    expect send("fit 1 9 100").starts_with("error")
    expect totals() == "left=1 ok=1 faults=0 unknown=0 untested=0"
    order(command)
    expect totals() == "left=1 ok=0 faults=0 unknown=0 untested=1"
    wait(6s)
    expect poll("results", "faults lamps watts") == "0, ok"
  })
}

test "a check reports an extra load as a fault" {
  with_rack([wash], () => {
    for step in ["blow 1 2", "learn 1", "check"] { order(step) }
    wait(6s)
    for step in ["fit 1 2 650", "check"] { order(step) }
    wait(6s)
    expect poll("results", "faults lamps watts") == "1, extra 650"
  })
}

test "desks that ask for checks at once have each circuit tested just once" {
  with_rack([circuit(1, [1000]), circuit(2, [1000]), circuit(3, [1000])], () => {
    order_at_once(["check 1", "check 1 2", "check 1 3", "check"])
    wait(14s)  // Each test takes about 4 seconds.
    expect totals() == "left=0 ok=3 faults=0 unknown=0 untested=0"
  })
}

test "a repeated check puts a finished circuit back ahead of one that's waiting" {
  with_rack([circuit(1, [1000]), circuit(2, [1000]), circuit(3, [1000])], () => {
    order("check")
    wait(10ms)
    expect watch("status", "state", 6s)
      == ["testing, preheat, preheat", "preheat, testing, preheat"]
    expect totals() == "left=2 ok=1 faults=0 unknown=0 untested=2"

    order("check")
    expect totals() == "left=3 ok=1 faults=0 unknown=0 untested=2"
    expect watch("status", "state", 14s) == [
      "preheat, testing, preheat",
      "testing, preheat, preheat",
      "preheat, preheat, testing",
      "preheat, preheat, preheat",
    ]
    expect totals() == "left=0 ok=3 faults=0 unknown=0 untested=0"
  })
}

test "a check ends when it's canceled, and keeps the results so far" {
  with_rack([circuit(1, [1000]), circuit(2, [1000]), circuit(5, [1000])], () => {
    for _ in 0..2 {
      order("check")
      wait(3s)
    }

    expect poll("status", "state") == "preheat, testing, preheat"
    order("cancel")
    wait(10ms)
    expect poll("status", "state") == "preheat, preheat, preheat"
    expect totals() == "left=0 ok=1 faults=0 unknown=0 untested=2"
    order("cancel")

    order("check 3 512")
    wait(10ms)
    expect watch("status", "state", 6s)
      == ["preheat, preheat, testing", "preheat, preheat, preheat"]
    expect poll("results", "circuit lamps") == "1 ok, 5 ok"
  })
}

test "results come in pages, and each page counts all of them" {
  circuits = List.filled_by(60, at => circuit(at + 1, [100]))
  with_rack(circuits, () => {
    _ = send(packet([255; 60]))
    wait(10s)
    order("check")
    wait(2s)
    expect poll("results", "next") != ""
    expect all_pages("results") == List.filled_by(60, at => at + 1)
    for first in 1..=61 {
      expect totals(first) == "left=0 ok=60 faults=0 unknown=0 untested=0"
    }
  })
}
