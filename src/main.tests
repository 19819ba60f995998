// A scene runs the real main on a simulated network and clock, and sees only what a desk would.
// These ones start, stall and stop the rack. The rest are in scenes/, with a file for each subject.
import server/scenarios {
  checkpoint, main_host, run_command, send_sigterm, udp_connect_to, wait, write_file,
}
import ./scenes/desk { order, poll, run_check, send }
import ./scenes/rigs { circuit, rig_file, unheated_32_amp, wash }

with scenarios

const arguments: List<Text> = ["--listen", "127.0.0.1:8090", "--rig", "rig.json"]

pub fn with_rack(circuits: [Text], scenario: fn()) { with_rig(rig_file(circuits), scenario) }

pub fn with_rig(file: Str, scenario: fn()) {
  settings = arguments.map(argument => argument[..])
  scenarios.run(main, settings: settings, files: [("rig.json", file)], () => {
    udp_connect_to("desk", 8090)
    scenario()
  })
}

// Returns what the rack says as it refuses to start with these circuits.
pub fn complaint_about(circuits: [Text]) -> Text {
  var complaint = ""
  scenarios.run(main, autostart: false, () => {
    write_file("rig.json", rig_file(circuits))
    outcome = run_command(arguments.join(" "))
    expect outcome.exit_code == 2
    complaint = outcome.stderr
  })

  complaint
}

// Freezes the rack, and checks how much of that time it then simulates. Its clock is read from a
// tripped breaker, which takes 13.9 s to cool.
fn check_stall(stall: Duration, simulated: Duration) {
  with_rack([circuit(1, [4600], breaker_amps: none)], () => {
    order("level 1 255")
    while poll("status", "state") != "tripped" { wait(10ms) }

    since = checkpoint()
    main_host().pause(stall)
    wait(stall + 13.4s - simulated)
    expect send("reset 1") == "error reset 1: the breaker is still hot\n"
    wait(700ms)
    order("reset 1")
    expect since.was_logged("the rack was stalled") == (simulated < stall)
  })
}

test "a bad rig file stops the rack from starting" {
  expect complaint_about([wash, wash]).contains("circuit 1 is listed twice")
}

test "a number that's out of range in the rig file is named" {
  expect complaint_about([circuit(1, [], phase: 4, breaker_amps: none)])
    .contains("phase must be 1 to 3")
}

test "a rig whose safety lighting doesn't fit is refused" {
  circuits = [unheated_32_amp(1, [5000], "safety"), unheated_32_amp(2, [4300], "safety")]
  expect complaint_about(circuits).contains("phase 1 can't carry its safety lighting")
}

test "a rig with a switched circuit that could never start is refused" {
  circuits = [
    unheated_32_amp(1, [460], "safety"),
    unheated_32_amp(2, [900], each("high", "safety"), "switched"),
  ]
  expect complaint_about(circuits).contains("switched circuit 2 would never fit")
}

test "the rack stops promptly when it's told to" {
  with_rack([wash], () => {
    since = checkpoint()
    send_sigterm()
    expect since.exit_codes() == [0] and checkpoint().at - since.at < 1000
  })
}

test "the rack catches up on a stall of up to 5 seconds" {
  stall = each(0s, 600ms, 4.8s)
  check_stall(stall, simulated: stall)
}

test "after a longer stall, the rack says so and goes on from where it was" {
  check_stall(each(5.1s, 60s), simulated: 0s)
}

test "a long stall doesn't age a result, and a short one does" {
  with_rack([circuit(1, [1000])], () => {
    run_check()
    wait(2.5s)
    expect poll("results", "age") == "2"
    for (stall, age) in [(8s, "2"), (3s, "5")] {
      main_host().pause(stall)
      wait(stall)
      expect poll("results", "age") == age
    }
  })
}
