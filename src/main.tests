// These tests run the real main on a simulated network and clock, and see only what a desk would.
import server/scenarios {
  checkpoint, run_command, send_sigterm, udp_connect_to, write_bytes, write_file,
}

with scenarios

const arguments: List<Text> = ["--listen", "127.0.0.1:8090", "--rig", "rig.json"]

fn rig_file(circuits: [Str]) -> Text {
  `{"phase_limit_amps": [40, 40, 40], "circuits": [` + circuits.join(",") + "]}"
}

fn with_rack(circuits: [Str], scenario: fn()) {
  settings = arguments.map(argument => argument[..])
  scenarios.run(main, settings: settings, files: [("rig.json", rig_file(circuits))], () => {
    udp_connect_to("desk", 8090)
    scenario()
  })
}

// Sends a datagram and returns the reply, which is empty if none comes. It takes about 100 ms.
fn send(datagram: [u8], from: Str = "desk") -> Text {
  write_bytes(from, datagram, 100ms).bytes().utf8_lossy()
}

// Returns what the rack says as it refuses to start with these circuits.
fn complaint_about(circuits: [Str]) -> Text {
  var complaint = ""
  scenarios.run(main, autostart: false, () => {
    write_file("rig.json", rig_file(circuits))
    outcome = run_command(arguments.join(" "))
    expect outcome.exit_code == 2
    complaint = outcome.stderr
  })

  complaint
}

const wash = `{"number": 1, "phase": 1, "lamps": [1000, 650]}`
const spot = `{"number": 7, "phase": 2, "lamps": [2000]}`

test "a poll lists the circuits in order" {
  with_rack([spot, wash], () => {
    expect send("status\n") == "ok status\ncircuit=1 phase=1\ncircuit=7 phase=2\n"
    expect send("status 2") == "ok status 2\ncircuit=7 phase=2\n"
  })
}

test "a long list comes in pages that each fit one packet, and miss no circuit" {
  circuits = List.filled_by(512, i => `{"phase": 1, "lamps": [], "number": ` + "{i + 1}}")
  with_rack(circuits.map(circuit => circuit[..]), () => {
    var listed = List<Text>(), first = "1"
    loop {
      page = send("status {first}")
      expect page.size <= 1400
      for line in page.lines() {
        if line.starts_with("circuit=") { listed.push(line.cut(' ').0) }
      }

      first = page.trim().cut_text("next=").1 else break
    }

    expect listed == List.filled_by(512, i => "circuit={i + 1}")
  })
}

test "a bad command is told its usage, and anything else gets no reply" {
  with_rack([wash], () => {
    for command in ["status 0", "status 513", "status x", "status 1 2"] {
      expect send(command) == "error status: usage is status [FIRST_CIRCUIT]\n"
    }

    for noise in ["ok status\n", "error status: no", "hello", " "] { expect send(noise) == "" }
    expect send([0xff, 0]) == ""
  })
}

test "a bad rig file stops the rack from starting" {
  expect complaint_about([wash, wash]).contains("circuit 1 is listed twice")
}

test "a number that's out of range in the rig file is named" {
  expect complaint_about([`{"number": 1, "phase": 4, "lamps": []}`])
    .contains("phase must be 1 to 3")
}

test "the rack stops promptly when it's told to" {
  with_rack([wash], () => {
    since = checkpoint()
    send_sigterm()
    expect since.exit_codes() == [0] and checkpoint().at - since.at < 1000
  })
}
