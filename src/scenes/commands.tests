// Commands, their replies and pages, and the limit on how many a desk may send.
import tasks
import server/scenarios { checkpoint, udp_connect_to, wait }
import ../artnet { packet }
import ../main { with_rack }
import ./desk { all_pages, order, order_at_once, poll, send }
import ./rigs { circuit, spot, wash }

with scenarios

test "a poll lists the circuits in order" {
  with_rack([spot, wash], () => {
    expect poll("status\n", "circuit phase") == "1 1, 7 2"
    expect poll("status 2", "circuit") == "7"
  })
}

test "a long list comes in pages that each fit one packet, and miss no circuit" {
  circuits = List.filled_by(512, i => circuit(i + 1, [], breaker_amps: none))
  with_rack(circuits, () => {
    expect all_pages("status") == List.filled_by(512, i => i + 1)
  })
}

test "faults come in pages too, and each page counts all of them" {
  circuits = List.filled_by(40, i => circuit(i + 1, [100], phase: i % 3 + 1, breaker_amps: none))
  with_rack(circuits, () => {
    _ = send(packet([255; 39]))
    wait(3s)
    blown = List.filled_by(40, i => i + 1).filter(number => number % 4 != 0)
    for number in blown { order("blow {number} 1") }
    wait(2s)

    expect poll("faults", "next") != ""
    expect all_pages("faults") == blown
    expect poll("faults 36", "faults unknown circuit") == "30 1, 37, 38, 39"
    expect send("faults 40") == "ok faults 40\nfaults=30 unknown=1\n"
  })
}

test "a bad command is told its usage, and anything else gets no reply" {
  with_rack([wash], () => {
    for command in ["status 0", "status 513", "status x", "status 1 2"] {
      expect send(command) == "error status: usage is status [FIRST_CIRCUIT]\n"
    }

    for noise in ["ok status\n", "error status: no", "hello", " "] { expect send(noise) == "" }
    expect send([0xff, 0]) == ""
  })
}

test "a command with too few numbers or too many is refused" {
  with_rack([wash], () => {
    for command in [
      "phases 1", "level 1", "level 1 2 3", "reset", "learn 1 1", "blow 1", "fit 1 1",
    ] {
      verb = command.cut(' ').0
      expect send(command).starts_with("error {verb}: usage is {verb}")
    }
  })
}

test "a command may have 64 bytes, and no more" {
  with_rack([wash], () => {
    expect send("level 1 10".pad_end(64)) == "ok level 1 10\n"
    expect send("level 1 20".pad_end(65)) == ""
    expect poll("status", "level") == "10"
  })
}

test "a level that can't be set is refused" {
  with_rack([wash], () => {
    expect send("level 2 10") == "error level 2 10: there's no such circuit\n"
    expect send("level 1 256") == "error level: usage is level CIRCUIT LEVEL\n"
    expect poll("status", "level") == "0"
  })
}

test "a flood of commands is cut off, but frames are still followed" {
  with_rack([wash], () => {
    since = checkpoint()
    answers = tasks.map_index(20, at => {
      sender = "sender-{at}"
      udp_connect_to(sender, 8090)
      var answered = 0
      while answered < 200 and send("phases", from: sender) != "" { answered += 1 }
      answered
    })

    expect 1000 <= answers.sum() <= 1000 + (checkpoint().at - since.at) / 2

    _ = send(packet([77, 0]))
    expect poll("status", "level") == "77"
  })
}

test "a desk may send a burst of 1,000 commands, and 500 more after a second" {
  with_rack([wash], () => {
    for at in 0..100 { udp_connect_to("sender-{at}", 8090) }
    for count in [1000, 500] {
      since = checkpoint()
      replies = tasks.map_index(
        100,
        at => List.filled_by(count / 100, _ => send("reset 1", from: "sender-{at}")),
      )
      expect replies.sum(own => own.count(reply => reply == "ok reset 1\n")) == count
      expect checkpoint().at - since.at <= 100  // Any slower, and it wouldn't be a burst.
      wait(1s)
    }
  })
}

test "datagrams that are ignored don't use up a desk's commands" {
  art_sync = concat(["Art-Net\0", [0x00, 0x52, 0, 14, 0, 0]])
  with_rack([wash], () => {
    for at in 0..100 { udp_connect_to("sender-{at}", 8090) }
    replies = tasks.map_index(100, at => {
      for _ in 0..15 { _ = send(art_sync, from: "sender-{at}") }
      List.filled_by(10, _ => send("reset 1", from: "sender-{at}"))
    })

    expect replies.sum(own => own.count(reply => reply == "ok reset 1\n")) == 1000
  })
}

test "desks that send at once each get their own reply, and no command is lost" {
  with_rack([wash, spot], () => {
    order_at_once(["level 1 10", "level 7 70", "fit 1 3 100", "blow 7 1"])
    expect poll("status", "level") == "10, 70"
    order("blow 1 3")
  })
}
