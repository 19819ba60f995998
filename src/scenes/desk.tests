// What a desk can do in a scene, once `with_rack` in main.tests has started the rack.
import tasks
import server/scenarios { udp_connect_to, wait, write_bytes }
import ../artnet { packet }

// Sends a datagram and returns the reply, which is empty if none comes.
pub fn send(datagram: [u8], from: Str = "desk") -> Text {
  write_bytes(from, datagram, 100ms).bytes().utf8_lossy()
}

// Unlike `send`, this doesn't spend 100 ms waiting for a reply that never comes.
pub fn send_frame(levels: [u8]) { _ = write_bytes("desk", packet(levels), 0ms) }

// Sends a command that has to succeed.
pub fn order(command: Str) { expect send(command) == "ok {command}\n" }

// Has each command sent at the same moment by a desk of its own. They all have to succeed.
pub fn order_at_once(commands: [Str]) {
  for command in commands { udp_connect_to(command, 8090) }
  replies = simulate(only: [], () => tasks.map(commands, command => send(command, from: command)))
  expect replies == commands.map(command => "ok {command}\n")
}

// Raises these circuits to full 8 seconds apart, and gives the last of them that long too.
pub fn light_one_by_one(numbers: [Int]) {
  for number in numbers {
    order("level {number} 255")
    wait(8s)
  }
}

// Checks every circuit, and returns as soon as none is left.
pub fn run_check() {
  order("check")
  while poll("results", "left") != "0" { wait(5ms) }
}

// Returns the named fields of each line of a poll's reply that has them, joined by commas.
pub fn poll(command: Str, names: Str) -> Text {
  var found = List<Text>()
  for line in send(command).lines() {
    values = names.words().filter_map(name => {
      line.words().filter_map(field => field.strip_prefix("{name}=")).first()
    })

    if not values.is_empty() { found.push(values.join(" ")) }
  }

  found.join(", ")
}

// Returns a number from one circuit's line of `status`.
pub fn reading(number: Int, name: Str) -> F64 {
  poll("status {number}", name).cut(',').0.to_float() else panic("that field is a number")
}

// Returns the line of `results` that counts them.
pub fn totals(first: Int = 1) -> Text { send("results {first}").lines()[1] }

// Follows a poll from page to page, as a desk would, and returns the circuits that it lists.
pub fn all_pages(verb: Str) -> List<Int> {
  var listed = List<Int>(), first = 1
  loop {
    // A reply repeats its command, so use the longest.
    page = send("{verb} {first.zero_pad(63 - verb.size)}")
    expect page.size <= 1400
    listed += page.words().filter_map(field => (try field.strip_prefix("circuit=")).to_int())
    next = page.trim().cut_text("next=").1?.to_int() else return listed
    expect next > first
    first = next
  }
}

// Polls in every tick for this long, and returns each different answer.
pub fn watch(command: Str, names: Str, length: Duration) -> List<Text> {
  until = Clock.monotonic() + length  // A checkpoint would let several ticks go by.
  var seen = List<Text>()
  while Clock.monotonic() < until {
    _ = seen.push_unique(poll(command, names))
    wait(5ms)
  }

  seen
}

// Polls in every tick for this long, and returns a circuit's lowest output.
pub fn lowest_output(number: Int, length: Duration) -> F64 {
  outputs = watch("status {number}", "output", length)
  outputs.filter_map(each => each.cut(',').0.to_float()).min() else panic("it was polled")
}
