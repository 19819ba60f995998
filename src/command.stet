// The text commands. Each is one datagram, and its reply is another, which begins with `ok` or
// `error` and then repeats the command, so that a desk can tell which one it answers.
import ./breaker { StillHot }
import ./circuit { NoSuchSocket, NotDimmable }
import ./curve { TopPercent }
import ./phase { Overload }
import ./rack { NoSuchCircuit, Rack }
import ./report
import ./rig { CircuitNumber, LampWatts }
import ./units { max_circuits }

const max_command_size = 64

table Verb | usage: Str {
  status   | "status [FIRST_CIRCUIT]"
  faults   | "faults [FIRST_CIRCUIT]"
  phases   | "phases"
  level    | "level CIRCUIT LEVEL"
  top      | "top CIRCUIT PERCENT"
  reset    | "reset CIRCUIT"
  learn    | "learn CIRCUIT"
  blow     | "blow CIRCUIT SOCKET"
  fit      | "fit CIRCUIT SOCKET WATTS"
  check    | "check [FIRST_CIRCUIT [LAST_CIRCUIT]]"
  cancel   | "cancel"
  results  | "results [FIRST_CIRCUIT]"
}

type Command =
  | status(CircuitNumber)
  | faults(CircuitNumber)
  | phases
  | level(circuit: Int, level: u8)
  | top(circuit: Int, top: TopPercent)
  | reset(circuit: Int)
  | learn(circuit: Int)
  | blow(circuit: Int, socket: Int)
  | fit(circuit: Int, socket: Int, watts: LampWatts)
  | check(first: CircuitNumber, last: CircuitNumber)
  | cancel
  | results(CircuitNumber)

fn first_circuit(numbers: [Int]) -> CircuitNumber? {
  match numbers {
    [] => 1
    [first] => CircuitNumber.of(first)
    else => none
  }
}

fn parse(verb: Verb, arguments: [Str]) -> Command? {
  var numbers = List<Int>()
  for argument in arguments { numbers.push(try argument.to_int()) }

  match (verb, numbers[..]) {
    (:status, _) => :status(try first_circuit(numbers))
    (:faults, _) => :faults(try first_circuit(numbers))
    (:phases, []) => :phases
    (:level, [circuit, level]) => :level(circuit, try u8.of(level))
    (:top, [circuit, percent]) => :top(circuit, try TopPercent.of(percent))
    (:reset, [circuit]) => :reset(circuit)
    (:learn, [circuit]) => :learn(circuit)
    (:blow, [circuit, socket]) => :blow(circuit, socket)
    (:fit, [circuit, socket, watts]) => :fit(circuit, socket, try LampWatts.of(watts))
    (:check, []) => :check(1, max_circuits)
    (:check, [only]) => :check(try CircuitNumber.of(only), try CircuitNumber.of(only))
    (:check, [first, last]) if first <= last =>
      :check(try CircuitNumber.of(first), try CircuitNumber.of(last))
    (:cancel, []) => :cancel
    (:results, _) => :results(try first_circuit(numbers))
    else => none
  }
}

// Returns the lines that follow the first one in the reply.
fn run(edit rack: Rack, command: Command) -> Text {
  // Only a `reset` that names a tripped circuit closes its breaker.
  claim every phase_at, phase in (old rack).phases {
    every at, circuit in phase.circuits {
      if circuit.breaker.is_tripped and command != :reset(circuit.number) {
        rack.phases[phase_at].circuits[at].breaker.is_tripped
      }
    }
  }

  match command {
    :status(first) => return report.status(rack, first)
    :faults(first) => return report.faults(rack, first)
    :phases => return report.phases(rack)
    :level(circuit, level) => rack.set_level(circuit, level)
    :top(circuit, top) => rack.set_top(circuit, top)
    :reset(circuit) => rack.reset(circuit)
    :learn(circuit) => rack.relearn(circuit)
    :blow(circuit, socket) => rack.blow(circuit, socket)
    :fit(circuit, socket, watts) => rack.fit(circuit, socket, watts)
    :check(first, last) => rack.check(first, last)
    :cancel => rack.cancel_check()
    :results(first) => return report.results(rack, first)
  }

  ""
}

// A datagram that begins with a verb, and so is owed a reply. `command` is none if its arguments
// are bad.
pub type Request { verb: Verb, command: Command?, echo: Text }

// A reply never begins with a verb, so two servers can't be made to answer each other forever.
pub fn read_request(datagram: [u8]) -> Request? {
  if datagram.size > max_command_size { return none }
  words = (try datagram.utf8()).words().list()
  verb = try Verb.from_name(try words.first())
  Request { verb, command: parse(verb, words[1..]), echo: words.join(" ") }
}

pub fn Request.answer(self, edit rack: Rack) -> Text {
  command = @command else return "error {@verb.name}: usage is {@verb.usage}\n"
  lines = run(edit rack, command) catch e {
    reason: Text = match e {
      NoSuchCircuit(_) => "there's no such circuit"
      StillHot(_) => "the breaker is still hot"
      NoSuchSocket(_) => "there's no such socket"
      NotDimmable(_) => "a switched circuit gets full power or none"
      Overload(overload) => "{overload}"
    }

    return "error {@echo}: {reason}\n"
  }

  "ok {@echo}\n{lines}"
}
