// The lines that answer a poll.
import ./breaker { trip_heat }
import ./circuit { Circuit }
import ./curve { full_drive }
import ./likely
import ./monitor { Finding }
import ./phase { Phase }
import ./rack { Rack }
import ./rig { CircuitNumber }
import ./units { microamps_per_amp, ticks_per_second }

// This leaves room for a reply's first and last lines in a datagram that Ethernet won't fragment.
const max_page_size = 1300

// The totals of `results` take up to 52 bytes, which is 29 more than those of `faults`.
const max_results_size = max_page_size - 29

fn percent(part: Int, whole: Int) -> Text { (100.0 * F64(part) / F64(whole)).to_fixed(1) }

fn amps(current: Int) -> Text { (F64(current) / F64(microamps_per_amp)).to_fixed(2) }

fn lamp_fields(circuit: Circuit, finding: Finding) -> Text {
  match finding {
    :unknown(reason) => "lamps=unknown why={reason.name}"
    :normal => "lamps=ok"
    :extra(watts) => "lamps=extra watts={watts}"
    :lost(watts) => {
      guess = likely.explain(circuit.listed_lamps(), watts)
      named = guess.map(lamps => "{lamps.count}x{lamps.watts}") else "mixed"
      "lamps=lost watts={watts} likely={named}"
    }
  }
}

fn level_fields(circuit: Circuit) -> Text {
  if circuit.top < 100 {
    "level={circuit.level} top={circuit.top}"
  } else {
    "level={circuit.level}"
  }
}

fn circuit_line(circuit: Circuit) -> Text {
  fields = [
    "circuit={circuit.number}",
    "phase={circuit.phase}",
    level_fields(circuit),
    "state={circuit.state.name}",
    "output={percent(circuit.drive, full_drive)}",
    "amps={amps(circuit.current)}",
    "heat={percent(circuit.breaker.heat, trip_heat)}",
    "normal={circuit.monitor.normal_watts.map(watts => "{watts}") else "unlearned"}",
    lamp_fields(circuit, circuit.monitor.finding()),
  ]
  "{fields.join(" ")}\n"
}

// If the circuits don't all fit, the last line says where to go on from.
fn page_of(
  circuits: [Circuit],
  first: CircuitNumber,
  max_size: Size,
  line_of: fn(Circuit) -> Text,
) -> Text {
  var page = ""
  for circuit in circuits {
    if circuit.number < first { continue }
    line = line_of(circuit)
    if page.size + line.size > max_size { return "{page}next={circuit.number}\n" }
    page.add(line)
  }

  page
}

pub fn status(rack: Rack, first: CircuitNumber) -> Text {
  page_of(rack.circuits(), first, max_page_size, circuit_line)
}

// The totals include the circuits that can't be measured, so that an empty list isn't taken for
// good news.
pub fn faults(rack: Rack, first: CircuitNumber) -> Text {
  circuits = rack.circuits()
  faulty = circuits.filter(
    circuit => circuit.breaker.is_tripped or circuit.monitor.finding() is :lost(_) | :extra(_)
  )
  unknown = circuits.count(circuit => circuit.monitor.finding() is :unknown(_))
  "faults={faulty.size} unknown={unknown}\n{page_of(faulty, first, max_page_size, circuit_line)}"
}

// A circuit that has no result has no line. The listed lamps are still those that it was tested
// with, since fitting one forgets the result.
fn result_line(circuit: Circuit) -> Text {
  record = circuit.check.record else return ""
  lamps = match record.outcome {
    :measured(finding) => lamp_fields(circuit, finding)
    :unknown(obstacle) => "lamps=unknown why={obstacle.name}"
  }

  "circuit={circuit.number} age={record.age_ticks / ticks_per_second} {lamps}\n"
}

pub fn results(rack: Rack, first: CircuitNumber) -> Text {
  circuits = rack.circuits()
  outcomes = circuits.filter_map(circuit => circuit.check.record?.outcome)
  totals = [
    "left={circuits.count(circuit => circuit.check.is_due())}",
    "ok={outcomes.count(outcome => outcome is :measured(:normal))}",
    "faults={outcomes.count(outcome => outcome is :measured(:lost(_) | :extra(_)))}",
    "unknown={outcomes.count(outcome => outcome is :unknown(_))}",
    "untested={circuits.size - outcomes.size}",
  ]
  "{totals.join(" ")}\n{page_of(circuits, first, max_results_size, result_line)}"
}

fn phase_line(phase: Phase) -> Text {
  fields = [
    "phase={phase.number}",
    "amps={amps(phase.current())}",
    "peak={amps(phase.peak)}",
    "limit={amps(phase.limit)}",
    "reduced={phase.circuits.count(circuit => circuit.state is :reduced)}",
  ]
  "{fields.join(" ")}\n"
}

pub fn phases(rack: Rack) -> Text { rack.phases.map(phase_line).join("") }
