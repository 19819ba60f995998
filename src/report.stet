// The lines that answer a poll.
import ./breaker { trip_heat }
import ./circuit { Circuit }
import ./curve { full_drive }
import ./likely
import ./phase { Phase }
import ./rack { Rack }
import ./rig { CircuitNumber }
import ./units { microamps_per_amp }

// This leaves room for a reply's first and last lines in a datagram that Ethernet won't fragment.
const max_page_size = 1300

fn percent(part: Int, whole: Int) -> Text { (100.0 * F64(part) / F64(whole)).to_fixed(1) }

fn amps(current: Int) -> Text { (F64(current) / F64(microamps_per_amp)).to_fixed(2) }

fn lamp_fields(circuit: Circuit) -> Text {
  match circuit.monitor.finding() {
    :unknown(reason) => "lamps=unknown why={reason.name}"
    :normal => "lamps=ok"
    :extra(watts) => "lamps=extra watts={watts}"
    :lost(watts) => {
      guess = likely.explain(circuit.listed_lamps(), watts)
      named = guess.map(lamps => "{lamps.count}x{lamps.watts}") else "mixed"
      "lamps=lost watts={watts} likely={named}"
    }
  }
}

fn circuit_line(circuit: Circuit) -> Text {
  fields = [
    "circuit={circuit.number}",
    "phase={circuit.phase}",
    "level={circuit.level}",
    "state={circuit.state.name}",
    "output={percent(circuit.drive, full_drive)}",
    "amps={amps(circuit.current)}",
    "heat={percent(circuit.breaker.heat, trip_heat)}",
    "normal={circuit.monitor.normal_watts.map(watts => "{watts}") else "unlearned"}",
    lamp_fields(circuit),
  ]
  "{fields.join(" ")}\n"
}

// If the circuits don't all fit, the last line says where to go on from.
fn page_of(circuits: [Circuit], first: CircuitNumber) -> Text {
  var page = ""
  for circuit in circuits {
    if circuit.number < first { continue }
    line = circuit_line(circuit)
    if page.size + line.size > max_page_size { return "{page}next={circuit.number}\n" }
    page.add(line)
  }

  page
}

pub fn status(rack: Rack, first: CircuitNumber) -> Text { page_of(rack.circuits(), first) }

// The totals include the circuits that can't be measured, so that an empty list isn't taken for
// good news.
pub fn faults(rack: Rack, first: CircuitNumber) -> Text {
  circuits = rack.circuits()
  faulty = circuits.filter(
    circuit => circuit.breaker.is_tripped or circuit.monitor.finding() is :lost(_) | :extra(_)
  )
  unknown = circuits.count(circuit => circuit.monitor.finding() is :unknown(_))
  "faults={faulty.size} unknown={unknown}\n{page_of(faulty, first)}"
}

fn phase_line(phase: Phase) -> Text {
  fields = [
    "phase={phase.number}",
    "amps={amps(phase.current())}",
    "peak={amps(phase.peak)}",
    "limit={amps(phase.limit)}",
    "reduced={phase.circuits.count(circuit => circuit.state is :reduced)}",
  ]
  "{fields.join(" ")}\n"
}

pub fn phases(rack: Rack) -> Text { rack.phases.map(phase_line).join("") }
