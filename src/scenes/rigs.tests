// Writes the rig files that the scenes start the rack with.

// Unless it's told otherwise, this is a circuit on phase 1 whose breaker won't trip. A field that's
// none is left out of the file, so that the rack's own default applies.
pub fn circuit(
  number: Int,
  lamps: [Int],
  priority: Str? = none,
  curve: Str? = none,
  phase: Int = 1,
  breaker_amps: Int? = 100,
  preheat_percent: Int? = none,
  top_percent: Int? = none,
) -> Text {
  var fields = "\"number\": {number}, \"phase\": {phase}, \"lamps\": {lamps}"
  if priority is some(name) { fields.add(", \"priority\": \"{name}\"") }
  if curve is some(name) { fields.add(", \"curve\": \"{name}\"") }
  if breaker_amps is some(amps) { fields.add(", \"breaker_amps\": {amps}") }
  if preheat_percent is some(percent) { fields.add(", \"preheat_percent\": {percent}") }
  if top_percent is some(percent) { fields.add(", \"top_percent\": {percent}") }
  "\{{fields}}"
}

// With no preheat, its lamps start cold, and it draws nothing while it's dark.
pub fn unheated_32_amp(number: Int, lamps: [Int], priority: Str, curve: Str = "linear") -> Text {
  circuit(number, lamps, priority, curve, breaker_amps: 32, preheat_percent: 0)
}

// These two have the rack's defaults for everything, including its 10 A breaker.
pub const wash: Text = circuit(1, [1000, 650], breaker_amps: none)
pub const spot: Text = circuit(7, [2000], phase: 2, breaker_amps: none)

// At the default 230 V, 40 A are enough for 9,200 W.
pub fn rig_file(circuits: [Text], supply: Str = `"phase_limit_amps": [40, 40, 40]`) -> Text {
  "\{{supply}, \"circuits\": [{circuits.join(",")}]}"
}
