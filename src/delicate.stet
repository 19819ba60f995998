// Keeps a check from tripping a breaker that only just carries its circuit's preheat.
//
// Lamps that lose their preheat cool, and draw more when it comes back. Most breakers can take
// that, so a test may have the stage's preheat. Preheat whose breaker might not is delicate, and a
// test could cost it current in three ways. Each has its own remedy:
//
// 1. The test could take that current itself. So `reserved` keeps it from the test.
// 2. The lamps whose preheat the test did take come back cooler, and could crowd it out. So a
//    `Guard` has it served ahead of them, in the last round of sharing.
// 3. If it's already short, it has whatever the others leave, and any lamp that a test warms or
//    cools changes that. So `must_tests_wait` then leaves each test only its own preheat.
import ./demand { Demand, Kind }
import ./rig { Amps }
import ./sharing
import ./units { Current, Load, max_circuits, microamps_per_amp }

// However preheat is interrupted, it heats a breaker at most 27% more than it does once it has
// settled. A breaker takes 28% more heat than its rated current gives, so that much is no danger.
pub fn is_delicate(kind: Kind, settled: Load, breaker_rating: Amps) -> Bool {
  kind is :preheat and settled > breaker_rating * microamps_per_amp
}

// The part of a grant that no test may have, which is all of it unless it's harmless stage preheat.
pub fn reserved(demand: Demand, grant: Current) -> Current {
  is_stage_preheat = demand.kind is :preheat and demand.priority is not :safety
  if is_stage_preheat and not demand.is_delicate { 0 } else { grant }
}

// A test has disturbed its phase if any circuit's grant, even its own, isn't what the desk's
// demands alone would have made it.
pub fn is_disturbed(for_desk: [Current], with_test: [Current]) -> Bool { with_test != for_desk }

// Each circuit has one. It goes up when a test disturbs the phase, and stays up for as long as the
// circuit is unlit and has all of its preheat.
pub type Guard { pub readonly is_up: Bool = false }

pub fn Guard.new() -> Guard { Guard {} }

pub fn Guard.tick(edit self, is_disturbed: Bool, has_all_preheat: Bool) {
  @is_up = (@is_up or is_disturbed) and has_all_preheat
}

// Says whether a circuit is served ahead of the rest of the preheat.
pub fn is_guarded(demand: Demand) -> Bool {
  demand.kind is :preheat and demand.is_delicate and demand.is_guard_up
}

// Says whether any delicate preheat is short of current, or is going to be.
pub fn must_tests_wait(demands: [Demand], limit: Current) -> Bool {
  proved require demands.size <= max_circuits

  if not demands.any(demand => demand.is_delicate) { return false }
  peaks = demands.map(at_peak)
  for at, grant in sharing.share(peaks, limit) {
    if peaks[at].is_delicate and grant < peaks[at].wanted { return true }
  }

  false
}

// The most that a demand will come to, since hot lamps draw more as they cool to their preheat.
fn at_peak(demand: Demand) -> Demand {
  if demand.kind is not :preheat { return demand }
  Demand { ..demand, wanted: max(demand.wanted, demand.settled) }
}
