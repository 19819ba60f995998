// One circuit's part in a rig check: where it is in line, and its latest result.
import ./monitor { Finding }
import ./units { ticks_per_second }

const max_test_ticks = 20 * ticks_per_second

pub type Progress = idle | in_line | under_test(ticks: Size)

// Why a test can't go on.
pub type Obstacle = tripped | in_use | hot | no_room

// What the check does with a circuit in one tick.
pub type Turn =
  | wait  // It isn't this circuit's turn.
  | test
  | stop(Obstacle)

pub type Measurement = Finding where it is not :unknown(_)

pub type Outcome = measured(Measurement) | unknown(Obstacle)

pub data Record { outcome: Outcome, age_ticks: Size = 0 }

pub type Check { pub readonly progress: Progress = :idle, pub readonly record: Record? = none }

pub fn Check.new() -> Check { Check {} }

pub fn Check.is_due(self) -> Bool { @progress is not :idle }

fn Check.ticks_tested(self) -> Size {
  if @progress is :under_test(ticks) { ticks } else { 0 }
}

pub fn Check.is_out_of_time(self) -> Bool { @ticks_tested() >= max_test_ticks }

pub fn Check.join_line(edit self) {
  if @progress is :idle { @progress = :in_line }
}

pub fn Check.cancel(edit self) { @progress = :idle }

pub fn Check.forget(edit self) { @record = none }

pub fn Check.age(edit self) {
  if edit @record is some(record) { record.age_ticks += 1 }
}

fn Check.finish(edit self, outcome: Outcome) {
  @progress = :idle
  @record = Record { outcome }
}

// Ends a tick in which it was this circuit's turn. The finding has to come from that tick's
// reading, since an earlier one could miss a lamp that has just blown.
pub fn Check.take_turn(edit self, turn: Turn, finding: Finding) {
  proved require turn is :stop(_) or (turn is :test and not @is_out_of_time())

  if finding is not :unknown(_) { return @finish(:measured(finding)) }
  if turn is :stop(obstacle) { return @finish(:unknown(obstacle)) }
  @progress = :under_test(@ticks_tested() + 1)
}
