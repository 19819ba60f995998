// A thermal circuit breaker. Its heat follows the square of the current, with a lag.
import ./rig { Amps }
import ./units { Current, microamps_per_amp, ticks_per_second }

// Heat is counted in billionths of what the rated current would bring the breaker to.
const rated_heat = 1_000_000_000

// The most is from a thousand times the rated current.
pub type Heat = Int where 0 <= it <= 1_000_000 * rated_heat

// A breaker can carry 113% of its rating forever, and 1.13 squared is 1.28.
pub const trip_heat = 1_280_000_000
const reset_heat = trip_heat / 2

const lag_ticks = 20 * ticks_per_second

pub type Breaker {
  pub readonly rating: Amps,
  pub readonly heat: Heat = 0,
  pub readonly is_tripped: Bool = false,
}
  claim @is_tripped or @heat < trip_heat

pub data StillHot {}

pub fn Breaker.new(rating: Amps) -> Breaker { Breaker { rating } }

// The heat that this current would bring the breaker to in the end.
pub fn Breaker.final_heat(self, current: Current) -> Heat {
  thousandths = current * 1000 / (@rating * microamps_per_amp)
  thousandths * thousandths * (rated_heat / 1_000_000)
}

// Runs the breaker for one tick.
pub fn Breaker.carry(edit self, current: Current) {
  claim @is_tripped == (old @is_tripped or @heat >= trip_heat)

  @heat = (@heat * (lag_ticks - 1) + @final_heat(current)) / lag_ticks
  if @heat >= trip_heat { @is_tripped = true }
}

pub fn Breaker.after_tick(self, current: Current) -> Breaker {
  var breaker = self
  breaker.carry(current)
  breaker
}

// Does nothing to a breaker that hasn't tripped, so it's safe for a desk to ask twice.
pub fn Breaker.reset(edit self) {
  claim fails == (old @is_tripped and old @heat > trip_heat / 2)
  claim @is_tripped == fails and @heat == old @heat

  if @is_tripped and @heat > reset_heat { fail StillHot {} }
  @is_tripped = false
}
