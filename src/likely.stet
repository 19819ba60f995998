// Turns a measured loss into the lamps that have most likely blown.
import ./rig { LampWatts }

// How far a measured loss may be from the true one.
const tolerance_watts = 5

pub data Guess { count: Int, watts: LampWatts }

// Returns the fewest of a circuit's lamps, all of one wattage, that explain a loss, or none if no
// one wattage does.
pub fn explain(lamps: [LampWatts], lost_watts: Size) -> Guess? {
  require lamps.size <= rig.max_lamps

  // The circuit has these lamps, and no others of its own come closer in the same number.
  claim if result is some(guess) {
    1 <= guess.count <= lamps.count(lamp => lamp == guess.watts)
      and (guess.count * guess.watts - lost_watts).abs() <= 5
      and every watts in lamps {
        if guess.count <= lamps.count(lamp => lamp == watts) {
          (guess.count * guess.watts - lost_watts).abs() <= (guess.count * watts - lost_watts).abs()
        }
      }
  }

  claim every watts in lamps {
    every count in 1..=lamps.count(lamp => lamp == watts) {
      if (count * watts - lost_watts).abs() <= 5 { result is some(guess) and guess.count <= count }
    }
  }

  for count in 1..=lamps.size {
    candidates = lamps.filter(watts => lamps.count(lamp => lamp == watts) >= count)
    nearest = try candidates.min_by(watts => (count * watts - lost_watts).abs())
    if (count * nearest - lost_watts).abs() <= tolerance_watts {
      return Guess { count, watts: nearest }
    }
  }

  none
}

test "a loss is put down to the fewest lamps that match it" {
  lamps: List<LampWatts> = [650, 500, 1000, 575, 570, 500, 650]
  expect explain(lamps, 998) == Guess { count: 1, watts: 1000 }
  expect explain(lamps, 574) == Guess { count: 1, watts: 575 }
  expect explain(lamps, 1303) == Guess { count: 2, watts: 650 }
  expect explain(lamps, 1650) is none
  expect explain([], 500) is none
}

test "a wattage that the circuit has too few of is passed over, even if it's nearer" {
  expect explain([500, 502, 502], 1000) == Guess { count: 2, watts: 502 }
  expect explain([500, 300, 700], 1000) is none
}
