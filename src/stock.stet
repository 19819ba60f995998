// The wattages of lamp that the theater uses, which turn a measured loss into a likely lamp.
import ./rig { LampWatts, max_lamps }

// How far a measured loss may be from the true one.
const tolerance_watts = 5

pub data Guess { count: Int, watts: LampWatts }

pub type Stock { wattages: List<LampWatts> = [] }

pub fn Stock.new() -> Stock { Stock {} }

pub fn Stock.add(edit self, watts: LampWatts) { _ = @wattages.push_unique(watts) }

// Returns the fewest lamps of one wattage that explain a loss, or none if no one wattage does.
pub fn Stock.explain(self, lost_watts: Size) -> Guess? {
  claim if result is some(guess) {
    1 <= guess.count <= 12
      and @wattages.has(guess.watts)
      and (guess.count * guess.watts - lost_watts).abs() <= 5
      and every watts in @wattages {
        (guess.count * guess.watts - lost_watts).abs() <= (guess.count * watts - lost_watts).abs()
      }
  }

  claim every lamps in 1..=12 {
    every watts in @wattages {
      if (lamps * watts - lost_watts).abs() <= 5 { result is some(guess) and guess.count <= lamps }
    }
  }

  for count in 1..=max_lamps {
    nearest = try @wattages.min_by(watts => (count * watts - lost_watts).abs())
    if (count * nearest - lost_watts).abs() <= tolerance_watts {
      return Guess { count, watts: nearest }
    }
  }

  none
}

test "a loss is put down to the fewest lamps that match it" {
  stock = Stock { wattages: [650, 500, 1000, 575, 570] }
  expect stock.explain(998) == Guess { count: 1, watts: 1000 }
  expect stock.explain(574) == Guess { count: 1, watts: 575 }
  expect stock.explain(1303) == Guess { count: 2, watts: 650 }
  expect stock.explain(1650) is none
  expect Stock().explain(500) is none
}
