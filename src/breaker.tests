// Returns how many whole seconds a cold 10 A breaker lasts, or none if it lasts five minutes.
fn seconds_to_trip(tenths_of_an_amp: Int) -> Int? {
  var breaker = Breaker(10)
  for tick in 0..300 * ticks_per_second {
    breaker.carry(tenths_of_an_amp * 100_000)
    if breaker.is_tripped { return tick / ticks_per_second }
  }

  none
}

test "a greater overload trips a breaker sooner" {
  // These are 20 s * ln(n^2 / (n^2 - 1.28)), at n times the rating.
  expect seconds_to_trip(113) is none
  expect seconds_to_trip(115) == 68
  expect seconds_to_trip(145) == 18
  expect seconds_to_trip(200) == 7
  expect seconds_to_trip(1000) == 0
}

test "a tripped breaker can't be reset for about 14 seconds, and never resets itself" {
  var breaker = Breaker(10)
  while not breaker.is_tripped { breaker.carry(20_000_000) }

  for _ in 0..13 * ticks_per_second { breaker.carry(0) }
  expect breaker.reset() fails StillHot {}

  for _ in 0..each(1, 600) * ticks_per_second { breaker.carry(0) }
  expect breaker.is_tripped
  breaker.reset()
  expect not breaker.is_tripped
}
