fn dimmed(priority: Priority, steady: Size, surge: Size = 0) -> Demand {
  Demand { priority, kind: :dimmed, wanted: steady + surge, steady }
}

fn demand(priority: Priority, kind: Kind, wanted: Size) -> Demand {
  Demand { priority, kind, wanted, steady: 0 }
}

test "the least important circuits give way first, and equals give way in proportion" {
  demands = [dimmed(:low, 30), dimmed(:normal, 20), dimmed(:normal, 40), dimmed(:high, 10)]
  expect share(demands, 100) == [30, 20, 40, 10]
  expect share(demands, 80) == [10, 20, 40, 10]
  expect share(demands, 40) == [0, 10, 20, 10]
  expect share(demands, 5) == [0, 0, 0, 5]
}

test "surges have the spare current one by one, and don't dim a lamp that's as important" {
  demands = [dimmed(:normal, 10, surge: 90), dimmed(:high, 10, surge: 20), dimmed(:normal, 10)]
  expect share(demands, 60) == [20, 30, 10]
  expect share([dimmed(:low, 10, surge: 90), dimmed(:low, 10, surge: 90)], 60) == [50, 10]
}

test "a surge takes spare current and preheat, and then dips the least important dimmers evenly" {
  demands = [
    dimmed(:low, 10),
    dimmed(:normal, 40),
    dimmed(:high, 30, surge: 200),
    dimmed(:low, 20),
    demand(:high, :preheat, 5),
  ]
  expect share(demands, 305) == [10, 40, 230, 20, 5]
  expect share(demands, 200) == [10, 40, 130, 20, 0]
  expect share(demands, 160) == [10, 40, 90, 20, 0]
  expect share(demands, 145) == [5, 40, 90, 10, 0]
  expect share(demands, 120) == [0, 30, 90, 0, 0]
  expect share(demands, 80) == [0, 0, 80, 0, 0]
}

test "surges that dip others are served by priority, and then in order" {
  demands = [
    dimmed(:normal, 10, surge: 90),
    dimmed(:high, 10, surge: 90),
    dimmed(:high, 10, surge: 90),
    dimmed(:low, 10),
  ]
  expect share(demands, 95) == [30, 30, 30, 5]
  expect share(demands, 80) == [20, 30, 30, 0]
  expect share(demands, 65) == [5, 30, 30, 0]
  expect share(demands, 45) == [0, 30, 15, 0]
}

test "nothing is dipped for one surge while another is beyond three times its steady current" {
  demands = [dimmed(:high, 10, surge: 90), dimmed(:normal, 10, surge: 90), dimmed(:low, 10)]
  expect share(demands, 90) == [50, 30, 10]
}

test "a dimmer that's at its level keeps its surge, except from a more important one's boost" {
  starting = dimmed(:normal, 10, surge: 90)
  at_level = Demand { ..dimmed(:normal, 10, surge: 40), place: 50 }
  expect share([starting, at_level], 70) == [20, 50]
  expect share([starting, at_level, dimmed(:low, 10)], 75) == [25, 50, 0]
  expect share([starting, at_level, dimmed(:low, 30)], 50) == [20, 30, 0]
  expect share([dimmed(:high, 10, surge: 90), at_level, dimmed(:normal, 10)], 70) == [30, 30, 10]
}

test "a dimmer that has gone short makes it up ahead of a new surge, but not from one that's on" {
  short = Demand { ..dimmed(:normal, 10, surge: 90), place: 60, drawn: 30 }
  on = Demand { ..dimmed(:normal, 10, surge: 10), place: 20, drawn: 20 }
  expect share([dimmed(:normal, 10, surge: 90), short], 75) == [15, 60]
  expect share([short, on], 60) == [40, 20]
  expect share([Demand { ..short, drawn: 15 }, on, dimmed(:low, 20)], 40) == [20, 20, 0]
}

test "a switched circuit that has power shields only the dimmers that are more important" {
  dimmers = [dimmed(:high, 20, surge: 90), dimmed(:normal, 20), dimmed(:low, 10)]
  expect share(dimmers + [demand(:low, :switched(:on), 5)], 55) == [30, 20, 0, 5]
  expect share(dimmers + [demand(:normal, :switched(:on), 5)], 55) == [50, 0, 0, 5]
  expect share(dimmers + [demand(:low, :switched(:off), 16)], 55) == [55, 0, 0, 0]
}

test "safety lighting takes even its surge from the stage" {
  expect share([dimmed(:high, 50), dimmed(:safety, 5, surge: 45)], 60) == [10, 50]
}

test "a switched circuit that doesn't fit leaves its room to others" {
  demands = [demand(:high, :switched(:off), 50), dimmed(:low, 40)]
  expect share(demands, 50) == [50, 0]
  expect share(demands, 49) == [0, 40]
}

test "a switched circuit that's on isn't put out for an equal that's starting" {
  demands = [demand(:normal, :switched(:off), 50), demand(:normal, :switched(:on), 20)]
  expect share(demands, 60) == [0, 20]
}

test "preheat gets only what lit circuits leave" {
  expect share([demand(:high, :preheat, 10), dimmed(:low, 10, surge: 15)], 30) == [5, 25]
}

test "a test may have what's left by lit circuits, their surges and the safety preheat" {
  demands = [
    dimmed(:low, 10, surge: 15),
    demand(:low, :switched(:on), 5),
    demand(:safety, :preheat, 4),
    demand(:high, :preheat, 10),
  ]
  (limit, room) = each((100, 66), (40, 6), (34, 0), (20, 0))
  expect room_for_test(demands, share(demands, limit), limit) == room
}

test "the least important preheat gives way to a test first" {
  demands = [
    demand(:low, :preheat, 10),
    demand(:high, :preheat, 10),
    demand(:normal, :preheat, 10),
    demand(:safety, :preheat, 10),
    dimmed(:low, 10),
  ]
  grants = share(demands, 60)
  expect share_with_test(demands, grants, 60, 2, 20) == [10, 10, 20, 10, 10]
  expect share_with_test(demands, grants, 60, 2, 25) == [5, 10, 25, 10, 10]
  expect share_with_test(demands, grants, 60, 2, 40) == [0, 0, 40, 10, 10]
  expect share_with_test(demands, grants, 60, 3, 45) == [0, 5, 0, 45, 10]
}

test "delicate preheat is kept from a test, but goes first only once it's guarded" {
  (is_guard_up, grants) = each((false, [10, 5]), (true, [5, 10]))
  demands = [
    demand(:high, :preheat, 10),
    Demand { ..demand(:low, :preheat, 10), is_delicate: true, is_guard_up },
  ]
  expect room_for_test(demands, share(demands, 30), 30) == 20
  expect share(demands, 15) == grants
  expect share(demands + [dimmed(:low, 10, surge: 5)], 15) == [0, 0, 15]
}

test "there may be nothing to share, or nobody to share it" {
  expect share([dimmed(:safety, 0), dimmed(:low, 5)], 0) == [0, 0]
  expect share([], 10).is_empty()
}

test "sharing keeps its rules" (asks: List<(Priority, Kind, u8, u8)>, limit: u8) {
  demands = asks.map(((priority, kind, steady, surge)) => {
    Demand { priority, kind, wanted: Int(steady) + surge, steady }
  })

  grants = share(demands, 4 * Int(limit))
  room = 4 * Int(limit) - grants.sum()
  expect room >= 0

  for at, one in demands {
    is_switched = one.kind is :switched(_)
    expect grants[at] <= one.wanted
    if is_switched { expect grants[at] == 0 or grants[at] == one.wanted }

    // No circuit goes short while there's current that it could use.
    if grants[at] < one.wanted {
      expect if is_switched { room < one.wanted } else { room == 0 }
    }

    // A switched circuit is never kept off for the sake of less important ones.
    if is_switched and grants[at] < one.wanted {
      var available = room
      for other_at, other in demands {
        if Int(other.priority) > Int(one.priority) { available += grants[other_at] }
      }

      expect available < one.wanted
    }

    if one.kind is :dimmed and grants[at] < one.steady {
      for other_at, other in demands {
        if Int(other.priority) > Int(one.priority) { expect grants[other_at] == 0 }
      }
    }
  }
}
