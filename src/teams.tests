fn outlet(delivery: Int, gains: [Int]) -> Outlet { Outlet { delivery, gains } }

test "the best pair needn't include the best single buyer" {
  outlets = [outlet(1, [6, 6]), outlet(1, [9, 0]), outlet(1, [0, 9])]
  expect best_team(outlets, 2, 1) == Team { members: [0], worth: 11 }
  expect best_team(outlets, 2, each(2, 3)) == Team { members: [1, 2], worth: 16 }
}

test "of equal teams, the smallest is taken, and then the first" {
  outlets = [outlet(0, [5, 0]), outlet(0, [0, 5]), outlet(2, [6, 6]), outlet(0, [5, 5])]
  expect best_team(outlets, 2, 3) == Team { members: [2], worth: 10 }
}

test "a log that would lose money counts as nothing" {
  expect best_team([outlet(1, [5, -9])], 2, 3) == Team { members: [0], worth: 4 }
}

test "nobody is chosen unless they more than pay for their delivery" {
  outlets: List<Outlet> = each([], [outlet(5, [2, 3])], [outlet(6, [2, 3])])
  expect best_team(outlets, 2, 3) == Team { members: [], worth: 0 }
}
