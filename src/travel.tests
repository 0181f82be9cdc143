const wide = Travel { low: -270, high: 270, counts_per_turn: 3600 }

test "the short way is taken when the cables allow it" {
  expect wide.nearest_winding(10, 350) == -10
  expect wide.nearest_winding(170, 200) == 200
  expect wide.nearest_winding(200, -160) == 200
}

test "the long way is taken when the short one would pass a limit" {
  expect wide.nearest_winding(260, 280) == -80
  expect wide.nearest_winding(-260, 80) == 80
}

test "a limit can be reached, but not passed by the smallest step" {
  expect wide.nearest_winding(260, 270) == 270
  expect wide.nearest_winding(260, 270.000000001) == -89.999999999
}

test "half a turn goes toward the middle, and upward from the middle" {
  expect wide.nearest_winding(10, 190) == -170
  expect wide.nearest_winding(-10, 170) == 170
  expect wide.nearest_winding(0, 180) == 180
}

test "the middle of the travel needn't be at 0" {
  expect Travel { ..wide, low: -100, high: 500 }.nearest_winding(150, 330) == 330
  expect Travel { ..wide, low: -500, high: 100 }.nearest_winding(-150, 30) == -330
}

test "a bearing in the gap of a short travel can't be reached" {
  expect Travel { low: -100, high: 100, counts_per_turn: 3600 }.nearest_winding(0, 180) is none
}

test "an angle takes the nearest count" {
  expect wide.count_at(12.34) == 123
  expect wide.count_at(12.36) == 124
  expect wide.count_at(-12.36) == -124
}

test "an angle on a limit between two counts takes the inner one" {
  travel = Travel { low: 20.04, high: 89.96, counts_per_turn: 3600 }
  expect travel.count_at(20.04) == 201
  expect travel.count_at(89.96) == 899
}
