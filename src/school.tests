test "a plan gives each cell its tile" {
  school = School.parse("B#:G\n@===")
  expect school.tiles.rows == [[:air, :wall, :grille, :gate], [:air, :floor, :floor, :floor]]
  expect school.bell == Spot { x: 0, y: 0 } and school.start == Spot { x: 0, y: 1 }
  expect school.tile(Spot { x: -1, y: 0 }) is none and school.tile(Spot { x: 0, y: 2 }) is none
}

test "door cells above one another are one door" {
  school = School.parse("BDd\n@Dd")
  expect school.tiles.rows == [[:air, :door(1), :door(2)], [:air, :door(1), :door(2)]]
  expect school.doors_left_open.keys() == [2]
}

test "a faulty plan is refused" {
  expect School.parse("B@\n=") fails Fault { problem: :ragged, .. }
  expect School.parse("B@?") fails Fault { problem: :unknown_mark('?'), .. }
  expect School.parse("") fails Fault { problem: :missing('B'), .. }
  expect School.parse("B@@") fails Fault { problem: :repeated('@'), .. }
}
