test "a plan gives each cell its tile" {
  school = School.new(["B#:G", "@==="])
  expect school.tiles.rows == [[:air, :wall, :grille, :gate], [:air, :floor, :floor, :floor]]
  expect school.bell == Spot { x: 0, y: 0 } and school.start == Spot { x: 0, y: 1 }
  expect school.tile(Spot { x: -1, y: 0 }) is none and school.tile(Spot { x: 0, y: 2 }) is none
}

test "door cells above one another are one door" {
  school = School.new(["BDd", "@Dd"])
  expect school.tiles.rows == [[:air, :door(1), :door(2)], [:air, :door(1), :door(2)]]
  expect school.doors_left_open.keys() == [2]
}
