fn ghost_of(ticks: Size, x: Int = 0) -> Ghost {
  Ghost { trail: List.filled(ticks + 1, Spot { x, y: 0 }) }
}

test "only a quicker escape replaces a level's ghost, and a tie doesn't" {
  var ghosts = Ghosts.new()
  expect ghosts.offer("gym", ghost_of(10))
  expect not ghosts.offer("gym", ghost_of(11)) and not ghosts.offer("gym", ghost_of(10, x: 1))
  expect ghosts.offer("infants", ghost_of(50))
  expect ghosts.by_level.get("gym") == ghost_of(10)
  expect ghosts.offer("gym", ghost_of(9))
  expect ghosts.by_level.get("gym")?.ticks() == 9
}
