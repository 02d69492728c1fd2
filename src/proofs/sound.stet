part of sound

// Sound that has got somewhere by one tick has got there by any later one.
pub proof fn never_goes_back(
  school: School,
  doors: [Set<Door>],
  struck: Int,
  then: Int,
  now: Int,
  x: Int,
  y: Int,
) {
  require then <= now
  decreases now - struck

  claim if has_reached(school, doors, struck, then, x, y) {
    has_reached(school, doors, struck, now, x, y)
  }

  claim if has_left(school, doors, struck, then, x, y) {
    has_left(school, doors, struck, now, x, y)
  }

  if struck <= then < now {
    never_goes_back(school, doors, struck, then, now - 1, x, y)
    never_goes_back(school, doors, struck, then - 4, now - 4, x - 1, y)
    never_goes_back(school, doors, struck, then - 4, now - 4, x + 1, y)
    never_goes_back(school, doors, struck, then - 4, now - 4, x, y - 1)
    never_goes_back(school, doors, struck, then - 4, now - 4, x, y + 1)
    never_goes_back(school, doors, struck, then - 6, now - 6, x - 1, y - 1)
    never_goes_back(school, doors, struck, then - 6, now - 6, x + 1, y - 1)
    never_goes_back(school, doors, struck, then - 6, now - 6, x - 1, y + 1)
    never_goes_back(school, doors, struck, then - 6, now - 6, x + 1, y + 1)
  }
}
