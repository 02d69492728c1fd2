part of sound

// Sound that has got somewhere by one tick has got there by any later one.
pub proof fn never_goes_back(
  school: School,
  doors: [Set<Door>],
  struck: Int,
  then: Int,
  now: Int,
  x: Int,
  y: Int,
) {
  require then <= now
  decreases now - struck

  claim if has_reached(school, doors, struck, then, x, y) {
    has_reached(school, doors, struck, now, x, y)
  }

  claim if has_left(school, doors, struck, then, x, y) {
    has_left(school, doors, struck, now, x, y)
  }

  if struck <= then < now {
    never_goes_back(school, doors, struck, then, now - 1, x, y)
    never_goes_back(school, doors, struck, then - 4, now - 4, x - 1, y)
    never_goes_back(school, doors, struck, then - 4, now - 4, x + 1, y)
    never_goes_back(school, doors, struck, then - 4, now - 4, x, y - 1)
    never_goes_back(school, doors, struck, then - 4, now - 4, x, y + 1)
    never_goes_back(school, doors, struck, then - 6, now - 6, x - 1, y - 1)
    never_goes_back(school, doors, struck, then - 6, now - 6, x + 1, y - 1)
    never_goes_back(school, doors, struck, then - 6, now - 6, x - 1, y + 1)
    never_goes_back(school, doors, struck, then - 6, now - 6, x + 1, y + 1)
  }
}

// What's done with the doors later doesn't change where the sound had got to.
pub proof fn past_is_fixed(
  school: School,
  doors: [Set<Door>],
  next: Set<Door>,
  struck: Int,
  now: Int,
  x: Int,
  y: Int,
) {
  require now < doors.size
  decreases now - struck

  claim has_reached(school, doors + [next], struck, now, x, y)
    == has_reached(school, doors, struck, now, x, y)
  claim has_left(school, doors + [next], struck, now, x, y)
    == has_left(school, doors, struck, now, x, y)

  if struck <= now {
    past_is_fixed(school, doors, next, struck, now - 1, x, y)
    past_is_fixed(school, doors, next, struck, now - 40, x, y)
    past_is_fixed(school, doors, next, struck, now - 4, x - 1, y)
    past_is_fixed(school, doors, next, struck, now - 4, x + 1, y)
    past_is_fixed(school, doors, next, struck, now - 4, x, y - 1)
    past_is_fixed(school, doors, next, struck, now - 4, x, y + 1)
    past_is_fixed(school, doors, next, struck, now - 6, x - 1, y - 1)
    past_is_fixed(school, doors, next, struck, now - 6, x + 1, y - 1)
    past_is_fixed(school, doors, next, struck, now - 6, x - 1, y + 1)
    past_is_fixed(school, doors, next, struck, now - 6, x + 1, y + 1)
  }
}

pub proof fn stays_spent(
  school: School,
  doors: [Set<Door>],
  next: Set<Door>,
  struck: Int,
  now: Int,
) {
  require struck <= now < doors.size and is_spent(school, doors, struck, now)

  claim is_spent(school, doors + [next], struck, now + 1)

  spec later = doors + [next]
  prove every y, row in school.tiles.rows {
    every x in 0..row.size {
      if has_reached(school, later, struck, now, x, y) {
        has_reached(school, later, struck, now - 46, x, y)
      }
    }
  } by {
    past_is_fixed(school, doors, next, struck, now, x, y)
    past_is_fixed(school, doors, next, struck, now - 46, x, y)
  }

  prove every y, row in school.tiles.rows {
    every x in 0..row.size {
      if has_reached(school, later, struck, now + 1, x, y) {
        has_reached(school, later, struck, now - 45, x, y)
      }
    }
  } by {
    spent_has_left(school, later, struck, now, now - 3, x - 1, y)
    spent_has_left(school, later, struck, now, now - 3, x + 1, y)
    spent_has_left(school, later, struck, now, now - 3, x, y - 1)
    spent_has_left(school, later, struck, now, now - 3, x, y + 1)
    spent_has_left(school, later, struck, now, now - 5, x - 1, y - 1)
    spent_has_left(school, later, struck, now, now - 5, x + 1, y - 1)
    spent_has_left(school, later, struck, now, now - 5, x - 1, y + 1)
    spent_has_left(school, later, struck, now, now - 5, x + 1, y + 1)
    never_goes_back(school, later, struck, now - 46, now - 45, x, y)
  }
}

// No door is still holding a spent stroke.
proof fn spent_has_left(
  school: School,
  doors: [Set<Door>],
  struck: Int,
  now: Int,
  then: Int,
  x: Int,
  y: Int,
) {
  require is_spent(school, doors, struck, now) and now - 5 <= then <= now

  claim if has_left(school, doors, struck, then, x, y) {
    has_left(school, doors, struck, then - 1, x, y)
  }

  if has_left(school, doors, struck, then, x, y) {
    never_goes_back(school, doors, struck, then, now, x, y)
    never_goes_back(school, doors, struck, now - 46, then - 41, x, y)
    never_goes_back(school, doors, struck, now - 46, then - 1, x, y)
  }
}

pub proof fn spent_softens_nothing(
  school: School,
  doors: [Set<Door>],
  struck: Int,
  now: Int,
  x: Int,
  y: Int,
) {
  require is_spent(school, doors, struck, now)

  claim not is_softening(school, doors, struck, now, x, y)

  never_goes_back(school, doors, struck, now - 46, now - 24, x, y)
}
