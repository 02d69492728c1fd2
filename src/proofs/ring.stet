part of ring

pub proof fn new_ring_is_stroke(ring: Ring, school: School, doors: [Set<Door>], struck: Int) {
  require ring.is_new(school)

  claim ring.is_stroke(school, doors, struck)
}

pub proof fn spread_ring_is_stroke(
  before: Ring,
  ring: Ring,
  school: School,
  doors: [Set<Door>],
  struck: Int,
) {
  require 0 <= struck + ring.age < doors.size
  require before.is_stroke(school, doors, struck)
  require ring.has_spread(before, school, doors[struck + ring.age])

  claim ring.is_stroke(school, doors, struck)

  prove every y, row in ring.echoes.rows {
    every x, echo in row {
      is_true_echo(echo, school, doors, struck, struck + ring.age, x, y)
    }
  } by {
    next_echo_is_true(before, ring, school, doors, struck, x, y)
  }
}

proof fn next_echo_is_true(
  before: Ring,
  ring: Ring,
  school: School,
  doors: [Set<Door>],
  struck: Int,
  x: Int,
  y: Int,
) {
  require 0 <= struck + ring.age < doors.size and is_inside(school, x, y)
  require has_shape_of(before.echoes, school) and has_shape_of(ring.echoes, school)
  require before.is_stroke(school, doors, struck)
  require ring.has_spread(before, school, doors[struck + ring.age])

  claim is_true_echo(ring.echoes.rows[y][x], school, doors, struck, struck + ring.age, x, y)

  spec now = struck + ring.age
  spec was = before.echoes.rows[y][x]
  reads_the_past(before, school, doors, struck, now - 1, x, y)
  reads_the_past(before, school, doors, struck, now - 40, x, y)
  sound.never_goes_back(school, doors, struck, now - 1, now, x, y)
  if was is none {
    arrives_by_any_route(before, ring, school, doors, struck, x, y)
  }
}

// A cell that hadn't heard the sound does so just when a route gets there.
proof fn arrives_by_any_route(
  before: Ring,
  ring: Ring,
  school: School,
  doors: [Set<Door>],
  struck: Int,
  x: Int,
  y: Int,
) {
  require 0 <= struck + ring.age < doors.size and is_inside(school, x, y)
  require has_shape_of(before.echoes, school) and has_shape_of(ring.echoes, school)
  require before.is_stroke(school, doors, struck)
  require ring.has_spread(before, school, doors[struck + ring.age])
  require before.echoes.rows[y][x] is none

  claim (ring.echoes.rows[y][x] is not none)
    == has_reached(school, doors, struck, struck + ring.age, x, y)

  is_due_once_left(before, ring, school, doors, struck, x, y, :right)
  is_due_once_left(before, ring, school, doors, struck, x, y, :left)
  is_due_once_left(before, ring, school, doors, struck, x, y, :up)
  is_due_once_left(before, ring, school, doors, struck, x, y, :down)
  is_due_once_left(before, ring, school, doors, struck, x, y, :up_right)
  is_due_once_left(before, ring, school, doors, struck, x, y, :up_left)
  is_due_once_left(before, ring, school, doors, struck, x, y, :down_right)
  is_due_once_left(before, ring, school, doors, struck, x, y, :down_left)
}

proof fn is_due_once_left(
  before: Ring,
  ring: Ring,
  school: School,
  doors: [Set<Door>],
  struck: Int,
  x: Int,
  y: Int,
  way: Way,
) {
  require 0 <= struck + ring.age < doors.size
  require before.is_stroke(school, doors, struck)
  require ring.has_spread(before, school, doors[struck + ring.age])

  spec then = struck + ring.age - if way.dx == 0 or way.dy == 0 { 4 } else { 6 }
  claim (due(ring.echoes, x, y, way) is some(age) and age <= ring.age)
    == has_left(school, doors, struck, then, x - way.dx, y - way.dy)

  spec from_x = x - way.dx
  spec from_y = y - way.dy
  if is_inside(school, from_x, from_y) {
    reads_the_past(before, school, doors, struck, then, from_x, from_y)
  }
}

// A stroke's echoes say where it had got to at any earlier tick.
proof fn reads_the_past(
  ring: Ring,
  school: School,
  doors: [Set<Door>],
  struck: Int,
  then: Int,
  x: Int,
  y: Int,
) {
  require ring.is_stroke(school, doors, struck) and then <= struck + ring.age
  require is_inside(school, x, y)

  claim has_shape_of(ring.echoes, school)
  claim has_reached(school, doors, struck, then, x, y)
    == (ring.echoes.rows[y][x] is some(echo) and struck + echo.arrived <= then)
  claim has_left(school, doors, struck, then, x, y)
    == (ring.echoes.rows[y][x]?.left is some(left) and struck + left <= then)

  sound.never_goes_back(school, doors, struck, then, struck + ring.age, x, y)
  if ring.echoes.rows[y][x] is some(echo) {
    changes_once(school, doors, struck, then, struck + echo.arrived, x, y)
    if echo.left is some(left) {
      changes_once(school, doors, struck, then, struck + left, x, y)
    }
  }
}

proof fn changes_once(
  school: School,
  doors: [Set<Door>],
  struck: Int,
  then: Int,
  first: Int,
  x: Int,
  y: Int,
) {
  claim if has_reached(school, doors, struck, first, x, y)
      and not has_reached(school, doors, struck, first - 1, x, y) {
    has_reached(school, doors, struck, then, x, y) == (first <= then)
  }

  claim if has_left(school, doors, struck, first, x, y)
      and not has_left(school, doors, struck, first - 1, x, y) {
    has_left(school, doors, struck, then, x, y) == (first <= then)
  }

  if first <= then {
    sound.never_goes_back(school, doors, struck, first, then, x, y)
  } else {
    sound.never_goes_back(school, doors, struck, then, first - 1, x, y)
  }
}

pub proof fn stays_stroke(
  ring: Ring,
  school: School,
  doors: [Set<Door>],
  next: Set<Door>,
  struck: Int,
) {
  require ring.is_stroke(school, doors, struck) and struck + ring.age < doors.size

  claim ring.is_stroke(school, doors + [next], struck)

  prove every y, row in ring.echoes.rows {
    every x, echo in row {
      is_true_echo(echo, school, doors + [next], struck, struck + ring.age, x, y)
    }
  } by {
    sound.past_is_fixed(school, doors, next, struck, struck + ring.age, x, y)
    if echo is some(heard) {
      sound.past_is_fixed(school, doors, next, struck, struck + heard.arrived, x, y)
      sound.past_is_fixed(school, doors, next, struck, struck + heard.arrived - 1, x, y)
      if heard.left is some(left) {
        sound.past_is_fixed(school, doors, next, struck, struck + left, x, y)
        sound.past_is_fixed(school, doors, next, struck, struck + left - 1, x, y)
      }
    }
  }
}

pub proof fn touches_what_it_softens(
  ring: Ring,
  school: School,
  doors: [Set<Door>],
  struck: Int,
  x: Int,
  y: Int,
) {
  require ring.is_stroke(school, doors, struck)

  claim ring.is_touching(x, y) == is_softening(school, doors, struck, struck + ring.age, x, y)

  if is_inside(school, x, y) {
    reads_the_past(ring, school, doors, struck, struck + ring.age, x, y)
    reads_the_past(ring, school, doors, struck, struck + ring.age - 24, x, y)
  }
}

pub proof fn quiet_ring_is_spent(ring: Ring, school: School, doors: [Set<Door>], struck: Int) {
  require ring.is_stroke(school, doors, struck) and ring.is_quiet()

  claim is_spent(school, doors, struck, struck + ring.age)

  spec now = struck + ring.age
  prove every y, row in school.tiles.rows {
    every x in 0..row.size {
      if has_reached(school, doors, struck, now, x, y) {
        has_reached(school, doors, struck, now - 46, x, y)
      }
    }
  } by {
    reads_the_past(ring, school, doors, struck, now - 46, x, y)
  }
}
