part of world

proof fn spreading_keeps_strokes(
  before: [Ring],
  rings: [Ring],
  school: School,
  doors: [Set<Door>],
  open_doors: Set<Door>,
  now: Int,
) {
  require doors.size == now + 1 and rings.size == before.size
  require are_strokes(before, school, doors, now)
    and has_every_stroke(before, school, doors, now, now)
  require every i in 0..rings.size { rings[i].has_spread(before[i], school, open_doors) }

  spec later = doors + [open_doors]
  claim are_strokes(rings, school, later, now + 1)
  claim has_every_stroke(rings, school, later, now + 1, now)
  claim every stroke in rings { stroke.age > 0 }

  prove every i in 0..rings.size { rings[i].is_stroke(school, later, now + 1 - rings[i].age) } by {
    ring.stays_stroke(before[i], school, doors, open_doors, now - before[i].age)
    ring.spread_ring_is_stroke(before[i], rings[i], school, later, now - before[i].age)
  }

  prove every struck in 0..=now {
    if is_spent(school, doors, struck, now) { is_spent(school, later, struck, now + 1) }
  } by {
    sound.stays_spent(school, doors, open_doors, struck, now)
  }
}

proof fn fading_keeps_strokes(
  before: [Ring],
  rings: [Ring],
  school: School,
  doors: [Set<Door>],
  now: Int,
) {
  require are_strokes(before, school, doors, now)
    and has_every_stroke(before, school, doors, now, now - 1)
  require identical(rings, before.filter(stroke => not stroke.is_quiet()))

  claim are_strokes(rings, school, doors, now)
  claim has_every_stroke(rings, school, doors, now, now - 1)

  prove every stroke in before {
    if stroke.is_quiet() { is_spent(school, doors, now - stroke.age, now) }
  } by {
    ring.quiet_ring_is_spent(stroke, school, doors, now - stroke.age)
  }
}

proof fn striking_keeps_strokes(
  before: [Ring],
  rings: [Ring],
  school: School,
  doors: [Set<Door>],
  now: Int,
) {
  require are_strokes(before, school, doors, now)
    and has_every_stroke(before, school, doors, now, now - 1)
  require now >= 0 and every stroke in before { stroke.age > 0 }
  require if now % 80 == 0 {
    rings.last() is some(newest) and newest.is_new(school) and identical(rings, before + [newest])
  } else {
    identical(rings, before)
  }

  claim are_strokes(rings, school, doors, now) and has_every_stroke(rings, school, doors, now, now)
}

proof fn rings_touch_what_is_soft(world: World, x: Int, y: Int) {
  claim (any stroke in world.rings { stroke.is_touching(x, y) })
    == is_soft(world.school, world.door_log, world.now, x, y)

  prove every stroke in world.rings {
    stroke.is_touching(x, y)
      == is_softening(world.school, world.door_log, world.now - stroke.age, world.now, x, y)
  } by {
    ring.touches_what_it_softens(stroke, world.school, world.door_log, world.now - stroke.age, x, y)
  }

  prove every struck in 0..=world.now {
    if is_spent(world.school, world.door_log, struck, world.now) {
      not is_softening(world.school, world.door_log, struck, world.now, x, y)
    }
  } by {
    sound.spent_softens_nothing(world.school, world.door_log, struck, world.now, x, y)
  }
}
