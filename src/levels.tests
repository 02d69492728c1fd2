import ./attempt { Attempt }
import ./grid { Spot }
import ./pupil { Controls, Pupil }
import ./routes
import ./world { World, stroke_ticks }

test "each level can be escaped at a person's pace" {
  level = each(Level.all)
  school = level.school()
  route = routes.find_route(routes.settled_worlds(school), school.start, Set())
    else panic("there's no way out")

  var attempt = Attempt.new(school)
  for controls in List.filled(routes.settled, Controls {}) + route {
    if not attempt.has_escaped() { attempt.tick(controls) }
  }

  expect attempt.has_escaped()
}

test "there's a way out from every cell that can be stood on" {
  set_time_limit(120s)
  worlds = routes.settled_worlds(each(Level.all).school())
  world = worlds[0]
  var safe = Set<Spot>(), traps = List<Spot>()
  for x in reverse 0..world.school.tiles.width() {
    for y in 0..world.school.tiles.height() {
      spot = Spot { x, y }
      if world.is_open(spot) and Pupil.new(spot).is_standing(world) {
        if routes.find_route(worlds, spot, safe) is none {
          traps.push(spot)
        } else {
          safe.add(spot)
        }
      }
    }
  }

  expect traps == []
}

test "no level can be escaped without the jelly" {
  school = each(Level.all).school()
  before_any_ring = List.filled(stroke_ticks, World.new(school))
  expect routes.find_route(before_any_ring, school.start, Set()) is none
}

test "a gate is at the edge, so a bounce can't carry anyone past it" {
  for row in each(Level.all).school().tiles.rows { expect not row[..row.size - 1].has(:gate) }
}
