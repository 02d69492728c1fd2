// A search for ways out of a school. It plays as a person could, pressing a key at most five times
// a second, and it leaves the doors alone.
import ./grid { Spot }
import ./pupil { Controls, Pupil }
import ./world { World, stroke_ticks }

const move_ticks = 4

// What one key can do, or none. A jump keeps the heading that the pupil has.
fn moves_after(last: Controls) -> [Controls; 4] {
  [
    Controls { heading: 1 },
    Controls { heading: -1 },
    Controls {},
    Controls { heading: last.heading, jumps: true },
  ]
}

// Leaves the doors alone until the rings make the same pattern at every stroke, and returns the
// world at each tick of one such stroke.
pub fn settled_worlds(take world: World) -> List<World> {
  while world.now % stroke_ticks != 0 { world.tick() }
  loop {
    var worlds = List<World>()
    for _ in 0..stroke_ticks {
      worlds.push(world)
      world.tick()
    }

    if world.rings == worlds[0].rings { return worlds }
  }
}

data Node { pupil: Pupil, ticks: Size, parent: Size, move: Controls }

// Returns the controls for each tick of a route to the gate, or to a stand on one of the `safe`
// cells. It sets off in `worlds[0]`, and may go on for a few ticks past the gate.
pub fn find_route(worlds: [World], start: Pupil, safe: Set<Spot>) -> List<Controls>? {
  var nodes: List<Node> = [Node { pupil: start, ticks: 0, parent: 0, move: Controls {} }]
  var seen = Set<(Spot, Int, Int, Int)>(), next: Size = 0
  while next < nodes.size {
    from = nodes[next]
    for move in moves_after(from.move) {
      var pupil = from.pupil, is_done = false
      for tick in 1..=move_ticks {
        world = worlds[(from.ticks + tick) % stroke_ticks]
        pupil.step(world, Controls { ..move, jumps: move.jumps and tick == 1 })
        is_done =
          world.school.tile(pupil.at) == :gate or (safe.has(pupil.at) and pupil.is_standing(world))
        if is_done { break }
      }

      node = Node { pupil, ticks: from.ticks + move_ticks, parent: next, move }
      if is_done { return route_to(node, nodes) }
      key = (pupil.at, Int(pupil.rise), node.ticks % stroke_ticks, Int(move.heading))
      if not seen.has(key) {
        seen.add(key)
        nodes.push(node)
      }
    }

    next += 1
  }

  none
}

fn route_to(last: Node, nodes: [Node]) -> List<Controls> {
  var backward = List<Controls>(), node = last
  while node.ticks > 0 {
    backward.grow_by(move_ticks - 1, Controls { ..node.move, jumps: false })
    backward.push(node.move)
    node = nodes[node.parent]
  }

  backward.reversed()
}
