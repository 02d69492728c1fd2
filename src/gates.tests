// Getting out, by a gate from any side.
import ./attempt { attempt_at, run }
import ./grid { Spot }
import ./keyboard { down, left, right, up }
import ./levels { BuiltIn }
import ./player { Player }
import ./samples { drop }

test "reaching the gate is an escape, and the trail shows the way there" {
  var attempt = attempt_at("B@.G")
  while not attempt.has_escaped() { attempt.tick(run) }
  expect attempt.world.now == 4 and attempt.trail.map(spot => spot.x) == [1, 1, 2, 2, 3]
}

test "falling across the corner of a gate is an escape, and I and my ghost end there" {
  var player = Player.at(drop)
  player.type_keys(right)
  expect player.screen_at(40).contains("Out in 0.65s!")
  gate = Spot { x: 6, y: 1 }
  expect player.attempt().pupil.at == gate
  expect player.app.records.ghosts.by_level.get(player.app.level().ghost_key)?.at(13) == gate
}

fn keys_into_top_of_gate(built_in: BuiltIn) -> List<(Str, Int)> {
  match built_in {
    :infants => [(right, 0), (up, 88), (up, 140), (left, 148), (right, 160)]
    :gym => [(left, 0), (right, 96), (up, 132), (up, 180), (up, 212), (down, 244), (right, 252)]
    :corridor => [(right, 0), (up, 192), (up, 356), (down, 416), (up, 432), (right, 436)]
    :big_school => [(right, 0), (up, 60), (up, 156), (down, 300), (up, 340), (right, 344)]
  }
}

test "rising across the top of the gate is an escape, in each of the four" {
  (built_in, time) = each(
    (BuiltIn.infants, "8.20s"),
    (:gym, "12.75s"),
    (:corridor, "21.85s"),
    (:big_school, "17.25s"),
  )
  var player = Player.new()
  player.type_keys(down.repeat(Int(built_in)) + "\r")
  for (keys, at) in keys_into_top_of_gate(built_in) { player.type_keys(keys, at) }
  player.wait(30)
  expect player.screen().contains("Out in {time}!")
}
