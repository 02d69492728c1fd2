// A school's time to beat, as it's watched or its keys are typed.
import server/scenarios { read_file }
import ./games { menu, press, quit, screen, start_game, with_files }
import ./keyboard { down, escape, left, right, up }
import ./levels { BuiltIn }
import ./player { Player }
import ./samples { ghost_path, shed }
import ./times { seconds }

with scenarios

test "the keys of a time to beat, typed at the same ticks, get out in just that time" {
  built_in = each(BuiltIn.all)
  to_beat = built_in.level().to_beat
  var player = Player.new()
  player.type_keys(down.repeat(Int(built_in)) + "\r")
  for move in to_beat.moves {
    key = match move {
      :right => right
      :left => left
      :stop => down
      :jump => " "
    }

    player.type_keys(key)
    player.wait(4)
  }

  screen = player.screen()
  expect screen.contains("Out in {seconds(to_beat.ticks)}!")
  expect screen.contains("That's level with the time to beat, {seconds(to_beat.ticks)}.")
}

test "W shows the time to beat at normal speed, whatever other keys are pressed" {
  built_in = each(BuiltIn.all)
  ticks = built_in.level().to_beat.ticks
  var player = Player.new()
  player.type_keys(down.repeat(Int(built_in)) + "w")
  expect player.screen().contains("You're watching")
  for now in 0..ticks {
    expect not player.attempt().has_escaped() and player.attempt().world.now == now
    player.type_keys([left, "d", " ", down, "\r", "w", up][now % 7])
    player.wait(1)
  }

  player.type_keys("\r")
  player.wait(5)
  screen = player.screen()
  expect player.attempt().has_escaped() and screen.contains("time {seconds(ticks).pad_start(7)}")
  expect screen.contains("You're watching") and not screen.contains("Out in")
  expect player.app.records.ghosts.by_level.is_empty() and player.app.records.storage == :up_to_date
  expect player.saves == 0
}

test "only P ends a pause while watching, and Esc goes to the menu" {
  var player = Player.new()
  player.type_keys("W")
  player.type_keys("p{right} d", at: 10)
  player.wait(5)
  paused = player.screen()
  expect [" 0.50s", "Paused", "You're watching"].all(words => paused.contains(words))
  player.type_keys("p")
  player.wait(5)
  expect player.screen().contains(" 0.75s")
  player.type_keys(escape)
  expect player.screen().contains("> The Infants")
}

test "my ghost runs beside what I watch, and stays my best although it's slower" {
  var player = Player.new()
  player.give_best(500)
  player.type_keys("w")
  player.wait(20)
  expect player.screen().contains("°°")
  player.wait(130)
  expect player.screen().contains("best  25.00s")
}

test "R turns watching into a run of my own, in which W does nothing" {
  var player = Player.new()
  player.type_keys("w")
  player.wait(each(0, 20, 150))
  player.type_keys("rw")
  player.wait(5)
  screen = player.screen()
  expect screen.contains(BuiltIn.infants.hint) and screen.contains(" 0.00s")
  player.type_keys("{right}w")
  player.wait(5)
  expect not player.screen().contains("watching")
  expect player.attempt().pupil.at.x == BuiltIn.infants.plan().school.start.x + 2
}

test "watching The Gym takes the time that the menu gave, and leaves no ghost" {
  with_files([], () => {
    game = start_game()
    expect menu(game)[1] == "The Gym best - to beat 12.05s"
    press(game, "{down}w", 3s)
    press(game, "{left}d", 10s)
    expect screen(game).contains("time  12.05s") and screen(game).contains("That's the gate")
    press(game, "r{down}")
    expect not screen(game).contains("watching") and not screen(game).contains("°°")
    expect quit(game) == 0 and read_file(ghost_path) is none
  })
}

test "a file's time to beat can be watched too" {
  with_files([("shed.txt", shed)], () => {
    game = start_game("shed.txt")
    press(game, "{up}w", 3s)
    expect screen(game).contains("time   1.55s") and screen(game).contains("That's the gate")
    press(game, escape)
    expect menu(game)[4] == "> shed best - to beat 1.55s"
  })
}
