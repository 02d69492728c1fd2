import ./attempt { Attempt }
import ./samples { plan_of, shed, shed_with_wall }

fn app_after(commands: [Command]) -> App {
  var app = App.new()
  for command in commands { app.obey(command) }
  app
}

fn App.attempt(self) -> Attempt { @play?.attempt else panic("it's in the menu") }

fn App.wait(edit self, ticks: Int) {
  for _ in 0..ticks { @tick() }
}

test "the menu goes round, and Enter starts the chosen level" {
  expect app_after([:up]).level().ghost_key == "big_school"
    and app_after([:up, :down]).level().ghost_key == "infants"
  expect app_after([:down, :confirm]).attempt().pupil.at == BuiltIn.gym.plan().school.start
  expect app_after([:confirm, :back]).play is none
}

test "the clock waits for the first move, and stops for a pause" {
  var app = app_after([:confirm])
  for (command, now) in [
    (Command.confirm, 0),
    (:down, 10),
    (:pause, 10),
    (:pause, 20),
    (:restart, 0),
  ] {
    app.obey(command)
    app.wait(10)
    expect app.attempt().world.now == now
  }
}

test "P before the first move doesn't start the clock" {
  var app = app_after([:confirm, :pause])
  app.wait(10)
  expect app.attempt().world.now == 0 and app.play?.phase == :ready
}

test "one press runs until the next, and jumps only once" {
  var app = app_after([:confirm, :right, :jump])
  app.wait(5)
  app.obey(:down)
  app.wait(200)
  expect app.attempt().pupil.at.x == BuiltIn.infants.plan().school.start.x + 2
  expect app.attempt().pupil.is_standing(app.attempt().world)
}

// Runs right and keeps jumping, which is enough for the first level.
fn App.hop_to_gate(edit self) {
  while @play?.phase != :escaped {
    @obey(:right)
    @obey(:jump)
    @tick()
    expect @attempt().world.now < 1000
  }
}

test "an escape stops the clock, and Enter goes on to the next level" {
  var app = app_after([:confirm])
  app.hop_to_gate()
  time = app.attempt().world.now
  app.obey(:jump)
  app.wait(10)
  expect app.attempt().world.now == time
  app.obey(:confirm)
  expect app.level().ghost_key == "gym" and app.play?.phase == :ready
}

test "the best escape runs beside the next attempt, and a slower one doesn't replace it" {
  var app = app_after([:confirm])
  app.hop_to_gate()
  first = Ghost { trail: app.attempt().trail }
  app.obey(:restart)
  expect app.play?.rival == first

  app.obey(:down)
  app.wait(first.ticks())
  app.hop_to_gate()
  app.obey(:restart)
  expect app.play?.rival == first
  for command in [Command.back, :down, :confirm] { app.obey(command) }
  expect app.play?.rival is none
}

test "an attempt that's given up leaves no ghost" {
  var app = app_after([:confirm, :right])
  app.wait(10)
  app.obey(:restart)
  expect app.records.ghosts.by_level.is_empty()
}

fn own(text: Str) -> Level { Level.own("mine", plan_of(text)) }

test "levels with the same marks share a ghost, and one with any other mark has none" {
  var app = App.new([own(shed), own(shed_with_wall(":.")), own(shed)])
  for command in [Command.up, :confirm, :right] { app.obey(command) }
  app.wait(33)
  var rivals = List<Size?>()
  for _ in app.levels {
    for command in [Command.back, :down, :confirm] { app.obey(command) }
    rivals.push(app.play?.rival?.ticks())
  }

  expect rivals == [none, none, none, none, 33, none, 33]
}
