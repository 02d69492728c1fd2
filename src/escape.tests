import ./samples { plan_of, shed }

fn is_real_in_shed(moves: [Move], ticks: Size) -> Bool {
  Escape { moves: copy moves, ticks }.is_real(plan_of(shed).school)
}

test "an escape is real only if its keys get out in just its time" {
  expect is_real_in_shed([:right], 33)
  expect not is_real_in_shed([:right], each(0, 32, 34))
  expect not is_real_in_shed([], 33) and not is_real_in_shed([:right, :stop], 33)
}

test "there's a key every four ticks, from the first" {
  escape = Escape { moves: [:stop, :jump], ticks: 9 }
  expect List.filled_by(9, now => escape.key_at(now))
    == [:down, none, none, none, :jump, none, none, none, none]
}
