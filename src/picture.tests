import ./levels { BuiltIn }
import ./samples { school_of }

fn picture_after(plan: Str, ticks: Int, size: (Int, Int), signs: [Sign] = []) -> List<Text> {
  var world = World.new(school_of(plan)), frame = Frame.new(size)
  for _ in 0..ticks { world.tick() }
  camera = Camera.following(world.school.start, world, frame)
  draw_school(edit frame, camera, world, signs)
  draw_pupil(edit frame, camera, world.school.start, 1)
  frame.text().lines().map(line => Text(line.trim_end()))
}

test "each thing has marks of its own" {
  expect picture_after("B.@#:=DdG", 0, (18, 1)) == ["▟▙  o>▓▓≡≡██▐▌┆┆╫╫"]
}

test "a ring has a front, and turns what it touches to jelly" {
  expect picture_after("@#B...\n======", 9, (12, 2)) == ["o>)(▟▙· ))", "██≈~≈~≈~████"]
}

test "jelly fades before it sets, and a door rattles while it holds the sound" {
  expect picture_after("BD@", 27, (6, 1)) == ["▟▙▒▒o>"]
  expect picture_after("BD@", 28, (6, 1)) == ["▟▙▌▌o>"]
  expect picture_after("BD@", 44, (6, 1)) == ["▟▙▐▌o>"]
}

test "a sign is written on the back wall" {
  expect picture_after("B...@", 0, (10, 1), [Sign { x: 1, y: 0, text: "GYM" }]) == ["▟▙GYM   o>"]
}

test "no sign covers anything" {
  level = each(BuiltIn.all)
  school = level.plan().school
  for sign in level.signs() {
    for offset in 0..sign.text.size.ceil_div(2) {
      expect school.tile(Spot { x: sign.x + offset, y: sign.y }) == :air
    }
  }
}

test "the camera keeps the pupil in sight" (focus: u8, beyond: u8, spare: u8) {
  room = Int(spare) + 1
  first = first_shown(focus, Int(focus) + beyond + 1, room)
  expect first <= focus < first + room
}

test "a ghost is drawn only inside the school" (at: Spot) {
  world = World.new(school_of("B@"))
  var frame = Frame.new((20, 5))
  draw_ghost(edit frame, Camera { left: -3, top: -2 }, world, at)
  expect frame.text().contains("°°") == (0 <= at.x < 2 and at.y == 0)
}

test "a large screen has sky above the school, and earth below" {
  world = World.new(school_of("B@\n=="))
  var frame = Frame.new((20, 6))
  draw_school(edit frame, Camera.following(world.school.start, world, frame), world, [])
  expect frame.runs().map(row => row[0].style.background) == [sky, sky, sky, earth, earth, earth]
}
