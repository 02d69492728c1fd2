import file_details
import sim
import system { FakeDisk, FakeEnv, FileKind, FsError }
import tasks
import ./ghosts { Ghost }
import ./grid { Spot }
import ./samples { cut_short }

with Env = FakeEnv { vars: Map.of_pairs([("XDG_STATE_HOME", "/state")]), arguments: [] },
  Fs, Disk, FileInfo, FileControl = FakeDisk.new()

fn ghosts_of(times: [(Str, Size)]) -> Ghosts {
  var ghosts = Ghosts.new()
  for (level, ticks) in times {
    _ = ghosts.offer(level, Ghost { trail: List.filled_by(ticks + 1, x => Spot { x, y: 2 }) })
  }

  ghosts
}

test "ghosts read back as they were saved" (ghosts: Ghosts) {
  run_as_written()
  expect load() == Ghosts.new()
  expect save(ghosts) == Saved { found: Ghosts.new() } and load() == ghosts
  expect save(Ghosts.new()) == Saved { found: ghosts } and load() == ghosts
}

// A file that the built game wrote, with its trail cut short.
const sample =
  `{"by_level":{"infants":{"trail":[{"x":8,"y":13},{"x":8,"y":13},{"x":9,"y":13},{"x":9,"y":12}]}}}`

test "a file from an earlier game is read, from its place" {
  run_as_written()
  io.make_folders("/state/jelly-bell")
  io.save("/state/jelly-bell/ghosts.json", sample)
  trail = load().by_level.get("infants")?.trail else panic("it has no ghost")
  expect trail.map(spot => (spot.x, spot.y)) == [(8, 13), (8, 13), (9, 13), (9, 12)]
}

// Replaces some of the sample's bytes with others, which may leave it good.
test "whatever the file holds, a save keeps the escape and loses nothing" (
  at: u8,
  removed: u8,
  added: [u8],
) {
  run_as_written()
  start = at % (sample.size + 1)
  had = concat([sample[..start], added, sample[min(start + removed, sample.size)..]])
  io.make_folders("/state/jelly-bell")
  io.save("/state/jelly-bell/ghosts.json", had)
  ghosts = ghosts_of([("gym", 5)])
  _ = save(ghosts)

  var expected = json.decode_saved<Ghosts>(had) catch _ {
    expect load() == ghosts and io.read("/state/jelly-bell/ghosts.damaged-1.json") == had
    return
  }

  expected.merge(ghosts)
  expect load() == expected and io.list_names("/state/jelly-bell") == ["ghosts.json"]
}

test "what isn't a file is reported with its path, and left alone" {
  run_as_written()
  path: Path = "/state/jelly-bell/ghosts.json"
  io.make_folders("/state/jelly-bell")
  (kind, reason) = each((FileKind.folder, FsError.is_folder), (:pipe, :not_file))
  if kind == :pipe { file_details.make_pipe(path, 0o600) } else { io.make_folders(path) }
  refusal = io.error(path, reason)
  expect load() fails io.Error(e) and e == refusal
  expect save(ghosts_of([("gym", 5)])) fails io.Error(e) and e == refusal
  expect io.stat(path)?.kind == kind and io.list_names("/state/jelly-bell") == ["ghosts.json"]
}

test "games that save at the same time keep each level's quickest" {
  run_as_written()
  games = [
    ghosts_of([("gym", 5), ("infants", 9)]),
    ghosts_of([("gym", 7), ("corridor", 3)]),
    ghosts_of([("infants", 8)]),
  ]
  _ = tasks.map(games, ghosts => save(ghosts))
  expect load() == ghosts_of([("gym", 5), ("infants", 8), ("corridor", 3)])
}

test "whatever fails, a save that succeeded is kept and no best gets slower" {
  _ = save(ghosts_of([("gym", 6)]))
  var outcomes = List<Bool>()
  simulate(() => {
    outcomes = tasks.map([Size(4), 5, 9], ticks => {
      _ = save(ghosts_of([("gym", ticks)])) catch _ { return false }
      true
    })
  })

  Disk.restart(Sim.below(9))
  best = load().by_level.get("gym")?.ticks() else panic("the ghost is gone")
  expect 4 <= best <= if outcomes[0] { 4 } else if outcomes[1] { 5 } else { 6 }
}

fn file_named(name: Str) -> List<u8>? { Fs.files.get("/state/jelly-bell/{name}") }

fn plant(name: Str, contents: Str) {
  io.make_private_folders("/state/jelly-bell")
  io.save("/state/jelly-bell/{name}", contents)
}

// Returns what's in the files that were set aside.
fn copies() -> List<List<u8>> {
  Fs.files.filter_map((path, bytes) => if path.contains("/ghosts.damaged-") {
    copy bytes
  } else {
    none
  })
}

test "a name that's taken by anything at all is passed over" {
  run_as_written()
  plant("ghosts.json", cut_short)
  io.make_folders("/state/jelly-bell/ghosts.damaged-1.json")
  file_details.make_pipe("/state/jelly-bell/ghosts.damaged-2.json", 0o600)
  file_details.make_symlink("nowhere", "/state/jelly-bell/ghosts.damaged-3.json")
  expect save(ghosts_of([("gym", 5)])).set_aside_as == "ghosts.damaged-4.json"
  expect file_named("ghosts.damaged-4.json") == cut_short.bytes
}

test "games that meet a damaged file at the same time keep it, and all their bests" {
  plant("ghosts.json", cut_short)
  games = [ghosts_of([("gym", 5)]), ghosts_of([("infants", 9)]), ghosts_of([("gym", 4)])]
  simulate(only: [], () => { _ = tasks.map(games, ghosts => save(ghosts)) })
  expect load() == ghosts_of([("gym", 4), ("infants", 9)])
  expect copies().size > 0 and copies().all(bytes => bytes == cut_short.bytes)
}

test "what's written to a damaged file during a save isn't lost, nor set aside if it's good" {
  plant("ghosts.json", cut_short)
  written = each(sample, "shopping list")
  _ = simulate(
    only: [],
    () => tasks.all(
      () => {
        _ = save(ghosts_of([("gym", 5)])) catch io.Error { reason: :changed, .. } { return }
      },
      () => io.update(ghost_path(), _ => copy written.bytes),
    ),
  )

  if written == sample {
    expect load().by_level.has("infants") and not copies().has(written.bytes)
  } else {
    expect file_named("ghosts.json") == written.bytes or copies().has(written.bytes)
  }
}

test "wherever the disk or the power fails, no damaged bytes are lost" {
  run_as_written()
  plant("ghosts.json", cut_short)
  plant("ghosts.damaged-1.json", "older")
  (fault, step) = (each("power", "call"), each(0..80))
  if fault == "power" { Disk.power_loss_after = step } else { Fs.failing_calls = [step] }
  ghosts = ghosts_of([("gym", 5)])
  saved = some(save(ghosts)) catch _ { none }
  if step == 79 { expect saved is not none }  // so the steps cover the whole save
  (Disk.power_loss_after, Fs.failing_calls) = (-1, [])
  Disk.restart(each(0..4))

  expect file_named("ghosts.damaged-1.json") == "older".bytes
  expect ["ghosts.json", "ghosts.damaged-2.json"].any(name => file_named(name) == cut_short.bytes)
  if saved is none { _ = save(ghosts) }
  expect load() == ghosts and copies().has(cut_short.bytes)
}

test "a damaged file is mended through a link, unless that leads to one that was set aside" {
  run_as_written()
  is_mended = each(true, false)
  target: Path = if is_mended { "mine.json" } else { "ghosts.damaged-1.json" }
  plant(target.display(), cut_short)
  file_details.make_symlink(target, ghost_path())
  ghosts = ghosts_of([("gym", 5)])
  if is_mended {
    expect save(ghosts).found == Ghosts.new() and load() == ghosts
  } else {
    expect save(ghosts) fails io.Error { reason: :link, .. }
  }

  expect copies() == [cut_short.bytes] and file_named("ghosts.damaged-1.json") == cut_short.bytes
}
