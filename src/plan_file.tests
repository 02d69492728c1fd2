import file_details
import system { FakeDisk }
import ./fault { Fault }
import ./samples { shed }

with Fs, Disk, FileInfo, FileControl = FakeDisk.new()

// Returns the plan's marks, or its fault.
fn outcome_for(contents: [u8]) -> Text {
  io.save("plan.txt", contents)
  load("plan.txt").plan.marks catch Fault(fault) { fault.describe() }
}

test "a title is the file's name, less its folder and its last extension" {
  (path, title) = each(
    ("shed.txt", "shed"),
    ("/my.plans/old.shed.txt", "old.shed"),
    ("../my.plans/shed", "shed"),
    ("plans/.shed", ".shed"),
    ("école\n\x1b.txt", "école\u{fffd}\u{fffd}"),
  )
  expect title_of(path) == title
}

test "a byte-order mark, Windows line ends and any number of empty last lines are fine" {
  run_as_written()
  text = each("", "\u{feff}") + shed.trim_end() + "\n".repeat(each(0, 1, 28, 29, 500))
  expect outcome_for(text.replace("\n", each("\n", "\r\n"))) == shed.trim_end()
}

test "a file that's too large, or isn't text, is refused at the place" {
  run_as_written()
  expect outcome_for("{shed}{"=".repeat(each(101, 402, 5000))}\n").starts_with("line 4, column 101")
  expect outcome_for("{shed}{"\n".repeat(each(27, 500))}=").starts_with("line 31, column 1:")
  expect outcome_for(concat(["B@", [u8(0xff)], "G"])) == "line 1, column 3: U+FFFD isn't a mark"
}

test "a folder or a named pipe is refused" {
  run_as_written()
  io.make_folders("folder")
  file_details.make_pipe("pipe", 0o600)
  expect load("folder") fails io.Error { reason: :is_folder, .. }
  expect load("pipe") fails io.Error { reason: :not_file, .. }
}
