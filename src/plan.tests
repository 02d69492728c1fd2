import ./samples { plan_of }

fn fault_in(text: Str) -> Text? {
  _ = plan_of(text) catch fault { return fault.describe() }
  none
}

test "line ends and empty last lines aren't among a plan's marks" {
  line_end = each("\n", "\r\n")
  expect plan_of("B@G{line_end}==={line_end.repeat(each(0, 1, 2, 50))}").marks == "B@G\n==="
}

test "a fault is given with its line and column, if it has them" {
  (text, words) = each(
    ("B@G\n==", "line 2, column 3: this line isn't as long as the first"),
    ("B@G\n====", "line 2, column 4: this line isn't as long as the first"),
    ("B@G\n\n===", "line 2, column 1: this line isn't as long as the first"),
    ("B@G\n= =", "line 2, column 2: ' ' isn't a mark"),
    ("B@G\n==é", "line 2, column 3: U+00E9 isn't a mark"),
    ("B@G\r\r\n===\r\r\n", "line 1, column 4: U+000D isn't a mark"),
    ("B@G\n.B.", "line 2, column 2: there's a second bell (B)"),
    ("B@G@", "line 1, column 4: there's a second start (@)"),
    ("B@DG\n..D.\n..d.", "line 3, column 3: this door is drawn both shut (D) and open (d)"),
    ("B@dG\n..D.", "line 2, column 3: this door is drawn both shut (D) and open (d)"),
    ("", "there's no bell (B)"),
    ("B.G", "there's no start (@)"),
    ("B@.", "there's no gate (G)"),
  )
  expect fault_in(text) == words
}

// Each plan has the fault that's named, and some that come later in the order.
test "of several faults, the first in their order is given" {
  (text, words) = each(
    ("?".repeat(101) + "\n?".repeat(30), "more than 30 lines"),
    ("?\n??\n" + "?".repeat(101), "more than 100 marks"),
    ("B@\n=", "isn't as long as the first"),
    ("?é\n?", "isn't as long as the first"),
    ("B@?", "'?' isn't a mark"),
    ("BB?", "'?' isn't a mark"),
    ("@@D\n..d", "no bell"),
    ("@@D\nBBd", "a second bell"),
    ("B.D\n..d", "no start"),
    ("B@@", "a second start"),
    ("B@D\n..d", "no gate"),
  )
  expect fault_in(text)?.contains(words) == true
}

test "doors that aren't above one another needn't agree, and there may be many gates" {
  expect fault_in("B@DdG\n....G\n..dDG") is none
}

fn hall(columns: Int, lines: Int) -> Text {
  "B@G".pad_end(columns, '.') + "\n{"=".repeat(columns)}".repeat(lines - 1)
}

test "a plan has up to 30 lines of up to 100 marks" {
  expect fault_in(hall(100, 30) + "\n\n\n") is none
  expect fault_in(hall(101, 30)) == "line 1, column 101: a line can't have more than 100 marks"
  expect fault_in(hall(100, 31)) == "line 31, column 1: a plan can't have more than 30 lines"
}

test "any text is a plan, or has a fault that takes one line" (before: Text, after: Text) {
  expect not (fault_in("{before}B@G{after}") else "").has('\n')
}
