part of plan

// So plans with the same marks have the same lines.
proof fn joining_keeps_lines(lines: [[u8]]) {
  require lines.size > 0
  require every line in lines { not line.has('\n') }
  decreases lines.size

  claim lines.join("\n").parts('\n') == lines
  claim if (any line in lines { line.has('G') }) { lines.join("\n").has('G') }

  if lines.size > 1 { joining_keeps_lines(lines[..lines.size - 1]) }
}
