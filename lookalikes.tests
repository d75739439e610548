// Reads a row such as "..r.##", where '.' is the earlier level, '#' is the later one, 'r' is a far
// outlier at the later level, and 'x' is one that's like neither.
fn doubt_in(text: Str, cut: Int, confidence: F64 = 0.95) -> (Int, Int) {
  levels = text.bytes.map(c => if c == '.' { 0.0 } else if c == 'x' { 9.0 } else { 1.0 })
  doubtful_cuts(levels, text.bytes.map(c => c == 'r' or c == 'x'), 0, cut, text.size, confidence)
}

test "outliers that are like neither side leave no doubt" {
  expect doubt_in("x....".repeat(12) + "#".repeat(60), 60) == (60, 60)
}

// At one in five, two retries in a row have a chance of 4%, and three of under 1%.
test "the first runs at the new level may be retries, as far as their rate makes that plausible" {
  text = "r....".repeat(12) + "#".repeat(60)
  expect doubt_in(text, 60) == (60, 62)
  expect doubt_in(text, 60, 0.5) == (60, 60)
  expect doubt_in(text, 60, 0.999) == (59, 65)
}

test "a cut that was misled by a retry doesn't move the doubt" {
  expect doubt_in("r....".repeat(11) + ".#..." + "#".repeat(60), 56) == (60, 62)
}

test "a lookalike counts only within 64 runs of the shift" {
  expect doubt_in("r" + ".".repeat(64) + "#".repeat(64), 65, 0.999) == (65, 65)
  expect doubt_in(".r" + ".".repeat(63) + "#".repeat(64), 65, 0.999) == (64, 67)
}
