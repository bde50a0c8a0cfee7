import ./samples { at }

test "fractions of a centimeter are carried from one section to the next" {
  tape = Tape.along([at(0, 0), at(1, 1), at(2, 0), at(3, 1), at(4, 0)])  // 1.41 cm each
  expect tape.sections.map(section => section.cm) == [1, 1, 2, 1] and tape.total_cm == 5
}

test "a line that's a hair short of a centimeter doesn't get it" {
  expect Tape.along([at(0, 0), at(999_698, 1414)]).total_cm == 999_698  // by 5 nm
  expect Tape.along([at(0, 0), at(600_000, 800_000)]).total_cm == 1_000_000
}

test "going straight on isn't a turn, and turning back is" {
  expect Tape.along([at(0, 0), at(2, 1), at(6, 3)]).turns() == 0
  expect Tape.along([at(0, 0), at(6, 3), at(2, 1), at(2, 9)]).turns() == 2
}
