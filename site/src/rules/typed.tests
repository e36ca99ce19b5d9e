import ./units { Meters }

test "a number can be typed in any of the usual ways" {
  for typed in ["0.5", ".5", "0,50", " 0.5 "] { expect read_number<Meters>(typed) == 0.5 }
  expect read_number<Meters>("12.") == 12
  expect read_number<Meters>("-.05") == -0.05
}

test "nothing else is read as a number, and a blank isn't zero" {
  expect read_number<Meters>("  ") fails Misread.blank
  expect read_number<Meters>("1,200") fails Misread.too_precise(2)
  for typed in [".", "-", "1.2.3", "1e3", "1 2", "--1", "1.-2", "99999999999999999999"] {
    expect read_number<Meters>(typed) fails Misread.not_a_number
  }
}

test "a length reads back as it's written" (units: i32) {
  expect read_number<Meters>("{Meters.units(units)}").units == units
}
