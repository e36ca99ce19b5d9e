import ./units { Meters }

test "a number can be typed in any of the usual ways" {
  for typed in ["0.5", ".5", "0,50", " 0.5 "] { expect read_number<Meters>(typed) == 0.5 }
  expect read_number<Meters>("12.") == 12
  expect read_number<Meters>("-.05") == -0.05
}

test "nothing else is read as a number, and a blank isn't zero" {
  expect read_number<Meters>("  ") fails Misread.blank
  expect read_number<Meters>("1,200") fails Misread.too_precise(2)
  for typed in [".", "-", "1.2.3", "1e3", "1 2", "--1", "1.-2", "99999999999999999999"] {
    expect read_number<Meters>(typed) fails Misread.not_a_number
  }
}

test "a length reads back as it's written" (units: i32) {
  expect read_number<Meters>("{Meters.units(units)}").units == units
}

// There are ten, so the digits of a number can choose among them.
const keys = ["", "0", "7", "12", ".", ",", "-", "+", "e", " "]

// This reads a length in centimeters, one character at a time.
fn read_by_hand(typed: Str) -> Int? {
  text = typed.trim()
  var digits = 0, digit_count = 0, places: Int? = none
  for at, key in text.bytes {
    if key == '-' and at == 0 { continue }
    if key is '.' | ',' and places is none {
      places = 0
      continue
    }

    digits = digits * 10 + try key.to_digit(10)
    digit_count += 1
    places = places.map(count => count + 1)
  }

  if digit_count == 0 or (places else 0) > 2 { return none }
  digits * 10.pow(2 - (places else 0)) * if text.starts_with("-") { -1 } else { 1 }
}

test "any few keys are read as they would be by hand" {
  for number in 0..100_000 {
    typed = "{number.zero_pad(5)}".bytes.map(digit => keys[digit - '0']).join("")
    read: Int? = some(read_number<Meters>(typed).units) catch _ { none }
    expect (typed, read) == (typed, read_by_hand(typed))
  }
}
