// Reads numbers as they're typed on a riverbank, with either a point or a comma.
import decimal

pub type Misread = blank | not_a_number | too_precise(places: Int)

pub fn read_number<D: Decimal>(typed: Str) -> D fails Misread {
  // A number that the page wrote in a field reads back as it was.
  claim every units: Int {
    if typed == fixed_point_text(units, D.places) { succeeds and result.units == units }
  }

  claim every whole: i32 {
    if typed == signed_decimal(whole) { succeeds and result.units == whole * pow10(D.places) }
  }

  text = typed.trim().replace(",", ".")
  prove if is_plain(typed) { text == typed }
  if text.is_empty() { fail Misread.blank }
  if not is_plain(text) { fail Misread.not_a_number }
  if text.to_int() is some(whole) {
    scale = 10.pow(D.places)
    prove not text.has('.') and scale == pow10(D.places) and scale <= 10_000
    return D.units(whole.checked_mul(scale) else fail Misread.not_a_number)
  }

  if decimal.read_entered(text, D.places) is some(units) { return D.units(units) }

  // This also keeps "1,200" from being taken for 1.2 where it can only mean 1200.
  fraction = decimal.split(text)?.fraction else ""
  fail if fraction.size > D.places { Misread.too_precise(D.places) } else { Misread.not_a_number }
}

// It has no plus sign or exponent, which could only be a slip of the finger.
fn is_plain(text: [u8]) -> Bool { text.all(c => c is '0'..='9' | '.' | '-') }

pub proof fn written_number_is_plain(text: Str, places: Int) {
  claim every units: Int {
    if text == fixed_point_text(units, places) {
      is_plain(text) and not text.is_blank() and text.has('.') == (places > 0)
    }
  }
}

pub fn Misread.explain(self, name: Str) -> Text {
  match self {
    :blank => "Enter the {name}."
    :not_a_number => "The {name} must be a number."
    :too_precise(0) => "The {name} must be a whole number."
    :too_precise(places) => "Give the {name} to at most {places.with_noun("decimal", "decimals")}."
  }
}
