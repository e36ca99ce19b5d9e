// Reads numbers as they're typed on a riverbank, with either a point or a comma.

pub type Misread = blank | not_a_number | too_precise(places: Int)

pub fn read_number<D: Decimal>(typed: Str) -> D fails Misread {
  text = typed.trim().replace(",", ".")
  if text.is_empty() { fail Misread.blank }
  (whole, decimals) = text.cut('.')
  fraction = decimals else ""
  digits = whole.strip_prefix("-") else whole
  if "{digits}{fraction}".parse_digits(10) is none { fail Misread.not_a_number }

  // This also keeps "1,200" from being taken for 1.2 where it can only mean 1200.
  if fraction.size > D.places { fail Misread.too_precise(D.places) }

  units = "{whole}{fraction}{"0".repeat(D.places - fraction.size)}".to_int()
  D.units(units else fail Misread.not_a_number)
}

pub fn Misread.explain(self, name: Str) -> Text {
  match self {
    :blank => "Enter the {name}."
    :not_a_number => "The {name} must be a number."
    :too_precise(0) => "The {name} must be a whole number."
    :too_precise(places) => "Give the {name} to at most {places.with_noun("decimal", "decimals")}."
  }
}
