// Decimal numbers as text. None of them passes through a float.
import ./geometry/plane { Coordinate, Length, Point, metre }

const places = 9

data Digits { sign: Str, whole: Str, fraction: Str }

// Takes apart a number such as -12.50, and drops its leading zeros.
fn split(text: Str) -> Digits? {
  sign = if text.starts_with("-") { "-" } else { "" }
  (whole, fraction) = (text.strip_prefix("-") else text.trim_prefix("+")).cut('.')
  if not is_digits(whole) or not is_digits(fraction else "0") { return none }

  zeros = whole.bytes.find_where(digit => digit != '0') else whole.size - 1
  Digits { sign, whole: whole[zeros..], fraction: fraction else "" }
}

fn is_digits(text: Str) -> Bool {
  not text.is_empty() and text.bytes.all(byte => byte.is_digit())
}

// A decimal number of any size, spelled as JSON requires.
pub fn normalize(text: Str) -> Text? {
  digits = try split(text)
  "{digits.sign}{digits.whole}{if digits.fraction.is_empty() { "" } else { "." }}{digits.fraction}"
}

// Whether two numbers that are normalized have the same value, as 2.5 and 2.50 do, or 0 and -0.
pub fn are_equal(a: Str, b: Str) -> Bool { shortest(a) == shortest(b) }

fn shortest(number: Str) -> Str {
  var rest = number
  while rest.has('.') and (rest.ends_with("0") or rest.ends_with(".")) {
    rest = rest[..rest.size - 1]
  }

  if rest == "-0" { "0" } else { rest }
}

// Reads metres as nanometres. It's none for a number that's out of range, or that needs rounding.
pub fn parse_metres(text: Str) -> Coordinate? {
  digits = try split(text)
  var size = i128(try digits.whole.to_int()) * metre, unit = metre
  for digit in digits.fraction.bytes {
    unit /= 10
    if unit == 0 and digit != '0' { return none }
    size += Int(digit - '0') * unit
  }

  Coordinate.of(try Int.of(if digits.sign == "-" { -size } else { size }))
}

pub fn parse_length(text: Str) -> Length? { Length.of(try parse_metres(text)) }

// Writes nanometres as metres, with as many decimals as they need.
pub fn metres(value: Coordinate) -> Text {
  var text = "{if value < 0 { "-" } else { "" }}{value.abs() / metre}"
  var fraction = value.abs() % metre, width = places
  if fraction == 0 { return text }
  while fraction % 10 == 0 {
    fraction /= 10
    width -= 1
  }

  text.add(".{fraction.zero_pad(width)}")
  text
}

// East and then north, with a space between them.
pub fn point_text(point: Point) -> Text { "{metres(point.x)} {metres(point.y)}" }

// Writes square nanometres as square metres, to the square centimetre.
pub fn square_metres(size: F64) -> Text { (size / F64(metre * metre)).to_fixed(4) }
