// ISBNs in one spelling, so that the two catalogs' records of an edition can be matched.

pub type Isbn = Text where it.size == 13

// Reads an ISBN-13 or an ISBN-10, with or without hyphens and spaces, and returns its 13 digits.
// Returns none if the check digit is wrong, since a mistyped number may be another book's.
pub fn parse(text: Str) -> Isbn? {
  code = text.trim().replace("-", "").replace(" ", "").upper_ascii()
  if code.size == 10 { return from_isbn_10(code) }
  if code.size != 13 or not code.bytes.all(byte => byte.is_digit()) { return none }

  // Other barcodes have 13 digits too, and a catalog may use all zeros to mean "not known".
  if not code.starts_with("978") and not code.starts_with("979") { return none }
  if with_check_digit(code[..12]) == code { Isbn.of(code) } else { none }
}

fn from_isbn_10(code: Str) -> Isbn? {
  var sum = 0
  for at, byte in code.bytes {
    digit = if at == 9 and byte == 'X' { 10 } else { Int(try byte.to_digit(10)) }
    sum += (10 - at) * digit
  }

  // A sum of 0 is the placeholder 0000000000, which would join every book that has it.
  if sum == 0 or sum % 11 != 0 { return none }
  Isbn.of(with_check_digit("978{code[..9]}"))
}

pub fn with_check_digit(twelve_digits: Str) -> Text {
  require twelve_digits.bytes.all(byte => byte.is_digit())

  var sum = 0
  for at, byte in twelve_digits.bytes {
    sum += Int(byte - '0') * if at % 2 == 0 { 1 } else { 3 }
  }

  "{twelve_digits}{(10 - sum % 10) % 10}"
}

test "every spelling of an ISBN is the same" {
  expect parse(each("978-0-306-40615-7", " 9780306406157 ", "0 306 40615 2")) == "9780306406157"
  expect parse("0-8044-2957-x") == "9780804429573"
}

test "a mistyped ISBN or a placeholder is no ISBN" {
  text = each(
    "",
    "n/a",
    "9780306406158",
    "0306406153",
    "X306406152",
    "0000000000",
    "0000000000000",
    "9.78031E+12",
    "97803064061é",
  )
  expect parse(text) is none
}

test "any one wrong digit is caught" {
  right = each("9780306406157", "0306406152")
  at = each(0..right.size)
  typed = "{right[..at]}{each(0..10)}{right[at + 1..]}"
  expect (parse(typed) is none) == (typed != right)
}
