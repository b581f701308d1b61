// What's typed in a number's field, where that isn't left to the browser's language.
import unicode
import ./units { Thousandths }

// A point is the decimal mark in every language, so long as there's no comma.
pub fn number_with_point(text: Str) -> Thousandths? {
  if text.has('.') { Thousandths.read(in_ascii(text)) } else { none }
}

// Its comma may be a decimal mark or may set off the thousands, as in 58,952.
pub fn could_be_two_numbers(text: Str) -> Bool {
  plain = in_ascii(text)
  unsigned = plain.strip_prefix("-") else plain.strip_prefix("+") else plain
  (before, some(after)) = unsigned.cut(',') else return false
  1 <= (before.parse_digits(10) else 0) <= 999
    and before[0] != '0'
    and after.size == 3
    and after.parse_digits(10) is not none
}

fn in_ascii(text: Str) -> Text {
  var plain = ""
  for typed in unicode.trim(text).chars {
    match typed {
      '−' | '－' => plain.push('-')
      '＋' => plain.push('+')
      else => plain.add(unicode.digit_value(typed).map(digit => "{digit}") else "{typed}")
    }
  }

  plain
}

test "a number reads back as the page writes it" (thousandths: i32) {
  expect number_with_point(units.with_minus(thousandths)) == Thousandths.units(thousandths)
}

expect number_with_point(each("58", "58,952", "1,000.5", "1.000.000", "1.2345", ".")) is none
expect could_be_two_numbers(each("58,952", "−1,250", " 999,000 ", "５８,９５２"))

expect not could_be_two_numbers(
  each("0,952", "058,952", "2400,125", "58,95", "1,000.5", ",952", "a,bcd")
)
