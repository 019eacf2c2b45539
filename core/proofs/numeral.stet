// The steps that show that a number is written as its value.

part of numeral

proof fn powers_of_ten_agree(n: Int) {
  require n >= 0
  claim big.power(10, n) == pow10(n)
}

proof fn leading_zeros_add_nothing(count: Int, digits: [u8]) {
  claim value_of_digits(repeated_byte('0', count) + digits, 10) == value_of_digits(digits, 10)
  decreases digits.size + max(count, 0)

  if digits.size > 0 {
    leading_zeros_add_nothing(count, digits[..digits.size - 1])
  } else if count > 0 {
    leading_zeros_add_nothing(count - 1, digits)
  }
}

proof fn trailing_zeros_scale(digits: [u8], end: Int) {
  require 0 <= end <= digits.size, every at in end..digits.size { digits[at] == '0' }
  claim value_of_digits(digits, 10) == value_of_digits(digits[..end], 10) * pow10(digits.size - end)
  decreases digits.size - end

  if end < digits.size { trailing_zeros_scale(digits[..digits.size - 1], end) }
}

// `text` is `digits` after any sign, with a point at `point` unless that's the end.
proof fn plain_text_reads(text: [u8], sign: [u8], digits: [u8], point: Int) {
  require sign == "" or sign == "-", are_digits(digits), 1 <= point <= digits.size
  require text
    == if point == digits.size {
      sign + digits
    } else {
      sign + digits[..point] + "." + digits[point..]
    }

  claim number_in(text) is some(number)
    and number.places == digits.size - point
    and number.units
      == if sign == "-" { -value_of_digits(digits, 10) } else { value_of_digits(digits, 10) }
  claim is_plain(text)

  prove text.map(byte => byte.lower_ascii()) == text
  prove text.find('e') is none
  prove parsed_int("0") == 0
  prove parsed_int(sign + digits)
    == if sign == "-" { -value_of_digits(digits, 10) } else { value_of_digits(digits, 10) }
}
