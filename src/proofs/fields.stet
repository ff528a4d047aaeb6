part of fields

spec fn are_zeros(text: [u8]) -> Bool {
  every byte in text { byte == '0' }
}

proof fn each_digit_is_one_char(digits: [u8]) {
  require are_digits(digits)
  claim digits.char_count() == digits.size
  decreases digits.size

  if digits.size > 0 { each_digit_is_one_char(digits[..digits.size - 1]) }
}

proof fn values_join(a: [u8], b: [u8]) {
  claim value_of_digits(a + b, 10)
    == value_of_digits(a, 10) * Int(10).power(b.size) + value_of_digits(b, 10)
  decreases b.size

  if b.size > 0 { values_join(a, b[..b.size - 1]) }
}

proof fn value_is_bounded(digits: [u8]) {
  require are_digits(digits)
  claim value_of_digits(digits, 10) < Int(10).power(digits.size)
  claim (value_of_digits(digits, 10) == 0) == are_zeros(digits)
  decreases digits.size

  if digits.size > 0 { value_is_bounded(digits[..digits.size - 1]) }
}

proof fn factor_cancels(a: Int, b: Int, factor: Int) {
  require factor > 0
  claim (a * factor == b * factor) == (a == b)
}

proof fn multiple_has_no_remainder(a: Int, b: Int, unit: Int, remainder: Int) {
  require 0 <= remainder < unit
  claim (a * unit == b * unit + remainder) == (a == b and remainder == 0)
}

// Padding or cutting a fraction to its count of decimals is exact just if only zeros are cut off.
proof fn moving_the_point(whole: [u8], kept: [u8], dropped: [u8], number: Int, decimals: Int) {
  require are_digits(whole), are_digits(kept + dropped)
  require kept.size == min(decimals, kept.size + dropped.size)

  spec zeros = repeated_byte('0', decimals - kept.size)
  claim amounts_to(whole, kept + dropped, number, decimals)
    == (are_zeros(dropped) and number == value_of_digits(['0'] + whole + kept + zeros, 10))

  value = value_of_digits(whole + kept, 10)
  prove value_of_digits(['0'] + whole + kept + zeros, 10) == value * Int(10).power(zeros.size) by {
    values_join(['0'], whole + kept)
    value_is_bounded(zeros)
  }

  if dropped.size == 0 {
    power_of_sum(10, zeros.size, kept.size)
  } else {
    unit = Int(10).power(dropped.size)
    values_join(whole + kept, dropped)  // The dropped digits are a remainder, below one unit.
    value_is_bounded(dropped)
    power_of_sum(10, dropped.size, kept.size)
    factor_cancels(
      number * unit,
      value_of_digits(whole + kept + dropped, 10),
      Int(10).power(decimals),
    )

    // The number is a whole count of units, so the remainder has to be zero.
    multiple_has_no_remainder(number, value, unit, value_of_digits(dropped, 10))
  }
}

proof fn cutting_is_exact(whole: [u8], kept: [u8], dropped: [u8], decimals: Int) {
  require if are_digits(kept + dropped) { kept.size == min(decimals, kept.size + dropped.size) }

  spec digits = ['0'] + whole + kept.pad_end(decimals, '0')
  claim every number: Number {
    amounts_to(whole, kept + dropped, number, decimals)
      == (are_zeros(dropped) and are_digits(digits) and number == value_of_digits(digits, 10))
  }

  if are_digits(whole) and are_digits(kept + dropped) {
    each_digit_is_one_char(kept)
    prove every number: Number {
      amounts_to(whole, kept + dropped, number, decimals)
        == (are_zeros(dropped) and number == value_of_digits(digits, 10))
    } by {
      moving_the_point(whole, kept, dropped, number, decimals)
    }
  }
}
