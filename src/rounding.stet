// Rounds a probe's temperature down to hundredths. It works on the digits as they were sent, since
// a float would make 1.15 into 1.14, and a Decimal only holds about 18 of them.
import decimal { Written }
import ./treatment { Celsius }

// Returns none if the text isn't a number from -100 to 100.
pub fn read_celsius(text: Str) -> Celsius? {
  claim (result is not none)
    == (decimal.split(text) is some(sent) and excess(sent, -100) >= 0 and excess(sent, 100) <= 0)

  // Whatever the agreed temperature, a warm reading stays warm and a cold one stays cold.
  claim if decimal.split(text) is some(sent) and result is some(rounded) {
    every agreed: Celsius { (rounded < agreed) == (excess(sent, agreed) < 0) }
  }

  claim never panics  // That would lose the rest of the batch.

  number = try decimal.split(text)
  (hundredths, has_more) = try whole_part(number.digits().bytes, number.scale() + 2)
  if hundredths > 10_000 or (hundredths == 10_000 and has_more) { return none }
  if not number.is_negative { return Celsius.units(hundredths) }
  Celsius.units(if has_more { -hundredths - 1 } else { -hundredths })
}

// `sent` minus `limit`, exactly, times a power of ten that makes it whole. Only its sign matters.
spec fn excess(sent: Written, limit: Celsius) -> Int {
  digits = value_of_digits(sent.digits().bytes, 10)
  shift = sent.scale() + 2
  (if sent.is_negative { -digits } else { digits }) * pow10(shift) - limit.units * pow10(-shift)
}

// The whole part of `digits` times 10^`shift`, and whether there's a fraction after it. It's none
// if that doesn't fit in an Int.
fn whole_part(digits: [u8], shift: Int) -> (Int, Bool)? {
  proved require every digit in digits { digit.is_digit() }
  spec exact = value_of_digits(digits, 10) * pow10(shift)
  spec one = pow10(-shift)
  claim match result {
    some((whole, has_fraction)) =>
      whole * one <= exact < (whole + 1) * one and has_fraction == (exact != whole * one)
    none => exact > Int.max_value() * one
  }

  point = (digits.size + shift).clamp(0, digits.size)
  proof split_digits(digits, point)
  var whole = if point == 0 { 0 } else { try digits[..point].parse_digits(10) }
  if shift > 0 and whole > 0 {
    whole = try whole.checked_mul(try Int(10).checked_pow(shift))
  }

  (whole, digits[point..].any(digit => digit != '0'))
}

// The digits after `point` add less than one to those before it, and nothing if they're all zeros.
proof fn split_digits(digits: [u8], point: Int) {
  require 0 <= point <= digits.size, every digit in digits { digit.is_digit() }

  spec one = pow10(digits.size - point)
  spec rest = value_of_digits(digits, 10) - value_of_digits(digits[..point], 10) * one
  claim 0 <= rest < one
  claim (rest == 0) == every digit in digits[point..] { digit == '0' }

  if point < digits.size { split_digits(digits[..digits.size - 1], point) }
}
