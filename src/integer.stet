// Decimal numbers, for each of the integer types.

import ./problem { Problem, Range }

pub trait Integer: Plain {
  const limits: Range

  widened(self) -> i128
    claim -(1 << 64) < result < 1 << 64

  narrowed(number: i128) -> Self?
    claim if result is some(value) { value.widened() == number }
    claim every value: Self {
      if value.widened() == number { identical(result, some(value)) }
    }
}

pub Int is Integer {
  limits = Range { low: Int.min_value(), high: Int.max_value() }
  fn widened(self) -> i128 { self }
  fn narrowed(number: i128) -> Int? { Int.of(number) }
}

pub i32 is Integer {
  limits = Range { low: i32.min_value(), high: i32.max_value() }
  fn widened(self) -> i128 { self }
  fn narrowed(number: i128) -> i32? { i32.of(number) }
}

pub i16 is Integer {
  limits = Range { low: i16.min_value(), high: i16.max_value() }
  fn widened(self) -> i128 { self }
  fn narrowed(number: i128) -> i16? { i16.of(number) }
}

pub i8 is Integer {
  limits = Range { low: i8.min_value(), high: i8.max_value() }
  fn widened(self) -> i128 { self }
  fn narrowed(number: i128) -> i8? { i8.of(number) }
}

pub u64 is Integer {
  limits = Range { low: u64.min_value(), high: u64.max_value() }
  fn widened(self) -> i128 { self }
  fn narrowed(number: i128) -> u64? { u64.of(number) }
}

pub u32 is Integer {
  limits = Range { low: u32.min_value(), high: u32.max_value() }
  fn widened(self) -> i128 { self }
  fn narrowed(number: i128) -> u32? { u32.of(number) }
}

pub u16 is Integer {
  limits = Range { low: u16.min_value(), high: u16.max_value() }
  fn widened(self) -> i128 { self }
  fn narrowed(number: i128) -> u16? { u16.of(number) }
}

pub u8 is Integer {
  limits = Range { low: u8.min_value(), high: u8.max_value() }
  fn widened(self) -> i128 { self }
  fn narrowed(number: i128) -> u8? { u8.of(number) }
}

pub fn read<N: Integer>(word: [u8]) -> N fails Problem {
  // The result is exactly the number that's written, and no number that fits is refused.
  claim if succeeds { parsed_int(word) == result.widened() }
  claim every value: N {
    if parsed_int(word) == value.widened() { succeeds and identical(result, value) }
  }

  claim if fails problem {
    problem == if parsed_int(word) is none { :not_a_number } else { :out_of_range(N.limits) }
  }

  is_negative = word.starts_with("-")
  digits = if is_negative or word.starts_with("+") { word[1..] } else { word }
  if digits.is_empty() or not digits.all(byte => byte.is_digit()) { fail :not_a_number }

  magnitude = i128(digits.to_u64() else fail :out_of_range(N.limits))
  N.narrowed(if is_negative { -magnitude } else { magnitude }) else fail :out_of_range(N.limits)
}
