test "a number is read back as it was written" (number: NonNegative) {
  for written in [number, 5e-324, F64.max_value()] {
    expect as_read(as_written(written)) == written
  }
}

test "a billion times a number is read as if its decimal point had moved" (number: NonNegative) {
  for written in [number, 0.009, 5e-324, F64.max_value()] {
    (digits, exponent) = try written.decimal_digits()
    expect as_read(as_written(written).mul_int(1_000_000_000))
      == F64.from_decimal(digits, exponent + 9)
  }
}

test "a product is that of the two numbers as written" (a: NonNegative, b: NonNegative) {
  for other in [b, 0.0, 5e-324, F64.max_value()] {
    expect product(a, other) == as_written(a).mul(as_written(other))
  }
}
