// Lemmas that say that floating-point rounding never reverses the order of two products or two
// quotients.

pub proof fn product_grows(low: F64, high: F64, low_factor: F64, high_factor: F64) {
  require 0.0 <= low <= high <= 1e300, 0.0 <= low_factor <= high_factor <= 1e300
  claim 0.0 <= low * low_factor <= high * high_factor

  prove low * low_factor <= high * low_factor
  prove high * low_factor <= high * high_factor
}

pub proof fn quotient_grows(low: F64, high: F64, high_divisor: F64, low_divisor: F64) {
  require 0.0 <= low <= high <= 1e300, 0.0 < low_divisor <= high_divisor <= 1e300
  claim 0.0 <= low / high_divisor <= high / low_divisor

  prove low / high_divisor <= high / high_divisor
  prove high / high_divisor <= high / low_divisor
}
