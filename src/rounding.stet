// Writes the report's figures to four significant digits: the nearest, or rounded to the safe side.

// How many decimal places show four significant digits.
fn places(value: F64) -> Int {
  if value == 0.0 { 0 } else { (3.0 - value.log10().floor()).to_int_clamped(0, 100) }
}

pub fn figure(value: F64) -> Text { value.to_fixed(places(value)) }

// A threshold is rounded up, so that any pressure above the printed one does clear it.
pub fn rounded_up(value: F64) -> Text {
  claim result.to_float() is some(shown) and shown >= value

  // Scaling rounds too, so only reading the text back shows which side of the value it's on.
  scale = 10.0.powi(places(value))
  for extra in [0.0, 1.0] {
    text = figure(((value * scale).round() + extra) / scale)
    if text.to_float() is some(shown) and shown >= value { return text }
  }

  panic("the nearest figure or the next one is at least the value")
}

// A limit is rounded down, so that anything below the printed one is within it.
pub fn rounded_down(value: F64) -> Text {
  claim result.to_float() is some(shown) and shown <= value

  // The figure below a power of ten has one more place, and `log10` can't tell a value that's just
  // short of one from the power itself.
  scale = 10.0.powi(places(value * (1.0 - 1e-12)))
  for less in [0.0, 1.0] {
    text = figure(((value * scale).round() - less) / scale)
    if text.to_float() is some(shown) and shown <= value { return text }
  }

  panic("the nearest figure or the one before is at most the value")
}

test figure {
  0.0        => "0"
  0.00123456 => "0.001235"
  17.0       => "17.00"
  123456.7   => "123457"
}

test rounded_up {
  176.11             => "176.2"
  176.0              => "176.0"
  999.91             => "1000"
  999.99             => "1000"
  102.60000000000001 => "102.7"
}

test rounded_down {
  0.0               => "0"
  7.5809            => "7.580"
  160.0             => "160.0"
  1000.0            => "1000"
  999.9999999999999 => "999.9"
  123456.7          => "123456"
}
