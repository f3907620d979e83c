// Solves equations of one unknown by bisection.

// Returns where `is_past` turns from false to true between `low` and `high`, to the last bit. It
// never tries the ends themselves, so they may be places where the equation has no value.
pub fn bisect(low: F64, high: F64, is_past: fn(F64) -> Bool) -> F64 {
  claim if low <= high { low <= result <= high }

  bracket(low, high, is_past).1
}

// The same, but returns the numbers on both sides of the turn.
pub fn bracket(low: F64, high: F64, is_past: fn(F64) -> Bool) -> (F64, F64) {
  claim if low <= high { low <= result.0 <= result.1 <= high }
  claim identical(result.0, low) or not is_past(result.0)
  claim identical(result.1, high) or is_past(result.1)

  var before = low, past = high
  loop {
    middle = before + (past - before) / 2.0
    if not (before < middle < past) { return (before, past) }
    if is_past(middle) { past = middle } else { before = middle }
  }
}

expect bisect(0.0, 10.0, x => x * x >= 9.0) == 3.0
expect bisect(0.0, 10.0, _ => false) == 10.0
expect bisect(0.0, F64.nan(), _ => true).is_nan()
expect bracket(0.0, 10.0, x => x >= 3.0) == (3.0.nextafter(0.0), 3.0)
