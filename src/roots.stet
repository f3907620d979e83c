// Solves equations of one unknown by bisection.

// Returns where `is_past` turns from false to true between `low` and `high`, to the last bit. It
// never tries the ends themselves, so they may be places where the equation has no value.
pub fn bisect(low: F64, high: F64, is_past: fn(F64) -> Bool) -> F64 {
  claim if low <= high { low <= result <= high }

  var before = low, past = high
  loop {
    invariant if low <= high { low <= before <= past <= high }

    middle = before + (past - before) / 2.0
    if not (before < middle < past) { return past }
    if is_past(middle) { past = middle } else { before = middle }
  }
}

expect bisect(0.0, 10.0, x => x * x >= 9.0) == 3.0
expect bisect(0.0, 10.0, _ => false) == 10.0
expect bisect(0.0, F64.nan(), _ => true).is_nan()
