// The mean of some vectors, to about twice the precision of an F64.
//
// One F64 for each entry isn't enough. Far from zero, a late vector moves the mean by only a few of
// its last digits, so the roundings pile up, and spoil every gap that's measured from it.
import ./vectors { without_entry }

// Each entry is its value plus its remainder, which is too small to change the value. The mean of
// no vectors has no entries.
pub data Mean { values: List<F64>, remainders: List<F64> }
  where remainders.size == values.size
    and every i, x in values { x.is_finite() and x + remainders[i] == x }

pub fn Mean.empty() -> Mean { Mean { values: [], remainders: [] } }

pub fn Mean.of(vector: [F64]) -> Mean {
  Mean { values: vector.list(), remainders: List.filled(vector.size, 0.0) }
}

pub fn Mean.without(self, position: Int) -> Mean {
  Mean {
    values: without_entry(@values, position),
    remainders: without_entry(@remainders, position),
  }
}

// When two groups of vectors are pooled, their energy about the new mean is what each had about its
// own, plus that of this one vector, along every direction. Its entries may be infinite.
pub fn Mean.weighted_gap(self, count: Int, other: Mean, other_count: Int) -> List<F64> {
  require count > 0, other_count > 0, other.values.size == @values.size
  claim result.size == @values.size
  claim every i, x in @values {
    if @is_exactly(i, x) and other.is_exactly(i, x) { result[i] == 0.0 }
  }

  weight = (F64(count) * F64(other_count) / (F64(count) + F64(other_count))).sqrt()
  List.filled_by(@values.size, i => weight * @gap_at(i, other))
}

// Returns the mean of both groups together. The gap between them has to be finite.
pub fn Mean.pooled(self, count: Int, other: Mean, other_count: Int) -> Mean {
  claim if other_count == 0 { identical(result, self) }
  claim if other_count > 0 and count == 0 { identical(result, other) }

  // An entry on which both groups agree stays exactly where it is.
  claim if count > 0 and other_count > 0 {
    every i, x in @values {
      if @is_exactly(i, x) and other.is_exactly(i, x) { result.is_exactly(i, x) }
    }
  }

  if other_count == 0 { return self }
  if count == 0 { return other }

  // Starting from the larger group takes the shorter step, which rounds less.
  total = F64(count) + F64(other_count)
  if count >= other_count {
    @moved_toward(other, F64(other_count) / total)
  } else {
    other.moved_toward(self, F64(count) / total)
  }
}

spec fn Mean.is_exactly(self, i: Int, x: F64) -> Bool {
  0 <= i < @values.size and @values[i] == x and @remainders[i] == 0.0
}

fn Mean.moved_toward(self, other: Mean, share: F64) -> Mean {
  require other.values.size == @values.size
  claim every i, x in @values {
    if share.is_finite() and @is_exactly(i, x) and other.is_exactly(i, x) {
      result.is_exactly(i, x)
    }
  }

  steps = List.filled_by(@values.size, i => @remainders[i] + share * @gap_at(i, other))
  prove every i, x in @values {
    if share.is_finite() and @is_exactly(i, x) and other.is_exactly(i, x) { steps[i] == 0.0 }
  }

  Mean {
    values: List.filled_by(steps.size, i => @values[i] + steps[i]),
    remainders: List.filled_by(steps.size, i => rounding_of_sum(@values[i], steps[i])),
  }
}

// Values that are close subtract exactly, so they go first.
inline fn Mean.gap_at(self, i: Int, other: Mean) -> F64 {
  (other.values[i] - @values[i]) + (other.remainders[i] - @remainders[i])
}

// Returns exactly what's lost when a + b is rounded. This is Knuth's two-sum.
inline fn rounding_of_sum(a: F64, b: F64) -> F64 {
  claim if a.is_finite() and b == 0.0 { result == 0.0 }

  sum = a + b
  part_of_b = sum - a
  (a - (sum - part_of_b)) + (b - part_of_b)
}
