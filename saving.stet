// A sketch's saved form, and the reader that refuses one that contradicts itself.
part of directions

// What's written when a sketch is saved, or is sent somewhere to be merged.
pub data SavedSketch {
  dimension: Dimension,
  row_budget: RowBudget,
  count: Int,
  total_energy: F64,
  error_bound: F64,
  rows: List<List<F64>>,

  // Only a centred sketch has this.
  levels: SavedLevels? = none,

  // It's left out if the other fields give it exactly. Older builds never wrote it.
  lost_energy: F64? = none,
}

pub Sketch is Bytes, Json

pub Sketch is StandIn {
  fn stand_in(self) -> SavedSketch {
    saved = SavedSketch {
      dimension: @dimension,
      row_budget: @row_budget,
      count: @count,
      total_energy: @total_energy,
      error_bound: @error_bound,
      rows: @rows.map(row => row.values),
      levels: if @is_centred { @mean } else { none },
    }

    held = held_energy(@rows)
    if saved.has_totals_for(held) and saved.implied_loss(held) == @lost_energy { return saved }
    SavedSketch { ..saved, lost_energy: @lost_energy }
  }

  rejection = "must have rows and levels that agree with its sizes and its totals"

  fn from_stand_in(take saved: SavedSketch) -> Sketch? {
    claim if result is some(sketch) {
      identical(SavedSketch { ..sketch.stand_in(), lost_energy: old saved.lost_energy }, old saved)
        and if (old saved).lost_energy is some(lost) { sketch.lost_energy == lost }
    }

    claim if result is some(sketch) { (old saved).has_totals_for(held_energy(sketch.rows)) }

    SavedSketch { dimension, row_budget, count, total_energy, error_bound, .. } = saved
    if saved.rows.any(values => values.any(x => x.is_nan())) { return none }
    rows = saved.rows.map(values => Row.of(values))
    if rows.size > min(capacity_for(dimension, row_budget), saved.rows_taken()) { return none }
    if rows.any(row => row.values.size != dimension) { return none }
    held = held_energy(rows)
    if not saved.has_totals_for(held) { return none }
    lost_energy = saved.lost_energy else saved.implied_loss(held)

    is_centred = saved.levels is not none
    mean = saved.levels else Mean.empty()
    if mean.values.size != (if is_centred and count > 0 { dimension } else { 0 }) { return none }

    Sketch {
      dimension,
      row_budget,
      is_centred,
      count,
      total_energy,
      error_bound,
      rows,
      lost_energy,
      mean,
    }
  }
}

// How many rows ever went in. A centred sketch's first reading only sets its levels.
fn SavedSketch.rows_taken(self) -> Int {
  if @levels is not none and @count > 0 { @count - 1 } else { @count }
}

// The bound is the most that's missing along each of the orthogonal directions that the vectors
// span. More can be missing once a sensor is removed, and then `lost_energy` has to say so.
fn SavedSketch.most_implied_loss(self) -> F64 { F64(min(@dimension, @rows_taken())) * @error_bound }

// Returns what the rows are missing from the total, less any rounding that the bound rules out.
fn SavedSketch.implied_loss(self, held: F64) -> F64 {
  max(min(@total_energy - held, @most_implied_loss()), @error_bound)
}

// Whether some stream could have these totals, and leave rows that hold this much energy. A NaN
// fails the comparisons, so nothing gets in that would break a rotation.
fn SavedSketch.has_totals_for(self, held: F64) -> Bool {
  // Whatever the count says, the rows can't hold much more than the total, or much less if nothing
  // could have been lost. Proofs about rounding need the range.
  spec is_in_range = @count >= 0 and 0.0 <= held <= 1e50 and 1e-50 <= @total_energy <= 1e50
  claim if result and is_in_range {
    held <= 1.11 * @total_energy
      and if @error_bound == 0.0 or @count == 0 { held >= 0.89 * @total_energy }
  }

  // Rounding can move the rows and the total apart by about 5e-16 for each vector. This allows 20
  // times that, since to refuse a true sketch is to lose it, but a huge count is no excuse.
  rounding_share = min(1e-10 + 1e-14 * (F64(@count) + F64(@dimension)), 0.1)
  rounding = rounding_share * @total_energy

  // The bound is energy that was taken out of the rows, and no row gave up more than that.
  most_lost = (1.0 + rounding_share) * F64(@rows_taken()) * @error_bound
  if @lost_energy is some(lost) and not (@error_bound <= lost <= most_lost) { return false }

  missing = @total_energy - held
  least_missing = @lost_energy else @error_bound
  most_missing = @lost_energy else @most_implied_loss()
  prove if is_in_range { 0.0 <= rounding <= 0.101 * @total_energy }
  prove if is_in_range and least_missing >= 0.0 { least_missing - rounding >= -rounding }
  prove if is_in_range and -rounding <= missing { held <= 1.11 * @total_energy }
  prove if is_in_range and missing <= rounding { held >= 0.89 * @total_energy }

  0.0 <= @total_energy <= max_energy
    and @error_bound >= 0.0
    and least_missing - rounding <= missing <= most_missing + rounding
}
