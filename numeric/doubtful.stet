// Finds the doubtful rows, which are those that rounding could have made up. A basis leaves them
// out, but a sketch keeps them, since they may prove real once a sensor is removed.
import math
import ./rotation { Row, energy_by_sensor, is_strongest_first, rounding_share }

// Rows are only nearly orthogonal, so this share of one's energy may really be a stronger one's.
const stray_share = 1e-20

pub data SplitRows { real: List<Row>, doubtful: List<Row> }

// The rows have been rotated. Any `levels` were taken off the `count` readings that they came from.
pub fn split_off_doubtful(take rows: List<Row>, levels: [F64], count: Int) -> SplitRows {
  proved require is_strongest_first(rows)
  claim is_strongest_first(result.real)
  claim result.real.size + result.doubtful.size == old rows.size

  // Only a row that's 1e12 times shorter than the strongest can be doubtful.
  claim result.real.is_empty() == (old rows).is_empty()
  claim every row in result.doubtful { row.energy < 1e-24 * (old rows)[0].energy }

  if rows.size <= 1 { return SplitRows { real: rows, doubtful: [] } }
  limit = rounding_share * rows[0].energy
  prove not (rows[0].energy < limit)

  // A reading was rounded before its level came off.
  var sensor_energies = energy_by_sensor(rows)
  for k, level in levels { sensor_energies[k] += F64(count) * level * level }

  var real = List<Row>(), doubtful = List<Row>()
  real.reserve(rows.size)
  for row in take rows {
    if row.energy < limit and has_canceled(row, sensor_energies) {
      doubtful.push(row)
    } else {
      real.push(row)
    }
  }

  SplitRows { real, doubtful }
}

// Whether a row has next to none of the energy of the sensors that take part in it.
fn has_canceled(row: Row, sensor_energies: [F64]) -> Bool {
  uncanceled = math.sum_of_pairs(row.values, sensor_energies, (x, energy) => {
    share = x * x / row.energy
    if share > stray_share { share * energy } else { 0.0 }
  })

  row.energy < rounding_share * uncanceled
}
