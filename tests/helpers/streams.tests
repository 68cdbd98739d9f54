// Streams of vectors, in the shapes that are hard for a sketch.
import math { pi }
import random

pub type Shape =
  | noise
  | few_patterns  // Three patterns and a little noise, which is what a sketch is meant for.
  | exactly_flat  // The same with no noise, so most rows cancel.
  | far_from_zero
  | with_clock      // One sensor is so large that the others can pass for rounding.
  | axes            // Equal energies, which tie.
  | small_integers  // Repeats and zeros.
  | growing         // Each vector outweighs all that came before it.
  | wild            // Every entry has a scale of its own.
  | vanishing       // Energies on both sides of underflow.

// For a test that's too slow to try every shape with every seed.
pub fn any_shape(edit rng: random.Rng) -> Shape { Shape.all[rng.below(Shape.all.size)] }

pub fn stream(shape: Shape, dimension: Size, count: Size, edit rng: random.Rng) -> List<List<F64>> {
  patterns = List.filled_by(3, _ => List.filled_by(dimension, _ => rng.normal()))
  List.filled_by(count, n => {
    weights = patterns.map(_ => rng.normal())
    List.filled_by(dimension, i => {
      signal = List.filled_by(3, k => weights[k] * patterns[k][i]).sum()
      match shape {
        :noise => rng.normal()
        :few_patterns => signal + 0.05 * rng.normal()
        :exactly_flat => signal
        :far_from_zero => 1e9 + signal
        :with_clock => if i == 0 { 1.8e12 + F64(n) } else { signal }
        :axes => if i == n % dimension { 1.0 } else { 0.0 }
        :small_integers => F64(rng.between(-1, 1))
        :growing => rng.normal() * 1e20.pow(F64(n) / F64(count))
        :wild => rng.normal() * 1e145.pow(2.0 * rng.float() - 1.0)
        :vanishing => rng.normal() * 1e-140 * 1e-25.pow(rng.float())
      }
    })
  })
}

// A stream whose principal directions are waves across the sensors, with just these energies. There
// can't be more energies than sensors or vectors.
pub fn stream_with_energies(energies: [F64], dimension: Size, count: Size) -> List<List<F64>> {
  directions = List.filled_by(energies.size, k => wave(k, dimension))
  var vectors = List.filled(count, List.filled(dimension, 0.0))
  for k, energy in energies {
    for n, weight in wave(k, count) {
      for i, x in directions[k] { vectors[n][i] += energy.sqrt() * weight * x }
    }
  }

  vectors
}

// Waves of different frequencies below their size are orthonormal.
fn wave(frequency: Int, size: Size) -> List<F64> {
  height = (if frequency == 0 { 1.0 } else { 2.0 }).sqrt() / F64(size).sqrt()
  List.filled_by(size, i => height * (pi * F64(frequency) * (F64(i) + 0.5) / F64(size)).cos())
}
