// Random draws for the tests and scripts to share.

import random { Rng }
import ../../core/geometry { Point }

pub fn between(edit rng: Rng, low: F64, high: F64) -> F64 { low + (high - low) * rng.float() }

pub fn pick<T: Copy>(edit rng: Rng, choices: [T]) -> T { choices[rng.below(choices.size)] }

pub fn any_angle(edit rng: Rng) -> F64 { between(edit rng, 0.0, 360.0) }

// Moves a point by `low` to `high` along each axis.
pub fn shaken(edit rng: Rng, point: Point, low: F64, high: F64) -> Point {
  point + Point { x: between(edit rng, low, high), y: between(edit rng, low, high) }
}
