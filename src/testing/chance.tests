// Random choices for the tests that draw their own inputs.
import random { Rng }
import vectors { Vec3, vec3 }
import extra/space { Mat3 }

pub fn one_of<T: Copy>(edit rng: Rng, choices: [T]) -> T { choices[rng.below(choices.size)] }

pub fn any_direction(edit rng: Rng) -> Vec3<F64> {
  vec3(rng.normal(), rng.normal(), rng.normal()).normalize_or_zero()
}

// Every rotation is as likely, unless it's given a chance of keeping z `upright`, or of keeping y
// `square` to the grid's x. If it keeps both, it turns nothing.
pub fn any_rotation(edit rng: Rng, upright: F64 = 0.0, square: F64 = 0.0) -> Mat3<F64> {
  z = if rng.chance(upright) { vec3(0.0, 0.0, 1.0) } else { any_direction(edit rng) }
  aside = if rng.chance(square) { vec3(1.0, 0.0, 0.0) } else { any_direction(edit rng) }
  y = z.cross(aside).normalize_or_zero()
  Mat3 { x: y.cross(z), y, z }
}
