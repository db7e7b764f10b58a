// Random choices for the tests that draw their own inputs.
import random { Rng }
import vectors { Vec3, vec3 }

pub fn one_of<T: Copy>(edit rng: Rng, choices: [T]) -> T { choices[rng.below(choices.size)] }

pub fn any_direction(edit rng: Rng) -> Vec3<F64> {
  vec3(rng.normal(), rng.normal(), rng.normal()).normalize_or_zero()
}
