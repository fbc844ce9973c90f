// What bytecode means, for claims to use. None of this is built.

import ./arithmetic { Operator }

pub type Value = Int where Int.min_value() <= it <= Int.max_value()

pub spec fn applied(operator: Operator, a: Value, b: Value) -> Value? {
  opaque

  if arithmetic.apply(operator, a, b) is :value(value) { value } else { none }
}

pub spec fn scaled(amount: Value, numerator: Value, denominator: Value, rounding: Round) -> Value? {
  opaque

  if arithmetic.scale(amount, numerator, denominator, rounding) is :value(value) {
    value
  } else {
    none
  }
}
