// The machine's arithmetic. Every value is a whole number, such as an amount in pence.

must not panic

// Why a call has no value.
pub type Fault = overflow | division_by_zero | no_such_figure

pub type Outcome = value(Int) | fault(Fault)

// `divide` rounds toward negative infinity, and `remainder` is what that leaves. A comparison gives
// 1 if it's true and 0 if it isn't. `split` gives the roundest binary number that's strictly
// between its operands, or the first operand if there's none.
pub type Operator =
  | add
  | subtract
  | multiply
  | divide
  | remainder
  | min
  | max
  | split
  | equal
  | not_equal
  | less
  | less_or_equal
  | greater
  | greater_or_equal

pub inline fn apply(operator: Operator, a: Int, b: Int) -> Outcome {
  claim if operator is :add { is_exactly(result, a + b) }
  claim if operator is :subtract { is_exactly(result, a - b) }
  claim if operator is :multiply { is_exactly(result, a * b) }
  claim (result == :fault(:division_by_zero)) == (b == 0 and operator is :divide | :remainder)

  claim if operator is :divide and b != 0 { is_exactly(result, rounded(a, b, :floor)) }
  claim if operator is :remainder and b != 0 { is_exactly(result, a - rounded(a, b, :floor) * b) }

  // Sharing an amount out never hands out more than there is, or leaves a whole share behind.
  claim if operator is :divide and b > 0 { result is :value(each) and 0 <= a - each * b < b }

  match operator {
    :add => or_overflow(a.checked_add(b))
    :subtract => or_overflow(a.checked_sub(b))
    :multiply => or_overflow(a.checked_mul(b))
    :divide | :remainder if b == 0 => :fault(:division_by_zero)
    :divide if b == -1 => or_overflow(a.checked_mul(-1))
    :divide => :value(a.floor_div(b))
    :remainder => :value(a.floor_mod(b))
    :min => :value(min(a, b))
    :max => :value(max(a, b))
    :split => :value(split_point(a, b))
    :equal => :value(Int(a == b))
    :not_equal => :value(Int(a != b))
    :less => :value(Int(a < b))
    :less_or_equal => :value(Int(a <= b))
    :greater => :value(Int(a > b))
    :greater_or_equal => :value(Int(a >= b))
  }
}

// Returns amount * numerator / denominator. The product is exact however large it is, and is
// rounded once.
pub inline fn scale(amount: Int, numerator: Int, denominator: Int, rounding: Round) -> Outcome {
  claim same as plain_scale
  claim is_scaled(result, amount * numerator, denominator, rounding)

  // Taking a percentage always works, and never gives more than the whole.
  claim if amount >= 0 and 0 <= numerator <= denominator and denominator > 0 {
    result is :value(share) and 0 <= share <= amount
  }

  // No rounding is out by a whole unit.
  claim if denominator > 0 and result is :value(share) {
    (share - 1) * denominator < amount * numerator < (share + 1) * denominator
  }

  // Rounding to the nearest is never out by more than half a unit.
  claim if denominator > 0
      and result is :value(share)
      and rounding is :half_up | :half_down | :half_even {
    -denominator <= 2 * (share * denominator - amount * numerator) <= denominator
  }

  if denominator > 0 and amount.checked_mul(numerator) is some(product) {
    return :value(divide_and_round(product, denominator, rounding))
  }

  plain_scale(amount, numerator, denominator, rounding)
}

fn plain_scale(amount: Int, numerator: Int, denominator: Int, rounding: Round) -> Outcome {
  claim is_scaled(result, amount * numerator, denominator, rounding)

  if denominator == 0 { return :fault(:division_by_zero) }
  if denominator > 0 and amount.mul_div(numerator, denominator, rounding) is some(share) {
    return :value(share)
  }

  // mul_div promises nothing about a negative denominator, or about just when it overflows.
  (product, divisor) = (i128(amount) * numerator, i128(denominator))
  (top, bottom) = if divisor < 0 { (-product, -divisor) } else { (product, divisor) }
  quotient = top.div_round(bottom, rounding) else never
  or_overflow(Int.of(quotient))
}

// This has no branch on the amount, since its sign and its remainder can't be predicted.
inline fn divide_and_round(amount: Int, divisor: Int, rounding: Round) -> Int {
  require divisor > 0
  claim result == rounded(amount, divisor, rounding)

  (quotient, remainder) = (amount / divisor, amount % divisor)
  sign = Int(remainder > 0) - Int(remainder < 0)
  excess = remainder * sign
  is_away = match rounding {
    :down => return quotient
    :up => true
    :ceiling => remainder > 0
    :floor => remainder < 0
    :half_up => excess >= divisor - excess
    :half_down => excess > divisor - excess
    :half_even => excess + (quotient & 1) > divisor - excess
  }

  quotient + sign * Int(is_away)
}

// Splitting a range at a round number, and not at its middle, means that most of its parts stay the
// same when one of its ends moves.
fn split_point(from: Int, to: Int) -> Int {
  // Both parts are shorter than the whole, so splitting comes to an end.
  claim if from + 1 < to { from < result < to } else { result == from }

  if to <= from or to - 1 == from { return from }
  if from < 0 and to > 0 { return 0 }
  low_bits = (from ^ (to - 1)).bit_width() - 1
  (to - 1) & (-1 << low_bits)
}

inline fn or_overflow(value: Int?) -> Outcome {
  if value is some(fitting) { :value(fitting) } else { :fault(:overflow) }
}

spec fn is_exactly(outcome: Outcome, exact: Int) -> Bool {
  if Int.min_value() <= exact <= Int.max_value() {
    outcome is :value(value) and value == exact
  } else {
    outcome is :fault(:overflow)
  }
}

spec fn is_scaled(outcome: Outcome, product: Int, denominator: Int, rounding: Round) -> Bool {
  if denominator == 0 { return outcome is :fault(:division_by_zero) }
  is_exactly(outcome, rounded(product, denominator, rounding))
}

// What each way of rounding means, as a choice between the whole numbers on either side.
spec fn rounded(dividend: Int, divisor: Int, rounding: Round) -> Int {
  require divisor != 0

  (top, bottom) = if divisor < 0 { (-dividend, -divisor) } else { (dividend, divisor) }
  below = top.floor_div(bottom)
  excess = top - below * bottom
  if excess == 0 { return below }

  (toward_zero, away_from_zero) = if top < 0 { (below + 1, below) } else { (below, below + 1) }
  match rounding {
    :floor => below
    :ceiling => below + 1
    :down => toward_zero
    :up => away_from_zero
    _ if 2 * excess < bottom => below
    _ if 2 * excess > bottom => below + 1
    :half_down => toward_zero
    :half_up => away_from_zero
    :half_even => if below % 2 == 0 { below } else { below + 1 }
  }
}
