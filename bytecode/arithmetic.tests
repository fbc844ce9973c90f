test apply {
  :add, Int.max_value(), 1                 => :fault(:overflow)
  :subtract, 0, Int.min_value()            => :fault(:overflow)
  :multiply, 1 << 32, 1 << 31              => :fault(:overflow)
  :multiply, -(1 << 32), 1 << 31           => :value(Int.min_value())
  :divide, 7, 2                            => :value(3)
  :divide, -7, 2                           => :value(-4)
  :divide, 7, -2                           => :value(-4)
  :divide, 7, -1                           => :value(-7)
  :divide, 7, 0                            => :fault(:division_by_zero)
  :divide, Int.min_value(), -1             => :fault(:overflow)
  :remainder, -7, 2                        => :value(1)
  :remainder, 7, -2                        => :value(-1)
  :remainder, 7, 0                         => :fault(:division_by_zero)
  :remainder, Int.min_value(), -1          => :value(0)
  :min, 3, -4                              => :value(-4)
  :split, 0, 12                            => :value(8)
  :split, 0, 16                            => :value(8)
  :split, 9, 16                            => :value(12)
  :split, -12, 0                           => :value(-8)
  :split, Int.min_value(), Int.max_value() => :value(0)
  :split, 4, 5                             => :value(4)
  :max, 3, -4                              => :value(3)
}

fn against_one(operator: Operator) -> List<Bool> {
  [0, 1, 2].map(a => apply(operator, a, 1) == :value(1))
}

test against_one {
  :equal            => [false, true, false]
  :not_equal        => [true, false, true]
  :less             => [true, false, false]
  :less_or_equal    => [true, true, false]
  :greater          => [false, false, true]
  :greater_or_equal => [false, true, true]
}

test scale {
  250, 1, 100, :half_up                     => :value(3)
  250, 1, 100, :half_even                   => :value(2)
  -250, 1, 100, :down                       => :value(-2)
  -250, 1, 100, :floor                      => :value(-3)
  250, 1, -100, :ceiling                    => :value(-2)
  Int.max_value(), 10_000, 10_000, :half_up => :value(Int.max_value())
  Int.max_value(), 3, 2, :half_up           => :fault(:overflow)
  1, 1, 0, :half_up                         => :fault(:division_by_zero)
}

test "scale rounds small amounts as the plain version does" {
  rounding = each(Round.all)
  for amount in -13..=13 {
    for denominator in -6..=6 {
      expect scale(amount, 1, denominator, rounding)
        == plain_scale(amount, 1, denominator, rounding)
    }
  }
}

test "scale rounds amounts at the edges as the plain version does" {
  rounding = each(Round.all)
  edges = [Int.min_value(), -Int.max_value(), -(1 << 62), -1, 0, 1, 2, 3, 1 << 62, Int.max_value()]
  for a in edges {
    for b in edges {
      for c in edges {
        expect scale(a, b, c, rounding) == plain_scale(a, b, c, rounding)
      }
    }
  }
}

test "scale rounds any amount as the plain version does" (a: Int, b: i16, c: Int, rounding: Round) {
  expect scale(a, b, c, rounding) == plain_scale(a, b, c, rounding)
}
