const formulas: List<Formula> = [Formula { name: "f", arity: 1, code: [] }]

// Returns whether this may be the first of two instructions, with two slots and seven figures.
fn is_allowed(take instruction: Instruction) -> Bool {
  Bounds { slot_count: 2, figure_count: 7 }.hold([instruction, :finish(:slot(1))], formulas)
}

test is_allowed {
  :move(1, :slot(1))                            => true
  :move(2, :constant(0))                        => false
  :apply(0, :add, :constant(9), :slot(2))       => false
  :figure(0, 1, [(:slot(0), 2), (:slot(1), 3)]) => true
  :figure(0, 2, [(:slot(0), 2), (:slot(1), 3)]) => false
  :figure(0, 7, [(:slot(0), 0)])                => true
  :figure(0, 0, [(:slot(0), 1 << 40), (:slot(0), 0)]) => false
  :call(0, 0, 1, [:slot(0)])                    => true
  :call(0, 0, 2, [:slot(0)])                    => false
  :call(0, 0, 0, [])                            => false
  :jump(1)                                      => true
  :jump(0)                                      => false
  :jump_if_zero(2, :slot(0))                    => false
}

expect not Bounds { slot_count: 2, figure_count: 0 }.hold([:move(0, :slot(1))], formulas)
