// Shows that a call can be updated by the change in one addend. Small addends can't overflow
// however they're grouped, so the additions can be left out of a trace's equations, and its value
// is the addends' total.

part of trace

spec fn is_small_amount(amount: Int) -> Bool { -(1 << 58) <= amount < 1 << 58 }

spec fn are_all_small(addends: [u8], registers: [Value]) -> Bool {
  every each in addends { is_small_amount(at_register(registers, each)) }
}

proof fn small_addends_fit(addends: [u8], registers: [Value]) {
  require addends.size <= most_addends and are_all_small(addends, registers)
  claim fit_in_any_order(addends, registers)

  prove gains(addends, registers) <= addends.size * ((1 << 58) - 1)
  prove losses(addends, registers) >= addends.size * -(1 << 58)
}

spec fn uses(step: Step, register: Int) -> Bool {
  any n in 0..input_count(step.action) { step.operands[n] == register }
}

// Whether a register is one of these reads or a constant, or is written by one of these steps.
spec fn is_filled(register: u8, reads: [u8], constants: [Value?], steps: [Step]) -> Bool {
  reads.has(register)
    or (register < constants.size and constants[register] is not none)
    or writes(steps, register)
}

// Whether the steps use nothing but the reads, the constants and each other.
spec fn is_complete(steps: [Step], read_count: Int, constants: [Value?]) -> Bool {
  every step in steps {
    every n in 0..input_count(step.action) {
      step.operands[n] < read_count or is_filled(step.operands[n], [], constants, steps)
    }
  }
}

// An addition that only one addend uses can be left out, with its operands as addends in its place.
proof fn leave_out_addition(
  route: Route,
  read_count: Int,
  constants: [Value?],
  steps: [Step],
  addition: Step,
  rest: [Step],
  addends: [u8],
  place: Int,
) {
  require computes(route, read_count, constants, steps, addends)
  require every step in steps { step == addition or rest.has(step) }
  require every step in rest {
    step.target != addition.target and not uses(step, addition.target)
  }

  require addition.action is :apply(:add)
    and addition.operands[0] < addition.target
    and addition.operands[1] < addition.target
  require read_count <= addition.target < constants.size and constants[addition.target] is none
  require 0 <= place < addends.size
    and addends[place] == addition.target
    and not addends.without(place).has(addition.target)

  spec others = addends.without(place)
  spec widened = others + [addition.operands[0], addition.operands[1]]
  claim computes(route, read_count, constants, rest, widened)

  prove every run: Run {
    if run.solves(route, constants, rest) and fit_in_any_order(widened, run.registers) {
      result_of(route, run.call, run.registers[..read_count]) is some(value)
        and value == total(widened, run.registers)
    }
  } by {
    (a, b) = (run.registers[addition.operands[0]], run.registers[addition.operands[1]])
    prove gains(others, run.registers) >= 0 and losses(others, run.registers) <= 0
    prove Int.min_value() <= a + b <= Int.max_value()
    filled = Run { call: run.call, registers: run.registers.with_item_at(addition.target, a + b) }
    same_addends(others, run.registers, filled.registers)
    without_addend(addends, place, filled.registers)
    prove every step in rest { holds(step, filled.registers) }
    prove holds(addition, filled.registers)
    prove filled.solves(route, constants, steps) and fit_in_any_order(addends, filled.registers)
    prove filled.registers[..read_count] == run.registers[..read_count]
  }
}

proof fn same_addends(addends: [u8], a: [Value], b: [Value]) {
  require every each in addends { at_register(a, each) == at_register(b, each) }
  claim total(addends, a) == total(addends, b)
    and gains(addends, a) == gains(addends, b)
    and losses(addends, a) == losses(addends, b)
}

proof fn without_addend(addends: [u8], place: Int, registers: [Value]) {
  require 0 <= place < addends.size

  spec (others, amount) = (addends.without(place), at_register(registers, addends[place]))
  claim total(addends, registers) == total(others, registers) + amount
  claim gains(addends, registers) == gains(others, registers) + max(amount, 0)
  claim losses(addends, registers) == losses(others, registers) + min(amount, 0)
}

// Whether, for any small values of its reads, the bytecode gives their sum.
spec fn adds_up_reads(route: Route, read_count: Int) -> Bool {
  opaque

  every now: Rerun {
    if result_of(route, now.call, now.call.values) is not none
        and now.values.size == read_count
        and now.values.all(each => is_small_amount(each)) {
      result_of(route, now.call, now.values) is some(value) and value == now.values.sum()
    }
  }
}

proof fn only_additions(
  route: Route,
  read_count: Int,
  constants: [Value?],
  addends: [u8],
  reads: [u8],
) {
  require computes(route, read_count, constants, [], addends)
    and is_laid_out([], read_count, constants)
  require is_permutation(addends, reads) and reads.size == read_count and read_count <= most_addends
  require every at in 0..read_count { reads[at] == at }
  claim adds_up_reads(route, read_count)

  prove every now: Rerun {
    if result_of(route, now.call, now.call.values) is not none
        and now.values.size == read_count
        and now.values.all(each => is_small_amount(each)) {
      result_of(route, now.call, now.values) is some(value) and value == now.values.sum()
    }
  } by {
    registers: [Value] =
      range_list(0, register_count).map(at => starting_value(now.values, constants, at))
    prove registers[..read_count] == now.values
    prove Run { call: now.call, registers }.solves(route, constants, [])
    small_addends_fit(addends, registers)
  }
}

spec fn starting_value(values: [Value], constants: [Value?], at: Int) -> Value {
  if 0 <= at < values.size {
    values[at]
  } else if 0 <= at < constants.size {
    constants[at] else 0
  } else {
    0
  }
}
