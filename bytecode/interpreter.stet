// Runs one call's bytecode. It stops at each call that the code makes, and leaves the machine to
// decide whether that one has to run. So deep calculations never use the native stack.

import ./arithmetic { Outcome }
import ./bounds
import ./lowering { Operand }
import ./program { Program }

// Which way a call has gone at each `skip_if_zero`. After a leading 1, it has a 1 for each skip
// that was taken and a 0 for each that wasn't.
pub type Path = u64

pub const too_long: Path = 0xffff_ffff_ffff_ffff

// A call that has started. Its part of the stack starts at `base`, with its arguments.
pub type Activation {
  pub readonly formula: u32,
  pub readonly base: Size,
  pub readonly path: Path = 1,
  next: Size = 0,
  awaited_slot: Size = 0,  // Where the result of the call that it stopped for goes.
}

// When it stops for a call, it gives the formula, and where that call's arguments are on the stack.
// Nothing from there up is in use, so that call can run in place.
pub type Stop = finished(Outcome) | calls(u32, Size)

// Starts a call whose arguments are already on the stack at `base`, or are put there before it
// runs.
pub inline fn start(
  program: Program,
  formula: u32,
  edit stack: List<Int>,
  base: Size,
) -> Activation {
  room = base + program.stack_size(formula)
  if stack.size < room { stack.grow_to(room, 0) }
  Activation { formula, base }
}

pub inline fn Activation.has_run(self) -> Bool { @next > 0 }

// Whether it's at an instruction of this program, and has all of its stack and the figures.
pub spec fn Activation.is_ready(self, program: Program, figures: [Int], stack: [Int]) -> Bool {
  @formula < program.formulas.size
    and @next < program.instructions_of(@formula).size
    and @base + program.stack_size(@formula) <= stack.size
    and figures.size == program.figure_count
}

// Runs until the call finishes or makes another. on_read gets the position of each figure read.
pub inline fn Activation.run(
  edit self,
  program: Program,
  figures: [Int],
  edit stack: [Int],
  on_read: fn(Size),
) -> Stop {
  spec is_ready = @is_ready(program, figures, stack)

  code = program.instructions_of(@formula)
  edit slots = stack[@base..]
  var at = @next
  loop {
    invariant @next == old @next and @formula == old @formula and @base == old @base
    invariant if is_ready { @next <= at < code.size }
    decreases code.size - at

    instruction = code[at]
    at += 1
    match instruction {
      :move(target, from) => slots[target] = value_of(from, slots)
      :apply(target, operator, a, b) => {
        outcome = arithmetic.apply(operator, value_of(a, slots), value_of(b, slots))
        :value(value) = outcome else return :finished(outcome)
        slots[target] = value
      }
      :scale(target, rounding, operands) => {
        (amount, numerator) = (value_of(operands[0], slots), value_of(operands[1], slots))
        outcome = arithmetic.scale(amount, numerator, value_of(operands[2], slots), rounding)
        :value(value) = outcome else return :finished(outcome)
        slots[target] = value
      }
      :figure(target, table_start, indexes) => {
        var offset = 0
        for n, (operand, limit) in indexes {
          invariant if is_ready { 0 <= offset < bounds.span(indexes, n) }

          index = value_of(operand, slots)
          if not 0 <= index < limit { return :finished(:fault(:no_such_figure)) }
          offset = offset * limit + index
        }

        slots[target] = figures[table_start + offset]
        on_read(table_start + offset)
      }
      :call(target, formula, first, arguments) => {
        for n, argument in arguments { slots[first + n] = value_of(argument, slots) }
        (@next, @awaited_slot) = (at, @base + target)
        return :calls(formula, @base + first)
      }
      :jump(target) => at = target
      :jump_if_zero(target, condition) => {
        is_zero = value_of(condition, slots) == 0
        @path = if @path >> 63 == 0 { (@path << 1) | u64(is_zero) } else { too_long }
        if is_zero { at = target }
      }
      :finish(result) => return :finished(:value(value_of(result, slots)))
    }
  }
}

// Gives it the result of the call that it stopped for.
pub inline fn Activation.receive(self, edit stack: [Int], value: Int) {
  stack[@awaited_slot] = value
}

inline fn value_of(operand: Operand, slots: [Int]) -> Int {
  match operand {
    :slot(slot) => slots[slot]
    :constant(value) => value
  }
}

// Runs a call to its end in the way that the engine does. Each call that it makes gets the answer
// for that place in its code, which it never comes back to. This is only here to be proved.
pub fn run_to_end(
  program: Program,
  formula: u32,
  figures: [Int],
  edit stack: List<Int>,
  base: Size,
  answers: [Int],
) -> Outcome {
  require formula < program.formulas.size and figures.size == program.figure_count
  require base + program.stack_size(formula) <= 1 << 48
  claim never panics
  claim terminates

  var activation = start(program, formula, edit stack, base)
  loop {
    invariant activation.is_ready(program, figures, stack) and activation.formula == formula
    decreases program.instructions_of(formula).size - activation.next

    match activation.run(program, figures, edit stack, figure => _ = figures[figure]) {
      :finished(outcome) => return outcome
      :calls(callee, first) => _ = stack[first..first + program.formulas[callee].arity]
    }

    activation.receive(edit stack, answers.get(activation.next) else 0)
  }
}
