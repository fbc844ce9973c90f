// Runs one call's bytecode. It stops at each call that the code makes, and leaves the machine to
// decide whether that one has to run. So deep calculations never use the native stack.

import ./arithmetic { Outcome }
import ./program { Program }

// Which way a call has gone at each `skip_if_zero`. After a leading 1, it has a 1 for each skip
// that was taken and a 0 for each that wasn't.
pub type Path = u64

pub const too_long: Path = 0xffff_ffff_ffff_ffff

// A call that has started. Its values are stack[base..top], and the first of those are its
// arguments.
pub type Activation {
  pub readonly formula: u32,
  next_op: Size,
  base: Size,
  pub readonly top: Size,
  pub readonly path: Path,
}

// When it stops for a call, that call's arguments are the values just below `top`.
pub type Stop = finished(Outcome) | calls(u32)

// Starts a call, using the part of the stack from `base` on.
pub inline fn start(
  program: Program,
  formula: u32,
  argument: fn(Size) -> Int,
  edit stack: List<Int>,
  base: Size,
) -> Activation {
  room = base + program.stack_size(formula)
  if stack.size < room { stack.grow_to(room, 0) }
  arity = program.formulas[formula].arity
  for at in 0..arity { stack[base + at] = argument(at) }
  Activation { formula, next_op: 0, base, top: base + arity, path: 1 }
}

// Runs until the call finishes or makes another. on_read gets the position of each figure read.
pub inline fn Activation.run(
  edit self,
  program: Program,
  figures: [Int],
  edit stack: [Int],
  on_read: fn(Size),
) -> Stop {
  code = program.formulas[@formula].code[..]
  var at = @next_op, top = @top
  while at < code.size {
    decreases code.size - at

    op = code[at]
    at += 1
    match op {
      :constant(value) => {
        stack[top] = value
        top += 1
      }
      :local(slot) => {
        stack[top] = stack[@base + slot]
        top += 1
      }
      :figure(number) => {
        first = top - program.tables[number].shape.size
        figure =
          program.locate(number, stack[first..top]) else return :finished(:fault(:no_such_figure))
        on_read(figure)
        stack[first] = figures[figure]
        top = first + 1
      }
      :call(formula) => {
        (@next_op, @top) = (at, top)
        return :calls(formula)
      }
      :apply(operator) => {
        outcome = arithmetic.apply(operator, stack[top - 2], stack[top - 1])
        :value(value) = outcome else return :finished(outcome)
        top -= 1
        stack[top - 1] = value
      }
      :scale(rounding) => {
        outcome = arithmetic.scale(stack[top - 3], stack[top - 2], stack[top - 1], rounding)
        :value(value) = outcome else return :finished(outcome)
        top -= 2
        stack[top - 1] = value
      }
      :skip(count) => at += count
      :skip_if_zero(count) => {
        top -= 1
        @path = if @path >> 63 == 0 { (@path << 1) | u64(stack[top] == 0) } else { too_long }
        if stack[top] == 0 { at += count }
      }
      :drop_under(count) => {
        stack[top - 1 - count] = stack[top - 1]
        top -= count
      }
    }
  }

  :finished(:value(stack[top - 1]))
}

// Replaces the arguments of the call that this one stopped for with that call's result.
pub inline fn Activation.receive(edit self, edit stack: [Int], arity: Size, value: Int) {
  stack[@top - arity] = value
  @top = @top - arity + 1
}
