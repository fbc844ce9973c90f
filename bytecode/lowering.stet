// Turns checked bytecode into the instructions that the interpreter runs. Those name their
// operands, so about two thirds of the bytecode, which only pushes constants and copies, is left
// out.

import ./arithmetic { Operator }
import ./program { Formula, Op, Table }

// Slots are counted from the bottom of the call's stack.
pub type Operand = slot(Size) | constant(Int)

// The first Size of each is the slot for its result, or the position that it jumps to.
pub type Instruction =
  | move(Size, Operand)
  | apply(Size, Operator, Operand, Operand)
  | scale(Size, Round, [Operand; 3])
  | figure(Size, Size, List<(Operand, Size)>)  // The table's start, and each index with its limit.
  // The formula, the slot for its first argument, and those.
  | call(Size, u32, Size, List<Operand>)
  | jump(Size)
  | jump_if_zero(Size, Operand)
  | finish(Operand)

// `values` has each value above the arguments. A value is at home when it's in its own slot, as the
// first `at_home` are. Any other is a constant, or is in a lower slot whose own value is at home.
type Lowering {
  arity: Size,
  code: List<Instruction> = [],
  values: List<Operand> = [],
  at_home: Size = 0,
  last_label: Size = 0,  // No jump lands after this position.
}

// `depths` has the number of values above the arguments before each instruction that's reached.
pub fn lower(
  formula: Formula,
  depths: [Int?],
  tables: [Table],
  table_starts: [Size],
  formulas: [Formula],
) -> List<Instruction> {
  var out = Lowering { arity: formula.arity }, jumps = Map<Int, List<Size>>()
  for at, found in depths {
    depth = found else continue
    if jumps.swap_remove(at) is some(arriving) { out.land(arriving, depth) }

    op = formula.code.get(at) else break
    match op {
      :constant(value) => out.values.push(:constant(value))
      :local(slot) =>
        out.values.push(if slot < out.arity { :slot(slot) } else { out.values[slot - out.arity] })
      :figure(number) => {
        shape = tables[number].shape
        indexes = out.pop(shape.size)

        // A table with an empty dimension has no figures, so no index is within it.
        limits = List.filled_by(
          shape.size,
          n => (indexes[n], if shape.has(0) { Size(0) } else { shape[n] }),
        )
        out.compute(:figure(out.next_slot(), table_starts[number], limits))
      }
      :call(number) => {
        arguments = out.pop(formulas[number].arity)
        out.compute(:call(out.next_slot(), number, out.next_slot(), arguments))
      }
      :apply(operator) => {
        operands = out.pop(2)
        out.compute(:apply(out.next_slot(), operator, operands[0], operands[1]))
      }
      :scale(rounding) => {
        operands = out.pop(3)
        out.compute(:scale(out.next_slot(), rounding, [operands[0], operands[1], operands[2]]))
      }
      :skip(count) => {
        out.send_home()
        jumps.get_or_insert(at + 1 + count, []).push(out.code.size)
        out.code.push(:jump(0))
      }
      :skip_if_zero(count) => {
        condition = out.pop(1)[0]
        out.send_home()
        jumps.get_or_insert(at + 1 + count, []).push(out.code.size)
        out.code.push(:jump_if_zero(0, condition))
      }
      :drop_under(count) => out.drop_under(count)
    }
  }

  out.code.push(:finish(out.values[0]))
  out.code
}

fn Lowering.next_slot(self) -> Size { @arity + @values.size }

fn Lowering.pop(edit self, count: Size) -> List<Operand> {
  @at_home = min(@at_home, @values.size - count)
  @values.split_off(@values.size - count)
}

// Adds an instruction whose result goes in the next slot.
fn Lowering.compute(edit self, take instruction: Instruction) {
  @code.push(instruction)
  @values.push(:slot(@next_slot()))
}

// Paths can only meet if they agree on where each value is.
fn Lowering.send_home(edit self) {
  for at in @at_home..@values.size {
    home = Operand.slot(@arity + at)
    if @values[at] != home {
      @code.push(:move(@arity + at, replace(edit @values[at], home)))
    }
  }

  @at_home = @values.size
}

// Points these jumps at the next instruction.
fn Lowering.land(edit self, jumps: [Size], depth: Int) {
  @send_home()
  @values.truncate(depth)
  while @values.size < depth { @values.push(:slot(@next_slot())) }
  (@at_home, @last_label) = (depth, @code.size)
  for at in jumps {
    if edit @code[at] is :jump(target) | :jump_if_zero(target, _) { target = @last_label }
  }
}

fn Lowering.drop_under(edit self, count: Size) {
  kept = @pop(count + 1)[count]
  slot = @next_slot()
  if kept is :slot(from) and from > slot {
    // That slot is about to be reused. If the value has only just been put there, it can go here.
    if @code.size > @last_label
        and edit @code[@code.size - 1] is :apply(target, _, _, _)
          | :scale(target, _, _)
          | :figure(target, _, _)
          | :call(target, _, _, _)
        and target == from {
      target = slot
      @values.push(:slot(slot))
    } else {
      @compute(:move(slot, kept))
    }
  } else {
    @values.push(kept)
  }
}
