// Bytecode, and the checks that it has to pass before it can run.

part proofs/positions

import ./arithmetic { Operator }
import ./bounds { Bounds }
import ./lowering { Instruction }
import ./meaning { Value, is_in_table, offset_of }

// An instruction for a stack machine. A call's stack starts with its arguments, and has to end with
// one more value, which is its result.
//
// Skips only go forward, so repetition is done by calls. That keeps each call's record no longer
// than its code, and makes each part of a long calculation a call that can be reused.
pub type Op =
  | constant(Int)  // Pushes the number.
  | local(u32)  // Pushes a copy of the value that's this far from the bottom of the call's stack.
  | figure(u32)  // Replaces an index for each of this table's dimensions with the figure there.
  | call(u32)  // Replaces this formula's arguments with its result.
  | apply(Operator)  // Replaces two values with one.
  | scale(Round)  // Replaces an amount, a numerator and a denominator with the scaled amount.
  | skip(u32)  // Skips this many instructions.
  | skip_if_zero(u32)  // Pops a value, and skips this many instructions if it's 0.
  | drop_under(u32)  // Removes this many values from beneath the top one.

pub data Formula { name: Text, arity: u32, code: List<Op> }

// A table of figures, with a size for each dimension. A single figure has no dimensions.
pub data Table { name: Text, shape: List<Size> = [] }

// A record names a figure in 31 bits.
pub const max_figures = 1 << 31

pub type InvalidProgram =
  | repeated_name(Text)
  | too_many_figures
  | bad_code(Text, Size, Flaw)  // The formula's name, and the position of the instruction.

pub type Flaw =
  | no_such_table
  | no_such_formula
  | no_such_local
  | too_few_values
  | skips_past_end
  | uneven_branches
  | not_one_result

InvalidProgram is Shown {
  fn text(self) -> Text {
    match self {
      :repeated_name(name) => "{name} is defined twice"
      :too_many_figures => "the tables hold more than {max_figures.with_commas()} figures"
      :bad_code(name, at, flaw) => "{name}, instruction {at}: {flaw.name.replace("_", " ")}"
    }
  }
}

// What a name refers to, as a position in the program's tables or formulas.
pub type Meaning = table(Size) | formula(Size)

// Tables and formulas that have been checked.
pub type Program {
  pub readonly tables: List<Table>,
  pub readonly formulas: List<Formula>,
  pub readonly figure_count: Size,
  table_starts: List<Size>,
  stack_sizes: List<Size>,
  instructions: List<List<Instruction>>,
  names: Map<Text, Meaning>,
}
  claim @table_starts.size == @tables.size and are_apart(@tables, @table_starts, @figure_count)
  claim are_named(@tables, @tables.size, @names)
  claim @stack_sizes.size == @formulas.size and @instructions.size == @formulas.size
  claim every n in 0..@formulas.size {
    Bounds { slot_count: @stack_sizes[n], figure_count: @figure_count }.hold(
      @instructions[n],
      @formulas,
    )
  }

// Checks bytecode. An instruction refers to a table or a formula by its position in these lists.
pub fn Program.new(take tables: List<Table>, take formulas: List<Formula>) -> Program
    fails InvalidProgram {
  var names = Map<Text, Meaning>(), table_starts = List<Size>(), figure_count = 0
  for position, declared in tables {
    invariant are_named(tables, position, names)

    define(edit names, declared.name, :table(position))
    table_starts.push(figure_count)
    figure_count += figures_in(declared.shape) else fail InvalidProgram.too_many_figures
    if figure_count > max_figures { fail InvalidProgram.too_many_figures }
  }

  var stack_sizes = List<Size>(), instructions = List<List<Instruction>>()
  for position, formula in formulas {
    invariant are_named(tables, tables.size, names)
    invariant stack_sizes.size == position and instructions.size == position

    define(edit names, formula.name, :formula(position))
    depths = check_code(formula, tables, formulas)
    stack_size: Size = formula.arity + (depths.filter_map(depth => depth).max() else 0)
    code = lowering.lower(formula, depths, tables, table_starts, formulas)
    if not (Bounds { slot_count: stack_size, figure_count }).hold(code, formulas) {
      panic("checked bytecode was lowered wrongly")
    }

    stack_sizes.push(stack_size)
    instructions.push(code)
  }

  Program { tables, formulas, figure_count, table_starts, stack_sizes, instructions, names }
}

pub fn Program.table_number(self, name: Str) -> Size? {
  if @names.get(name) is some(:table(number)) { number } else { none }
}

pub fn Program.formula_number(self, name: Str) -> Size? {
  if @names.get(name) is some(:formula(number)) { number } else { none }
}

// Returns the position of a table's first figure.
internal fn Program.table_start(self, table_number: Size) -> Size { @table_starts[table_number] }

internal inline fn Program.instructions_of(self, formula: Size) -> [Instruction] {
  @instructions[formula]
}

// Returns the most values that one call of a formula can have on its stack.
pub fn Program.stack_size(self, formula: Size) -> Size { @stack_sizes[formula] }

// Returns a figure's position among all the program's figures, or none if the indexes aren't in
// the table.
pub inline fn Program.locate(self, table_number: Size, indexes: [Int]) -> Size? {
  claim if result is some(position) {
    is_in_table(@tables[table_number].shape, indexes)
      and position
        == @table_starts[table_number]
          + offset_of(@tables[table_number].shape, indexes, indexes.size)
  }

  shape = @tables[table_number].shape
  if indexes.size != shape.size { return none }

  var offset = 0
  for dimension, size in shape {
    if not 0 <= indexes[dimension] < size { return none }

    // Only a table with an empty dimension can overflow here, and that one has no figures.
    offset = try (try offset.checked_mul(size)).checked_add(indexes[dimension])
  }

  @table_starts[table_number] + offset
}

fn define(edit names: Map<Text, Meaning>, name: Str, meaning: Meaning) {
  if names.has(name) { fail InvalidProgram.repeated_name(name) }
  names[name] = meaning
}

// Returns none if there are more than max_figures.
pub fn figures_in(shape: [Size]) -> Size? {
  claim if result is some(count) { count == count_of(shape, shape.size) }

  if shape.has(0) {
    proof empty_dimension(shape, shape.size)
    return 0
  }

  var count = 1
  for size in shape {
    count = try count.checked_mul(size)
    if count > max_figures { return none }
  }

  count
}

// Follows the stack along every path through a formula. Returns its depth above the arguments
// before each instruction and at the end, or none where no path reaches.
fn check_code(formula: Formula, tables: [Table], formulas: [Formula]) -> List<Int?> {
  end = formula.code.size
  var depths = List<Int?>.filled(end + 1, none)
  depths[0] = 0
  for at, op in formula.code {
    before = depths[at] else continue
    _ = {
      (popped, pushed) = stack_effect(op, tables, formulas)
      if popped > before { fail Flaw.too_few_values }
      if op is :local(slot) and slot >= Int(formula.arity) + before { fail Flaw.no_such_local }

      after = before - popped + pushed
      if op is :skip(count) | :skip_if_zero(count) { reach(edit depths, at + 1 + count, after) }
      if op is not :skip(_) { reach(edit depths, at + 1, after) }
    } catch flaw {
      fail InvalidProgram.bad_code(formula.name, at, flaw)
    }
  }

  if depths[end] != 1 {
    fail InvalidProgram.bad_code(formula.name, end, :not_one_result)
  }

  depths
}

// Returns how many values an instruction pops, and how many it then pushes.
fn stack_effect(op: Op, tables: [Table], formulas: [Formula]) -> (Int, Int) {
  match op {
    :constant(_) | :local(_) => (0, 1)
    :figure(number) => (tables.get(number)?.shape.size else fail Flaw.no_such_table, 1)
    :call(number) => (formulas.get(number)?.arity else fail Flaw.no_such_formula, 1)
    :apply(_) => (2, 1)
    :scale(_) => (3, 1)
    :skip(_) => (0, 0)
    :skip_if_zero(_) => (1, 0)
    :drop_under(count) => (Int(count) + 1, 1)
  }
}

fn reach(edit depths: List<Int?>, target: Int, depth: Int) {
  if target >= depths.size { fail Flaw.skips_past_end }
  if depths[target] is some(known) and known != depth { fail Flaw.uneven_branches }
  depths[target] = depth
}
