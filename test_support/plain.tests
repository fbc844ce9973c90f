// A fresh calculation, done in the slow and obvious way, for other tests to compare with. It uses
// the package's types, but none of its arithmetic, addressing or bookkeeping.

import ../bytecode/arithmetic { Operator, Outcome }
import ../bytecode/program { Formula, Program }

// A figure or a call, as its name and its indexes or arguments.
pub type Key = (Text, List<Int>)

// `reads` has each thing that a call read, in order, with what it got.
pub data Record { outcome: Outcome, reads: List<(Key, Outcome)>, first_caller: Key? }

pub data Endless {}

// A figure that isn't in the map is 0. `records` ends up with every call that was made.
pub data Calculation { figures: Map<Key, Int> = Map(), records: Map<Key, Record> = Map() }

pub fn Calculation.call(edit self, program: Program, key: Key) -> Outcome fails Endless {
  @call_within(program, key, [])
}

// Returns the calls that depend on any of these figures, directly or through other calls.
pub fn Calculation.dependents(self, figures: [Key]) -> Set<Key> {
  // Each record comes after those of the calls that it read.
  var found = Set<Key>()
  for key, record in @records {
    if record.reads.any(each => figures.has(each.0) or found.has(each.0)) { found.add(key) }
  }

  found
}

// Returns how many times each figure and call was read.
pub fn Calculation.reader_counts(self) -> Map<Key, Int> {
  var counts = Map<Key, Int>()
  for _, record in @records {
    for (source, _) in record.reads { counts.increment(source) }
  }

  counts
}

// Returns the number of the table that has the figure at this position, and the figure's key.
pub fn figure_at(program: Program, position: Int) -> (Size, Key) {
  var rest = position
  for number, declared in program.tables {
    var indexes = List<Int>(), count = 1
    for size in reverse declared.shape {
      indexes.insert(0, rest / count % size)
      count *= size
    }

    if rest < count { return (number, (declared.name, indexes)) }
    rest -= count
  }

  panic("there's no such figure")
}

fn Calculation.call_within(edit self, program: Program, key: Key, callers: [Key]) -> Outcome
    fails Endless {
  if @records.get(key) is some(record) { return record.outcome }
  if callers.has(key) { fail Endless {} }

  formula = program.formulas.first_where(each => each.name == key.0) else panic("no such formula")
  var reads = List<(Key, Outcome)>()
  outcome = @run(program, formula, key.1, callers + [key], edit reads)
  @records[key] = Record { outcome, reads, first_caller: callers.last().map(caller => caller) }
  outcome
}

fn Calculation.run(
  edit self,
  program: Program,
  formula: Formula,
  arguments: [Int],
  callers: [Key],
  edit reads: List<(Key, Outcome)>,
) -> Outcome fails Endless {
  var stack = copy arguments, at = 0
  while at < formula.code.size {
    op = formula.code[at]
    at += 1
    outcome: Outcome = match op {
      :constant(value) => :value(value)
      :local(slot) => :value(stack[slot])
      :figure(number) => {
        declared = program.tables[number]
        indexes = pop(edit stack, declared.shape.size)
        for i, index in indexes {
          if index < 0 or index >= declared.shape[i] { return :fault(:no_such_figure) }
        }

        key: Key = (declared.name, indexes)
        value = @figures.get(key) else 0
        reads.push((key, :value(value)))
        :value(value)
      }
      :call(number) => {
        called = program.formulas[number]
        key: Key = (called.name, pop(edit stack, called.arity))
        answer = @call_within(program, key, callers)
        reads.push((key, answer))
        answer
      }
      :apply(operator) => {
        operands = pop(edit stack, 2)
        operate(operator, operands[0], operands[1])
      }
      :scale(rounding) => {
        operands = pop(edit stack, 3)
        quotient(i128(operands[0]) * operands[1], operands[2], rounding)
      }
      :skip(count) => {
        at += count
        continue
      }
      :skip_if_zero(count) => {
        if stack.pop() == 0 { at += count }
        continue
      }
      :drop_under(count) => :value(pop(edit stack, Int(count) + 1)[count])
    }

    :value(value) = outcome else return outcome
    stack.push(value)
  }

  :value(stack[stack.size - 1])
}

fn pop(edit stack: List<Int>, count: Int) -> List<Int> { stack.split_off(stack.size - count) }

pub fn operate(operator: Operator, a: i128, b: i128) -> Outcome {
  fitted(match operator {
    :add => a + b
    :subtract => a - b
    :multiply => a * b
    :divide => return quotient(a, b, :floor)
    :remainder => if b == 0 { return :fault(:division_by_zero) } else { a - a.floor_div(b) * b }
    :min => if a < b { a } else { b }
    :max => if a < b { b } else { a }
    :split => roundest_between(a, b)
    :equal => if a == b { 1 } else { 0 }
    :not_equal => if a == b { 0 } else { 1 }
    :less => if a < b { 1 } else { 0 }
    :less_or_equal => if b < a { 0 } else { 1 }
    :greater => if b < a { 1 } else { 0 }
    :greater_or_equal => if a < b { 0 } else { 1 }
  })
}

fn roundest_between(a: i128, b: i128) -> i128 {
  var step: i128 = 1 << 64
  while step > 0 {
    multiple = (a.floor_div(step) + 1) * step
    if multiple < b { return multiple }
    step /= 2
  }

  a
}

pub fn quotient(dividend: i128, divisor: i128, rounding: Round) -> Outcome {
  fitted(dividend.div_round(divisor, rounding) else return :fault(:division_by_zero))
}

fn fitted(exact: i128) -> Outcome { :value(Int.of(exact) else return :fault(:overflow)) }
