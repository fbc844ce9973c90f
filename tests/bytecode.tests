// Bytecode can come from anywhere, so these try code that the compiler would never write.

import random { Rng }
import recalc { Formula, Machine, Op, Operator, Program, Table }
import ../test_support/plain { Calculation }

fn random_number(edit rng: Rng) -> Int {
  extremes = [Int.min_value(), -1, 1 << 32, Int.max_value()]
  if rng.chance(0.2) { extremes[rng.below(extremes.size)] } else { rng.below(3) }
}

fn random_op(edit rng: Rng) -> Op {
  small = u32(rng.below(3))
  match rng.below(13) {
    0..=2 => :constant(random_number(edit rng))
    3..=4 => :local(small)
    5 => :figure(small)
    6 => :call(small)
    7..=8 => :apply(Operator.all[rng.below(Operator.all.size)])
    9 => :scale(Round.all[rng.below(Round.all.size)])
    10 => :skip(small)
    11 => :skip_if_zero(small)
    else => :drop_under(small)
  }
}

const tables: List<Table> = [Table { name: "rate" }, Table { name: "x", shape: [2] }]

const helper = Formula { name: "helper", arity: 1, code: [:local(0), :figure(1)] }

test "any bytecode is either refused, or gives the plain evaluator's answers" (seed: u64) {
  var rng = random.new(seed)
  for _ in 0..300 {
    code = List.filled_by(rng.between(1, 7), _ => random_op(edit rng))
    if code.has(:call(1)) { continue }  // The plain evaluator can't stop a recursion with no end.

    program = Program(tables, [helper, Formula { name: "f", arity: 1, code }]) catch _ { continue }
    argument = random_number(edit rng)
    var machine = Machine(program), figures = Map<plain.Key, Int>()
    total = machine.watch("f", [argument])
    for key in [("rate", List<Int>()), ("x", [0]), ("x", [1])] {
      value = random_number(edit rng)
      figures[key] = value
      _ = machine.amend(key.0, key.1, value)

      var fresh = Calculation { figures }
      expect machine.outcome(total) == fresh.call(program, ("f", [argument]))
    }
  }
}

// Adds instructions that push one value, and may use any of the `depth` values beneath it.
fn add_value(edit rng: Rng, edit code: List<Op>, depth: Int, size: Int) {
  if size == 0 {
    code.push(if rng.chance(0.3) { :constant(rng.below(3)) } else { :local(u32(rng.below(depth))) })
    return
  }

  kind = rng.below(7)
  operand_count = [1, 1, 2, 2, 3, rng.between(1, 3), 2][kind]
  for n in 0..operand_count { add_value(edit rng, edit code, depth + n, rng.below(size)) }
  match kind {
    0 => code.extend([:constant(2), :apply(:remainder), :figure(1)])
    1 => code.extend([:constant(2), :apply(:remainder), :call(0)])
    2..=3 => code.push(:apply([Operator.add, :subtract, :less][rng.below(3)]))
    4 => code.push(:scale(:half_even))
    5 => code.push(:drop_under(u32(operand_count - 1)))
    else => {
      // This replaces a value from before the skip, on only one of the paths.
      var skipped = List<Op>()
      add_value(edit rng, edit skipped, depth + 1, size - 1)
      skipped.push(if rng.chance(0.5) { :drop_under(1) } else { :apply(:subtract) })
      code.push(:skip_if_zero(u32(skipped.size)))
      code.append(skipped)
    }
  }
}

test "bytecode that copies and drops values freely gives the plain evaluator's answers" (
  seed: u64,
) {
  var rng = random.new(seed)
  for _ in 0..30 {
    var code = List<Op>(), figures = Map<plain.Key, Int>()
    add_value(edit rng, edit code, 2, 5)
    program = Program(tables, [helper, Formula { name: "f", arity: 2, code }])
    var machine = Machine(program)
    total = machine.watch("f", [3, 10])
    for _ in 0..6 {
      key: plain.Key = ("x", [rng.below(2)])
      value = rng.between(-2, 5)
      figures[key] = value
      _ = machine.amend(key.0, key.1, value)

      var fresh = Calculation { figures }
      expect machine.outcome(total) == fresh.call(program, ("f", [3, 10]))
    }
  }
}

test "a table with an empty dimension has no figure to read, however large the others are" {
  empty = Table { name: "empty", shape: [1 << 50, 1 << 50, 0] }
  code: List<Op> = [:constant(1 << 49), :local(0), :constant(0), :figure(0)]
  var machine = Machine(Program([empty], [Formula { name: "f", arity: 0, code }]))
  expect machine.outcome(machine.watch("f", [])) == :fault(:no_such_figure)
}

test "each refusal says what was wrong" {
  expect "{recalc.InvalidProgram.bad_code("tax", 3, :too_few_values)}"
    == "tax, instruction 3: too few values"
  expect "{recalc.Unknown.figure("x", [2])}" == "there's no figure x at [2]"
  expect "{recalc.Runaway.too_many_calls(1000)}"
    == "it needs more than max_new_calls, which is 1,000"
}
