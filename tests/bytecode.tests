// Bytecode can come from anywhere, so these try code that the compiler would never write.

import random { Rng }
import recalc { Formula, Machine, Op, Operator, Program, Table }
import ./plain { Calculation }

fn random_number(edit rng: Rng) -> Int {
  extremes = [Int.min_value(), -1, 1 << 32, Int.max_value()]
  if rng.chance(0.2) { extremes[rng.below(extremes.size)] } else { rng.below(3) }
}

fn random_op(edit rng: Rng) -> Op {
  small = u32(rng.below(3))
  match rng.below(13) {
    0..=2 => :constant(random_number(edit rng))
    3..=4 => :local(small)
    5 => :figure(small)
    6 => :call(small)
    7..=8 => :apply(Operator.all[rng.below(Operator.all.size)])
    9 => :scale(Round.all[rng.below(Round.all.size)])
    10 => :skip(small)
    11 => :skip_if_zero(small)
    else => :drop_under(small)
  }
}

const tables: List<Table> = [Table { name: "rate" }, Table { name: "x", shape: [2] }]

const helper = Formula { name: "helper", arity: 1, code: [:local(0), :figure(1)] }

test "any bytecode is either refused, or gives the plain evaluator's answers" (seed: u64) {
  var rng = random.new(seed)
  for _ in 0..300 {
    code = List.filled_by(rng.between(1, 7), _ => random_op(edit rng))
    if code.has(:call(1)) { continue }  // The plain evaluator can't stop a recursion with no end.

    program = Program(tables, [helper, Formula { name: "f", arity: 1, code }]) catch _ { continue }
    argument = random_number(edit rng)
    var machine = Machine(program), figures = Map<plain.Key, Int>()
    total = machine.watch("f", [argument])
    for key in [("rate", List<Int>()), ("x", [0]), ("x", [1])] {
      value = random_number(edit rng)
      figures[key] = value
      _ = machine.amend(key.0, key.1, value)

      var fresh = Calculation { figures }
      expect machine.outcome(total) == fresh.call(program, ("f", [argument]))
    }
  }
}

test "each refusal says what was wrong" {
  expect "{recalc.InvalidProgram.bad_code("tax", 3, :too_few_values)}"
    == "tax, instruction 3: too few values"
  expect "{recalc.Unknown.figure("x", [2])}" == "there's no figure x at [2]"
  expect "{recalc.Runaway.too_many_calls(1000)}"
    == "it needs more than max_new_calls, which is 1,000"
}
