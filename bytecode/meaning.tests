// The proofs about traces are only worth having if result_of is what the interpreter does.

import random { Rng }
import ../language/compiler
import ../test_support/plain
import ../test_support/varied
import ./arithmetic { Outcome }

// `reads` has each read's instruction, operands and position.
data Observed { outcome: Outcome, path: Path, reads: List<(Op, List<Int>, Int)>, values: List<Int> }

// Runs one call in the interpreter, with random results for the calls that it makes.
fn observe(program: Program, formula: u32, arguments: [Int], edit rng: Rng) -> Observed {
  figures = List.filled_by(program.figure_count, _ => rng.below(5))
  var stack = copy arguments, reads = List<(Op, List<Int>, Int)>(), values = List<Int>()
  var activation = interpreter.start(program, formula, edit stack, 0)
  loop {
    stop = activation.run(program, figures, edit stack, position => {
      (number, key) = plain.figure_at(program, position)
      reads.push((:figure(u32(number)), key.1, position))
      values.push(figures[position])
    })

    match stop {
      :finished(outcome) => return Observed { outcome, path: activation.path, reads, values }
      :calls(callee, first) => {
        reads.push((:call(callee), copy stack[first..first + program.formulas[callee].arity], 0))
        values.push(if rng.chance(0.02) { Int.max_value() } else { rng.below(5) })
        activation.receive(edit stack, values[values.size - 1])
      }
    }
  }
}

data Case { program: Program, formula: u32, arguments: List<Int>, seen: Observed }

spec fn Case.is_as_meant(self) -> Bool {
  reads = @seen.reads.map(each => Read { op: each.0, operands: each.1, position: each.2 })
  call = Recorded { arguments: @arguments, reads, values: @seen.values }
  meant =
    result_of(Route { program: @program, formula: @formula, path: @seen.path }, call, call.values)
  if @seen.outcome is :value(value) { meant == value } else { meant is none }
}

// Runs one formula of a random program.
fn random_case(seed: u32) -> Case {
  tested claim result.seen.path == interpreter.too_long or result.is_as_meant()

  var rng = random.new(seed)
  program = compiler.compile(varied.program_text(edit rng)) catch error { panic("{error}") }
  formula = u32(rng.below(program.formulas.size))
  arguments = List.filled_by(program.formulas[formula].arity, at => at * rng.below(6))
  seen = observe(program, formula, arguments, edit rng)
  Case { program, formula, arguments, seen }
}

test "the interpreter gives what bytecode is said to mean" {
  cases = List.filled_by(200, seed => random_case(u32(seed)).seen)
  expect cases.count(seen => seen.outcome is :value(_) and seen.reads.size > 2) > 50
  expect cases.any(seen => seen.outcome is :fault(_))
}
