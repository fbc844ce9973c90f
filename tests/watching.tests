import recalc { Formula, Machine, Program, compile }
import ../test_support/small_machines { fibonacci }

test "a call that's made many times is run once" {
  var machine = Machine(compile(fibonacci))
  total = machine.watch("fib", [90])
  expect machine.outcome(total) == :value(2_880_067_194_370_816_120)
  expect machine.name(total) == "fib(90)" and machine.work().added == 91
}

test "totals share their calls, and each has one number" {
  var machine = Machine(compile(fibonacci))
  expect machine.watch("fib", [10]) == 0
  expect machine.watch("fib", [5]) == 1 and machine.work().added == 0
  expect machine.watch("fib", [10]) == 0 and machine.total_count() == 2
  expect machine.outcome(1) == :value(5)
}

test "a fault stops each caller, and can be traced to where it began" {
  var machine = Machine(compile(fibonacci))
  total = machine.watch("fib", [100])
  expect machine.outcome(total) == :fault(:overflow) and machine.fault_origin(total) == "fib(93)"
  expect machine.fault_origin(machine.watch("fib", [92])) is none
}

test "bytecode can be supplied directly" {
  double = Formula { name: "double", arity: 1, code: [:local(0), :constant(2), :apply(:multiply)] }
  var machine = Machine(Program([], [double]))
  expect machine.outcome(machine.watch("double", [21])) == :value(42)
}

test "calls can be far deeper than the native stack" {
  var machine = Machine(compile("formula count(n) = if n == 0 then 0 else count(n - 1) + 1"))
  expect machine.outcome(machine.watch("count", [200_000])) == :value(200_000)
}

test "an unknown formula is refused" {
  var machine = Machine(compile("figure rate {fibonacci}"))
  expect machine.watch("rate", []) fails recalc.Unknown.formula("rate", [])
  expect machine.watch("fib", [1, 2]) fails recalc.Unknown.formula("fib", [1, 2])
}
