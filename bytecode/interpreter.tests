import ./program { Formula, Op, Table }

const figures = [10, 20, 30]

// Formula 0 has the given code, and formula 1 is there to be called.
fn with_code(take code: List<Op>) -> Program {
  Program(
    [Table { name: "sales", shape: [3] }],
    [Formula { name: "f", arity: 1, code }, Formula { name: "g", arity: 2, code: [:constant(0)] }],
  )
}

// Returns how the code stops, and the figures that it read.
fn run_with(argument: Int, take code: List<Op>) -> (Stop, List<Size>) {
  checked = with_code(code) catch problem { panic("{problem}") }
  var stack = List<Int>(), seen = List<Size>()
  var activation = start(checked, 0, edit stack, 5)
  stack[5] = argument
  stop = activation.run(checked, figures, edit stack, figure => seen.push(figure))
  (stop, seen)
}

test "arithmetic takes its operands in the order they were pushed" {
  expect run_with(7, [:local(0), :constant(2), :apply(:subtract)]).0 == :finished(:value(5))
  expect run_with(7, [:local(0), :constant(3), :constant(2), :scale(:up)]).0
    == :finished(:value(11))
}

test "drop_under keeps the top value" {
  expect run_with(0, [:constant(1), :constant(2), :local(2), :drop_under(2)]).0
    == :finished(:value(2))
}

test "only the branch that's taken reads its figure" {
  code: List<Op> = [
    :local(0),
    :skip_if_zero(3),
    :constant(1),
    :figure(0),
    :skip(2),
    :constant(2),
    :figure(0),
  ]
  expect run_with(-1, code) == (:finished(:value(20)), [1])
  expect run_with(0, code) == (:finished(:value(30)), [2])
}

test "a fault ends the call before it reads any more" {
  code: List<Op> = [:local(0), :figure(0), :constant(0), :figure(0), :apply(:add)]
  expect run_with(3, code) == (:finished(:fault(:no_such_figure)), [])
}

test "it stops at a call, and goes on with that call's result" {
  checked = with_code([:constant(100), :local(0), :constant(8), :call(1), :apply(:add)])
  var stack = List<Int>()
  var activation = start(checked, 0, edit stack, 0)
  stack[0] = 7
  expect activation.run(checked, figures, edit stack, _ => {}) == :calls(1, 2)
  expect stack[2..4] == [7, 8]

  activation.receive(edit stack, 56)
  expect activation.run(checked, figures, edit stack, _ => {}) == :finished(:value(156))
}
