import ../language/compiler

// Formula 0 is f(a), with this body.
fn with_body(body: Str) -> Program {
  compiler.compile("formula f(a) = {body} formula g(b) = b figure y figure x[4, 5]") catch error {
    panic("{error}")
  }
}

// The engine only asks for a path that a call has taken, and never runs no_trace.
fn Traces.of_body(edit self, body: Str, path: Path) -> TraceId {
  checked = with_body(body)
  if checked.formulas[0].code.count(op => op is :skip_if_zero(_)) >= path.bit_width() {
    panic("the path is too short for this body")
  }

  id = @find(checked, 0, path)
  if id == no_trace { panic("this body has no trace") }
  id
}

// Runs the trace of a path as if a were 3, each figure were x[2, 1], and each call were g(7).
fn rerun(body: Str, path: Path, values: List<Int>) -> Int? {
  var traces = Traces()
  id = traces.of_body(body, path)
  traces.run(
    id,
    (edit inputs) => {
      if inputs.size != values.size { panic("this body makes {inputs.size} reads") }
      inputs.copy_from(values)
    },
    fact => match fact {
      :argument(_) => 3
      :figure_position(_) => 12
      :callee_argument(_, _) => 7
    },
  )
}

test rerun {
  "y * a - g(a + 1)", 0b1, [10, 4]      => 26
  "scale(y, 1, 4, half_up)", 0b1, [10]  => 3
  "if y then g(1) else 5", 0b10, [2, 9] => 9
  "if y then g(1) else 5", 0b10, [0, 9] => none
  "if y then g(1) else 5", 0b11, [0]    => 5
  "if y then g(1) else 5", 0b11, [1]    => none
  "let unused = 1 / y in 5", 0b1, [0]   => none
  "y + y", 0b1, [1 << 62, 1 << 62]      => none
  "g(y)", 0b1, [7, 50]                  => 50
  "g(y)", 0b1, [8, 50]                  => none
  "x[y, y]", 0b1, [2, 1, 50]            => 50
  "x[y, y]", 0b1, [1, 6, 50]            => none
  "x[y, y]", 0b1, [6, 1, 50]            => none
}

test are_small {
  (1 << 58) - 1, -(1 << 58)        => true
  1 << 58, 0                       => false
  0, -(1 << 58) - 1                => false
  Int.max_value(), Int.min_value() => false
}

fn is_sum(body: Str) -> Bool {
  var traces = Traces()
  id = traces.of_body(body, 0b1)
  traces.is_sum(id)
}

test is_sum {
  "y"                        => true
  "g(a) + (x[a, 1] + y) + 0" => true
  "y + ".repeat(31) + "y"    => true
  "y + ".repeat(32) + "y"    => false
  "y + 1"                    => false
  "y + a"                    => false
  "y - y"                    => false
  "g(y)"                     => false
  "let b = y in b + b"       => false
  "let unused = y in y"      => false
  "0"                        => false
}

// Runs a trace with every read as 10, and then one part of it with this read at a new value.
fn part_shift(body: Str, path: Path, position: Size, value: Int) -> Int? {
  var traces = Traces()
  id = traces.of_body(body, path)
  _ = traces.run(id, (edit inputs) => inputs.fill(10), _ => 3)
  if not traces.had_small_addends(id) { return none }
  traces.run_part(
    id,
    position,
    value - 10,
    at => if at == position { value } else { 10 },
    _ => 3,
    _ => {},
  )
}

test part_shift {
  "y * y + y * a + y * 2", 0b1, 1, 12                              => 20
  "y * y + y * a + y * 2", 0b1, 2, 12                              => 6
  "y * y + y * a + y * 2", 0b1, 3, 1 << 57                         => none
  "y * y + y * a + y * (1 * 28823037615171175)", 0b1, 0, 12        => none
  "60 / y + y * 2 + y * 3", 0b1, 0, 0                              => none
  "(let b = y in b * 2 + b * 3) + y * 2 + y * 3", 0b1, 0, 12       => none
  "(let b = y in if b then b else 0) + y * 2 + y * 3", 0b10, 0, 12 => 2
  "(let b = y in if b then b else 0) + y * 2 + y * 3", 0b10, 0, 0  => none
}

test "what only depends on the arguments is left out" {
  var traces = Traces()
  id = traces.find(with_body("if a > 1 then x[a / 2, a % 5] + g(a * a) + 0 else 0"), 0, 0b10)
  expect traces.traces[Int(id)].steps.size == 1
}

test "a read is reached if the steps before it still pass" {
  var traces = Traces()
  id = traces.find(with_body("g(0) + 1 / y + g(1)"), 0, 0b1)
  position = each(1, 2)
  reaches = traces.reaches(id, position, (edit inputs) => inputs[..3].copy_from([5, 0, 5]), _ => 0)
  expect reaches == (position == 1)
}

test "a path gets no trace if it's too long, or one of too many" {
  var traces = Traces()
  expect traces.find(with_body("y + ".repeat(each(200, 300)) + "y"), 0, 0b1) == no_trace
  expect Traces().find_or_add(with_body("1"), 0, too_long) == no_trace

  branching = with_body("(if y then 1 else 2) + ".repeat(10) + "0")
  traced = List.filled_by(1024, n => traces.find(branching, 0, u64(1024 + n)) != no_trace)
  expect traced.count(each => each) == most_paths_in_formula - 1
}

test "a path gets no trace if there are too many in the whole program" {
  body = "(if y then 1 else 2) + ".repeat(9) + "0"
  source = List.filled_by(41, n => "formula f{n}() = {body}").join("\n")
  (checked, count) = (compiler.compile("figure y {source}"), most_paths_in_formula)
  var traces = Traces()
  for n in 0..41 * count {
    id = traces.find(checked, u32(n / count), u64(512 + n % count))
    expect (id == no_trace) == (n >= most_paths)
  }

  // The first and the last still work.
  for formula in [0, 39] {
    id = traces.find(checked, u32(formula), 512)
    expect traces.run(id, (edit inputs) => inputs.fill(1), _ => 0) == 9
  }
}
