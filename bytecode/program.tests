fn with_code(take code: List<Op>) -> Program {
  Program([Table { name: "sales", shape: [2, 3] }], [Formula { name: "f", arity: 1, code }])
}

fn flaw_in(take code: List<Op>) -> (Size, Flaw)? {
  _ = with_code(code) catch problem {
    :bad_code(_, at, flaw) = problem else panic("only the code varies")
    return (at, flaw)
  }

  none
}

test flaw_in {
  [:local(0)]                    => none
  [:local(0), :skip_if_zero(2), :constant(1), :skip(1), :constant(2)] => none
  []                             => (0, :not_one_result)
  [:constant(1), :constant(2)]   => (2, :not_one_result)
  [:local(1)]                    => (0, :no_such_local)
  [:figure(1)]                   => (0, :no_such_table)
  [:call(1)]                     => (0, :no_such_formula)
  [:constant(1), :figure(0)]     => (1, :too_few_values)
  [:constant(1), :apply(:add)]   => (1, :too_few_values)
  [:constant(1), :drop_under(1)] => (1, :too_few_values)
  [:constant(1), :skip(1)]       => (1, :skips_past_end)
  [:local(0), :skip_if_zero(1), :constant(1)] => (2, :uneven_branches)
}

test "a formula's stack has room for its arguments and its deepest point" {
  expect with_code([:local(0), :local(0), :local(0), :scale(:floor)]).stack_size(0) == 4
}

test "each figure has a position of its own" {
  program = Program([Table { name: "rate" }, Table { name: "sales", shape: [2, 3] }], [])
  expect program.figure_count == 7 and program.table_number("sales") == 1
  expect program.locate(0, []) == 0
  expect program.locate(1, [0, 0]) == 1 and program.locate(1, [1, 2]) == 6

  // An index that's too large doesn't spill into the next row.
  expect program.locate(1, [0, 3]) is none and program.locate(1, [1, -1]) is none
  expect program.locate(1, [1]) is none
}

test "a table with an empty dimension has no figures, however large the others are" {
  program = Program([Table { name: "none", shape: [1 << 50, 1 << 50, 0] }], [])
  expect program.figure_count == 0 and program.locate(0, [1 << 49, 1 << 49, 0]) is none
}

test "too many figures are refused" {
  half = Table { name: "a", shape: [1 << 15, 1 << 15] }
  expect Program([half, Table { ..half, name: "b" }], []).figure_count == max_figures
  expect Program([half, Table { name: "b", shape: [(1 << 30) + 1] }], []) fails :too_many_figures
  expect Program([Table { name: "a", shape: [1 << 30, 1 << 50] }], []) fails :too_many_figures
}

test "a table and a formula can't share a name" {
  formula = Formula { name: "tax", arity: 0, code: [:constant(1)] }
  expect Program([Table { name: "tax" }], [formula]) fails :repeated_name("tax")
}

test "no declarations can crash the checks" (tables: List<Table>, formulas: List<Formula>) {
  program = Program(tables, formulas) catch _ { return }
  expect program.figure_count <= max_figures
}

test "a formula can have any arity that its type allows" {
  widest = Formula { name: "f", arity: 0xffff_ffff, code: [:constant(1)] }
  expect Program([], [widest]).stack_size(0) == 1 << 32
}
