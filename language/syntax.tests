test "tables and formulas can come in any order, with comments between" {
  found = parse("""
    figure sales[1_000, 12]  # by company and month
    formula tax(company) = sales[company, 0] * rate
    figure rate
    """)
  expect found.tables.map(each => each.name.text) == ["sales", "rate"]
  expect found.tables[0].shape == [1000, 12] and found.tables[1].shape.is_empty()
  expect found.formulas[0].parameters.map(each => each.text) == ["company"]
}

test "multiplication binds tighter than addition" {
  expect parse("formula f() = 1 + 2 * 3").formulas[0].body
    == :chain(:number(1), [(:add, :chain(:number(2), [(:multiply, :number(3))]))])
}

fn problem(source: Str) -> Text {
  _ = parse(source) catch error { return "{error.column}: {error.message}" }
  "none"
}

test problem {
  ""                                  => "none"
  "formula iffy(minimum) = minimum"   => "none"
  "tax = 1"                           => "1: expected `figure` or `formula`"
  "figure if"                         => "8: expected a name"
  "figure 2nd"                        => "8: expected a name"
  "figure a[-1]"                      => "10: expected a whole number that fits in 64 bits"
  "formula f() = 1 +"                 => "18: expected a value"
  "formula f() = 9223372036854775808" => "15: expected a whole number that fits in 64 bits"
  "formula f() = if 1 then 2"         => "26: expected `else`"
  "formula f(x) = 0 < x < 9"          => "23: comparisons don't chain, so join them with `and`"
}

test "a scale has to say how it rounds" {
  expect problem("formula f() = scale(1, 2, 3, nearest)").contains("half_even")
}

test "deep nesting is refused, but a long formula isn't" {
  expect problem("formula f() = " + "(".repeat(10_000)).contains("nested too deeply")
  expect problem("formula f() = " + "-".repeat(10_000)).contains("nested too deeply")
  expect problem("formula f() = " + "let x = 1 in ".repeat(1000) + "x") == "none"
  expect problem("formula f() = " + "if 0 then 1 else ".repeat(1000) + "2") == "none"
}
