import random
import ../bytecode/arithmetic { Outcome }
import ../test_support/plain { Calculation }

const declarations = """
  figure rate
  figure sales[2, 3]
  formula difference(a, b) = a - b
  """

// Compiles an expression, and runs it with x as 10.
fn value_of(expression: Str) -> Outcome {
  checked = compile("formula f(x) = {expression}\n{declarations}") catch error { panic("{error}") }
  var fresh = Calculation { figures: Map.of_pairs([(("rate", []), 19), (("sales", [1, 2]), 500)]) }
  fresh.call(checked, ("f", [10])) catch _ { panic("endless") }
}

test value_of {
  "x - 3 - 2"                                    => :value(5)
  "2 + x * 3 % 7"                                => :value(4)
  "(2 + x) * -3"                                 => :value(-36)
  "-x / 4"                                       => :value(-3)
  "-9223372036854775808"                         => :value(Int.min_value())
  "min(x, 3) + max(x, 30)"                       => :value(33)
  "scale(sales[1, 2], rate, 1000, half_even)"    => :value(10)
  "difference(x, difference(5, 1))"              => :value(6)
  "sales[2, 0]"                                  => :fault(:no_such_figure)
  "(x < 10) + (x <= 10) * 2 + (x > 10) * 4 + (x >= 10) * 8" => :value(10)
  "(x == 10) + (x != 10) * 2"                    => :value(1)
  "if x < 5 then 1 else if x < 50 then 2 else 3" => :value(2)
  "1 + (if x then let y = x + 1 in y * y else 0) + (let y = 3 in y)" => :value(125)
  "if 0 then 1 else let a = x in let b = a * 2 in 1 + (let c = b in a + c)" => :value(31)
  "sum(i in 0..2, sum(j in 0..3, sales[i, j] + x))" => :value(560)
  "let y = 2 in sum(i in 1..x, sum(j in 0..i, if j == 0 then y else 0))" => :value(18)
  "sum(i in 0..2, i) + sum(i in 0..2, 10)"       => :value(21)
  "sum(i in x..x, 1 / 0)"                        => :value(0)
  "sum(i in 9223372036854775806..9223372036854775807, 1)" => :value(1)
  "sum(i in 9223372036854775807..-9223372036854775807, 1)" => :value(0)
  "x and 7"                                      => :value(1)
  "1 or 0 and 0"                                 => :value(1)
  "not x == 3 and 0"                             => :value(0)
  "x or 1 / 0"                                   => :value(1)
  "not x and 1 / 0"                              => :value(0)
  "x and 1 / 0"                                  => :fault(:division_by_zero)
}

test "a number can be written just if it fits in 64 bits" (offset: i8) {
  number = i128(each(Int.min_value(), 0, Int.max_value())) + offset
  if Int.of(number) is some(value) {
    expect value_of("{number}") == :value(value)
  } else {
    expect problem("formula f() = {number}").contains("fits in 64 bits")
  }
}

test "a sum adds each term of its range once" (from: i8, to: i8) {
  var expected = 0
  for i in Int(from)..Int(to) { expected += i * i * i + 10 }
  expect value_of("sum(i in {from}..{to}, i * i * i + x)") == :value(expected)
}

test "nested sums make one formula each, at any depth that parses" {
  var body = "1"
  for level in 0..198 { body = "sum(i{level} in 0..1, {body})" }
  expect compile("formula f() = {body}").formulas.size == 199
}

fn problem(source: Str) -> Text {
  _ = compile("{declarations}\n{source}") catch error {
    return "{error.line}:{error.column}: {error.message}"
  }

  "none"
}

test problem {
  "formula f() = y"                                   => "4:15: there's no figure named y"
  "formula f() = (let y = 1 in y) + y"                => "4:34: there's no figure named y"
  "formula f() = rate()"                              => "4:15: there's no formula named rate"
  "formula f() = sales[1]"                            => "4:15: sales takes 2 indexes"
  "formula f() = difference(1)"                       => "4:15: difference takes 2 arguments"
  "formula rate() = 1"                                => "4:9: rate is defined twice"
  "formula f(rate) = 1"                               => "4:11: rate is defined twice"
  "formula f(x) = let x = 1 in x"                     => "4:20: x is defined twice"
  "formula f(i) = sum(i in 0..9, i)"                  => "4:20: i is defined twice"
  "formula f() = sum(i in 0..i, 1)"                   => "4:27: there's no figure named i"
  "formula f(difference) = difference(difference, 1)" => "none"
  "figure big[3_000_000_000]"                         => "4:8: the tables hold more than 2,147,483,648 figures"
}

// Returns the line and column where these lines are refused for having too many figures.
fn too_many_at(lines: [Text]) -> (Int, Int)? {
  _ = compile(lines.join("\n")) catch error {
    expect error.message == "the tables hold more than 2,147,483,648 figures"
    return (error.line, error.column)
  }

  none
}

test too_many_at {
  ["figure big[100000, 100000]", "figure rate", "figure small[3]"] => (1, 8)
  ["figure a[2147483648]", "figure b", "figure c[3]"]              => (2, 8)
}

test "too many figures are blamed on the first declaration that passes the limit" (seed: u64) {
  sizes = [0, 1, 2, 1 << 15, 1 << 16, 1 << 30, (1 << 31) - 1, 1 << 31, 1 << 40]
  var rng = random.new(seed), lines = List<Text>(), count: i128 = 0, expected: (Int, Int)? = none
  for number in 0..8 {
    if rng.chance(0.3) { lines.push("formula f{number}() = 1") }
    shape = List.filled_by(rng.below(4), _ => sizes[rng.below(sizes.size)])
    lines.push(if shape.is_empty() { "figure t{number}" } else { "figure t{number}{shape}" })

    var figures: i128 = 1
    for size in shape { figures *= size }
    count += figures
    if expected is none and count > 2_147_483_648 { expected = (lines.size, 8) }
    expect too_many_at(lines) == expected
  }
}

fn in_parentheses(pairs: Size) -> Text { "formula f() = {"(".repeat(pairs)}1{")".repeat(pairs)}" }

test "a value can be inside 199 pairs of parentheses, but not 200" {
  expect compile(in_parentheses(199)) succeeds
  expect compile(in_parentheses(200)) fails scan.ParseError { message, line: 1, column: 215, .. }
    and message.contains("nested too deeply")
}
