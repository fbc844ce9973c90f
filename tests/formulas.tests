// The plain evaluator runs bytecode, so it can't notice a formula that's compiled wrongly. This
// writes random formulas with no more parentheses than they need, and works them out from their own
// trees, without the parser or the compiler.

import random { Rng }
import recalc { Change, Fault, Machine, Operator, Outcome, compile }
import scan
import ../test_support/plain

// A local is named by its position among those in scope.
type Tree =
  | number(Int)
  | local(Size)
  | figure(Tree)
  | difference(Tree, Tree)
  | apply(Size, Tree, Tree)  // The position of the operator in `operators`.
  | scale(Tree, Tree, Tree, Round)
  | negative(Tree)
  | negation(Tree)
  | both(Tree, Tree)
  | either(Tree, Tree)
  | choice(Tree, Tree, Tree)
  | binding(Tree, Tree)
  | sum(Tree, Tree, Tree)

// From the loosest binding to the tightest.
type Level = open | either | both | negation | comparison | addition | multiplication | operand

const operators: List<(Text, Operator, Level)> = [
  ("==", :equal, :comparison),
  ("!=", :not_equal, :comparison),
  ("<", :less, :comparison),
  ("<=", :less_or_equal, :comparison),
  (">", :greater, :comparison),
  (">=", :greater_or_equal, :comparison),
  ("+", :add, :addition),
  ("-", :subtract, :addition),
  ("*", :multiply, :multiplication),
  ("/", :divide, :multiplication),
  ("%", :remainder, :multiplication),
  ("min", :min, :operand),
  ("max", :max, :operand),
]

fn any_tree(edit rng: Rng, locals: Size, depth: Int) -> Tree {
  if depth == 0 {
    return if rng.chance(0.6) { :local(rng.below(locals)) } else { :number(rng.below(5)) }
  }

  (a, b) = (any_tree(edit rng, locals, rng.below(depth)), any_tree(edit rng, locals, depth - 1))
  match rng.below(21) {
    0 => :figure(b)
    1 => :difference(a, b)
    2 => :negative(b)
    3 => :negation(b)
    4 => :both(a, b)
    5 => :either(a, b)
    6..=7 => :choice(a, b, any_tree(edit rng, locals, depth - 1))
    8..=9 => :binding(a, any_tree(edit rng, locals + 1, depth - 1))
    10..=11 => :sum(a, b, any_tree(edit rng, locals + 1, depth - 1))
    12..=14 => :scale(a, b, any_tree(edit rng, locals, rng.below(depth)), Round.all[rng.below(7)])
    else => {
      operator = rng.below(operators.size)
      if rng.chance(0.5) { :apply(operator, a, b) } else { :apply(operator, b, a) }
    }
  }
}

// `least` is the loosest level that can go here without parentheses.
fn Tree.write(self, locals: Size, least: Level = :open) -> Text {
  (text, level): (Text, Level) = match self {
    :number(value) => ("{value}", :operand)
    :local(position) => ("v{position}", :operand)
    :figure(index) => ("x[{index.write(locals)}]", :operand)
    :difference(a, b) => ("difference({a.write(locals)}, {b.write(locals)})", :operand)
    :scale(a, b, c, rounding) =>
      ("scale({a.write(locals)}, {b.write(locals)}, {c.write(locals)}, {rounding})", :operand)
    :negative(a) => ("-{a.write(locals, :operand)}", :operand)
    :negation(a) => ("not {a.write(locals, :negation)}", :negation)
    :both(a, b) => ("{a.write(locals, :both)} and {b.write(locals, :negation)}", :both)
    :either(a, b) => ("{a.write(locals, :either)} or {b.write(locals, :both)}", :either)
    :choice(test, a, b) =>
      ("if {test.write(locals)} then {a.write(locals)} else {b.write(locals)}", :open)
    :binding(a, b) => ("let v{locals} = {a.write(locals)} in {b.write(locals + 1)}", :open)
    :sum(from, to, term) => {
      range =
        "{from.write(locals, :multiplication)} % 7 - 3..{to.write(locals, :multiplication)} % 20"
      ("sum(v{locals} in {range}, {term.write(locals + 1)})", :operand)
    }
    :apply(position, a, b) => {
      (symbol, _, own) = operators[position]
      if own is :operand { return "{symbol}({a.write(locals)}, {b.write(locals)})" }

      tighter = Level.all[Int(own) + 1]
      left = a.write(locals, if own is :comparison { tighter } else { own })
      ("{left} {symbol} {b.write(locals, tighter)}", own)
    }
  }

  if Int(level) < Int(least) { "({text})" } else { text }
}

fn Tree.value(self, locals: [Int], x: [Int]) -> Int fails Fault {
  match self {
    :number(value) => value
    :local(position) => locals[position]
    :figure(index) => x.get(index.value(locals, x)) else fail Fault.no_such_figure
    :difference(a, b) => operate(:subtract, a.value(locals, x), b.value(locals, x))
    :apply(position, a, b) => operate(operators[position].1, a.value(locals, x), b.value(locals, x))
    :scale(a, b, c, rounding) => {
      product = i128(a.value(locals, x)) * b.value(locals, x)
      amount_of(plain.quotient(product, c.value(locals, x), rounding))
    }
    :negative(a) => operate(:subtract, 0, a.value(locals, x))
    :negation(a) => Int(a.value(locals, x) == 0)
    :both(a, b) => Int(a.value(locals, x) != 0 and b.value(locals, x) != 0)
    :either(a, b) => Int(a.value(locals, x) != 0 or b.value(locals, x) != 0)
    :choice(test, a, b) => if test.value(locals, x) != 0 {
      a.value(locals, x)
    } else {
      b.value(locals, x)
    }
    :binding(a, b) => b.value(locals + [a.value(locals, x)], x)
    :sum(from, to, term) => {
      (start, end) = (from.value(locals, x).floor_mod(7) - 3, to.value(locals, x).floor_mod(20))
      var total = 0
      for index in start..end { total += term.value(locals + [index], x) }
      total
    }
  }
}

fn operate(operator: Operator, a: Int, b: Int) -> Int fails Fault {
  amount_of(plain.operate(operator, a, b))
}

fn amount_of(outcome: Outcome) -> Int fails Fault {
  match outcome {
    :value(value) => value
    :fault(fault) => fail fault
  }
}

test "a formula means what it says, before and after amendments" (seed: u64) {
  var rng = random.new(seed)
  for _ in 0..20 {
    (tree, arguments) = (any_tree(edit rng, 2, rng.between(1, 4)), [rng.between(-3, 12), 2])
    var machine = Machine(compile("""
      figure x[16]
      formula difference(a, b) = a - b
      formula f(v0, v1) = {tree.write(2)}
      """))
    var x = [0; 16]
    total = machine.watch("f", arguments)
    for _ in 0..4 {
      expected = Outcome.value(tree.value(arguments, x)) catch fault { Outcome.fault(fault) }
      expect machine.outcome(total) == expected

      at = rng.below(4)
      x[at] = rng.between(-3, 12)
      _ = machine.amend("x", [at], x[at])
    }
  }
}

// Returns a tenth of 25, -25, 35, 21 and 26. No two roundings agree on all of those.
fn tenths(rounding: Str) -> List<Int> {
  program = compile("figure x formula t() = scale(x, 1, 10, {rounding})")
  var machine = Machine(program)
  total = machine.watch("t", [])
  [25, -25, 35, 21, 26].map(x => {
    _ = machine.amend("x", [], x)

    // An amendment runs the formula's trace, and a first calculation runs its bytecode.
    var fresh = Machine(program)
    _ = fresh.amend("x", [], x)
    expect fresh.outcome(fresh.watch("t", [])) == machine.outcome(total)
    amount_of(machine.outcome(total))
  })
}

test tenths {
  "up"        => [3, -3, 4, 3, 3]
  "down"      => [2, -2, 3, 2, 2]
  "ceiling"   => [3, -2, 4, 3, 3]
  "floor"     => [2, -3, 3, 2, 2]
  "half_up"   => [3, -3, 4, 2, 3]
  "half_down" => [2, -2, 3, 2, 3]
  "half_even" => [2, -2, 4, 2, 3]
}

const needs_parentheses = "put this `not` in parentheses, with all that it applies to"

test "a `not` inside arithmetic needs parentheses" {
  expect compile("figure exempt\nformula t() = 1000 * not exempt + 50") fails scan.ParseError {
    message: needs_parentheses,
    offset: 35,
    line: 2,
    column: 22,
  }

  var machine = Machine(compile("figure exempt\nformula t() = 1000 * (not exempt) + 50"))
  expect machine.outcome(machine.watch("t", [])) == :value(1050)
  expect machine.amend("exempt", [], 1)
    == [Change { total: 0, before: :value(1050), after: :value(50) }]
}

fn result_of(body: Str) -> Text {
  var machine = Machine(compile("formula t() = {body}") catch error {
    return "refused at {error.line}:{error.column}"
  })

  "{machine.outcome(machine.watch("t", []))}"
}

test result_of {
  "-not 0"                           => "refused at 1:16"
  "1 + not 0"                        => "refused at 1:19"
  "1 == not 0"                       => "refused at 1:20"
  "1 +  # unless it's 0\n  not 0"    => "refused at 2:3"
  "not not 3"                        => "value(1)"
  "not 0 + 1"                        => "value(0)"
  "1 and not 0"                      => "value(1)"
  "min(not 0, 3)"                    => "value(1)"
  "sum(i in not 1..not 0, not i)"    => "value(1)"
  "2 * if 1 then not 0 else 5"       => "value(2)"
  "2 * if 0 then 3 else 4 + 1"       => "value(10)"
  "2 * let x = 4 in x + 1"           => "value(10)"
  "let notional = 4 in 2 * notional" => "value(8)"
}

// A `not` binds more loosely than any of these, so it would reach past the operand that it seems to
// be. That it means what it says everywhere else is tested above.
test "a `not` is refused straight after any operator or sign, wherever that is" (seed: u64) {
  var rng = random.new(seed)
  source = "figure x[16] formula difference(a, b) = a - b formula f(v0, v1) = "
    + any_tree(edit rng, 2, 4).write(2)
  for at in 0..source.size {
    (before, after) = (source[..at], source[at..])
    follows_operator =
      operators.any(((symbol, _, level)) => level is not :operand and before.ends_with(symbol))
    if not follows_operator or after.starts_with("=") { continue }

    gap = " ".repeat(rng.below(3))
    expect compile("{before}{gap}not {after}") fails scan.ParseError {
      message: needs_parentheses,
      offset: at + gap.size,
      line: 1,
      column: at + gap.size + 1,
    }
  }
}
