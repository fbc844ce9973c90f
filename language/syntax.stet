// Parses the formula language, which README.md describes.

import scan { Scanner }
import ../bytecode/arithmetic { Operator }

// A word in the source, with its byte offset for error messages.
pub data Name { text: Text, offset: Size }

// Runs of operators, `else if`s and `let`s are lists, so a long formula doesn't make a deep tree.
pub type Expression =
  | number(Int)
  | local_or_figure(Name)
  | figure(Name, List<Expression>)
  | call(Name, List<Expression>)
  | chain(Expression, List<(Operator, Expression)>)
  | scale(List<Expression>, Round)
  | choice(List<Branch>, Expression)
  | bindings(List<(Name, Expression)>, Expression)
  | sum(Sum)

pub data Branch { condition: Expression, value: Expression }
pub data Sum { index: Name, from: Expression, to: Expression, term: Expression }

pub data TableDeclaration { name: Name, shape: List<Size> }
pub data FormulaDeclaration { name: Name, parameters: List<Name>, body: Expression }
pub data Declarations { tables: List<TableDeclaration>, formulas: List<FormulaDeclaration> }

const word_bytes = ascii_set_where(c => c.is_letter() or c.is_digit() or c == '_')

const keywords: List<Text> = [
  "figure", "formula", "if", "then", "else", "let", "in", "and", "or", "not", "min", "max", "scale",
  "sum",
]

// From the loosest binding to the tightest.
type Level = comparison | addition | multiplication

// A symbol comes before any other that it starts with.
const symbols: List<(Text, Operator, Level)> = [
  ("==", :equal, :comparison),
  ("!=", :not_equal, :comparison),
  ("<=", :less_or_equal, :comparison),
  ("<", :less, :comparison),
  (">=", :greater_or_equal, :comparison),
  (">", :greater, :comparison),
  ("+", :add, :addition),
  ("-", :subtract, :addition),
  ("*", :multiply, :multiplication),
  ("/", :divide, :multiplication),
  ("%", :remainder, :multiplication),
]

pub fn parse(source: Str) -> Declarations fails scan.ParseError {
  var input = scan.new(source, scan.Comments { line: "#" })
  var found = Declarations { tables: [], formulas: [] }
  while input.skip_to_token() is not none {
    if eat_keyword(edit input, "figure") {
      found.tables.push(table_declaration(edit input))
    } else if eat_keyword(edit input, "formula") {
      found.formulas.push(formula_declaration(edit input) catch TooDeep(_) {
        fail input.error("this is nested too deeply, so move part of it to another formula")
      })
    } else {
      fail input.error("expected `figure` or `formula`")
    }
  }

  found
}

fn table_declaration(edit input: Scanner) -> TableDeclaration {
  name = parse_name(edit input)
  var shape = List<Size>()
  if input.eat_token("[") {
    each_item(edit input, "]", (edit rest) => {
      shape.push(Size.of(parse_number(edit rest)) else fail rest.error("the table is too large"))
    })
  }

  TableDeclaration { name, shape }
}

fn formula_declaration(edit input: Scanner) -> FormulaDeclaration {
  name = parse_name(edit input)
  var parameters = List<Name>()
  input.expect_token("(")
  each_item(edit input, ")", (edit rest) => parameters.push(parse_name(edit rest)))
  input.expect_token("=")
  FormulaDeclaration { name, parameters, body: expression(edit input) }
}

// `or` and `and` become choices, so they stop as soon as the answer is known.
fn expression(edit input: Scanner) -> Expression {
  var parts: List<Expression> = [conjunction(edit input)]
  while eat_keyword(edit input, "or") { parts.push(conjunction(edit input)) }
  if parts.size == 1 { return parts.remove(0) }
  :choice(parts.map(part => Branch { condition: part, value: :number(1) }), :number(0))
}

fn conjunction(edit input: Scanner) -> Expression {
  var parts: List<Expression> = [comparison(edit input)]
  while eat_keyword(edit input, "and") { parts.push(comparison(edit input)) }
  if parts.size == 1 { return parts.remove(0) }
  :choice(parts.map(part => Branch { condition: negation(part), value: :number(0) }), :number(1))
}

fn comparison(edit input: Scanner) -> Expression {
  left = addition(edit input)
  operator = eat_operator(edit input, :comparison) else return left
  refuse_not(edit input)
  right = addition(edit input)

  // `0 <= x < 9` would compare 9 with the 0 or 1 of the first test, which nobody means.
  if eat_operator(edit input, :comparison) is not none {
    fail input.error("comparisons don't chain, so join them with `and`")
  }

  :chain(left, [(operator, right)])
}

fn addition(edit input: Scanner) -> Expression {
  chain(edit input, :addition, (edit rest) => multiplication(edit rest))
}

fn multiplication(edit input: Scanner) -> Expression {
  chain(edit input, :multiplication, (edit rest) => operand(edit rest))
}

fn chain<E>(
  edit input: Scanner,
  level: Level,
  item: fn(edit Scanner) -> Expression fails E,
) -> Expression {
  first = item(edit input)
  var rest = List<(Operator, Expression)>()
  while eat_operator(edit input, level) is some(operator) {
    refuse_not(edit input)
    rest.push((operator, item(edit input)))
  }

  if rest.is_empty() { first } else { :chain(first, rest) }
}

fn operand(edit input: Scanner) -> Expression {
  max_depth 200  // Parsing and compiling recurse, and have to fit on the native stack.

  if is_at_number(edit input) { return :number(parse_number(edit input)) }
  if input.eat_token("-") {
    // The lowest number only fits with its sign.
    if is_at_number(edit input) { return :number(parse_number(edit input, sign: "-")) }
    refuse_not(edit input)
    return :chain(:number(0), [(:subtract, operand(edit input))])
  }

  if input.eat_token("(") { return expression_before(edit input, ")") }
  if eat_keyword(edit input, "not") { return negation(comparison(edit input)) }
  if eat_keyword(edit input, "if") { return choice(edit input) }
  if eat_keyword(edit input, "let") { return bindings(edit input) }
  if eat_keyword(edit input, "min") { return min_or_max(edit input, :min) }
  if eat_keyword(edit input, "max") { return min_or_max(edit input, :max) }
  if eat_keyword(edit input, "scale") { return scale(edit input) }
  if eat_keyword(edit input, "sum") { return sum(edit input) }

  name = parse_name(edit input, wanted: "a value")
  if input.eat_token("(") { return :call(name, expressions(edit input, ")")) }
  if input.eat_token("[") { return :figure(name, expressions(edit input, "]")) }
  :local_or_figure(name)
}

// This follows each operator and sign. A `not` covers a whole comparison, so `a * not b + c` would
// silently mean `a * not (b + c)`.
fn refuse_not(edit input: Scanner) {
  _ = input.skip_to_token()
  offset = input.offset()
  if eat_keyword(edit input, "not") {
    fail input.error_at(offset, "put this `not` in parentheses, with all that it applies to")
  }
}

fn choice(edit input: Scanner) -> Expression {
  var branches = List<Branch>()
  loop {
    condition = expression(edit input)
    expect_keyword(edit input, "then")
    branches.push(Branch { condition, value: expression(edit input) })
    expect_keyword(edit input, "else")
    if not eat_keyword(edit input, "if") { return :choice(branches, expression(edit input)) }
  }
}

fn bindings(edit input: Scanner) -> Expression {
  var bound = List<(Name, Expression)>()
  loop {
    name = parse_name(edit input)
    input.expect_token("=")
    bound.push((name, expression(edit input)))
    expect_keyword(edit input, "in")
    if not eat_keyword(edit input, "let") { return :bindings(bound, expression(edit input)) }
  }
}

fn min_or_max(edit input: Scanner, operator: Operator) -> Expression {
  input.expect_token("(")
  first = expression_before(edit input, ",")
  :chain(first, [(operator, expression_before(edit input, ")"))])
}

fn scale(edit input: Scanner) -> Expression {
  input.expect_token("(")
  operands = List.filled_by(3, _ => expression_before(edit input, ","))
  rounding = Round.from_name(input.eat_word(word_bytes))
    else fail input.error("expected one of {Round.all.map(each => each.name).join(", ")}")
  input.expect_token(")")
  :scale(operands, rounding)
}

fn sum(edit input: Scanner) -> Expression {
  input.expect_token("(")
  index = parse_name(edit input)
  expect_keyword(edit input, "in")
  from = expression_before(edit input, "..")
  to = expression_before(edit input, ",")
  :sum(Sum { index, from, to, term: expression_before(edit input, ")") })
}

fn negation(take value: Expression) -> Expression { :chain(value, [(:equal, :number(0))]) }

fn expression_before(edit input: Scanner, token: Str) -> Expression {
  value = expression(edit input)
  input.expect_token(token)
  value
}

fn expressions(edit input: Scanner, close: Str) -> List<Expression> {
  var values = List<Expression>()
  each_item(edit input, close, (edit rest) => values.push(expression(edit rest)))
  values
}

// Reads items that are separated by commas, and the bracket that ends them.
fn each_item<E>(edit input: Scanner, close: Str, item: fn(edit Scanner) fails E) {
  while not input.eat_token(close) {
    item(edit input)
    if not input.eat_token(",") { return input.expect_token(close) }
  }
}

fn parse_name(edit input: Scanner, wanted: Str = "a name") -> Name {
  _ = input.skip_to_token()
  offset = input.offset()
  text: Text = input.eat_word(word_bytes)
  if text.is_empty() or text[0].is_digit() or keywords.has(text) {
    fail input.error_at(offset, "expected {wanted}")
  }

  Name { text, offset }
}

fn is_at_number(edit input: Scanner) -> Bool {
  input.skip_to_token() is some(byte) and byte.is_digit()
}

fn parse_number(edit input: Scanner, sign: Str = "") -> Int {
  _ = input.skip_to_token()
  offset = input.offset()
  (sign + input.eat_word(word_bytes).replace("_", "")).to_int()
    else fail input.error_at(offset, "expected a whole number that fits in 64 bits")
}

fn eat_operator(edit input: Scanner, level: Level) -> Operator? {
  for (symbol, operator, symbol_level) in symbols {
    if symbol_level == level and input.eat_token(symbol) { return operator }
  }

  none
}

fn eat_keyword(edit input: Scanner, keyword: Str) -> Bool { input.eat_keyword(keyword, word_bytes) }

fn expect_keyword(edit input: Scanner, keyword: Str) {
  if not eat_keyword(edit input, keyword) { fail input.error("expected `{keyword}`") }
}
