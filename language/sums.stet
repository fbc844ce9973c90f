// Compiles `sum(i in from..to, term)` to a formula of its own, which splits its range in two until
// a few terms are left. So amending one term of a million reruns about twenty calls.

part of compiler

// More terms in a call make fewer records, but more to redo when one of them changes.
const terms_per_call = 8

fn Compiler.emit_sum(edit self, edit body: Body, sum: Sum) fails Mistake {
  // Only the locals that the term uses are passed on. Any other would make every call of the sum a
  // new one whenever that local changed.
  var mentioned = Set<Text>()
  add_mentions(edit mentioned, sum.term)
  captured = mentioned.keys().filter(name => body.locals.has(name)).map(name => name_in(sum, name))

  // The term of an outer sum is compiled several times, and all its copies share this formula.
  name = name_in(sum, "{body.formula}.sum@{sum.index.offset}")
  parameters = [name_in(sum, ".from"), name_in(sum, ".to")] + captured
  passed = captured.map(each => Expression.local_or_figure(each))
  if not @names.has(name.text) {
    declared = FormulaDeclaration { name, parameters, body: sum_of_part(sum, name, passed) }
    @write_formula(@declare_formula(declared), declared)
  }

  @emit(edit body, :call(name, [sum.from, sum.to] + passed))
}

// Returns the body of the sum's formula. Its own names start with a dot, as no name in a source
// can.
fn sum_of_part(sum: Sum, formula: Name, passed: [Expression]) -> Expression {
  from = Expression.local_or_figure(name_in(sum, ".from"))
  to = Expression.local_or_figure(name_in(sum, ".to"))
  middle = combine(from, :split, to)
  halves =
    combine(:call(formula, [from, middle] + passed), :add, :call(formula, [middle, to] + passed))

  // This is term(from) + (if count > 1 then term(from + 1) + (if count > 2 …) else 0).
  count = combine(to, :subtract, from)
  var terms = term_at(sum, from, terms_per_call - 1)
  for step in reverse 0..terms_per_call - 1 {
    more = Branch { condition: combine(count, :greater, :number(step + 1)), value: terms }
    terms = combine(term_at(sum, from, step), :add, :choice([more], :number(0)))
  }

  if_empty = Branch { condition: combine(to, :less_or_equal, from), value: :number(0) }
  if_long = Branch { condition: combine(count, :greater, :number(terms_per_call)), value: halves }
  :choice([if_empty, if_long], terms)
}

fn term_at(sum: Sum, from: Expression, step: Int) -> Expression {
  :bindings([(sum.index, combine(from, :add, :number(step)))], sum.term)
}

fn name_in(sum: Sum, text: Str) -> Name { Name { text, offset: sum.index.offset } }

fn combine(take a: Expression, operator: Operator, take b: Expression) -> Expression {
  :chain(a, [(operator, b)])
}

// Adds each name in an expression that could be a local.
fn add_mentions(edit names: Set<Text>, expression: Expression) {
  match expression {
    :number(_) => {}
    :local_or_figure(name) => _ = names.add(name.text)
    :figure(_, parts) | :call(_, parts) | :scale(parts, _) => {
      for each in parts { add_mentions(edit names, each) }
    }
    :chain(first, rest) => {
      add_mentions(edit names, first)
      for (_, operand) in rest { add_mentions(edit names, operand) }
    }
    :choice(branches, otherwise) => {
      for branch in branches {
        add_mentions(edit names, branch.condition)
        add_mentions(edit names, branch.value)
      }

      add_mentions(edit names, otherwise)
    }
    :bindings(bound, value) => {
      for (_, named_value) in bound { add_mentions(edit names, named_value) }
      add_mentions(edit names, value)
    }
    :sum(sum) => {
      add_mentions(edit names, sum.from)
      add_mentions(edit names, sum.to)
      add_mentions(edit names, sum.term)
    }
  }
}
