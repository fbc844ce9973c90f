// Compiles the formula language to bytecode.

part sums

import scan
import ../bytecode/arithmetic { Operator }
import ../bytecode/program { Formula, Meaning, Op, Program, Table, figures_in, max_figures }
import ./syntax {
  Branch, Declarations, Expression, FormulaDeclaration, Name, Sum, TableDeclaration,
}

// What's wrong with the source, and the byte offset where it is.
type Mistake { offset: Size, message: Text }

// A formula has its place in `formulas` before any code is written, so calls can refer ahead.
type Compiler { names: Map<Text, Meaning>, tables: List<Table>, formulas: List<Formula> }

// The code for one formula so far. `depth` counts the values that it leaves on the stack, and
// `locals` has the slot of each parameter and `let` that's in scope.
type Body { formula: Text, code: List<Op> = [], depth: Int = 0, locals: Map<Text, u32> = Map() }

pub fn compile(source: Str) -> Program fails scan.ParseError {
  declarations = syntax.parse(source)
  translate(declarations) catch mistake {
    fail scan.new(source).error_at(mistake.offset, mistake.message)
  }
}

fn translate(declarations: Declarations) -> Program fails Mistake {
  var compiler = Compiler { names: Map(), tables: [], formulas: [] }
  for position, declared in declarations.tables {
    compiler.define(declared.name, :table(position))
    compiler.tables.push(Table { name: declared.name.text, shape: declared.shape })
  }

  for declared in declarations.formulas { _ = compiler.declare_formula(declared) }
  for position, declared in declarations.formulas { compiler.write_formula(position, declared) }

  Program(take compiler.tables, take compiler.formulas) catch problem {
    if problem is not :too_many_figures { panic("the compiler wrote bad bytecode: {problem}") }
    fail mistake(first_past_limit(declarations.tables), "{problem}")
  }
}

// Returns the name of the table that takes the count of figures past max_figures.
fn first_past_limit(tables: [TableDeclaration]) -> Name {
  var count = 0
  for declared in tables {
    count += figures_in(declared.shape) else return declared.name
    if count > max_figures { return declared.name }
  }

  panic("these tables were refused for holding too many figures")
}

// Returns the formula's position.
fn Compiler.declare_formula(edit self, declared: FormulaDeclaration) -> Size {
  position = @formulas.size
  @define(declared.name, :formula(position))
  @formulas.push(Formula {
    name: declared.name.text,
    arity: u32(declared.parameters.size),
    code: [],
  })

  position
}

fn Compiler.write_formula(edit self, position: Size, declared: FormulaDeclaration) fails Mistake {
  var body = Body { formula: declared.name.text }
  for parameter in declared.parameters {
    body.depth += 1
    @name_top_value(edit body, parameter)
  }

  @emit(edit body, declared.body)
  @formulas[position].code = take body.code
}

fn Compiler.define(edit self, name: Name, meaning: Meaning) {
  if @names.has(name.text) { fail mistake(name, "{name.text} is defined twice") }
  @names[name.text] = meaning
}

// A local can't hide a figure or another local, since a formula could then use the wrong amount
// without anyone noticing. It may share a formula's name, as a call always has parentheses.
fn Compiler.name_top_value(self, edit body: Body, name: Name) {
  if body.locals.has(name.text) or @names.get(name.text) is some(:table(_)) {
    fail mistake(name, "{name.text} is defined twice")
  }

  body.locals[name.text] = u32(body.depth - 1)
}

// Writes code that pushes an expression's value.
// allow(may-not-terminate): It follows the syntax tree, whose depth the parser limits.
fn Compiler.emit(edit self, edit body: Body, expression: Expression) fails Mistake {
  depth = body.depth
  match expression {
    :number(value) => body.code.push(:constant(value))
    :local_or_figure(name) => body.code.push(
      if body.locals.get(name.text) is some(slot) { :local(slot) } else { @figure_op(name, 0) }
    )
    :figure(name, indexes) => @emit_op(edit body, indexes, @figure_op(name, indexes.size))
    :call(name, arguments) => @emit_op(edit body, arguments, @call_op(name, arguments.size))
    :scale(operands, rounding) => @emit_op(edit body, operands, :scale(rounding))
    :chain(first, rest) => {
      @emit(edit body, first)
      for (operator, operand) in rest {
        @emit(edit body, operand)
        body.code.push(:apply(operator))
        body.depth -= 1
      }
    }
    :choice(branches, otherwise) => @emit_choice(edit body, branches, otherwise)
    :sum(sum) => @emit_sum(edit body, sum)
    :bindings(bound, value) => {
      for (name, named_value) in bound {
        @emit(edit body, named_value)
        @name_top_value(edit body, name)
      }

      @emit(edit body, value)
      body.code.push(:drop_under(u32(bound.size)))
      for (name, _) in bound { _ = body.locals.swap_remove(name.text) }
    }
  }

  body.depth = depth + 1
}

fn Compiler.emit_op(edit self, edit body: Body, operands: [Expression], op: Op) fails Mistake {
  for operand in operands { @emit(edit body, operand) }
  body.code.push(op)
}

fn Compiler.emit_choice(edit self, edit body: Body, branches: [Branch], otherwise: Expression)
    fails Mistake {
  depth = body.depth
  var exits = List<Size>()
  for branch in branches {
    @emit(edit body, branch.condition)
    test_at = body.leave_gap()
    body.depth = depth
    @emit(edit body, branch.value)
    exits.push(body.leave_gap())
    body.code[test_at] = :skip_if_zero(body.ops_after(test_at))
    body.depth = depth
  }

  @emit(edit body, otherwise)
  for exit in exits { body.code[exit] = :skip(body.ops_after(exit)) }
}

// Leaves room for a skip whose length isn't known yet, and returns its position.
fn Body.leave_gap(edit self) -> Size {
  @code.push(:skip(0))
  @code.size - 1
}

fn Body.ops_after(self, at: Size) -> u32 { u32(@code.size - at - 1) }

fn Compiler.figure_op(self, name: Name, index_count: Size) -> Op {
  some(:table(number)) =
    @names.get(name.text) else fail mistake(name, "there's no figure named {name.text}")
  wanted = @tables[number].shape.size
  if index_count != wanted {
    fail mistake(name, "{name.text} takes {wanted.with_noun("index", "indexes")}")
  }

  :figure(u32(number))
}

fn Compiler.call_op(self, name: Name, argument_count: Size) -> Op {
  some(:formula(number)) =
    @names.get(name.text) else fail mistake(name, "there's no formula named {name.text}")
  wanted = Int(@formulas[number].arity)
  if argument_count != wanted {
    fail mistake(name, "{name.text} takes {wanted.with_noun("argument", "arguments")}")
  }

  :call(u32(number))
}

fn mistake(name: Name, take message: Text) -> Mistake { Mistake { offset: name.offset, message } }
