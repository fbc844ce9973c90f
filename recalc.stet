// A bytecode machine that records what each call read, and reruns only the affected calls when a
// figure is amended.

pub module

part entries, filing_proofs

import scan
import ./bytecode/arithmetic
import ./bytecode/program as bytecode
import ./engine/engine { Engine }
import ./language/compiler

pub type Program = bytecode.Program
pub type Table = bytecode.Table
pub type Formula = bytecode.Formula
pub type Op = bytecode.Op
pub type Operator = arithmetic.Operator
pub type InvalidProgram = bytecode.InvalidProgram
pub type Flaw = bytecode.Flaw
pub type Outcome = arithmetic.Outcome
pub type Fault = arithmetic.Fault
pub type Runaway = engine.Runaway
pub type Change = engine.Change
pub type Work = engine.Work

// The program has no figure or formula with this name that takes these indexes or arguments.
pub type Unknown = figure(Text, List<Int>) | formula(Text, List<Int>)

Unknown is Shown {
  fn text(self) -> Text {
    match self {
      :figure(name, indexes) => "there's no figure {name} at {indexes}"
      :formula(name, arguments) => "there's no formula {name} that takes {arguments}"
    }
  }
}

// A filing's adjustments would leave this figure outside the range of 64 bits.
pub data OutOfRange { figure: Text, indexes: List<Int> }

OutOfRange is Shown {
  fn text(self) -> Text { "figure {@figure} at {@indexes} wouldn't fit in 64 bits" }
}

// One line of a filing. It sets a figure to `value`, or adds that to it if it's an adjustment.
pub data Entry { figure: Text, indexes: List<Int> = [], value: Int, is_adjustment: Bool = false }

// Returns an entry that adds an amount to a figure. The amount may be negative or 0.
pub fn Entry.adjustment(take figure: Text, take indexes: List<Int>, amount: Int) -> Entry {
  Entry { figure, indexes, value: amount, is_adjustment: true }
}

// Compiles the formula language. To supply bytecode instead, use Program.new.
pub fn compile(source: Str) -> Program fails scan.ParseError { compiler.compile(source) }

// A program, its figures and the totals that are kept up to date.
pub type Machine {
  engine: Engine,
  last_table: Size = 0,  // The next amendment is usually to the same one.
}

// Every figure starts at 0. max_new_calls is how many calls one operation may add, and
// max_new_reads is how many times those calls may use a figure or a call's outcome. They're there
// to stop a recursion that never ends before it fills the memory.
pub fn Machine.new(
  take program: Program,
  max_new_calls: Size = 10_000_000,
  max_new_reads: Size = 100_000_000,
) -> Machine {
  Machine { engine: Engine(program, max_new_calls, max_new_reads) }
}

// Changes how many calls each later operation may add. It calculates nothing. Clearing a fault may
// need this, since it adds again all the calls that the fault cut off.
pub fn Machine.set_max_new_calls(edit self, limit: Size) {
  claim identical(@engine, (old @engine).with_limits(limit, old @engine.max_new_reads))

  @engine.max_new_calls = limit
}

// Changes how many reads each later operation's new calls may make. It calculates nothing.
pub fn Machine.set_max_new_reads(edit self, limit: Size) {
  claim identical(@engine, (old @engine).with_limits(old @engine.max_new_calls, limit))

  @engine.max_new_reads = limit
}

// Calculates a call, and keeps it up to date from now on as a total. Totals are numbered from 0,
// and watching one again returns the number that it already has. A failure changes nothing.
pub fn Machine.watch(edit self, formula: Str, arguments: [Int]) -> Size fails Unknown | Runaway {
  if @engine.program.formula_number(formula) is some(number)
      and @engine.program.formulas[number].arity == arguments.size {
    return @engine.watch(u32(number), arguments)
  }

  fail Unknown.formula(formula, arguments)
}

// Sets a figure, and returns the totals that changed, in the order of their numbers. A failure
// changes nothing. Until something is watched this calculates nothing, so use it to load figures.
pub fn Machine.amend(edit self, figure: Str, indexes: [Int], value: Int) -> List<Change>
    fails Unknown | Runaway {
  // It sets just the figure that's named, and a failure sets none.
  claim every name: Text, at: List<Int> {
    if (old self).figure(name, at) returns before and @figure(name, at) returns after {
      after == if succeeds and name == figure and at == indexes { value } else { before }
    }
  }

  (number, position) = @look_up(figure, indexes)
  @engine.amend(number, position, value)
}

// Sets or adjusts all of these figures as one, and returns the totals that end up different, in the
// order of their numbers. One figure's entries count in the order given. A failure changes nothing.
pub fn Machine.file(edit self, entries: [Entry]) -> List<Change>
    fails Unknown | OutOfRange | Runaway {
  // Each figure has exactly the value that its entries come to. A failure sets none.
  claim every name: Text, at: List<Int> {
    if (old self).figure(name, at) returns before and @figure(name, at) returns after {
      after == if succeeds { filed(entries, name, at, before) } else { before }
    }
  }

  // An entry for a figure that doesn't exist comes before any other refusal, and the first is
  // named.
  claim is_first_missing(if fails Unknown(named) { named } else { none }, entries, @engine.program)

  // Next comes a figure that would end out of range. One that's only out on the way is accepted.
  claim if fails OutOfRange(refusal) {
    is_first_out_of_range(refusal, entries, old @engine)
  } else {
    fails Unknown or every entry in entries { not ends_out_of_range(entry, entries, old @engine) }
  }

  @engine.file(@final_values(entries))
}

// Returns what `file` would, or fails if that would, and leaves the machine as it was.
pub fn Machine.try_filing(edit self, entries: [Entry]) -> List<Change>
    fails Unknown | OutOfRange | Runaway {
  // It sets no figure, whether or not it fails.
  claim every name: Text, at: List<Int> {
    if (old self).figure(name, at) returns before and @figure(name, at) returns after {
      after == before
    }
  }

  claim is_first_missing(if fails Unknown(named) { named } else { none }, entries, @engine.program)

  @engine.try_filing(@final_values(entries))
}

pub fn Machine.figure(self, figure: Str, indexes: [Int]) -> Int fails Unknown {
  @engine.figures[@locate(figure, indexes).1]
}

pub fn Machine.total_count(self) -> Size { @engine.totals.size }

pub fn Machine.outcome(self, total: Size) -> Outcome {
  require total < @total_count()

  @engine.outcome(@engine.totals[total])
}

// Returns a total's call as it would be written, such as "tax(3)".
pub fn Machine.name(self, total: Size) -> Text {
  require total < @total_count()

  @engine.describe(@engine.totals[total])
}

// Returns the call where a total's fault began, such as "share(3)", or none if it has a value.
pub fn Machine.fault_origin(self, total: Size) -> Text? {
  require total < @total_count()

  @engine.describe(try @engine.fault_origin(@engine.totals[total]))
}

// Returns how many calls the totals need, which is how many records are held.
pub fn Machine.call_count(self) -> Size { @engine.call_count() }

// Returns what the latest watch, amendment, filing or trial did, including any undoing.
pub fn Machine.work(self) -> Work { @engine.work }
