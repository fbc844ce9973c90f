// Traces, which rerun a call without working out again what it reads.
//
// A call's arguments never change, so most of its code does the same on every run: it finds the
// same figures, calls and branches. A trace is what's left of one path through a formula without
// that. It takes the values of the reads, and gives up if they'd now send the call another way.

part tracing, proofs/addends, proofs/following, proofs/parts, proofs/registers

import ./arithmetic { Operator }
import ./interpreter { Path, too_long }
import ./meaning { Recorded, Rerun, Route, State, Value, result_of }
import ./program { Op, Program }

// Calls that took the same path through the same formula share a trace.
pub type TraceId = distinct u16

pub const no_trace = TraceId(0)

// What a trace may need to know about a call, beyond the values that it read. A u8 is the position
// of a read, and a u32 is that of an argument.
pub type Fact = argument(u32) | callee_argument(u8, u32) | figure_position(u8)

type Action = apply(Operator) | scale(Round) | fetch(Fact) | expect_zero | expect_nonzero

// The operands and the target are registers.
type Step { action: Action, operands: [u8; 3], target: u8 }

const register_count = 256

const most_addends = 32

// However a sum groups its terms, it can't overflow while all of them are small.
pub inline fn is_small(term: Int) -> Bool { are_small(term, term) }

// Returns whether both are at least -2^58, and less than 2^58.
pub inline fn are_small(a: Int, b: Int) -> Bool {
  claim result == (is_small_amount(a) and is_small_amount(b))

  u64.wrap((((a >> 58) + 1) | ((b >> 58) + 1))) < 2
}

// Its registers start with the values of its reads, and have its constants in them already.
type Trace {
  steps: List<Step> = [],
  steps_before: List<u8> = [],  // How many steps come before each read.
  first_register: u32 = 0,
  read_count: u8 = 0,
  result: u8 = 0,
  is_sum: Bool = false,
  addends: List<u8> = [],  // If its last steps add up several values, these are their registers.
  parts: List<Part> = [],  // It has one for each read, or none at all.
  constants: ProofOnly<List<Value?>> = proof_only([]),  // By register.
  other_steps: ProofOnly<List<Step>> = proof_only([]),  // Those that don't add up the addends.
  route: ProofOnly<Route?> = proof_only(none),  // Only no_trace has none.
}
  claim if @route is some(route) { computes(route, @read_count, @constants, @steps, [@result]) }
  claim if @route is some(route) and @addends.size > 0 {
    computes(route, @read_count, @constants, @other_steps, @addends)
  }
  claim if @route is some(route) and @is_sum { adds_up_reads(route, @read_count) }
  claim @addends.size <= most_addends and every step in @other_steps { @steps.has(step) }
  claim is_laid_out(@steps, @read_count, @constants)
    and is_complete(@steps, @read_count, @constants)
  claim every part in @parts {
    is_laid_out(part.steps, @read_count, @constants)
      and every each in part.reads { each < @read_count }
  }
  claim every position, part in @parts {
    part.reads.is_empty() or part.covers(position, @other_steps, @addends, @constants)
  }
  claim @parts.size == 0 or @parts.size == @read_count

// The steps that work out the one addend that depends on some read, and the reads that they need.
// If there's no such addend, it has no reads.
type Part {
  steps: List<Step> = [],
  reads: List<u8> = [],
  addend: u8 = 0,
  moves: ProofOnly<List<Bool>> = proof_only([]),  // Which registers depend on the read.
}

type Known { formula: u32, path: Path, trace: TraceId }

// Traces are never freed, so only so many paths get one. The interpreter reruns the other calls.
const most_paths = 20_000
const most_paths_in_formula = 500

pub type Traces {
  traces: List<Trace> = [Trace {}],
  registers: List<Int> = [],
  by_path: Map<(u32, Path), TraceId> = Map(),
  path_counts: Map<u32, Int> = Map(),
  recent: [Known; 64] = [Known { formula: 0, path: too_long, trace: no_trace }; 64],
}
  claim every key, id in @by_path { is_trace_of(@traces, id, key.0, key.1) }
  claim every known in @recent { is_trace_of(@traces, known.trace, known.formula, known.path) }
  // The traces share one list of registers, and never disturb each other's constants.
  claim every each in @traces {
    has_constants(each.constants, @registers, each.first_register)
      and each.first_register + each.constants.size <= max(@registers.size - register_count, 0)
  }
  claim every j in 0..@traces.size {
    every i in 0..j {
      @traces[i].first_register + @traces[i].constants.size <= @traces[j].first_register
    }
  }

pub fn Traces.new() -> Traces {
  claim every any_program: Program { result.are_for(any_program) }

  Traces {}
}

pub spec fn Traces.route_of(self, id: TraceId) -> Route? {
  if Int(id) < @traces.size { @traces[Int(id)].route } else { none }
}

// Whether they were all found with this program.
pub spec fn Traces.are_for(self, program: Program) -> Bool {
  every each in @traces {
    if each.route is some(route) { identical(route.program, program) }
  }
}

// Whether a call took a trace's route when it was recorded, and `fetch` gives that call's facts.
pub spec fn Traces.is_for(self, id: TraceId, call: Recorded, fetch: fn(Fact) -> Int) -> Bool {
  @route_of(id) is some(route)
    and result_of(route, call, call.values) is not none
    and tells_facts(fetch, @traces[Int(id)].steps, call)
}

// The values of the reads that a trace was last run with.
pub spec fn Traces.loaded(self, id: TraceId) -> [Value] {
  count = @traces.get(Int(id))?.read_count else 0
  if count <= @registers_of(id).size { @registers_of(id)[..count] } else { [] }
}

// Whether a call's addends are small when its reads have these values.
pub spec fn Traces.has_small_addends(self, id: TraceId, call: Recorded, values: [Value]) -> Bool {
  Int(id) < @traces.size and @traces[Int(id)].has_small_addends(call, values)
}

// Returns the trace for a run that took this path and gave a value, or no_trace.
pub inline fn Traces.find(edit self, program: Program, formula: u32, path: Path) -> TraceId {
  claim if (old self).are_for(program) {
    @are_for(program)
      and (result == no_trace or identical(@route_of(result), Route { program, formula, path }))
  }

  slot = ((path ^ (u64(formula) << 32)) *% 0x9e37_79b9_7f4a_7c15) >> 58
  if @recent[slot].formula != formula or @recent[slot].path != path {
    @recent[slot] = Known { formula, path, trace: @find_or_add(program, formula, path) }
  }

  @recent[slot].trace
}

// Returns whether all that it does is add up its reads, of which there are at most most_addends.
pub inline fn Traces.is_sum(self, id: TraceId) -> Bool {
  // While its terms are small, such a call's bytecode can't overflow, and gives their exact sum. So
  // a change in one term changes it by just as much.
  claim if result and @route_of(id) is some(route) {
    adds_up_reads(route, @traces[Int(id)].read_count)
  }

  @traces[Int(id)].is_sum
}

// Returns the call's new value, or none if it would now fault, or read something else. `load` has
// to put the values of the call's reads in the slice that it's given.
pub inline fn Traces.run(
  edit self,
  id: TraceId,
  load: fn(edit [Int]),
  fetch: fn(Fact) -> Int,
) -> Int? {
  // Take any call that went this way when it was recorded. With its reads at their new values, its
  // bytecode would read the same things and give this value.
  claim if result is some(value) and @route_of(id) is some(route) {
    every call: Recorded {
      if @is_for(id, call, fetch) { result_of(route, call, @loaded(id)) == value }
    }
  }

  claim if result is not none and @had_small_addends(id) {
    every call: Recorded {
      if @is_for(id, call, fetch) { @has_small_addends(id, call, @loaded(id)) }
    }
  }

  trace = @traces[Int(id)]
  edit registers = @registers[trace.first_register..Int(trace.first_register) + register_count]
  load(edit registers[..trace.read_count])
  if not run_steps(trace.steps, edit registers, fetch) { return none }

  proof run_gives_value(trace, registers, fetch)
  registers[trace.result]
}

// Returns whether the run that has just ended added up several small values, and so whether
// run_part can be used for that call's next change.
pub inline fn Traces.had_small_addends(self, id: TraceId) -> Bool {
  trace = @traces[Int(id)]
  not trace.addends.is_empty()
    and trace.addends.all(addend => is_small(@registers[Int(trace.first_register) + addend]))
}

// Returns how much a call's value changes when just this read has changed by `shift`, by running
// one addend with its old and new values. Returns none if that isn't enough, or the addend isn't
// small.
pub inline fn Traces.run_part(
  edit self,
  id: TraceId,
  position: Size,
  shift: Int,
  value_of: fn(Size) -> Int,
  fetch: fn(Fact) -> Int,
  on_load: fn(Size),
) -> Int? {
  // If the call's addends were small, then they still are, and its bytecode's value has changed by
  // just this much.
  claim if result is some(change) and @route_of(id) is some(route) {
    every now: Rerun {
      if @is_for(id, now.call, fetch)
          and @traces[Int(id)].is_told(position, value_of, now.values)
          and undone(now.values, position, shift) is some(was)
          and @has_small_addends(id, now.call, was) {
        @has_small_addends(id, now.call, now.values)
          and changes_by(route, now.call, was, now.values, change)
      }
    }
  }

  trace = @traces[Int(id)]
  part = try trace.parts.get(position)
  if part.reads.is_empty() { return none }

  edit registers = @registers[trace.first_register..Int(trace.first_register) + register_count]
  for each in part.reads {
    on_load(each)
    registers[each] = value_of(each)
  }

  if not run_steps(part.steps, edit registers, fetch) { return none }
  after = registers[part.addend]
  if not is_small(after) { return none }

  spec first_run = registers
  registers[position] -= shift
  if not run_steps(part.steps, edit registers, fetch) { panic("it passed with the old value") }
  proof runs_give_change(trace, position, shift, value_of, fetch, first_run, registers)
  after - registers[part.addend]
}

// Returns whether the call would still get as far as this read. Later ones aren't used.
pub inline fn Traces.reaches(
  edit self,
  id: TraceId,
  position: Size,
  load: fn(edit [Int]),
  fetch: fn(Fact) -> Int,
) -> Bool {
  trace = @traces[Int(id)]
  edit registers = @registers[trace.first_register..Int(trace.first_register) + register_count]
  load(edit registers[..trace.read_count])
  run_steps(trace.steps[..trace.steps_before[position]], edit registers, fetch)
}

inline fn run_steps(steps: [Step], edit registers: [Int], fetch: fn(Fact) -> Int) -> Bool {
  require registers.size == register_count
  proved require is_in_order(steps)
  claim every at in 0..register_count { writes(steps, at) or registers[at] == (old registers)[at] }
  claim if result { have_run(steps, registers, fetch) }

  for done, step in steps {
    invariant have_run(steps[..done], registers, fetch)

    (a, b) = (registers[step.operands[0]], registers[step.operands[1]])
    outcome: arithmetic.Outcome = match step.action {
      :apply(operator) => arithmetic.apply(operator, a, b)
      :scale(rounding) => arithmetic.scale(a, b, registers[step.operands[2]], rounding)
      :fetch(fact) => :value(fetch(fact))
      :expect_zero => if a == 0 { :value(0) } else { return false }
      :expect_nonzero => if a != 0 { :value(0) } else { return false }
    }

    :value(value) = outcome else return false
    registers[step.target] = value
  }

  true
}

fn Traces.find_or_add(edit self, program: Program, formula: u32, path: Path) -> TraceId {
  if @by_path.get((formula, path)) is some(id) { return id }
  if path == too_long or @by_path.size == most_paths { return no_trace }
  edit path_count = @path_counts.get_or_insert(formula, 0)
  if path_count == most_paths_in_formula { return no_trace }
  path_count += 1

  id = @add(follow(program, formula, path), proof_only(Route { program, formula, path }))
  @by_path[(formula, path)] = id
  id
}
