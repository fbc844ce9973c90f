// Holds a calculation: its figures, every call that its totals need, and what each of those read.

part amendment, evaluation, frontier

import ../bytecode/arithmetic { Fault, Outcome }
import ../bytecode/interpreter { Activation }
import ../bytecode/program { Program }
import ./calls { CallId, CallTable }
import ./reads { ReadId, Reads, Source, no_read }

// A calculation that can't be finished.
pub type Runaway =
  | circular(Text)        // This call, such as "owner(3)", needs its own result.
  | too_many_calls(Size)  // It would add more calls than this, the machine's max_new_calls.

Runaway is Shown {
  fn text(self) -> Text {
    match self {
      :circular(call) => "{call} depends on itself"
      :too_many_calls(limit) => "it needs more than max_new_calls, which is {limit.with_commas()}"
    }
  }
}

// What one operation did, as counts of calls.
pub data Work {
  added: Int = 0,     // These were run for the first time.
  rerun: Int = 0,     // These were run again, because something that they had read had changed.
  checked: Int = 0,   // These had their records checked, and didn't have to be rerun.
  marked: Int = 0,    // These were noted as depending on the figure.
  searched: Int = 0,  // These were visited to find where a widely read call is first used.
  dropped: Int = 0,   // These are no longer needed, and were forgotten.
}

type Status =
  | unrun    // It has no outcome or record yet.
  | clean    // Its outcome is right, unless it depends on a call in the frontier.
  | suspect  // It read a call that may have changed.
  | stale    // It read something that has changed.
  | dropped  // Its id is vacant.

// The outcome is kept as two fields, which take less room than an Outcome does.
type CallState {
  rank: Int = 0,  // frontier.stet explains this.
  amount: Int = 0,
  fault: Fault? = none,
  status: Status = :unrun,
  is_active: Bool = false,
  is_total: Bool = false,
  is_confirmed: Bool = false,
}

pub type Engine {
  pub readonly program: Program,
  pub readonly figures: List<Int>,
  pub readonly totals: List<CallId>,
  pub readonly work: Work = Work {},
  max_new_calls: Size,
  few_readers: Size = 16,  // A call with no more readers than this isn't worth a search.
  total_numbers: Map<CallId, Size> = Map(),
  calls: CallTable,
  states: List<CallState> = [],
  reads: Reads,
  next_rank: Int = 0,  // Where the ranks of the next total's calls start.

  // The rest only means something during an operation.
  allowance: Int = 0,  // The most that work.added may reach.
  rank_step: Int = 1,  // How far a call is ranked above those that it read.
  frames: List<Frame> = [],
  stack: List<Int> = [],
  // What the running calls have read so far. A call's record is only replaced when it finishes.
  new_reads: List<Source> = [],
  // Calls that may have no readers left.
  unread: List<CallId> = [],
  frontier: Heap<Marked> = Heap(),
  search_steps: Int = 0,  // These were spent on the lowest call in the frontier.
  confirmed: List<CallId> = [],
  // Marked totals that have left the frontier.
  due: List<CallId> = [],
  changes: List<Change> = [],
}

pub fn Engine.new(take program: Program, max_new_calls: Size) -> Engine {
  figures = List.filled(program.figure_count, 0)
  reads = Reads(program.figure_count)
  Engine { program, figures, totals: [], max_new_calls, calls: CallTable(), reads }
}

// Makes a call a total, if it isn't one already, and returns that total's number.
pub fn Engine.watch(edit self, formula: u32, arguments: [Int]) -> Size fails Runaway {
  @work = Work {}
  @allowance = @max_new_calls
  @rank_step = rank_gap
  (call, is_new) = @calls.find_or_add(formula, arguments)
  if is_new {
    _ = {
      @admit(call)
      @settle(call, @next_rank)
    } catch runaway {
      @unwind()
      @drop_unread()
      fail runaway
    }

    @next_rank = @states[Int(call)].rank + rank_gap
  }

  if @total_numbers.get(call) is some(number) { return number }
  @states[Int(call)].is_total = true
  @total_numbers[call] = @totals.size
  @totals.push(call)
  @totals.size - 1
}

pub inline fn Engine.outcome(self, call: CallId) -> Outcome {
  state = @states[Int(call)]
  if state.fault is some(fault) { :fault(fault) } else { :value(state.amount) }
}

// Follows a call's fault down to the call that didn't get it from another.
pub fn Engine.fault_origin(self, call: CallId) -> CallId? {
  if @outcome(call) is :value(_) { return none }

  var origin = call, id = @reads.first(call)
  while id != no_read {
    if @reads.source(id).call() is some(callee) and @outcome(callee) is :fault(_) {
      origin = callee
      id = @reads.first(callee)
    } else {
      id = @reads.next(id)
    }
  }

  origin
}

pub fn Engine.call_count(self) -> Size { @calls.size }

// Returns a call as it would be written, such as "tax(3)".
pub fn Engine.describe(self, call: CallId) -> Text {
  arguments = @calls.arguments(call).map(argument => "{argument}")
  "{@program.formulas[@calls.formula(call)].name}({arguments.join(", ")})"
}

// Forgets each call that nothing reads any more, and then those that only they read.
fn Engine.drop_unread(edit self) {
  while @unread.pop() is some(call) {
    edit state = @states[Int(call)]
    if state.status is :dropped or state.is_total { continue }
    if @reads.reader_count(Source.of_call(call)) > 0 { continue }

    state.status = :dropped
    @reads.record(call, [], edit @unread)
    @calls.remove(call)
    @work.dropped += 1
  }
}
