// Holds a calculation: its figures, every call that its totals need, and what each of those read.
// To follow what happens to those, start with operations.stet.

part climbing, evaluation, frontier, operations, ordering
part prefetch, propagation, replay, tidying, undoing

import ../bytecode/arithmetic { Outcome }
import ../bytecode/interpreter { Activation, Stop }
import ../bytecode/program { Program }
import ../bytecode/trace { Fact, Traces, are_small, is_small, no_trace }
import ./calls { CallId, CallTable }
import ./footprints { Footprints }
import ./journal { Journal, OldOwner, OldRank, OldRecord }
import ./pool { Block }
import ./queue { Marked, Queue, nothing_marked }
import ./readers { ReaderLists, Readers, no_readers }
import ./records { Record, Records, Source, empty_record, no_source }
import ./spacing { Spacing }
import ./states { CallState, Flags, Rank, differ_only_in, dropped, stale, suspect, top_rank, unrun }
import ./states {
  active, confirmed, faulted, needed, gates_outdated, small_addends, small_sum, tallied, watched,
}

// A calculation that can't be finished.
pub type Runaway =
  | circular(Text)        // This call, such as "owner(3)", needs its own result.
  | too_many_calls(Size)  // It would add more calls than this, the machine's max_new_calls.
  | too_many_reads(Size)  // Its new calls would make more reads than this, max_new_reads.

Runaway is Shown {
  fn text(self) -> Text {
    match self {
      :circular(call) => "{call} depends on itself"
      :too_many_calls(limit) => "it needs more than max_new_calls, which is {limit.with_commas()}"
      :too_many_reads(limit) => "it needs more than max_new_reads, which is {limit.with_commas()}"
    }
  }
}

// What one operation did, as counts of calls.
pub data Work {
  added: Int = 0,      // These were run for the first time.
  rerun: Int = 0,      // These were run again, because something that they had read had changed.
  checked: Int = 0,    // These had their records checked, and didn't have to be rerun.
  marked: Int = 0,     // These were noted as depending on the figure.
  searched: Int = 0,   // These were visited to find where a call is first used.
  dropped: Int = 0,    // These are no longer needed, and were forgotten.
  reordered: Int = 0,  // These were visited to keep the calls in order.
}

pub type Engine {
  pub readonly program: Program,
  pub readonly figures: List<Int>,
  pub readonly totals: List<CallId>,
  pub readonly work: Work = Work {},
  pub max_new_calls: Size,
  pub max_new_reads: Size,
  steps_per_reader: Size = 8,  // frontier.stet explains these three.
  steps_per_mark: u8 = 1,
  spare_steps: Size = 256,
  patience: u16 = 1,  // How many times over the detours have to pay for tidying.
  calls: CallTable,
  states: List<CallState> = [],
  records: Records = Records(),
  traces: Traces = Traces(),
  figure_readers: List<Readers>,
  reader_lists: ReaderLists = ReaderLists(),
  footprints: Footprints,
  spacing: Spacing = Spacing(),
  last_rank: Rank = 0,      // The next total's calls are ranked above this.
  is_untidy: Bool = false,  // Whether a branch has moved since the calls were put in order.
  detours: Int = 0,         // What that has cost since, in checks.

  // The rest only means something during an operation.
  added_reads: Int = 0,  // How many reads the new calls have made.
  rank_step: Rank = 1,   // How far a call is ranked above those that it read.
  new_detours: Int = 0,  // Steps that calls in their right order would mostly have spared it.
  journal: Journal = Journal {},
  frames: List<Frame> = [],
  stack: List<Int> = [],
  rerankings: List<Reranking> = [],
  // What the running calls have read so far. A call's record is only replaced when it finishes.
  new_reads: List<Source> = [],
  // Calls that may have no readers left.
  unread: List<CallId> = [],
  frontier: Queue = Queue(),
  pass: Pass = Pass {},
  path: List<CallId> = [],  // The calls that are flagged as needed.
  path_kept: Size = 0,      // How long it was when it was last trimmed.
  confirmations: List<CallId> = [],
  // Marked totals that have left the frontier.
  due: List<CallId> = [],
  tallies: [Tally; tally_count] = [Tally {}; tally_count],
  changes: List<Change> = [],
}
  claim are_real(@changes)
  claim @figures.size == @program.figure_count

pub fn Engine.new(take program: Program, max_new_calls: Size, max_new_reads: Size) -> Engine {
  figures = List.filled(program.figure_count, 0)
  figure_readers = List.filled(program.figure_count, no_readers)
  calls = CallTable(program.formulas.map(formula => formula.arity))
  footprints = Footprints(program.tables)
  Engine {
    program,
    figures,
    totals: [],
    max_new_calls,
    max_new_reads,
    calls,
    figure_readers,
    footprints,
  }
}

// The same engine in all but its limits.
pub spec fn Engine.with_limits(self, max_new_calls: Size, max_new_reads: Size) -> Engine {
  Engine { ..self, max_new_calls, max_new_reads }
}

pub inline fn Engine.outcome(self, call: CallId) -> Outcome { @state(call).outcome() }

// Follows a call's fault down to the call that didn't get it from another.
pub fn Engine.fault_origin(self, call: CallId) -> CallId? {
  if not @state(call).has(faulted) { return none }

  var origin = call, at = 0
  while @records.get(@state(origin).record, at) is some(source) {
    if source.call() is some(callee) and @state(callee).has(faulted) {
      (origin, at) = (callee, 0)
    } else {
      at += 1
    }
  }

  origin
}

pub fn Engine.call_count(self) -> Size { @calls.size }

// Returns a call as it would be written, such as "tax(3)".
pub fn Engine.describe(self, call: CallId) -> Text {
  arguments = @calls.arguments(call).map(argument => "{argument}")
  "{@program.formulas[@calls.formula(call)].name}({arguments.join(", ")})"
}

inline fn Engine.state(self, call: CallId) -> edit CallState { @states[Int(call)] }

inline fn Engine.readers(self, source: Source) -> edit Readers {
  if source.is_call() { @states[source.number()].readers } else { @figure_readers[source.number()] }
}

fn Engine.unlink(edit self, source: Source, reader: CallId) {
  was_owner = @reader_lists.oldest(@readers(source)) == reader
  left = @reader_lists.remove(@readers(source), reader)
  @readers(source) = left

  call = source.call() else return
  owner = @reader_lists.oldest(left) else return @unread.push(call)
  if was_owner { @state(owner).set(gates_outdated) }
}

// Replaces a call's record with new_reads[first_read..], which have been linked already. The old
// one is held in the journal until the operation ends.
fn Engine.replace_record(edit self, call: CallId, first_read: Size) {
  claim differ_only_in(gates_outdated, old @states, @states)

  (previous, latest) = (@state(call).record, @records.add(@new_reads[first_read..]))
  var at: Size = 0
  while @records.next_difference(previous, latest, edit at) is some(lost) {
    invariant differ_only_in(gates_outdated, old @states, @states)

    if lost.call() is some(callee) and @reader_lists.oldest(@readers(lost)) == call {
      @note_owner(callee)
    }

    @unlink(lost, call)
  }

  @journal.records.push(OldRecord { call, record: previous })
  @state(call).record = latest
}

// Forgets each call that nothing reads any more, and then those that only they read.
fn Engine.drop_unread(edit self) {
  while @unread.pop() is some(call) {
    edit state = @state(call)
    if state.has(dropped | watched) or state.readers != no_readers { continue }

    state.set(dropped)
    record = replace(edit state.record, empty_record)
    var at = 0
    while @records.get(record, at) is some(source) {
      @unlink(source, call)
      at += 1
    }

    @records.release(record)
    @calls.remove(call)
    @work.dropped += 1
  }
}
