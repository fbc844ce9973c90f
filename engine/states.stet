// What the engine holds for each call. An amendment mostly waits for these to come from memory, so
// one takes just 32 bytes, which is half a cache line.

import ../bytecode/arithmetic { Fault, Outcome }
import ../bytecode/trace { TraceId, no_trace }
import ./readers { Readers, no_readers }
import ./records { Record, empty_record }

// A set of the flags below.
pub type Flags = u16

// A call that has none of these four is clean. Its outcome is right, unless it depends on a call in
// the frontier.
pub const unrun: Flags = 1 << 0    // It has no outcome or record yet.
pub const suspect: Flags = 1 << 1  // It read a call that may have changed.
pub const stale: Flags = 1 << 2    // It read something that has changed.
pub const dropped: Flags = 1 << 3  // Its id is vacant.

pub const active: Flags = 1 << 4     // It's being worked out.
pub const watched: Flags = 1 << 5    // It's a total.
pub const confirmed: Flags = 1 << 6  // It has been settled by this amendment.
pub const faulted: Flags = 1 << 7    // Its amount is the number of a Fault.

pub const needed: Flags = 1 << 8          // A fresh calculation is certain to make it.
pub const gates_outdated: Flags = 1 << 9  // The gates of the calls that it owns may be too low.

pub const small_sum: Flags = 1 << 10  // Its trace is a sum, and each term is small.
pub const small_addends: Flags = 1 << 11  // Its trace last added up several small values.
pub const tallied: Flags = 1 << 12  // It's a stale small sum, whose new amount may be in a tally.

// Calls are ranked in about the order that a fresh calculation would finish them, and a clean one
// is above every call that it read. If the ranks run out, the rest of the calls share the top one.
// That only makes amendments mark more of the calls that depend on a figure.
pub type Rank = u32

pub const top_rank: Rank = 0xffff_ffff

pub data CallState {
  amount: Int = 0,
  rank: Rank = 0,
  // ordering.stet explains gates. A total needs none, and keeps its number here.
  gate: Rank = 0,
  readers: Readers = no_readers,
  record: Record = empty_record,
  trace: TraceId = no_trace,
  flags: Flags = unrun,
}

// Returns whether it has any of these flags.
pub inline fn CallState.has(self, flags: Flags) -> Bool { @flags & flags != 0 }

pub inline fn CallState.set(edit self, flags: Flags) { @flags |= flags }

pub inline fn CallState.clear(edit self, flags: Flags) { @flags &= ~flags }

pub inline fn CallState.is_clean(self) -> Bool { not @has(unrun | suspect | stale | dropped) }

// Returns the rank above which the calls that it makes belong.
pub inline fn CallState.starting_rank(self) -> Rank {
  if @gate < @rank and not @has(watched) { @gate } else { 0 }
}

pub inline fn CallState.set_gate(edit self, gate: Rank) {
  if not @has(watched) { @gate = gate }
}

pub inline fn CallState.total_number(self) -> Size? {
  if @has(watched) { @gate } else { none }
}

pub fn CallState.make_total(edit self, number: Size) {
  @set(watched)
  @gate = u32(number)
}

pub spec fn CallState.has_outcome(self, outcome: Outcome) -> Bool {
  match outcome {
    :value(amount) => not @has(faulted) and @amount == amount
    :fault(fault) => @has(faulted) and @amount == Int(fault)
  }
}

// Whether these calls have the same amounts and gates, and the same flags apart from these.
pub spec fn differ_only_in(flags: Flags, was: [CallState], now: [CallState]) -> Bool {
  was.size == now.size and every id in 0..now.size {
    now[id].amount == was[id].amount
      and now[id].gate == was[id].gate
      and now[id].flags & ~flags == was[id].flags & ~flags
  }
}

pub inline fn CallState.outcome(self) -> Outcome {
  claim every outcome: Outcome { @has_outcome(outcome) == (outcome == result) }

  if @has(faulted) { :fault(Fault.all[@amount]) } else { :value(@amount) }
}

pub inline fn CallState.set_outcome(edit self, outcome: Outcome) {
  (@amount, @flags) = match outcome {
    :value(amount) => (amount, @flags & ~faulted)
    :fault(fault) => (Int(fault), @flags | faulted)
  }
}
