// What an attempt has replaced. Undoing it puts these back. Keeping it frees the old records, and
// reorders above the calls whose ranks were raised.

import ./calls { CallId }
import ./records { Record }
import ./states { Rank }

pub data OldRecord { call: CallId, record: Record }
pub data OldRank { call: CallId, rank: Rank }
pub data OldOwner { call: CallId, owner: CallId, gate: Rank }

// Each list starts with the earliest.
pub data Journal {
  records: List<OldRecord> = [],
  ranks: List<OldRank> = [],
  owners: List<OldOwner> = [],
  gate_setters: List<CallId> = [],  // These owners' gates were worked out from the attempt's ranks.
}

// Returns whether some call now reads other things than it did.
pub inline fn Journal.has_moved_a_branch(self) -> Bool { not @records.is_empty() }

pub inline fn Journal.clear(edit self) {
  @records.clear()
  @ranks.clear()
  @owners.clear()
  @gate_setters.clear()
}
