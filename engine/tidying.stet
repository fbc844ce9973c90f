// Puts the calls back in the order that a new machine would give them, when that has been paid for.
//
// Moving a branch leaves ranks, gates and owners that are safe, but no longer in the order that the
// calls run in. Later operations then make detours, and a detour doesn't mend anything. So they're
// added up, and when they've cost as much as visiting every call, that's done instead.

part of engine

// A branch that moves makes some detours even on a new machine.
const usual_detours = 64

// Even a new machine marks each call that it reruns, and climbs from it through a few that it
// doesn't. The programs of tests/visits.tests average two marks or steps for each rerun, and this
// leaves a margin, so that ordinary amendments don't add up to a tidying.
const usual_climbs_per_call = 3

// Both of these are several times as quick as checking a call.
const climbs_per_check = 8
const reads_per_check = 4

// Estimates how many more checks this operation has cost than it would have on a new machine.
inline fn Engine.count_detours(self, has_moved: Bool) -> Int {
  usual = @work.added + @work.rerun + @work.dropped
  usual_climbs = usual_climbs_per_call * usual + @spare_steps
  long_climbs = max(@work.marked + @work.searched - usual_climbs, 0)
  allowed = if has_moved { usual + usual_detours } else { 0 }
  max(@new_detours + long_climbs / climbs_per_check - allowed, 0)
}

inline fn Engine.is_tidying_due(self) -> Bool {
  cost = @calls.size + @records.pooled_reads / reads_per_check
  @detours > cost * @patience
}

// Goes through the records as a first calculation would, giving each call its rank, gate and
// readers afresh. No call is run.
fn Engine.tidy(edit self) {
  var callers = List<(CallId, u32)>()
  @last_rank = 0
  for number in 0..@totals.size {
    var call = @totals[number], at: u32 = 0
    if @state(call).has(confirmed) { continue }

    step = @first_rank_step()
    @start_afresh(call)
    loop {
      source = @records.get(@state(call).record, at) else {
        @last_rank = @last_rank.saturating_add(step)
        @state(call).rank = @last_rank
        (call, at) = callers.pop() else break
        continue
      }

      at += 1
      callee = source.call() else continue
      is_first_use = not @state(callee).has(confirmed)
      if is_first_use { @start_afresh(callee) }
      @state(callee).readers = @reader_lists.add(@state(callee).readers, call)
      if is_first_use {
        callers.push((call, at))
        (call, at) = (callee, 0)
      }
    }
  }

  @forget_confirmations()
  @work.reordered += @calls.size
  (@is_untidy, @detours) = (false, 0)
}

// Confirms a call that tidying has just reached, and takes away its readers.
inline fn Engine.start_afresh(edit self, call: CallId) {
  edit state = @states[Int(call)]
  @reader_lists.release(replace(edit state.readers, no_readers))
  state.set_gate(@last_rank)
  state.set(confirmed)
  state.clear(gates_outdated)
  @confirmations.push(call)
}
