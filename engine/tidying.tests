import random
import recalc { compile }
import ../test_support/drivers { amend_or_watch, any_rig, watch_something }
import ../test_support/groups { any_group, any_group_filing }
import ../test_support/plain { Key }
import ../test_support/programs { any_program }
import ../test_support/rig { Rig, generous_engine, watch_by_name }
import ../test_support/scenarios { chain_formulas }

// Returns each call's rank, its gate and its readers from the oldest.
fn Engine.order(self) -> Map<Key, (Rank, Rank, List<Key>)> {
  var order = Map<Key, (Rank, Rank, List<Key>)>(), lists = copy @reader_lists
  for id, state in @states {
    if state.has(dropped) { continue }

    var readers = List<Key>()
    lists.each(state.readers, reader => readers.push(@key_of(Source.of_call(reader))))
    order[@key_of(Source.of_call(CallId(u32(id))))] = (state.rank, state.gate, readers)
  }

  order
}

test "tidying gives the calls just the order that a new machine would" (seed: u64) {
  var rng = random.new(seed)
  var rig = any_rig(any_program(edit rng, chance_of_varied: 0.2), edit rng)
  for _ in 0..3 { watch_something(edit rig, edit rng) }
  for _ in 0..20 { amend_or_watch(edit rig, edit rng) }
  rig.engine.tidy()
  rig.expect_same_records()

  engine = rig.engine
  var fresh = generous_engine(engine.program)
  for figure, value in engine.figures { _ = fresh.amend(0, figure, value) }
  for total in engine.totals {
    _ = fresh.watch(engine.calls.formula(total), engine.calls.arguments(total))
  }

  expect engine.order() == fresh.order() and engine.last_rank == fresh.last_rank
  expect engine.records.pooled_reads == fresh.records.pooled_reads
}

// Only these programs have long lists of readers whose owners keep changing.
test "filings and trials of a random group match a fresh calculation, whenever it's tidied" {
  set_time_limit(120s)
  var rng = random.new(each(0..4))
  var rig = Rig.watching_total(any_group(edit rng))
  rig.engine.patience = u16(rng.below(2))
  for _ in 0..6 {
    values = any_group_filing(edit rng)
    rig.try_filing(values)
    rig.file(values)
    rig.expect_same_records()
  }
}

// A machine takes minutes to use up all of its ranks, so this one starts with few left.
test "amendments aren't left slower by a chain that has turned until the ranks ran out" {
  program = compile(chain_formulas(300, 300))
  var engine = Engine { ..generous_engine(program), last_rank: top_rank - 10_000 }
  _ = watch_by_name(edit engine, "total", [])
  is_trial = each(true, false)
  for n in 0..100 {
    _ = if is_trial {
      engine.try_filing(Map.of_pairs([(0, 1)]))
    } else {
      engine.amend(0, 0, 1 - n % 2)
    }
  }

  var searched = 0
  for company in 0..300 {
    expect engine.amend(1, 1 + company, 1000).size == 1
    searched += engine.work.searched
  }

  expect searched < 3 * engine.call_count()
  expect engine.states.all(state => state.rank < top_rank)
}
