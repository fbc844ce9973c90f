// Files and tries entries on random programs, and compares each step with a fresh calculation.

import random { Rng }
import ../test_support/drivers { amend_or_watch, any_filing, any_limit, any_rig, watch_one_or_many }
import ../test_support/programs { any_program }
import ./engine { learn_footprints }

// Mixes filings and trials with the other operations, on either kind of program.
fn mix_every_operation(edit rng: Rng) {
  var rig = any_rig(any_program(edit rng, chance_of_varied: 0.1), edit rng)
  if rng.chance(0.5) { learn_footprints(edit rig.engine) }
  rig.try_filing(any_filing(rig.engine, edit rng))
  rig.file(any_filing(rig.engine, edit rng))
  watch_one_or_many(edit rig, edit rng)
  for _ in 0..30 {
    rig.engine.max_new_calls = any_limit(edit rng, low: 8)
    rig.engine.max_new_reads = any_limit(edit rng, low: 30)
    while rng.chance(0.5) { rig.try_filing(any_filing(rig.engine, edit rng)) }

    rig.file(any_filing(rig.engine, edit rng))
    rig.expect_same_records()
    if rng.chance(0.3) { amend_or_watch(edit rig, edit rng) }
  }
}

test "every filing and trial matches a fresh calculation, and runs no more than it must" (
  seed: u64,
) {
  var rng = random.new(seed)
  mix_every_operation(edit rng)
}

test "filings and trials match a fresh calculation in over a thousand programs" {
  set_time_limit(120s)
  var rng = random.new(each(0..4))
  for _ in 0..400 { mix_every_operation(edit rng) }
}
