// Amends random programs, and compares each step with a fresh calculation.

import random { Rng }
import ../test_support/drivers {
  amend_or_watch, amend_something, any_limit, any_rig, watch_one_or_many,
}
import ../test_support/programs { generated_program, varied_program }
import ./engine { learn_footprints }

fn amend_a_generated_program(edit rng: Rng) {
  var rig = any_rig(generated_program(edit rng), edit rng)
  watch_one_or_many(edit rig, edit rng)
  for _ in 0..30 { amend_or_watch(edit rig, edit rng) }
}

fn amend_a_varied_program(edit rng: Rng) {
  var rig = any_rig(varied_program(edit rng), edit rng)
  if rng.chance(0.5) { learn_footprints(edit rig.engine) }
  for _ in 0..[0, 8][rng.below(2)] { amend_something(edit rig, edit rng) }
  watch_one_or_many(edit rig, edit rng, many: 8)
  for _ in 0..40 {
    rig.engine.max_new_calls = any_limit(edit rng, low: 20)
    rig.engine.max_new_reads = any_limit(edit rng, low: 60)
    amend_or_watch(edit rig, edit rng)
  }
}

test "every amendment matches a fresh calculation, and runs no more than it must" (seed: u64) {
  var rng = random.new(seed)
  amend_a_generated_program(edit rng)
}

// Some orders of events only come up once in thousands of programs.
test "amendments match a fresh calculation in thousands of generated programs" {
  set_time_limit(120s)
  var rng = random.new(each(0..4))
  for _ in 0..1500 { amend_a_generated_program(edit rng) }
}

test "amendments match a fresh calculation with sums, tables, large arguments and refusals" (
  seed: u64,
) {
  var rng = random.new(seed)
  amend_a_varied_program(edit rng)
}

test "amendments match a fresh calculation in hundreds of varied programs" {
  set_time_limit(120s)
  var rng = random.new(each(0..4))
  for _ in 0..100 { amend_a_varied_program(edit rng) }
}
