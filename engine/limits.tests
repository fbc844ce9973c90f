// Stops operations on random programs at each of the two limits. tests/limits.tests has examples.

import random { Rng }
import recalc { Runaway }
import ../test_support/drivers { amend_something, any_filing, any_rig, any_value, watch_something }
import ../test_support/generated
import ../test_support/model { Model }
import ../test_support/plain { figure_at }
import ../test_support/programs { any_program, arity_in, generated_program }
import ../test_support/rig { Rig, generous_limit, watch_by_name }
import ./engine { Engine, expect_least_work }

test "an amendment that's stopped partway by the limit changes nothing" (seed: u64) {
  var rng = random.new(seed)
  var rig = any_rig(generated_program(edit rng), edit rng)
  for _ in 0..2 { watch_something(edit rig, edit rng) }
  for _ in 0..20 {
    var limited = copy rig.engine
    limited.max_new_calls = rng.below(3)
    _ = limited.amend(0, rng.below(generated.figure_count), rng.below(4)) catch _ {
      rig.engine = limited
      rig.engine.max_new_calls = generous_limit
      rig.expect_same_records()
      []
    }

    amend_something(edit rig, edit rng)
  }
}

// `attempt` is made with some limit that's too low, then with one read too few, and then with just
// enough, which has to lead to `after`.
fn expect_exact_read_limit(
  edit rig: Rig,
  take after: Model,
  edit rng: Rng,
  attempt: fn(edit Engine) fails Runaway,
) {
  reads = after.count_new_reads(rig.model)
  if reads > 0 {
    for limit in [rng.below(reads), reads - 1] {
      rig.engine.max_new_reads = limit
      expect attempt(edit rig.engine) fails Runaway.too_many_reads(limit)
      rig.expect_same_records()
    }
  }

  rig.engine.max_new_reads = reads
  expect attempt(edit rig.engine) succeeds
  expect_least_work(rig.engine.work, rig.model, after)
  rig.model = after
  rig.expect_same_records()
}

test "an operation's new calls may make just max_new_reads, and one more changes nothing" (
  seed: u64,
) {
  var rng = random.new(seed)
  program = any_program(edit rng, chance_of_varied: 0.5)
  var rig = any_rig(program, edit rng)
  for formula in ["f0", "f1"] {
    arguments = List.filled(arity_in(program), rng.below(3))
    after = rig.model.after_watching(program, (formula, arguments)) else continue
    expect_exact_read_limit(edit rig, after, edit rng, (edit engine) => {
      _ = watch_by_name(edit engine, formula, arguments)
    })
  }

  for _ in 0..20 {
    (figure, value): (Size, Int) = (rng.below(program.figure_count), any_value(edit rng))
    after = rig.model.after_setting(program, Map.of_pairs([(figure, value)])) else continue
    expect_exact_read_limit(edit rig, after, edit rng, (edit engine) => {
      _ = engine.amend(figure_at(program, figure).0, figure, value)
    })
  }

  for _ in 0..10 {
    values = any_filing(rig.engine, edit rng)
    after = rig.model.after_setting(program, values) else continue
    reads = after.count_new_reads(rig.model)
    for limit in [reads - 1, reads] {
      rig.engine.max_new_reads = max(limit, 0)
      rig.try_filing(values)
    }

    expect_exact_read_limit(edit rig, after, edit rng, (edit engine) => _ = engine.file(values))
  }
}
