import random { Rng }
import recalc { compile }
import ../test_support/drivers {
  amend_something, any_filing, any_limit, any_rig, watch_one_or_many, watch_something,
}
import ../test_support/groups { any_group, any_group_filing }
import ../test_support/programs { any_program, generated_program }
import ../test_support/rig { generous_engine, watch_by_name }

// Returns the id, the rank and the owner of each call.
fn Engine.places(self) -> List<(Int, Rank, CallId?)> {
  List
    .filled_by(
      @states.size,
      id => (id, @states[id].rank, @reader_lists.oldest(@states[id].readers)),
    )
    .filter(place => not @states[place.0].has(dropped))
}

// Makes an attempt by hand, so that its work can be told from its undoing's, even if it's refused.
fn check_undoing(edit engine: Engine, take values: Map<Size, Int>) {
  (places, patience) = (engine.places(), replace(edit engine.patience, endless_patience))
  engine.begin_operation()
  engine.exchange(edit values)
  engine.propagate(no_next) catch _ {}
  attempt = replace(edit engine.work, Work {})
  engine.undo(values)
  engine.patience = patience

  // It goes back over calls that the attempt visited, and has nothing to search for. Calls that
  // share the top rank have no order to go by, and expect_trial_work bounds those.
  if places.all(place => place.1 < top_rank) {
    expect engine.work.rerun + engine.work.checked <= attempt.marked
    expect engine.work.marked <= attempt.marked and engine.work.searched == 0
  }

  expect engine.work.reordered <= attempt.reordered

  // Ranks and owners decide what later operations cost.
  expect engine.places() == places
}

fn undo_in_a_program(edit rng: Rng) {
  var rig = any_rig(any_program(edit rng, chance_of_varied: 0.1), edit rng)
  watch_one_or_many(edit rig, edit rng)
  for _ in 0..20 {
    rig.engine.max_new_calls = any_limit(edit rng, low: 8, chance_of_low: 0.2)
    check_undoing(edit rig.engine, any_filing(rig.engine, edit rng))
    rig.expect_same_records()
    if rng.chance(0.5) { amend_something(edit rig, edit rng) }
  }
}

test "undoing visits no more than the attempt did, and leaves each call its rank and its owner" {
  set_time_limit(120s)
  var rng = random.new(each(0..4))
  for _ in 0..200 { undo_in_a_program(edit rng) }
}

test "undoing stays local, and keeps the order, where hundreds of calls share a rate" {
  set_time_limit(120s)
  var rng = random.new(each(0..40))
  var engine = generous_engine(compile(any_group(edit rng)))
  _ = watch_by_name(edit engine, "total", [])
  for _ in 0..20 {
    values = any_group_filing(edit rng)
    engine.max_new_calls = any_limit(edit rng, low: 300, chance_of_low: 0.3)
    check_undoing(edit engine, values)
    if rng.chance(0.3) {
      _ = engine.file(values) catch _ { [] }
    }
  }
}

// Returns whether a climb from any call would find every gate on its way below that call, once
// those that are out of date have been worked out.
fn has_open_gates(take engine: Engine) -> Bool {
  var highest = Map<CallId, Rank>()
  for (id, rank, owner) in reverse engine.places().sorted_by(place => place.1) {
    call = CallId(u32(id))
    highest[call] = if not engine.state(call).has(watched) and owner is some(above) {
      max(highest[above], engine.state(call).gate)
    } else {
      0
    }

    if highest[call] >= rank { return false }
    if engine.state(call).has(gates_outdated) { engine.set_gates(call) }
  }

  true
}

test "trials and refusals leave a tidy machine with no gate in the way of a later amendment" {
  set_time_limit(120s)
  var rng = random.new(each(0..4))
  for _ in 0..200 {
    var rig = any_rig(generated_program(edit rng), edit rng)
    for _ in 0..5 { amend_something(edit rig, edit rng) }
    for _ in 0..[1, 1, 3][rng.below(3)] { watch_something(edit rig, edit rng) }
    rig.engine.tidy()
    for _ in 0..20 {
      _ = rig.engine.try_filing(any_filing(rig.engine, edit rng)) catch _ { [] }
      expect has_open_gates(copy rig.engine)
    }
  }
}
