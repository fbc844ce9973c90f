import random
import ../test_support/drivers { amend_something, watch_something }
import ../test_support/programs { varied_program }
import ../test_support/rig { Rig, generous_engine }

test "a machine may search 8 steps for each later reader and one for each mark, with 256 to spare" {
  engine = Engine(Program([], []), 0, 0)
  expect engine.steps_per_reader == 8 and engine.steps_per_mark == 1 and engine.spare_steps == 256
}

// Among calls that share the top rank, one that's being searched for can be overtaken by another.
test "a search keeps to its steps when the ranks have run out" {
  var rng = random.new(each(430..440))  // That happens with 436.
  engine = Engine {
    ..generous_engine(varied_program(edit rng)),
    steps_per_reader: 1,
    steps_per_mark: 0,
    spare_steps: 0,
    patience: endless_patience,
    last_rank: top_rank,
  }

  var rig = Rig { engine }
  for _ in 0..3 { watch_something(edit rig, edit rng) }
  for _ in 0..30 { amend_something(edit rig, edit rng) }
}
