// A formula with thousands of terms is rerun or checked as a whole. An amendment may do that once,
// but not once for each term.

import random
import recalc { Machine, compile }
import ../test_support/helpers { effort }

fn written_out(count: Size, name: Str) -> Text {
  List.filled_by(count, at => "{name}({at})").join(" + ")
}

test "a long formula can become the first to use each of its terms" {
  var machine = Machine(compile("""
    figure exempt
    formula relief(c) = 0
    formula tax(c) = if exempt then 0 else relief(c)
    formula total() = {written_out(1000, "tax")} + {written_out(1000, "relief")}
    """))
  _ = machine.watch("total", [])
  expect machine.amend("exempt", [], 1).is_empty() and effort(machine) < 20 * 1000
}

test "however a long formula's terms change, the visits are in proportion to the calls" (
  seed: u64,
) {
  var rng = random.new(seed)
  choices = [
    "0",
    "c % 2",
    "relief(c)",
    "relief(c + 1)",
    "relief(0)",
    "levy(c)",
    "relief(c) + levy(c)",
  ]
  branches = List.filled_by(3, _ => choices[rng.below(choices.size)])
  var names: List<Text> = ["tax", "relief", "levy"]
  rng.shuffle(edit names)
  var machine = Machine(compile("""
    figure scheme
    formula relief(c) = 0
    formula levy(c) = if scheme == 2 then relief(-c) else 0
    formula tax(c) =
      if scheme == 0 then {branches[0]} else if scheme == 1 then {branches[1]} else {branches[2]}
    formula total() = {names.map(name => written_out(300, name)).join(" + ")}
    """))
  _ = machine.watch("total", [])
  for _ in 0..5 {
    _ = machine.amend("scheme", [], rng.below(3))
    expect effort(machine) < 20 * machine.call_count()
  }
}
