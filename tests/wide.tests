// A formula with thousands of terms is rerun or checked as a whole. An amendment may do that once,
// but not once for each term.

import recalc { Machine, compile }
import ./locality { effort }

fn written_out(count: Size, name: Str) -> Text {
  List.filled_by(count, at => "{name}({at})").join(" + ")
}

test "a long formula can become the first to use each of its terms" {
  var machine = Machine(compile("""
    figure exempt
    formula relief(c) = 0
    formula tax(c) = if exempt then 0 else relief(c)
    formula total() = {written_out(1000, "tax")} + {written_out(1000, "relief")}
    """))
  _ = machine.watch("total", [])
  expect machine.amend("exempt", [], 1).is_empty() and effort(machine) < 20 * 1000
}
