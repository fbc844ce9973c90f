import random
import ../test_support/drivers { amend_something }
import ../test_support/rig { Rig }

// The first has too many branches for a Path, the second has too many reads for a trace, and the
// third takes more paths than one formula may have traces for.
fn untraceable_formulas() -> List<Text> {
  [
    List.filled_by(70, n => "(if x[{n % 5}] % 2 then {n} else x[a])").join(" + "),
    List.filled_by(300, n => "x[{n % 5}]").join(" + "),
    List.filled_by(10, n => "(if (x[{n % 5}] % 4 + a / {1 << n}) % 2 then {n} else 0)").join(" + "),
  ]
}

test "amendments to calls that can't be given a trace match a fresh calculation" {
  kind = each(0..3)
  (body, count) = (untraceable_formulas()[kind], [5, 5, 600][kind])
  source = "figure x[5] formula total() = sum(a in 0..{count}, g(a)) formula g(a) = {body}"
  var rng = random.new(1), rig = Rig.watching_total(source)
  expect rig.engine.states.count(state => not state.has(dropped) and state.trace == no_trace) > 3
  for _ in 0..10 {
    amend_something(edit rig, edit rng)
    rig.expect_same_records()
  }
}
