// An amendment may visit every call that depends on its figure, but it should seldom have to. These
// hold random programs to the shortcuts that NOTES.md describes.

import random { Rng }
import recalc { Machine, Program, Work, compile }
import ../test_support/model { calculate }
import ../test_support/plain { Calculation, Key }
import ../test_support/programs { any_program, arity_in }

// Returns a random program, and one to three totals.
fn any_calculation(edit rng: Rng) -> (Program, List<Key>) {
  program = any_program(edit rng, chance_of_varied: 0.2)
  arguments = List.filled(arity_in(program), 1)
  (program, List<Key>.filled_by(rng.between(1, 3), n => ("f{n}", arguments)))
}

// Returns the calls that have to be rerun, or none if any of them faults or changes what it reads.
fn reruns_in_place(before: Calculation, after: Calculation) -> List<Key>? {
  var reruns = List<Key>()
  for key, was in before.records {
    now = try after.records.get(key)
    if now.reads == was.reads { continue }
    if was.outcome is :fault(_) or now.outcome is :fault(_) { return none }
    if now.reads.map(each => each.0) != was.reads.map(each => each.0) { return none }
    reruns.push(key)
  }

  reruns
}

// Returns these calls, and one chain of callers from each of them up to a total.
fn with_chains(calls: [Key], fresh: Calculation, totals: [Key]) -> Set<Key> {
  var found = Set<Key>()
  for call in calls {
    var at = copy call
    while found.add(at) and not totals.has(at) {
      at = fresh.records.get(at)?.first_caller else panic("only a total has no caller")
    }
  }

  found
}

// Amends a machine that has just made its first calculation. Returns how many calls depend on the
// figure and weren't visited, or 0 if a branch moved.
fn try_first_amendment(edit rng: Rng) -> Int {
  (program, totals) = any_calculation(edit rng)
  var machine = Machine(program), figures = Map<Key, Int>()
  for position in 0..program.figure_count {
    (key, value) = (plain.figure_at(program, position).1, rng.below(3) * 2)
    figures[key] = value
    _ = machine.amend(key.0, key.1, value) catch problem { panic("{problem}") }
  }

  (key, value) = (plain.figure_at(program, rng.below(program.figure_count)).1, rng.below(3) * 2)
  before = (calculate(program, figures, totals) else return 0).fresh
  figures[key] = value
  after = (calculate(program, figures, totals) else return 0).fresh
  reruns = reruns_in_place(before, after) else return 0

  _ = {
    for total in totals { _ = machine.watch(total.0, total.1) }
    machine.amend(key.0, key.1, value)
  } catch problem {
    panic("{problem}")
  }

  work = machine.work()
  expect work.rerun == reruns.size

  // A call with many reads may be too long for a trace, and then has to be settled from the top.
  if reruns.any(call => (before.records.get(call)?.reads.size else 0) > 20) { return 0 }
  expect work.marked <= with_chains(reruns, before, totals).size
  expect work.checked == 0 and work.searched == 0

  // A change that's passed from one call to the next needs no chain at all.
  readers = before.reader_counts()
  changed =
    reruns.filter(call => before.records.get(call)?.outcome != after.records.get(call)?.outcome)
  if (changed + [key]).all(source => (readers.get(source) else 0) <= 1) {
    expect work.marked == reruns.size
  }

  if reruns.is_empty() { 0 } else { before.dependents([key]).size - work.marked }
}

test "if no branch moves, only the reruns and one chain of callers from each are visited" {
  set_time_limit(120s)
  var rng = random.new(each(0..2)), spared = 0
  for _ in 0..2500 { spared += try_first_amendment(edit rng) }

  // Otherwise these programs would allow every call that depends on the figure to be visited.
  expect spared > 1000
}

// Where branches move, what's visited depends on the machine's history. So this adds it up over
// fixed programs, and allows it to move by 1%. A count that falls may have stopped counting
// something.
test "moving branches costs as many visits as it used to" {
  set_time_limit(120s)
  var rng = random.new(1), sum = Work {}
  for _ in 0..1000 {
    (program, totals) = any_calculation(edit rng)
    var machine = Machine(program)
    for total in totals {
      _ = machine.watch(total.0, total.1) catch _ { 0 }
    }

    for _ in 0..40 {
      key = plain.figure_at(program, rng.below(program.figure_count)).1
      _ = machine.amend(key.0, key.1, rng.below(4)) catch _ { continue }
      work = machine.work()
      sum.rerun += work.rerun
      sum.marked += work.marked
      sum.checked += work.checked
      sum.searched += work.searched
      sum.reordered += work.reordered
    }
  }

  expect sum.rerun == 213_138
  expect is_near(sum.marked, 251_737)
    and is_near(sum.checked, 2634)
    and is_near(sum.searched, 172_615)
    and is_near(sum.reordered, 234_438)
}

fn is_near(count: Int, expected: Int) -> Bool { (count - expected).abs() * 100 <= expected }
