// Makes a trace, by following a path through a formula with terms on the stack in place of values.

part of trace

// A term's operands are the positions of earlier terms.
type Term = input(u8) | constant(Int) | step(Action, List<Size>)

// A term varies if it depends on the value of a read.
type Draft {
  terms: List<Term> = [],
  varies: List<Bool> = [],
  read_count: Size = 0,
  result: Size = 0,
}
  claim @varies.size == @terms.size
  claim every at, term in @terms { is_well_formed(term, at, @varies[at], @read_count) }

// Returns none if there are too many reads.
fn follow(program: Program, number: u32, path: Path) -> Draft? {
  spec route = Route { program, formula: number, path }
  claim if result is some(draft) { draft.stands_for(route) }

  formula = program.formulas[number]
  var draft = Draft {}, stack = List<Size>(), at = 0, choices_left = path.bit_width() - 1
  for position in 0..formula.arity {
    invariant draft.read_count == 0 and stack.size == position and draft.has_arguments(stack)

    stack.push(draft.step(:fetch(:argument(position)), []))
  }

  spec var count = 0
  while at < formula.code.size {
    invariant draft.has_terms(stack) and count >= 0 and at >= 0
    invariant every scene: Scene {
      if draft.suits(route, scene) {
        are_in_step(route, scene, count, draft.varies, stack, (at, draft.read_count, choices_left))
      }
    }

    decreases formula.code.size - at

    spec (earlier, was_stack, place) = (draft, stack, (at, draft.read_count, choices_left))
    op = formula.code[at]
    at += 1
    match op {
      :constant(value) => stack.push(draft.add(:constant(value), false))
      :local(slot) => stack.push(stack[slot])
      :figure(table_number) => {
        indexes = pop(edit stack, program.tables[table_number].shape.size)
        stack.push(try draft.read_figure(program, table_number, indexes))
      }
      :call(callee) =>
        stack.push(try draft.read_call(pop(edit stack, program.formulas[callee].arity)))
      :apply(operator) => stack.push(draft.apply(operator, pop(edit stack, 2)))
      :scale(rounding) => stack.push(draft.step(:scale(rounding), pop(edit stack, 3)))
      :skip(count) => at += count
      :skip_if_zero(count) => {
        choices_left -= 1
        is_zero = (path >> choices_left) & 1 == 1
        _ = draft.step(if is_zero { :expect_zero } else { :expect_nonzero }, pop(edit stack, 1))
        if is_zero { at += count }
      }
      :drop_under(count) => stack.remove_range(stack.size - 1 - count, stack.size - 1)
    }

    spec reached = (at, draft.read_count, choices_left)
    prove draft.extends(earlier)
    prove every scene: Scene {
      if draft.suits(route, scene) {
        are_in_step(route, scene, count + 1, draft.varies, stack, reached)
      }
    } by {
      prove are_in_step(route, scene, count, earlier.varies, was_stack, place)
      cases op
    }

    spec count += 1
  }

  draft.result = stack[stack.size - 1]
  draft
}

fn pop(edit stack: List<Size>, count: Size) -> List<Size> { stack.split_off(stack.size - count) }

fn Draft.add(edit self, take term: Term, varies: Bool) -> Size {
  proved require is_well_formed(term, @terms.size, varies, @read_count)
  claim @extends(old self) and @read_count == old @read_count
  claim @terms.size == old @terms.size + 1
    and result == old @terms.size
    and @varies[result] == varies
  claim every scene: Scene {
    if @allows(scene) { is_right(old term, varies, scene.amount(result), scene) }
  }

  @terms.push(term)
  @varies.push(varies)
  @terms.size - 1
}

fn Draft.step(edit self, action: Action, operands: [Size]) -> Size {
  proved require operands.size == input_count(action) and @has_terms(operands)
  claim @extends(old self) and @read_count == old @read_count and result < @terms.size
  claim @varies[result] == any operand in operands { (old @varies)[operand] }
  claim every scene: Scene {
    if @allows(scene) {
      is_right(:step(action, operands), @varies[result], scene.amount(result), scene)
    }
  }

  @add(:step(action, operands), operands.any(operand => @varies[operand]))
}

// Every sum ends by adding 0, which can be left out.
fn Draft.apply(edit self, operator: Operator, operands: [Size]) -> Size {
  proved require operands.size == 2 and @has_terms(operands)

  if operator is :add and @terms[operands[1]] is :constant(0) { return operands[0] }
  @step(:apply(operator), operands)
}

fn Draft.apply_constant(edit self, operator: Operator, term: Size, constant: Int) -> Size {
  proved require term < @terms.size
  claim @extends(old self) and @read_count == old @read_count and result < @terms.size
  claim every scene: Scene {
    if @allows(scene) and scene.amount(result) is some(amount) {
      scene.amount(term) is some(a) and meaning.applied(operator, a, constant) == amount
    }
  }

  @step(:apply(operator), [term, @add(:constant(constant), false)])
}

fn Draft.expect_equal(edit self, a: Size, b: Size) {
  proved require a < @terms.size and b < @terms.size
  claim @extends(old self) and @read_count == old @read_count
  claim every scene: Scene {
    if @allows(scene) and @varies[a] {
      scene.amount(a) is not none and scene.amount(a) == scene.amount(b)
    }
  }

  _ = @step(:expect_nonzero, [@step(:apply(:equal), [a, b])])
}

// An argument that varies has to be the one that the recorded call has.
fn Draft.read_call(edit self, arguments: [Size]) -> Size? {
  proved require @has_terms(arguments)
  claim if result is some(term) { @adds_read(old self, term) }
  claim every scene: Scene {
    if result is not none
        and @allows(scene)
        and scene.call.reads.get(old @read_count) is some(made) {
      @pins(arguments, made.operands, scene, 0, arguments.size)
    }
  }

  position = try u8.of(@read_count)
  for at, argument in arguments {
    invariant every scene: Scene {
      if @allows(scene) and scene.call.reads.get(position) is some(made) {
        @pins(arguments, made.operands, scene, 0, at)
      }
    }

    if not @varies[argument] { continue }
    @expect_equal(argument, @step(:fetch(:callee_argument(position, u32(at))), []))
  }

  @read_count += 1
  @add(:input(position), true)
}

// An index that varies has to be the one that the recorded figure has.
fn Draft.read_figure(edit self, program: Program, table_number: u32, indexes: [Size]) -> Size? {
  proved require @has_terms(indexes)
    and indexes.size == meaning.shape_of(program, table_number).size
  claim if result is some(term) { @adds_read(old self, term) }
  claim every scene: Scene {
    if result is not none
        and @allows(scene)
        and scene.call.reads.get(old @read_count) is some(made)
        and meaning.is_figure(program, table_number, made) {
      @pins(indexes, made.operands, scene, 0, indexes.size)
    }
  }

  position = try u8.of(@read_count)
  figure = @step(:fetch(:figure_position(position)), [])
  var offset = @apply_constant(:subtract, figure, program.table_start(table_number))
  for dimension, size in reverse program.tables[table_number].shape {
    invariant every scene: Scene {
      if @allows(scene)
          and scene.call.reads.get(position) is some(made)
          and meaning.is_figure(program, table_number, made) {
        @pins(indexes, made.operands, scene, dimension, indexes.size)
          and if scene.amount(offset) is some(amount) {
            amount
              == meaning.offset_of(program.tables[table_number].shape, made.operands, dimension)
          }
      }
    }

    if @varies[indexes[dimension]] {
      @expect_equal(indexes[dimension], @apply_constant(:remainder, offset, size))
    }

    offset = @apply_constant(:divide, offset, size)
  }

  @read_count += 1
  @add(:input(position), true)
}

// A term that varies is kept even if nothing uses it, since it could fault. One that doesn't vary
// has been run before without a fault.
fn Draft.kept_terms(self) -> List<Bool> {
  claim @keeps_enough(result)

  var is_kept = copy @varies
  is_kept[@result] = true
  for at, term in reverse @terms {
    if is_kept[at] and term is :step(_, operands) {
      for operand in operands { is_kept[operand] = true }
    }
  }

  is_kept
}

// Returns no_trace if there aren't enough registers.
fn Traces.add(edit self, found: Draft?, route: ProofOnly<Route>) -> TraceId {
  proved require if found is some(draft) { draft.stands_for(route) }
  claim result == no_trace or identical(@route_of(result), route)
  claim every id: TraceId {
    identical(@route_of(id), (old self).route_of(id))
      or (id == result and (old self).route_of(id) is none)
  }

  draft = found else return no_trace
  is_kept = draft.kept_terms()
  if is_kept.count(each => each) >= register_count { return no_trace }

  // Each trace's registers run on into the next one's, so that any u8 is a safe index.
  first_register = max(@registers.size - register_count, 0)
  var (trace, values) = draft.to_trace(is_kept, u32(first_register), route)
  trace.split()
  @registers.truncate(first_register)
  @registers.extend(values)
  @registers.grow_by(register_count, 0)
  @traces.push(trace)
  TraceId(u16(@traces.size - 1))
}

// Gives each term that's kept a register. Returns the trace, and what its registers start with.
fn Draft.to_trace(
  self,
  is_kept: [Bool],
  first_register: u32,
  route: ProofOnly<Route>,
) -> (Trace, List<Int>) {
  proved require @keeps_enough(is_kept) and @stands_for(route)
  claim identical(result.0.route, route)
  claim result.0.first_register == first_register and result.0.parts.size == 0
  claim result.1.size == result.0.constants.size and has_constants(result.0.constants, result.1, 0)

  read_count = u8(@read_count)
  var steps = List<Step>(), steps_before = List<u8>()
  var values = List.filled(read_count, 0), register_of = List.filled(@terms.size, u8(0))
  spec var constants: [Value?] = range_list(0, read_count).map(_ => none)
  for at, term in @terms {
    invariant values.size == constants.size and has_constants(constants, values, 0)

    // Each term that's kept becomes the same equation between registers.
    invariant every earlier in 0..at {
      if is_kept[earlier] {
        is_placed(@terms[earlier], register_of[earlier], register_of, steps, constants)
      }
    }

    if not is_kept[at] { continue }

    register_of[at] = u8(values.size)
    match term {
      :input(position) => {
        register_of[at] = position
        steps_before.push(u8(steps.size))
      }
      :constant(value) => {
        values.push(value)
        spec constants = constants + [value]
      }
      :step(action, operands) => {
        var step = Step { action, operands: [0; 3], target: register_of[at] }
        for n, operand in operands { step.operands[n] = register_of[operand] }
        steps.push(step)
        values.push(0)
        spec constants = constants + [none]
      }
    }
  }

  proof trace_computes(route, self, is_kept, register_of, steps, constants)
  trace = Trace {
    steps,
    steps_before,
    first_register,
    read_count,
    result: register_of[@result],
    constants: proof_only(constants),
    route: proof_only(route),
  }

  (trace, values)
}

// Returns the values that the trace's last additions add up, and all of its other steps. An
// addition that anything else uses counts as one value.
fn Trace.find_addends(self) -> (List<u8>, List<Step>) {
  claim is_laid_out(result.1, @read_count, @constants)
    and is_complete(result.1, @read_count, @constants)
  claim every step in result.1 { @steps.has(step) }
  claim if @route is some(route) { computes(route, @read_count, @constants, result.1, result.0) }

  var addends: List<u8> = [@result], steps = copy @steps, is_needed = [false; register_count]
  for at in reverse 0..@steps.size {
    invariant is_laid_out(steps, @read_count, @constants)
      and is_complete(steps, @read_count, @constants)
    invariant every later in at..steps.size {
      every n in 0..input_count(steps[later].action) { is_needed[steps[later].operands[n]] }
    }

    // What's left of the steps, and the addends, still give the bytecode's value.
    invariant if @route is some(route) { computes(route, @read_count, @constants, steps, addends) }

    step = steps[at]
    if step.action is :apply(:add)
        and not is_needed[step.target]
        and addends.find(step.target) is some(place)
        and not addends[place + 1..].has(step.target) {
      proof if @route is some(route) {
        leave_out_addition(
          route,
          @read_count,
          @constants,
          steps,
          step,
          steps.without(at),
          addends,
          place,
        )
      }

      _ = steps.remove(at)
      _ = addends.remove(place)
      addends.extend([step.operands[0], step.operands[1]])
    } else {
      for each in step.inputs() { is_needed[each] = true }
    }
  }

  (addends, steps)
}

// Notes whether a trace is a sum, and which of its parts can be rerun alone.
fn Trace.split(edit self) {
  proved require @parts.size == 0

  (addends, other_steps) = @find_addends()
  if addends.size > most_addends { return }

  read_count = @read_count
  reads = List.filled_by(read_count, at => u8(at))
  @is_sum = other_steps.is_empty() and addends.sorted() == reads
  proof if @is_sum and @route is some(route) {
    only_additions(route, read_count, @constants, addends, reads)
  }

  if addends.size < 2 { return }

  (@addends, @other_steps) = (addends, proof_only(other_steps))
  if @is_sum { return }

  // A part is run twice, so it only pays if it's short.
  @parts = List.filled_by(read_count, position => {
    part = part_for(position, read_count, @addends, other_steps, @constants)
    if 2 * part.steps.size < @steps.size { part } else { Part {} }
  })
}

fn part_for(
  position: Size,
  read_count: Size,
  addends: [u8],
  steps: [Step],
  constants: ProofOnly<List<Value?>>,
) -> Part {
  proved require position < read_count
    and is_laid_out(steps, read_count, constants)
    and is_complete(steps, read_count, constants)
  claim is_laid_out(result.steps, read_count, constants)
    and every each in result.reads { each < read_count }
  claim result.reads.is_empty() or result.covers(position, steps, addends, constants)

  var is_used = [false; register_count]
  is_used[position] = true
  for at, step in steps {
    invariant follows_read(is_used, position, steps[..at])

    is_used[step.target] = step.inputs().any(each => is_used[each])
  }

  [addend] = addends.filter(each => is_used[each]) else return Part {}

  spec moves = is_used
  for at, step in reverse steps {
    invariant every each in 0..register_count {
      if moves[each] { is_used[each] }
    }

    invariant every later in at..steps.size {
      if is_used[steps[later].target] { uses_only(steps[later], is_used) }
    }

    if not is_used[step.target] { continue }
    for each in step.inputs() { is_used[each] = true }
  }

  reads = List.filled_by(read_count, at => u8(at)).filter(each => is_used[each])
  kept = steps.filter(step => is_used[step.target])
  prove every each: u8 {
    if is_used[each] and writes(steps, each) { writes(kept, each) }
  }

  prove every step in kept { uses_only(step, is_used) }
  prove every each: u8 {
    if is_used[each] and each < read_count { reads.has(each) }
  }

  Part { steps: kept, reads, addend, moves: proof_only(moves) }
}

fn Step.inputs(self) -> [u8] {
  @operands[
    ..match @action {
      :fetch(_) => 0
      :expect_zero | :expect_nonzero => 1
      :apply(_) => 2
      :scale(_) => 3
    }
  ]
}
