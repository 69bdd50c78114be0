// Why `compile` keeps its claims. A queue here is a list of nodes, which stands for a queue of
// their values. The compiler works backward, so `rest` is the end of the program, and `before` and
// `after` are the counts of uses before and after it picks the instruction that precedes `rest`.
part of compiler

// Whether `rest` finishes the formula from this queue, and the counts say just what's left to pick.
spec fn is_on_track(formula: Formula, rest: [Instruction], counts: [Int], queue: [NodeId]) -> Bool {
  outcome_from(formula, rest, queue) == formula.value()
    and worked_out(rest, expressions_of(formula.nodes, queue))
      == expression_of(formula.nodes, formula.root)
    and leaves_one_value(rest, queue.size)
    and is_tally(formula, counts, queue)
    and has_work_left(formula, rest, counts)
}

proof fn stays_on_track(
  formula: Formula,
  first: Instruction,
  rest: [Instruction],
  before: [Int],
  after: [Int],
  queue: [NodeId],
  id: NodeId,
) {
  require produces(formula, first, queue, id), is_counted(formula, first, before, after, id)
  require is_on_track(formula, rest, before, queue[first.takes()..] + [id])
  claim is_on_track(formula, [first] + rest, after, queue)

  step_back(formula, first, rest, queue, id)
  expression_back(formula, first, rest, queue, id)
  tally_back(formula, first, before, after, queue, id)
  work_back(formula, first, rest, before, after, queue, id)
}

// Whether `rest` is the last `size` instructions of a level, which take a row, and then `later`.
spec fn has_part_of_level(
  rest: [Instruction],
  later: [Instruction],
  size: Int,
  row_size: Int,
) -> Bool {
  size >= 0
    and rest.size == size + later.size
    and rest[size..] == later
    and takes_row(rest[..size], row_size)
}

// ## The answer

spec fn all_have_values(formula: Formula, queue: [NodeId]) -> Bool {
  every id in queue { formula.value_of(id) is not none }
}

spec fn values_of(formula: Formula, queue: [NodeId]) -> [Int] {
  queue.map(id => formula.value_of(id) else 0)
}

// The answer that the rest of a program gives from this queue. If a node in it has no value, the
// machine faulted on the way here.
spec fn outcome_from(formula: Formula, rest: [Instruction], queue: [NodeId]) -> Int? {
  if all_have_values(formula, queue) { outcome(rest, values_of(formula, queue)) } else { none }
}

// Whether the instruction appends the node `id` when it meets this queue.
spec fn produces(formula: Formula, instruction: Instruction, queue: [NodeId], id: NodeId) -> Bool {
  if id >= formula.nodes.size or instruction.needs() > queue.size { return false }
  node = formula.nodes[id]
  match instruction {
    :load(number) => node == :number(number) or node == :named_number(number)
    :copy(place) => queue[place] == id
    :rotate => queue[0] == id
    :negate => node == :negate(queue[0])
    :binary(operator) => node == :binary(operator, queue[0], queue[1])
  }
}

// Starting one instruction earlier, from the queue that it meets, gives the same answer.
proof fn step_back(
  formula: Formula,
  first: Instruction,
  rest: [Instruction],
  queue: [NodeId],
  id: NodeId,
) {
  require produces(formula, first, queue, id)

  claim outcome_from(formula, [first] + rest, queue)
    == outcome_from(formula, rest, queue[first.takes()..] + [id])

  values = values_of(formula, queue)
  if all_have_values(formula, queue) { prove first.appends(values) == formula.value_of(id) }
}

// ## The order of operands

proof fn expression_back(
  formula: Formula,
  first: Instruction,
  rest: [Instruction],
  queue: [NodeId],
  id: NodeId,
) {
  require produces(formula, first, queue, id)

  claim worked_out([first] + rest, expressions_of(formula.nodes, queue))
    == worked_out(rest, expressions_of(formula.nodes, queue[first.takes()..] + [id]))
}

// ## Each value is computed once

// The uses of `id` by the nodes from `first` on that are still to be computed.
spec fn pending_uses(formula: Formula, counts: [Int], first: Int, id: Int) -> Int {
  decreases counts.size - first
  claim result >= 0

  count = counts.get(first) else return 0
  user = formula.nodes.get(first) else return 0
  pending_uses(formula, counts, first + 1, id)
    + if count > 0 { user.operands().count_of(id) } else { 0 }
}

// Each count is the value's places in the queue, plus its uses by what's still to be computed.
spec fn is_tally(formula: Formula, counts: [Int], queue: [NodeId]) -> Bool {
  counts.size == formula.nodes.size
    and (every id in queue { id < counts.size })
    and every id in 0..counts.size {
      counts[id] == queue.count(each => each == id) + pending_uses(formula, counts, id + 1, id)
    }
}

// Whether picking the instruction for `id` takes the counts from `before` to `after`.
spec fn is_counted(
  formula: Formula,
  instruction: Instruction,
  before: [Int],
  after: [Int],
  id: NodeId,
) -> Bool {
  count = before.get(id) else return false
  node = formula.nodes.get(id) else return false
  is_shared = count > 1 and node is not :number(_)
  (instruction is :copy(_) | :rotate) == is_shared
    and after == if instruction is :rotate { before } else { before.with_item_at(id, count - 1) }
}

spec fn has_work_left(formula: Formula, rest: [Instruction], counts: [Int]) -> Bool {
  every work: Instruction {
    if work is not :copy(_) | :rotate {
      rest.count_of(work) + times_needed(formula, work, counts)
        == times_needed(formula, work, use_counts_of(formula))
    }
  }
}

proof fn tally_at_start(formula: Formula) {
  claim is_tally(formula, use_counts_of(formula), [formula.root])

  prove every id in 0..formula.nodes.size {
    formula.use_count(id)
      == pending_uses(formula, use_counts_of(formula), id + 1, id)
        + if id == formula.root { 1 } else { 0 }
  } by {
    pending_at_start(formula, id + 1, id)
  }
}

proof fn pending_at_start(formula: Formula, first: Int, id: Int) {
  require first >= 0
  decreases formula.nodes.size - first
  claim formula.uses_from(first, id)
    == pending_uses(formula, use_counts_of(formula), first, id)
      + if id == formula.root { 1 } else { 0 }

  if first < formula.nodes.size { pending_at_start(formula, first + 1, id) }
}

// Lowering a count to zero withdraws that node's uses of its operands.
proof fn pending_after_use(formula: Formula, counts: [Int], used: NodeId, first: Int, id: Int) {
  require counts.size == formula.nodes.size, used < counts.size, first >= 0
  decreases counts.size - first
  claim pending_uses(formula, counts.with_item_at(used, counts[used] - 1), first, id)
    == pending_uses(formula, counts, first, id)
      - if counts[used] == 1 and first <= used {
        formula.nodes[used].operands().count_of(id)
      } else {
        0
      }

  if first < counts.size { pending_after_use(formula, counts, used, first + 1, id) }
}

proof fn tally_back(
  formula: Formula,
  first: Instruction,
  before: [Int],
  after: [Int],
  queue: [NodeId],
  id: NodeId,
) {
  require produces(formula, first, queue, id), is_counted(formula, first, before, after, id)
  require is_tally(formula, before, queue[first.takes()..] + [id])
  claim is_tally(formula, after, queue)

  prove before[id] >= 1
  prove every other in 0..after.size {
    after[other]
      == queue.count(each => each == other) + pending_uses(formula, after, other + 1, other)
  } by {
    pending_after_use(formula, before, id, other + 1, other)
  }
}

proof fn work_back(
  formula: Formula,
  first: Instruction,
  rest: [Instruction],
  before: [Int],
  after: [Int],
  queue: [NodeId],
  id: NodeId,
) {
  require produces(formula, first, queue, id), is_counted(formula, first, before, after, id)
  require is_tally(formula, before, queue[first.takes()..] + [id])
  require has_work_left(formula, rest, before)
  claim has_work_left(formula, [first] + rest, after)

  if first is not :rotate {
    prove every work: Instruction {
      times_needed(formula, work, after)
        == times_needed(formula, work, before)
          - if work == first and first is not :copy(_) { 1 } else { 0 }
    } by {
      times_after_use(formula, work, before, id)
    }
  }
}

proof fn times_after_use(formula: Formula, work: Instruction, counts: [Int], id: NodeId) {
  require counts.size == formula.nodes.size, id < counts.size, counts[id] >= 1

  spec node = formula.nodes[id]
  claim times_needed(formula, work, counts.with_item_at(id, counts[id] - 1))
    == times_needed(formula, work, counts)
      - if computes(work, node) and (counts[id] == 1 or node is :number(_)) { 1 } else { 0 }
}

proof fn tally_at_end(formula: Formula, counts: [Int]) {
  require is_tally(formula, counts, [])
  claim every count in counts { count == 0 }
  claim every work: Instruction { times_needed(formula, work, counts) == 0 }

  nothing_pending(formula, counts, [], 0)
}

// Nothing from `first` on is needed any more, unless the queue has one of those nodes.
proof fn nothing_pending(formula: Formula, counts: [Int], queue: [NodeId], first: Int) {
  require is_tally(formula, counts, queue), first >= 0, every id in queue { id < first }
  decreases counts.size - first
  claim every id in first..counts.size { counts[id] == 0 }
  claim every id: Int { pending_uses(formula, counts, first, id) == 0 }

  if first < counts.size { nothing_pending(formula, counts, queue, first + 1) }
}

// ## Every level makes progress

// Whether each of the row's values is there just once, and has another use still to come.
spec fn are_all_waiting(row: [NodeId], counts: [Int]) -> Bool {
  every id in row {
    id < counts.size and counts[id] > 1 and row.count(each => each == id) == 1
  }
}

// Whether a level has lowered the total of the counts, or else has only rotated `size` values.
spec fn has_supplied_or_rotated(counts: [Int], total: Int, row: [NodeId], size: Int) -> Bool {
  counts.sum() < total
    or (counts.sum() == total and row.size == size and are_all_waiting(row, counts))
}

proof fn progress_back(
  formula: Formula,
  first: Instruction,
  before: [Int],
  after: [Int],
  total: Int,
  row: [NodeId],
  size: Int,
  id: NodeId,
) {
  require produces(formula, first, row, id), is_counted(formula, first, before, after, id)
  require has_supplied_or_rotated(before, total, row[first.takes()..], size)
  require if first is :rotate { not row[1..].has(id) }
  claim has_supplied_or_rotated(after, total, row, size + 1)
}

// The latest node in a row has no user that's still to be computed, so it doesn't have to wait.
proof fn some_value_is_ready(formula: Formula, counts: [Int], row: [NodeId]) {
  require is_tally(formula, counts, row)
  require row.size <= Size.max_items()  // `max` is ordinary code, so it takes no longer list.
  claim row.is_empty() or not are_all_waiting(row, counts)
  claim counts.sum() >= 0

  if row.max() is some(latest) { nothing_pending(formula, counts, row, latest + 1) }
}
