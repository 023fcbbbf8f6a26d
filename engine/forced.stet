// Finds a step that can be taken without trying any other. A setup tool has many steps that don't
// affect each other, and this saves searching through every order of them.
part proofs/forced

import ./states
import ./task { Route, Task, are_below, has_all }

// Returns the first operator that can run now, that every plan has to use, and that's never worse
// for being done early.
pub fn forced_step(task: Task, state: [u64]) -> Size? {
  proved require state.size == task.start.size
  claim never panics
  claim terminates
  claim if result is some(number) { is_forced(task, state, number) }

  var needed = copy task.goal, is_seen = List.filled(task.operators.size, false)
  var first: Size? = none
  while needed.pop() is some(fact) {
    // Each of these holds at some point in every plan, so an only way to one can't be avoided.
    invariant every other in needed { is_needed(task, state, other) }
    invariant are_below(needed, task.fact_count()) and is_seen.size == task.operators.size
    decreases (is_seen.count(seen => not seen), needed.size)

    if states.holds(state, fact) { continue }
    [number] = task.adders[fact] else continue
    if replace(edit is_seen[number], true) { continue }

    proof an_only_adder_is_used(task, state, fact, number)
    operator = task.operators[number]
    if not operator.can_run(state) {
      needed.extend(operator.requires)
    } else if operator.removes.is_empty() and operator.adds.all(added => task.is_lasting[added]) {
      first = min(first else number, number)
    }
  }

  first
}

pub spec fn is_forced(task: Task, state: [u64], number: Size) -> Bool {
  is_harmless(task, number)
    and has_all(state, task.operators[number].requires)
    and is_used(task, state, number)
}
