// Why the estimate never overstates. Nothing here relies on the distances being right: any way of
// giving facts progress will do, as long as the operators can pay their charges.
part of lower_bound

spec fn at(amounts: [Size], number: Size) -> Size { amounts.get(number) else 0 }

spec fn total_for(amounts: [Size], steps: [Size]) -> Int { steps.sum(step => at(amounts, step)) }

spec fn most_progress(progress: [Size], facts: [Size]) -> Size {
  claim result == 0 or any fact in facts { at(progress, fact) == result }
  claim every fact in facts { at(progress, fact) <= result }

  last = facts.last() else return 0
  max(most_progress(progress, facts[..facts.size - 1]), at(progress, last))
}

spec fn progress_is_at_most(progress: [Size], state: [u64], limit: Int) -> Bool {
  every fact: Size {
    if states.has(state, fact) { at(progress, fact) <= limit }
  }
}

// Whether an operator's charge covers the progress that it makes by adding a fact.
spec fn is_charged(
  task: Task,
  progress: [Size],
  charges: [Size],
  number: Size,
  fact: Size,
) -> Bool {
  number < task.operators.size
    and at(progress, fact)
      <= most_progress(progress, task.operators[number].requires) + at(charges, number)
}

spec fn charges_cover_progress(task: Task, progress: [Size], charges: [Size]) -> Bool {
  every number, operator in task.operators {
    every fact in operator.adds { is_charged(task, progress, charges, number, fact) }
  }
}

// Whether every plan's cost covers what has been counted, and its steps' unspent costs too.
spec fn is_affordable(task: Task, state: [u64], counted: Int, unspent: [Size]) -> Bool {
  opaque

  every route: Route {
    if task.is_plan(state, route.steps) {
      counted + total_for(unspent, route.steps) <= task.cost_of(route.steps)
    }
  }
}

proof fn a_round_is_affordable(
  task: Task,
  state: [u64],
  counted: Int,
  before: [Size],
  after: [Size],
  progress: [Size],
  charges: [Size],
  target: Size,
) {
  require is_affordable(task, state, counted, before), task.goal.has(target)
  require progress_is_at_most(progress, state, 0), charges_cover_progress(task, progress, charges)
  require every number: Size {
    at(after, number) + at(charges, number) <= at(before, number)
  }

  claim is_affordable(task, state, counted + at(progress, target), after)

  prove every route: Route {
    if task.is_plan(state, route.steps) {
      counted + at(progress, target) + total_for(after, route.steps) <= task.cost_of(route.steps)
    }
  } by {
    plans_pay_for_progress(task, progress, charges, target, state, route.steps, 0)
    prove total_for(after, route.steps) + total_for(charges, route.steps)
      <= total_for(before, route.steps)
  }
}

// No step adds more to a state's progress than its charge, and a plan ends with the target's.
proof fn plans_pay_for_progress(
  task: Task,
  progress: [Size],
  charges: [Size],
  target: Size,
  state: [u64],
  steps: [Size],
  so_far: Int,
) {
  require task.is_plan(state, steps), task.goal.has(target), so_far >= 0
  require progress_is_at_most(progress, state, so_far),
    charges_cover_progress(task, progress, charges)
  claim at(progress, target) <= so_far + total_for(charges, steps)
  decreases steps.size

  if steps.first() is some(first) {
    next = task.operators[first].after(state)
    plans_pay_for_progress(
      task,
      progress,
      charges,
      target,
      next,
      steps[1..],
      so_far + at(charges, first),
    )
  }
}
