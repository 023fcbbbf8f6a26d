// Why a forced step can go first: any plan has it somewhere, and still works with it moved to the
// front, since it removes nothing and nothing removes what it adds.
part of forced

spec fn is_harmless(task: Task, number: Size) -> Bool {
  number < task.operators.size
    and task.operators[number].removes.size == 0
    and every fact in task.operators[number].adds {
      fact < task.is_lasting.size and task.is_lasting[fact]
    }
}

spec fn is_used(task: Task, state: [u64], number: Size) -> Bool {
  opaque

  every route: Route {
    if task.is_plan(state, route.steps) { route.steps.has(number) }
  }
}

spec fn is_needed(task: Task, state: [u64], fact: Size) -> Bool {
  opaque

  every route: Route {
    if task.is_plan(state, route.steps) { is_supplied(task, state, route.steps, fact) }
  }
}

spec fn is_supplied(task: Task, state: [u64], steps: [Size], fact: Size) -> Bool {
  states.has(state, fact) or any step in steps {
    step < task.operators.size and task.operators[step].adds.has(fact)
  }
}

proof fn a_plan_supplies(task: Task, state: [u64], steps: [Size], fact: Size) {
  require task.is_plan(state, steps)
  claim if task.goal.has(fact) or any step in steps {
    step < task.operators.size and task.operators[step].requires.has(fact)
  } {
    is_supplied(task, state, steps, fact)
  }

  decreases steps.size

  if steps.first() is some(first) {
    a_plan_supplies(task, task.operators[first].after(state), steps[1..], fact)
  }
}

proof fn an_only_adder_is_used(task: Task, state: [u64], fact: Size, number: Size) {
  require is_needed(task, state, fact), not states.has(state, fact)
  require fact < task.adders.size, task.adders[fact] == [number]
  claim is_used(task, state, number)
  claim if number < task.operators.size {
    every other in task.operators[number].requires { is_needed(task, state, other) }
  }

  if number < task.operators.size {
    prove every other in task.operators[number].requires { is_needed(task, state, other) } by {
      prove every route: Route {
        if task.is_plan(state, route.steps) { is_supplied(task, state, route.steps, other) }
      } by {
        a_plan_supplies(task, state, route.steps, other)
      }
    }
  }
}

// Returns what's left of a plan once a forced step has been moved to its front and taken.
pub spec fn rest_after(task: Task, state: [u64], number: Size, route: Route) -> [Size] {
  opaque

  require is_forced(task, state, number), task.is_plan(state, route.steps)
  claim task.is_plan(task.operators[number].after(state), result)
  claim result.size < route.steps.size
  claim task.step_cost(number) + task.cost_of(result) <= task.cost_of(route.steps)

  prove route.steps.has(number)
  proof it_can_be_skipped(task, state, task.operators[number].after(state), number, route.steps)

  skipping(task, route.steps, number)
}

spec fn skipping(task: Task, steps: [Size], number: Size) -> [Size] {
  claim result.size <= steps.size and task.cost_of(result) <= task.cost_of(steps)
  claim if steps.has(number) {
    result.size < steps.size
      and task.step_cost(number) + task.cost_of(result) <= task.cost_of(steps)
  }

  first = steps.first() else return []
  rest = skipping(task, steps[1..], number)
  if first == number { rest } else { [first] + rest }
}

// A state that already has what a harmless step adds can follow a plan without that step.
proof fn it_can_be_skipped(task: Task, state: [u64], richer: [u64], number: Size, steps: [Size]) {
  require is_harmless(task, number), task.is_plan(state, steps), richer.size == state.size
  require every fact: Size {
    if states.has(state, fact)
        or (task.operators[number].adds.has(fact) and fact < 64 * state.size) {
      states.has(richer, fact)
    }
  }

  claim task.is_plan(richer, skipping(task, steps, number))
  decreases steps.size

  if steps.first() is some(first) {
    operator = task.operators[first]
    next = if first == number { richer } else { operator.after(richer) }
    it_can_be_skipped(task, operator.after(state), next, number, steps[1..])
  }
}
