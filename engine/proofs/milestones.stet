// Why a milestone can join the goal. Until a plan adds it, all that holds is at a distance of 0,
// which some goal fact isn't. Once it's added, nothing removes it.
part of milestones

pub spec fn has_same_plans(task: Task, other: Task) -> Bool {
  opaque

  every route: Route {
    task.is_plan(task.start, route.steps) == other.is_plan(other.start, route.steps)
      and task.cost_of(route.steps) == other.cost_of(route.steps)
  }
}

spec fn is_milestone(task: Task, fact: Size) -> Bool {
  opaque

  every route: Route {
    if task.is_plan(task.start, route.steps) { ends_with(task, task.start, route.steps, fact) }
  }
}

spec fn ends_with(task: Task, state: [u64], steps: [Size], fact: Size) -> Bool {
  first = steps.first() else return states.has(state, fact)
  first < task.operators.size
    and ends_with(task, task.operators[first].after(state), steps[1..], fact)
}

// Whether these are distances at which only the ways to a lasting fact cost anything.
spec fn charges_for(task: Task, distances: [Distance], costs: [Size], fact: Size) -> Bool {
  is_consistent(task, distances, costs)
    and fact < task.is_lasting.size
    and task.is_lasting[fact]
    and every number, operator in task.operators {
      number < costs.size and (costs[number] == 0 or operator.adds.has(fact))
    }
}

spec fn is_free(distances: [Distance], state: [u64]) -> Bool {
  every fact in 0..distances.size {
    if states.has(state, fact) { distances[fact] == 0 }
  }
}

proof fn it_is_a_milestone(
  task: Task,
  distances: [Distance],
  costs: [Size],
  fact: Size,
  beyond: Size,
) {
  require charges_for(task, distances, costs, fact), is_free(distances, task.start)
  require task.goal.has(beyond), beyond < distances.size, distances[beyond] > 0
  claim is_milestone(task, fact)

  prove every route: Route {
    if task.is_plan(task.start, route.steps) { ends_with(task, task.start, route.steps, fact) }
  } by {
    a_plan_passes_it(task, distances, costs, fact, beyond, task.start, route.steps)
  }
}

proof fn a_plan_passes_it(
  task: Task,
  distances: [Distance],
  costs: [Size],
  fact: Size,
  beyond: Size,
  state: [u64],
  steps: [Size],
) {
  require charges_for(task, distances, costs, fact), task.is_plan(state, steps)
  require task.goal.has(beyond), beyond < distances.size, distances[beyond] > 0
  require state.size == task.start.size, states.has(state, fact) or is_free(distances, state)
  claim ends_with(task, state, steps, fact)
  decreases steps.size

  if steps.first() is some(first) {
    next = task.operators[first].after(state)
    a_plan_passes_it(task, distances, costs, fact, beyond, next, steps[1..])
  }
}

proof fn milestones_change_no_plan(task: Task, fuller: Task, facts: [Size]) {
  require fuller.operators == task.operators, fuller.goal == task.goal + facts
  require fuller.start == task.start, every fact in facts { is_milestone(task, fact) }
  claim has_same_plans(task, fuller)

  prove every route: Route {
    task.is_plan(task.start, route.steps) == fuller.is_plan(fuller.start, route.steps)
      and task.cost_of(route.steps) == fuller.cost_of(route.steps)
  } by {
    only_the_end_differs(task, fuller, facts, task.start, route.steps)
  }
}

proof fn only_the_end_differs(
  task: Task,
  fuller: Task,
  facts: [Size],
  state: [u64],
  steps: [Size],
) {
  require fuller.operators == task.operators, fuller.goal == task.goal + facts
  claim fuller.cost_of(steps) == task.cost_of(steps)
  claim fuller.is_plan(state, steps)
    == (task.is_plan(state, steps) and every fact in facts { ends_with(task, state, steps, fact) })
  decreases steps.size

  if steps.first() is some(first) {
    next = if first < task.operators.size { task.operators[first].after(state) } else { state }
    only_the_end_differs(task, fuller, facts, next, steps[1..])
  }
}
