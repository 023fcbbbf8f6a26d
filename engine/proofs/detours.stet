// Why a plan can be cut in two, and its second part replaced.
part of detours

// Whether these operators can run in turn from one state, and end at another.
pub spec fn leads_to(task: Task, from: [u64], steps: [Size], to: [u64]) -> Bool {
  first = steps.first() else return from == to
  task.can_all_run(from, [first])
    and leads_to(task, task.operators[first].after(from), steps[1..], to)
}

pub proof fn a_step_leads_on(task: Task, from: [u64], steps: [Size], to: [u64], step: Size) {
  require leads_to(task, from, steps, to), task.can_all_run(to, [step])
  claim leads_to(task, from, steps + [step], task.operators[step].after(to))
  decreases steps.size

  if steps.first() is some(first) {
    a_step_leads_on(task, task.operators[first].after(from), steps[1..], to, step)
  }
}

pub proof fn a_plan_goes_on(task: Task, from: [u64], steps: [Size], to: [u64], rest: [Size]) {
  require leads_to(task, from, steps, to)
  claim task.is_plan(from, steps + rest) == task.is_plan(to, rest)
  decreases steps.size

  if steps.first() is some(first) {
    a_plan_goes_on(task, task.operators[first].after(from), steps[1..], to, rest)
  }
}

pub proof fn a_plan_uses_operators(task: Task, state: [u64], steps: [Size]) {
  require task.is_plan(state, steps)
  claim are_below(steps, task.operators.size)
  decreases steps.size

  if steps.first() is some(first) {
    a_plan_uses_operators(task, task.operators[first].after(state), steps[1..])
  }
}

pub proof fn a_way_uses_operators(task: Task, from: [u64], steps: [Size], to: [u64]) {
  require leads_to(task, from, steps, to)
  claim are_below(steps, task.operators.size)
  decreases steps.size

  if steps.first() is some(first) {
    a_way_uses_operators(task, task.operators[first].after(from), steps[1..], to)
  }
}
