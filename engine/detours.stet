// Takes detours out of a plan. The quick mode makes them as it gropes for the goal, and the
// cheapest has no reason to avoid those that cost nothing.
import ./states { State }
import ./task { Task }

// Removing a detour can make an earlier step pointless, so this goes on until a pass finds none.
pub fn remove(task: Task, take plan: List<Size>) -> List<Size> {
  claim task.cost_of(result) <= task.cost_of(old plan)

  var steps = plan
  loop {
    size_before = steps.size
    steps = shorten(task, steps)
    if steps.size == size_before { return steps }
  }
}

// Tries to do without each step in turn, along with the later ones that then can't run.
fn shorten(task: Task, take plan: List<Size>) -> List<Size> {
  claim task.cost_of(result) <= task.cost_of(old plan)

  var steps = plan, state = copy task.start, done = 0
  while done < steps.size {
    if what_still_runs(task, state, steps[done + 1..]) is some(rest) {
      steps.truncate(done)
      steps.append(rest)
    } else {
      task.operators[steps[done]].apply(edit state)
      done += 1
    }
  }

  steps
}

// Returns the steps that can run when their turn comes, if those are enough to reach the goal.
fn what_still_runs(task: Task, start: State, steps: [Size]) -> List<Size>? {
  claim if result is some(rest) { task.cost_of(rest) <= task.cost_of(steps) }

  var state = copy start, kept = List<Size>()
  for at, step in steps {
    invariant task.cost_of(kept) <= task.cost_of(steps[..at])

    if not task.operators[step].can_run(state) { continue }
    task.operators[step].apply(edit state)
    kept.push(step)
  }

  if task.is_goal(state) { kept } else { none }
}
