// Takes detours and needlessly dear steps out of a plan. The quick mode makes them as it gropes for
// the goal, and the cheapest has no reason to avoid those that cost nothing.
part proofs/detours

import ./states { State }
import ./task { Route, Task, are_below, has_all }

// Removing a detour can make an earlier step pointless, so this goes on until a pass finds none.
pub fn remove(task: Task, take plan: List<Size>) -> List<Size> {
  proved require task.is_plan(task.start, plan)
  claim never panics
  claim terminates
  claim task.is_plan(task.start, result) and is_lean(task, result)
  claim are_below(result, task.operators.size)
  claim task.cost_of(result) <= task.cost_of(old plan)

  var steps = plan
  loop {
    decreases steps.size

    size_before = steps.size
    steps = shorten(task, straighten(task, steps))
    proof a_plan_uses_operators(task, task.start, steps)
    if steps.size == size_before { return steps }
  }
}

// Stops as soon as the goal holds, and drops the steps that only come back to an earlier state.
// Those may be impossible to leave out one at a time, as when one step undoes two others.
fn straighten(task: Task, plan: [Size]) -> List<Size> {
  proved require task.is_plan(task.start, plan)
  claim never panics
  claim terminates
  claim task.is_plan(task.start, result) and result.size <= plan.size
  claim ends_at_the_goal(task, result) and task.cost_of(result) <= task.cost_of(plan)

  // A long plan's states would take too much memory, so only their hashes are kept.
  var kept = List<Size>(), state = copy task.start, seen = Set<u64>.of([states.hash(task.start)])
  var unmet = List<Size>()
  for at, step in plan {
    invariant leads_to(task, task.start, kept, state) and task.is_plan(state, plan[at..])
    invariant kept.size <= at and task.cost_of(kept) <= task.cost_of(plan[..at])

    // The goal didn't hold before any step that was kept, and cutting out a loop can't change that.
    invariant ends_at_the_goal(task, kept)

    proof a_plan_goes_on(task, task.start, kept, state, [])
    if is_goal_yet(task, state, edit unmet) { return kept }
    proof a_step_leads_on(task, task.start, kept, state, step)
    task.operators[step].apply(edit state)
    kept.push(step)
    if not seen.add(states.hash(state)) { kept.truncate(steps_until(task, kept, state)) }
  }

  kept
}

// It keeps the goal facts that it's waiting for, to save going through the whole goal at each step.
fn is_goal_yet(task: Task, state: State, edit unmet: List<Size>) -> Bool {
  proved require state.size == task.start.size and every fact in unmet { task.goal.has(fact) }
  claim never panics
  claim terminates
  claim result == has_all(state, task.goal) and every fact in unmet { task.goal.has(fact) }

  while unmet.last() is some(fact) {
    if not states.holds(state, fact) { return false }
    unmet.pop()
  }

  unmet = task.goal.filter(fact => not states.holds(state, fact))
  unmet.is_empty()
}

// Returns how many of the steps it takes to first get to the state that they end at.
fn steps_until(task: Task, steps: [Size], end: State) -> Size {
  proved require leads_to(task, task.start, steps, end)
  claim never panics
  claim result <= steps.size and leads_to(task, task.start, steps[..result], end)

  var state = copy task.start
  for at, step in steps {
    if state == end { return at }
    proof a_step_leads_on(task, task.start, steps[..at], state, step)
    task.operators[step].apply(edit state)
  }

  steps.size
}

// Tries to do without each step in turn, along with the later ones that then can't run.
fn shorten(task: Task, take plan: List<Size>) -> List<Size> {
  proved require task.is_plan(task.start, plan)
  claim never panics
  claim terminates
  claim task.is_plan(task.start, result) and result.size <= old plan.size
  claim if result.size == old plan.size {
    result == old plan and are_needed(task, result, result.size)
  }

  claim task.cost_of(result) <= task.cost_of(old plan)

  var steps = plan, state = copy task.start, done = 0
  while done < steps.size {
    // The steps that are done lead to `state`, and the rest are a plan from there.
    invariant leads_to(task, task.start, steps[..done], state)
      and task.is_plan(state, steps[done..])
    invariant 0 <= done <= steps.size <= old plan.size and state.size == task.start.size
    invariant if steps.size == old plan.size { steps == old plan and are_needed(task, steps, done) }
    decreases steps.size - done

    proof a_plan_uses_operators(task, state, steps[done..])
    if what_still_runs(task, state, steps[done + 1..]) is some(rest) {
      steps.truncate(done)
      steps.append(rest)
    } else {
      proof a_plan_goes_on(task, task.start, steps[..done], state, steps[done + 1..])
      proof a_step_leads_on(task, task.start, steps[..done], state, steps[done])
      task.operators[steps[done]].apply(edit state)
      done += 1
    }
  }

  steps
}

// Swaps each step for a cheaper one that adds one of the same facts, where the plan still works.
pub fn economize(task: Task, plan: [Size]) -> List<Size> {
  proved require task.is_plan(task.start, plan)
  claim never panics
  claim terminates
  claim task.is_plan(task.start, result) and task.cost_of(result) <= task.cost_of(plan)

  var done = List<Size>(), state = copy task.start, rest = copy plan
  loop {
    invariant task.cost_of(done) + task.cost_of(rest) <= task.cost_of(plan)
    decreases rest.size

    rest = with_a_cheap_start(task, state, rest)
    proof a_plan_goes_on(task, task.start, done, state, rest)
    if rest.is_empty() { return done }
    proof a_step_leads_on(task, task.start, done, state, rest[0])
    step = rest.remove(0)
    task.operators[step].apply(edit state)
    done.push(step)
  }
}

fn with_a_cheap_start(task: Task, state: State, plan: [Size]) -> List<Size> {
  proved require state.size == task.start.size and task.is_plan(state, plan)
  claim never panics
  claim task.is_plan(state, result) and result.size <= plan.size
  claim task.cost_of(result) <= task.cost_of(plan)

  first = plan.first() else return []
  proof a_plan_uses_operators(task, state, plan)
  var best = copy plan, least_cost = task.operators[first].cost
  for fact in task.operators[first].adds {
    invariant task.cost_of(best) <= task.cost_of(plan)

    for other in task.adders[fact] {
      operator = task.operators[other]
      if operator.cost >= least_cost or not operator.can_run(state) { continue }
      swapped = [other] + plan[1..]
      prove task.cost_of(swapped) == operator.cost + task.cost_of(plan[1..])
      prove task.cost_of(plan) == task.operators[first].cost + task.cost_of(plan[1..])
      best = what_still_runs(task, state, swapped) else continue
      least_cost = operator.cost
    }
  }

  best
}

// Returns the steps that can run when their turn comes, if those are enough to reach the goal.
pub fn what_still_runs(task: Task, start: State, steps: [Size]) -> List<Size>? {
  proved require start.size == task.start.size and are_below(steps, task.operators.size)
  claim never panics
  claim if task.is_plan(start, steps) { result is not none }
  claim if result is some(rest) {
    task.is_plan(start, rest)
      and rest.size <= steps.size
      and task.cost_of(rest) <= task.cost_of(steps)
  }

  var state = copy start, kept = List<Size>()
  for at, step in steps {
    invariant task.cost_of(kept) <= task.cost_of(steps[..at])
    invariant if task.is_plan(start, steps) { task.is_plan(state, steps[at..]) }

    if not task.operators[step].can_run(state) { continue }
    proof a_step_leads_on(task, start, kept, state, step)
    task.operators[step].apply(edit state)
    kept.push(step)
  }

  proof a_plan_goes_on(task, start, kept, state, [])
  if task.is_goal(state) { kept } else { none }
}

pub spec fn is_lean(task: Task, steps: [Size]) -> Bool {
  are_needed(task, steps, steps.size) and ends_at_the_goal(task, steps)
}

// Whether the steps don't go on once they've reached the goal.
spec fn ends_at_the_goal(task: Task, steps: [Size]) -> Bool {
  every count in 0..steps.size { not task.is_plan(task.start, steps[..count]) }
}

// Whether none of the first `count` steps could be left out.
spec fn are_needed(task: Task, steps: [Size], count: Int) -> Bool {
  every turn in 0..steps.size {
    if turn < count { not task.is_plan(task.start, steps.without(turn)) }
  }
}
