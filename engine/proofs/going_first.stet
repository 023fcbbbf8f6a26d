// Why a part can be planned first, on its own. Take any plan for the whole task. The steps that are
// the part's make a plan for its subtask, and the others still work after the part's own plan.
part of parts

// Any cost, even one that's too large for an Int.
pub spec data Bound { cost: Int }

// Whether plans from one world cost at least `spent` more than the cheapest from another.
pub spec fn carries_bounds(task: Task, from: [u64], to: [u64], spent: Int) -> Bool {
  opaque

  every bound: Bound {
    if task.is_lower_bound(to, bound.cost) { task.is_lower_bound(from, bound.cost + spent) }
  }
}

pub proof fn a_part_can_go_first(
  subtask: Subtask,
  task: Task,
  world: [u64],
  after: [u64],
  cost: Int,
) {
  require subtask.mirrors(task, world), subtask.finishes(task, world, after)
  require subtask.origin.stands_alone(task, world, after), after.size == world.size
  require cost == 0 or subtask.task.is_lower_bound(subtask.task.start, cost)
  claim carries_bounds(task, world, after, cost)

  prove subtask.task.is_lower_bound(subtask.task.start, cost)
  prove every bound: Bound {
    if task.is_lower_bound(after, bound.cost) { task.is_lower_bound(world, bound.cost + cost) }
  } by {
    prove every route: Route {
      if task.is_plan(world, route.steps) { bound.cost + cost <= task.cost_of(route.steps) }
    } by {
      the_part_pays(subtask, task, world, subtask.task.start, world, route.steps, cost)
      the_others_still_work(subtask.origin, task, world, after, world, after, route.steps)
    }
  }
}

pub proof fn a_dead_end_carries_over(subtask: Subtask, task: Task, world: [u64]) {
  require subtask.mirrors(task, world)
  claim if subtask.task.is_dead_end(subtask.task.start) { task.is_dead_end(world) }

  prove every route: Route {
    if task.is_plan(world, route.steps) { not subtask.task.is_dead_end(subtask.task.start) }
  } by {
    the_part_pays(
      subtask,
      task,
      world,
      subtask.task.start,
      world,
      route.steps,
      task.cost_of(route.steps) + 1,
    )
  }
}

spec fn Part.other_steps(self, task: Task, steps: [Size]) -> [Size] {
  claim task.cost_of(result) >= 0

  first = steps.first() else return []
  rest = @other_steps(task, steps[1..])
  if @operators.has(first) { rest } else { [first] + rest }
}

// Whether a state of the subtask has each of its facts that a state of the whole task does.
spec fn Subtask.keeps_up(self, small: [u64], state: [u64]) -> Bool {
  @facts.size <= 64 * small.size and every number in 0..@facts.size {
    if states.has(state, @facts.key_at(number)) { states.has(small, number) }
  }
}

proof fn the_part_pays(
  subtask: Subtask,
  task: Task,
  world: [u64],
  small: [u64],
  state: [u64],
  steps: [Size],
  bound: Int,
) {
  require subtask.mirrors(task, world), subtask.keeps_up(small, state), task.is_plan(state, steps)
  claim if subtask.task.is_lower_bound(small, bound) {
    bound + task.cost_of(subtask.origin.other_steps(task, steps)) <= task.cost_of(steps)
  }

  decreases steps.size

  if steps.size == 0 { return }

  first = steps[0]
  next = task.operators[first].after(state)
  if subtask.task.operators.find_where(operator => operator.source == first) is some(number) {
    operator = subtask.task.operators[number]
    prove stands_for(operator, task, subtask.facts) and subtask.origin.operators.has(first)
    a_step_lowers_a_bound(subtask.task, small, bound, number)
    the_part_pays(
      subtask,
      task,
      world,
      operator.after(small),
      next,
      steps[1..],
      bound - operator.cost,
    )
  } else {
    an_outsider_changes_nothing(subtask.origin, task, world, first)
    the_part_pays(subtask, task, world, small, next, steps[1..], bound)
  }
}

proof fn an_outsider_changes_nothing(piece: Part, task: Task, world: [u64], number: Size) {
  require piece.is_closed(task, world),
    number < task.operators.size,
    not piece.operators.has(number)
  claim every fact in task.operators[number].adds { not piece.facts.has(fact) }
  claim every fact in task.operators[number].removes {
    not piece.facts.has(fact) or never_holds(task, world, fact)
  }
}

// Whether `ahead`, in which the part is finished, has all that the other steps need from `state`.
spec fn Part.can_follow(
  self,
  task: Task,
  world: [u64],
  after: [u64],
  state: [u64],
  ahead: [u64],
) -> Bool {
  ahead.size == state.size and every fact: Size {
    is_own = @facts.has(fact) and not never_holds(task, world, fact)
    (if states.has(state, fact) { is_own or states.has(ahead, fact) })
      and (if always_holds(task, world, fact) or always_holds(task, after, fact) {
        states.has(ahead, fact)
      })
      and if is_own and task.goal.has(fact) { states.has(ahead, fact) }
  }
}

proof fn the_others_still_work(
  piece: Part,
  task: Task,
  world: [u64],
  after: [u64],
  state: [u64],
  ahead: [u64],
  steps: [Size],
) {
  require piece.is_closed(task, world), piece.stands_alone(task, world, after)
  require piece.can_follow(task, world, after, state, ahead), task.is_plan(state, steps)
  claim task.is_plan(ahead, piece.other_steps(task, steps))
  decreases steps.size

  if steps.first() is some(first) {
    operator = task.operators[first]
    if piece.operators.has(first) {
      the_others_still_work(piece, task, world, after, operator.after(state), ahead, steps[1..])
    } else {
      an_outsider_changes_nothing(piece, task, world, first)
      prove task.can_all_run(ahead, [first])
      the_others_still_work(
        piece,
        task,
        world,
        after,
        operator.after(state),
        operator.after(ahead),
        steps[1..],
      )
    }
  }
}
