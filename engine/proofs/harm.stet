// Why a part can go first, if no other operator requires a fact that its plan has harmed. Take any
// plan for the whole task, and skip the harmed operators. The rest still work after the part's own
// plan, and undo none of the goal facts that only that plan has reached.
part of parts

spec fn Harm.extends(self, earlier: Harm) -> Bool {
  starts_with(@facts, earlier.facts)
    and every number in earlier.operators { @operators.has(number) }
}

// Whether it has the facts that were lost, and those that its operators add.
spec fn Harm.is_spreading(self, piece: Part, task: Task, world: [u64], after: [u64]) -> Bool {
  (every fact in @facts {
    fact < task.fact_count()
      and (piece.facts.has(fact) or always_holds(task, world, fact))
      and not always_holds(task, after, fact)
      and not never_holds(task, world, fact)
  })
    and (every fact in piece.facts {
      @facts.has(fact) or states.has(after, fact) or not states.has(world, fact)
    })
    and every number in @operators {
      number < task.operators.size
        and are_kept_or_settled(task.operators[number].adds, @facts, task, after)
    }
}

spec fn Harm.has_followed(self, piece: Part, task: Task, fact: Size) -> Bool {
  every number, operator in task.operators {
    if piece.operators.has(number)
        and (operator.requires.has(fact) or (task.goal.has(fact) and operator.removes.has(fact))) {
      @operators.has(number)
    }
  }
}

pub spec fn Harm.is_complete(self, piece: Part, task: Task, world: [u64], after: [u64]) -> Bool {
  @is_spreading(piece, task, world, after)
    and every fact in @facts { @has_followed(piece, task, fact) }
}

// Whether the other operators can do without it: they require none of its facts, and remove none
// that's in the goal, while its own add nothing else that's unsettled.
spec fn Harm.is_contained(self, task: Task, after: [u64]) -> Bool {
  every number, operator in task.operators {
    if @operators.has(number) {
      are_kept_or_settled(operator.adds, @facts, task, after)
    } else {
      (every fact in operator.requires { not @facts.has(fact) })
        and every fact in operator.removes { not (@facts.has(fact) and task.goal.has(fact)) }
    }
  }
}

// Whether `ahead`, in which the part is finished, has all that the other steps need from `state`.
spec fn Harm.can_follow(self, task: Task, after: [u64], state: [u64], ahead: [u64]) -> Bool {
  ahead.size == state.size and every fact: Size {
    is_wanted = if @facts.has(fact) { task.goal.has(fact) } else { states.has(state, fact) }
    if is_wanted or always_holds(task, after, fact) { states.has(ahead, fact) }
  }
}

spec fn Harm.other_steps(self, task: Task, steps: [Size]) -> [Size] {
  claim task.cost_of(result) <= task.cost_of(steps)

  first = steps.first() else return []
  rest = @other_steps(task, steps[1..])
  if @operators.has(first) { rest } else { [first] + rest }
}

pub proof fn a_harmless_part_can_go_first(
  harm: Harm,
  subtask: Subtask,
  task: Task,
  world: [u64],
  after: [u64],
) {
  require subtask.origin.is_closed(task, world), subtask.finishes(task, world, after)
  require harm.is_complete(subtask.origin, task, world, after), after.size == world.size
  require every fact in harm.facts { subtask.origin.has_users(task, world, after, fact) }
  claim carries_bounds(task, world, after, 0)

  prove every fact in harm.facts { subtask.origin.facts.has(fact) }
  prove harm.is_contained(task, after)
  prove every bound: Bound {
    if task.is_lower_bound(after, bound.cost) { task.is_lower_bound(world, bound.cost) }
  } by {
    prove every route: Route {
      if task.is_plan(world, route.steps) { bound.cost <= task.cost_of(route.steps) }
    } by {
      the_rest_still_works(harm, task, after, world, after, route.steps)
    }
  }
}

proof fn the_rest_still_works(
  harm: Harm,
  task: Task,
  after: [u64],
  state: [u64],
  ahead: [u64],
  steps: [Size],
) {
  require harm.is_contained(task, after), harm.can_follow(task, after, state, ahead)
  require task.is_plan(state, steps)
  claim task.is_plan(ahead, harm.other_steps(task, steps))
  decreases steps.size

  if steps.first() is some(first) {
    operator = task.operators[first]
    next = if harm.operators.has(first) { ahead } else { operator.after(ahead) }
    prove harm.operators.has(first) or task.can_all_run(ahead, [first])
    the_rest_still_works(harm, task, after, operator.after(state), next, steps[1..])
  }
}
