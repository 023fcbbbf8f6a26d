// Why a list of operators is a plan exactly when its actions are. After each step, the task's state
// and the user's world agree on the facts that were kept, and any other that's needed always holds.
part of catalog

// Whether each fact either was kept, or holds at the start and is removed by no action.
spec fn are_kept_or_fixed<Name: Copy + Owned, Fact: Key + Copy + Owned>(
  facts: [Fact],
  kept: Set<Fact>,
  actions: [Action<Name, Fact>],
  start: Set<Fact>,
) -> Bool {
  every fact in facts {
    kept.has(fact) or (start.has(fact) and is_never_removed(fact, actions))
  }
}

spec fn is_never_removed<Name: Copy + Owned, Fact: Key + Copy + Owned>(
  fact: Fact,
  actions: [Action<Name, Fact>],
) -> Bool {
  every action in actions { not action.removes.has(fact) }
}

// Whether that's so of the goal, and of what these actions require.
spec fn Catalog.has_needs_of(
  self,
  positions: Set<Size>,
  goal: [Fact],
  kept: Set<Fact>,
  start: Set<Fact>,
) -> Bool {
  are_kept_or_fixed(goal, kept, @actions, start) and every position in positions {
    position < @actions.size
      and are_kept_or_fixed(@actions[position].requires, kept, @actions, start)
  }
}

spec fn drops_only_fixed<Name: Copy + Owned, Fact: Key + Copy + Owned>(
  task: Task,
  actions: [Action<Name, Fact>],
  kept: Set<Fact>,
  start: Set<Fact>,
  goal: [Fact],
) -> Bool {
  are_kept_or_fixed(goal, kept, actions, start) and every operator in task.operators {
    operator.action < actions.size
      and are_kept_or_fixed(actions[operator.action].requires, kept, actions, start)
  }
}

// Whether a state has just those kept facts that hold after the first `count` steps, and the fixed
// facts still hold too.
spec fn agrees<Name: Copy + Owned, Fact: Key + Copy + Owned>(
  state: [u64],
  kept: Set<Fact>,
  actions: [Action<Name, Fact>],
  steps: [Action<Name, Fact>],
  count: Int,
  start: Set<Fact>,
) -> Bool {
  kept.size <= 64 * state.size
    and (every number in 0..kept.size {
      states.has(state, number) == holds_after(steps, count, start, kept.key_at(number))
    })
    and every fact in start {
      if is_never_removed(fact, actions) { holds_after(steps, count, start, fact) }
    }
}

proof fn plans_carry_over<Name: Copy + Owned, Fact: Key + Copy + Owned>(
  task: Task,
  actions: [Action<Name, Fact>],
  kept: Set<Fact>,
  start: Set<Fact>,
  goal: [Fact],
) {
  require mirrors(task, actions, kept, goal), drops_only_fixed(task, actions, kept, start, goal)
  require kept.size <= 64 * task.start.size
  require every number in 0..kept.size {
    states.has(task.start, number) == start.has(kept.key_at(number))
  }

  claim has_same_plans(task, actions, start, goal)

  prove every route: Route {
    every steps: List<Action<Name, Fact>> {
      if are_actions_for(steps, route.steps, task, actions) {
        is_plan(steps, start, goal) == task.is_plan(task.start, route.steps)
      }
    }
  } by {
    the_rest_agrees(task, actions, kept, start, goal, steps, route.steps, 0, task.start)
  }
}

proof fn the_rest_agrees<Name: Copy + Owned, Fact: Key + Copy + Owned>(
  task: Task,
  actions: [Action<Name, Fact>],
  kept: Set<Fact>,
  start: Set<Fact>,
  goal: [Fact],
  steps: [Action<Name, Fact>],
  numbers: [Size],
  turn: Int,
  state: [u64],
) {
  require mirrors(task, actions, kept, goal), drops_only_fixed(task, actions, kept, start, goal)
  require are_actions_for(steps, numbers, task, actions), 0 <= turn <= steps.size
  require agrees(state, kept, actions, steps, turn, start)
  claim task.is_plan(state, numbers[turn..])
    == (all_hold_after(steps, steps.size, start, goal) and every later in turn..steps.size {
      all_hold_after(steps, later, start, steps[later].requires)
    })

  decreases steps.size - turn

  if turn == steps.size { return }

  operator = task.operators[numbers[turn]]
  needs_agree(operator.requires, steps[turn].requires, state, kept, actions, steps, turn, start)
  the_rest_agrees(task, actions, kept, start, goal, steps, numbers, turn + 1, operator.after(state))
}

proof fn needs_agree<Name: Copy + Owned, Fact: Key + Copy + Owned>(
  numbers: [Size],
  facts: [Fact],
  state: [u64],
  kept: Set<Fact>,
  actions: [Action<Name, Fact>],
  steps: [Action<Name, Fact>],
  count: Int,
  start: Set<Fact>,
) {
  require are_numbers_of(numbers, facts, kept), are_kept_or_fixed(facts, kept, actions, start)
  require agrees(state, kept, actions, steps, count, start)
  claim has_all(state, numbers) == all_hold_after(steps, count, start, facts)
}

// A plan that has no operator to spare has no action to spare either.
pub proof fn a_lean_plan_carries_over<Name: Copy + Owned, Fact: Key + Copy + Owned>(
  task: Task,
  actions: [Action<Name, Fact>],
  start: Set<Fact>,
  goal: [Fact],
  numbers: [Size],
  steps: List<Action<Name, Fact>>,
) {
  require has_same_plans(task, actions, start, goal), are_actions_for(steps, numbers, task, actions)
  require task.is_plan(task.start, numbers), detours.is_lean(task, numbers)
  require steps.size <= Size.max_items()
  claim is_plan(steps, start, goal) and needs_every_step(steps, start, goal)
  claim stops_at_the_goal(steps, start, goal)

  prove every count in 0..steps.size { not is_plan(steps[..count], start, goal) } by {
    spec route = Route { steps: numbers[..count] }
    prove are_actions_for(steps[..count], route.steps, task, actions)
  }
}

pub proof fn a_plan_makes_it_possible<Name: Copy + Owned, Fact: Key + Copy + Owned>(
  task: Task,
  actions: [Action<Name, Fact>],
  start: Set<Fact>,
  goal: [Fact],
  numbers: [Size],
) {
  require has_same_plans(task, actions, start, goal), task.is_plan(task.start, numbers)
  require every operator in task.operators { operator.action < actions.size }
  require numbers.size <= Size.max_items()
  claim not is_impossible(actions, start, goal)

  detours.a_plan_uses_operators(task, task.start, numbers)
  spec route = Route { steps: numbers }
  spec steps = numbers.map(number => actions[task.operators[number].action])
  prove are_actions_for(steps, route.steps, task, actions)
  prove are_from(steps, actions) and is_plan(steps, start, goal)
}
