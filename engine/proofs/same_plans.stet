// Why a list of operators is a plan exactly when its actions are. After each step, the task's state
// and the user's world agree on the facts that were kept, and any other that's needed always holds.
part of catalog

// Whether each fact either was kept, or holds at the start and isn't among those that are removed.
spec fn are_kept_or_fixed<Fact: Key + Copy + Owned>(
  facts: [Fact],
  kept: Set<Fact>,
  removed: Set<Fact>,
  start: Set<Fact>,
) -> Bool {
  every fact in facts {
    kept.has(fact) or (start.has(fact) and not removed.has(fact))
  }
}

// Whether `removed` has each of these facts that holds at the start.
spec fn are_noted<Fact: Key + Copy + Owned>(
  facts: [Fact],
  removed: Set<Fact>,
  start: Set<Fact>,
) -> Bool {
  every fact in facts { removed.has(fact) or not start.has(fact) }
}

spec fn drops_only_fixed<Name: Copy + Owned, Fact: Key + Copy + Owned>(
  task: Task,
  actions: [Action<Name, Fact>],
  kept: Set<Fact>,
  removed: Set<Fact>,
  start: Set<Fact>,
  goal: [Fact],
) -> Bool {
  are_kept_or_fixed(goal, kept, removed, start) and every operator in task.operators {
    operator.source < actions.size
      and are_kept_or_fixed(actions[operator.source].requires, kept, removed, start)
      and are_noted(actions[operator.source].removes, removed, start)
  }
}

proof fn only_fixed_facts_are_dropped<Name: Copy + Owned, Fact: Key + Copy + Owned>(
  relevant: Relevant<Fact>,
  task: Task,
  actions: [Action<Name, Fact>],
  start: Set<Fact>,
  goal: [Fact],
) {
  require relevant.covers(actions, start, goal)
  require every operator in task.operators { relevant.positions.has(operator.source) }
  claim drops_only_fixed(task, actions, relevant.facts, relevant.removed, start, goal)
}

// Whether a state has just those kept facts that hold after the first `count` steps, and the fixed
// facts still hold too.
spec fn agrees<Name: Copy + Owned, Fact: Key + Copy + Owned>(
  state: [u64],
  kept: Set<Fact>,
  removed: Set<Fact>,
  steps: [Action<Name, Fact>],
  count: Int,
  start: Set<Fact>,
) -> Bool {
  kept.size <= 64 * state.size
    and (every number in 0..kept.size {
      states.has(state, number) == holds_after(steps, count, start, kept.key_at(number))
    })
    and every fact in start { removed.has(fact) or holds_after(steps, count, start, fact) }
}

proof fn plans_carry_over<Name: Copy + Owned, Fact: Key + Copy + Owned>(
  task: Task,
  actions: [Action<Name, Fact>],
  kept: Set<Fact>,
  start: Set<Fact>,
  goal: [Fact],
  skipped: Set<Size>,
  removed: Set<Fact>,
) {
  require mirrors(task, actions, kept, goal, skipped), starts_at(task, kept, start)
  require drops_only_fixed(task, actions, kept, removed, start, goal)
  claim plans_match_actions(task, actions, start, goal)

  prove every route: Route {
    every steps: List<Action<Name, Fact>> {
      if are_actions_for(steps, route.steps, task, actions) {
        is_plan(steps, start, goal) == task.is_plan(task.start, route.steps)
      }
    }
  } by {
    the_rest_agrees(
      task,
      actions,
      kept,
      start,
      goal,
      skipped,
      removed,
      steps,
      route.steps,
      0,
      task.start,
    )
  }
}

proof fn the_rest_agrees<Name: Copy + Owned, Fact: Key + Copy + Owned>(
  task: Task,
  actions: [Action<Name, Fact>],
  kept: Set<Fact>,
  start: Set<Fact>,
  goal: [Fact],
  skipped: Set<Size>,
  removed: Set<Fact>,
  steps: [Action<Name, Fact>],
  numbers: [Size],
  turn: Int,
  state: [u64],
) {
  require mirrors(task, actions, kept, goal, skipped)
  require drops_only_fixed(task, actions, kept, removed, start, goal)
  require are_actions_for(steps, numbers, task, actions), 0 <= turn <= steps.size
  require agrees(state, kept, removed, steps, turn, start)
  claim task.is_plan(state, numbers[turn..])
    == (all_hold_after(steps, steps.size, start, goal) and every later in turn..steps.size {
      all_hold_after(steps, later, start, steps[later].requires)
    })

  decreases steps.size - turn

  if turn == steps.size { return }

  operator = task.operators[numbers[turn]]
  needs_agree(operator.requires, steps[turn].requires, state, kept, removed, steps, turn, start)
  the_rest_agrees(
    task,
    actions,
    kept,
    start,
    goal,
    skipped,
    removed,
    steps,
    numbers,
    turn + 1,
    operator.after(state),
  )
}

proof fn needs_agree<Name: Copy + Owned, Fact: Key + Copy + Owned>(
  numbers: [Size],
  facts: [Fact],
  state: [u64],
  kept: Set<Fact>,
  removed: Set<Fact>,
  steps: [Action<Name, Fact>],
  count: Int,
  start: Set<Fact>,
) {
  require are_numbers_of(numbers, facts, kept), are_kept_or_fixed(facts, kept, removed, start)
  require agrees(state, kept, removed, steps, count, start)
  claim has_all(state, numbers) == all_hold_after(steps, count, start, facts)
}

// A plan that has no operator to spare has no action to spare either.
pub proof fn a_lean_plan_carries_over<Name: Copy + Owned, Fact: Key + Copy + Owned>(
  task: Task,
  actions: [Action<Name, Fact>],
  start: Set<Fact>,
  goal: [Fact],
  numbers: [Size],
  steps: List<Action<Name, Fact>>,
) {
  require plans_match_actions(task, actions, start, goal),
    are_actions_for(steps, numbers, task, actions)
  require task.is_plan(task.start, numbers), detours.is_lean(task, numbers)
  require steps.size <= Size.max_items()
  claim is_plan(steps, start, goal) and needs_every_step(steps, start, goal)
  claim stops_at_the_goal(steps, start, goal)
}

pub proof fn a_plan_makes_it_possible<Name: Copy + Owned, Fact: Key + Copy + Owned>(
  task: Task,
  actions: [Action<Name, Fact>],
  start: Set<Fact>,
  goal: [Fact],
  numbers: [Size],
) {
  require plans_match_actions(task, actions, start, goal), task.is_plan(task.start, numbers)
  require every operator in task.operators { operator.source < actions.size }
  require numbers.size <= Size.max_items()
  claim not is_impossible(actions, start, goal)

  detours.a_plan_uses_operators(task, task.start, numbers)
  spec route = Route { steps: numbers }
  spec steps = numbers.map(number => actions[task.operators[number].source])
  prove are_actions_for(steps, route.steps, task, actions)
  prove are_from(steps, actions) and is_plan(steps, start, goal)
}
