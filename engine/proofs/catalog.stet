// Why a task has a plan whenever the user's problem does, at no greater cost. Take the user's plan,
// and skip the actions that were left out. Those that can run add no fact that was kept, so each
// kept fact that holds in the user's world also holds in the task's state.
part of catalog

// Whether each of the first `count` actions is listed under every fact that it adds.
spec fn lists_adders<Name: Copy + Owned, Fact: Key + Copy + Owned>(
  adders: Map<Fact, List<Size>>,
  actions: [Action<Name, Fact>],
  count: Int,
) -> Bool {
  every position, action in actions {
    if position < count {
      every fact in action.adds { adders.get(fact) is some(list) and list.has(position) }
    }
  }
}

spec fn stand_in_for<Name: Copy + Owned, Fact: Key + Copy + Owned>(
  copies: Map<Size, Action<Name, Fact>>,
  actions: [Action<Name, Fact>],
) -> Bool {
  opaque

  every position, action in copies {
    position < actions.size and mean_the_same(action, actions[position])
  }
}

// Whether the positions include each action that adds one of the first `count` facts, unless
// it's skipped.
spec fn has_adders<Name: Copy + Owned, Fact: Key + Copy + Owned>(
  positions: [Size],
  skipped: Set<Size>,
  actions: [Action<Name, Fact>],
  kept: Set<Fact>,
  count: Int,
) -> Bool {
  every position, action in actions {
    every number in 0..kept.size {
      if number < count and action.adds.has(kept.key_at(number)) {
        positions.has(position) or skipped.has(position)
      }
    }
  }
}

pub spec fn are_numbers_of<Fact: Key + Copy + Owned>(
  numbers: [Size],
  facts: [Fact],
  kept: Set<Fact>,
) -> Bool {
  (every number in numbers { number < kept.size and facts.has(kept.key_at(number)) })
    and every number in 0..kept.size {
      if facts.has(kept.key_at(number)) { numbers.has(number) }
    }
}

spec fn stands_for<Name: Copy + Owned, Fact: Key + Copy + Owned>(
  operator: Operator,
  action: Action<Name, Fact>,
  kept: Set<Fact>,
) -> Bool {
  operator.cost == action.cost
    and are_numbers_of(operator.requires, action.requires, kept)
    and are_numbers_of(operator.adds, action.adds, kept)
    and are_numbers_of(operator.removes, action.removes, kept)
}

spec fn mirrors<Name: Copy + Owned, Fact: Key + Copy + Owned>(
  task: Task,
  actions: [Action<Name, Fact>],
  kept: Set<Fact>,
  goal: [Fact],
  skipped: Set<Size>,
) -> Bool {
  are_numbers_of(task.goal, goal, kept)
    and (every operator in task.operators {
      operator.source < actions.size and stands_for(operator, actions[operator.source], kept)
    })
    and has_adders(
      task.operators.map(operator => operator.source),
      skipped,
      actions,
      kept,
      kept.size,
    )
}

spec fn starts_at<Fact: Key + Copy + Owned>(task: Task, kept: Set<Fact>, start: Set<Fact>) -> Bool {
  task.fact_count() == kept.size and every number in 0..kept.size {
    states.has(task.start, number) == start.has(kept.key_at(number))
  }
}

// Whether a state has every kept fact that holds after the first `count` steps.
spec fn keeps_up<Name: Copy + Owned, Fact: Key + Copy + Owned>(
  state: [u64],
  kept: Set<Fact>,
  steps: [Action<Name, Fact>],
  count: Int,
  start: Set<Fact>,
) -> Bool {
  kept.size <= 64 * state.size and every number in 0..kept.size {
    if holds_after(steps, count, start, kept.key_at(number)) { states.has(state, number) }
  }
}

proof fn bounds_carry_over<Name: Copy + Owned, Fact: Key + Copy + Owned>(
  task: Task,
  actions: [Action<Name, Fact>],
  kept: Set<Fact>,
  start: Set<Fact>,
  goal: [Fact],
  out: OutOfReach<Fact>,
) {
  require mirrors(task, actions, kept, goal, out.actions), out.is_true_of(actions, start)
  require starts_at(task, kept, start)
  claim if task.is_dead_end(task.start) { is_impossible(actions, start, goal) }
  claim every bound: Int {
    if task.is_lower_bound(task.start, bound) { is_lower_bound(actions, start, goal, bound) }
  }

  prove every steps: List<Action<Name, Fact>> {
    if are_from(steps, actions) and is_plan(steps, start, goal) { not task.is_dead_end(task.start) }
  } by {
    the_rest_is_bounded(
      task,
      actions,
      kept,
      start,
      goal,
      out,
      steps,
      0,
      task.start,
      cost_of(steps) + 1,
    )
  }

  prove every bound: Int {
    if task.is_lower_bound(task.start, bound) { is_lower_bound(actions, start, goal, bound) }
  } by {
    prove every steps: List<Action<Name, Fact>> {
      if are_from(steps, actions) and is_plan(steps, start, goal) { bound <= cost_of(steps) }
    }
  }
}

proof fn the_rest_is_bounded<Name: Copy + Owned, Fact: Key + Copy + Owned>(
  task: Task,
  actions: [Action<Name, Fact>],
  kept: Set<Fact>,
  start: Set<Fact>,
  goal: [Fact],
  out: OutOfReach<Fact>,
  steps: [Action<Name, Fact>],
  turn: Int,
  state: [u64],
  bound: Int,
) {
  require mirrors(task, actions, kept, goal, out.actions), out.is_true_of(actions, start)
  require are_from(steps, actions), is_plan(steps, start, goal)
  require 0 <= turn <= steps.size, keeps_up(state, kept, steps, turn, start)
  claim if task.is_lower_bound(state, bound) { bound <= cost_of(steps[turn..]) }
  decreases steps.size - turn

  if turn == steps.size {
    spec stay = Route { steps: [] }
    prove task.is_plan(state, stay.steps) and task.cost_of(stay.steps) == 0
    return
  }

  step = steps[turn]
  prove cost_of(steps[turn..]) == step.cost + cost_of(steps[turn + 1..])
  if task.operators.find_where(operator => identical(actions[operator.source], step))
      is some(number) {
    operator = task.operators[number]
    prove stands_for(operator, step, kept)
    prove has_all(state, operator.requires)
    prove keeps_up(operator.after(state), kept, steps, turn + 1, start)
    a_step_lowers_a_bound(task, state, bound, number)
    the_rest_is_bounded(
      task,
      actions,
      kept,
      start,
      goal,
      out,
      steps,
      turn + 1,
      operator.after(state),
      bound - step.cost,
    )
  } else {
    it_never_holds(out, actions, start, goal, steps, turn)
    prove every number in 0..kept.size { not step.adds.has(kept.key_at(number)) }
    the_rest_is_bounded(task, actions, kept, start, goal, out, steps, turn + 1, state, bound)
  }
}
