// Why steps that still work give a plan for the task, at no greater cost. Those that were left
// out add no fact that was kept, so the task's state keeps up with the user's world without them.
part of catalog

// Whether a task's operators are in the order of their actions.
pub spec fn is_in_order(task: Task) -> Bool {
  opaque

  every later in 0..task.operators.size {
    every earlier in 0..later {
      task.operators[earlier].source <= task.operators[later].source
    }
  }
}

pub spec fn are_positions_for<Name: Copy + Owned, Fact: Key + Copy + Owned>(
  positions: [Size],
  steps: [Action<Name, Fact>],
  actions: [Action<Name, Fact>],
) -> Bool {
  positions.size == steps.size and every turn, position in positions {
    position < actions.size and mean_the_same(actions[position], steps[turn])
  }
}

spec fn number_for(task: Task, position: Size) -> Size? {
  Size.of(try task.operators.find_where(operator => operator.source == position))
}

pub spec fn numbers_for(task: Task, positions: [Size]) -> [Size] {
  positions.filter_map(position => number_for(task, position))
}

// Whether each of the user's plans is one for the task too, once it skips what was left out.
pub spec fn keeps_plans<Name: Copy + Owned, Fact: Key + Copy + Owned>(
  task: Task,
  actions: [Action<Name, Fact>],
  start: Set<Fact>,
  goal: [Fact],
) -> Bool {
  opaque

  every positions: List<Size> {
    every steps: List<Action<Name, Fact>> {
      if are_positions_for(positions, steps, actions) and is_plan(steps, start, goal) {
        task.is_plan(task.start, numbers_for(task, positions))
          and task.cost_of(numbers_for(task, positions)) <= cost_of(steps)
      }
    }
  }
}

proof fn working_steps_carry_over<Name: Copy + Owned, Fact: Key + Copy + Owned>(
  task: Task,
  actions: [Action<Name, Fact>],
  kept: Set<Fact>,
  start: Set<Fact>,
  goal: [Fact],
  out: OutOfReach<Fact>,
) {
  require mirrors(task, actions, kept, goal, out.actions), out.is_true_of(actions, start)
  require starts_at(task, kept, start)
  claim keeps_plans(task, actions, start, goal)

  prove every positions: List<Size> {
    every steps: List<Action<Name, Fact>> {
      if are_positions_for(positions, steps, actions) and is_plan(steps, start, goal) {
        task.is_plan(task.start, numbers_for(task, positions))
          and task.cost_of(numbers_for(task, positions)) <= cost_of(steps)
      }
    }
  } by {
    the_rest_works(task, actions, kept, start, goal, out, steps, positions, 0, task.start)
  }
}

proof fn the_rest_works<Name: Copy + Owned, Fact: Key + Copy + Owned>(
  task: Task,
  actions: [Action<Name, Fact>],
  kept: Set<Fact>,
  start: Set<Fact>,
  goal: [Fact],
  out: OutOfReach<Fact>,
  steps: [Action<Name, Fact>],
  positions: [Size],
  turn: Int,
  state: [u64],
) {
  require mirrors(task, actions, kept, goal, out.actions), out.is_true_of(actions, start)
  require are_positions_for(positions, steps, actions), is_plan(steps, start, goal)
  require 0 <= turn <= steps.size, keeps_up(state, kept, steps, turn, start)

  spec rest = numbers_for(task, positions[turn..])
  claim task.is_plan(state, rest) and task.cost_of(rest) <= cost_of(steps[turn..])

  decreases steps.size - turn

  if turn == steps.size { return }

  step = steps[turn]
  if number_for(task, positions[turn]) is some(number) {
    operator = task.operators[number]
    prove stands_for(operator, step, kept)
    the_rest_works(
      task,
      actions,
      kept,
      start,
      goal,
      out,
      steps,
      positions,
      turn + 1,
      operator.after(state),
    )
  } else {
    it_never_holds(out, actions, start, goal, steps, turn)
    prove every number in 0..kept.size { not step.adds.has(kept.key_at(number)) }
    the_rest_works(task, actions, kept, start, goal, out, steps, positions, turn + 1, state)
  }
}
