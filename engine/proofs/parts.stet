// Why a plan for a subtask works in the whole task. The two states agree on the part's facts after
// each step, and any other fact that a step requires is settled.
part of parts

// Whether it was made for this task.
pub spec fn Links.fits(self, task: Task) -> Bool {
  @removers.size == task.fact_count()
    and (every numbers in @removers { are_below(numbers, task.operators.size) })
    and (every number, operator in task.operators {
      every fact in operator.removes { fact < @removers.size and @removers[fact].has(number) }
    })
    and every fact: Size { @goal.has(fact) == task.goal.has(fact) }
}

spec fn always_holds(task: Task, world: [u64], fact: Size) -> Bool {
  fact < task.is_lasting.size and task.is_lasting[fact] and states.has(world, fact)
}

spec fn never_holds(task: Task, world: [u64], fact: Size) -> Bool {
  fact < task.adders.size and task.adders[fact].size == 0 and not states.has(world, fact)
}

spec fn are_kept_or_settled(facts: [Size], kept: Set<Size>, task: Task, world: [u64]) -> Bool {
  every fact in facts { kept.has(fact) or always_holds(task, world, fact) }
}

spec fn starts_with(kept: Set<Size>, earlier: Set<Size>) -> Bool {
  kept.size >= earlier.size
    and (every fact in earlier { kept.has(fact) })
    and every at in 0..earlier.size { kept.key_at(at) == earlier.key_at(at) }
}

pub spec fn Part.extends(self, earlier: Part) -> Bool {
  starts_with(@facts, earlier.facts) and starts_with(@operators, earlier.operators)
}

pub spec fn Part.has_operators(self, numbers: [Size]) -> Bool {
  every number in numbers { @operators.has(number) }
}

// Whether it has what its operators mention, and all that changes the facts that are done.
pub spec fn Part.is_growing(self, task: Task, world: [u64]) -> Bool {
  @done <= @facts.size
    and (every fact in @facts { fact < task.fact_count() })
    and (every number in @operators {
      number < task.operators.size
        and are_kept_or_settled(task.operators[number].requires, @facts, task, world)
        and are_kept_or_settled(task.operators[number].adds, @facts, task, world)
        and are_kept_or_settled(task.operators[number].removes, @facts, task, world)
    })
    and every at in 0..@done { has_changers(@operators, task, world, @facts.key_at(at)) }
}

spec fn has_changers(operators: Set<Size>, task: Task, world: [u64], fact: Size) -> Bool {
  never_holds(task, world, fact) or every number, operator in task.operators {
    if operator.adds.has(fact) or operator.removes.has(fact) { operators.has(number) }
  }
}

pub spec fn Part.is_closed(self, task: Task, world: [u64]) -> Bool {
  @is_growing(task, world) and @done == @facts.size
}

// Whether nothing else depends on which plan it has, if that plan leads to `after`.
pub spec fn Part.stands_alone(self, task: Task, world: [u64], after: [u64]) -> Bool {
  every fact in @facts { @has_users(task, world, after, fact) }
}

pub spec fn Part.has_users(self, task: Task, world: [u64], after: [u64], fact: Size) -> Bool {
  always_holds(task, after, fact)
    or never_holds(task, world, fact)
    or every number, operator in task.operators {
      if operator.requires.has(fact) { @operators.has(number) }
    }
}

proof fn users_are_listed(task: Task, fact: Size) {
  require fact < task.users.size
  claim are_below(task.users[fact], task.operators.size)
  claim every number, operator in task.operators {
    if operator.requires.has(fact) { task.users[fact].has(number) }
  }
}

spec fn stands_for(small: Operator, task: Task, facts: Set<Size>) -> Bool {
  small.source < task.operators.size
    and small.cost == task.operators[small.source].cost
    and are_numbers_of(small.requires, task.operators[small.source].requires, facts)
    and are_numbers_of(small.adds, task.operators[small.source].adds, facts)
    and are_numbers_of(small.removes, task.operators[small.source].removes, facts)
}

// Whether a state of the subtask has just the facts that a state of the whole task does.
spec fn Subtask.agrees(self, small: [u64], state: [u64]) -> Bool {
  @facts.size <= 64 * small.size and every number in 0..@facts.size {
    states.has(small, number) == states.has(state, @facts.key_at(number))
  }
}

pub spec fn Subtask.mirrors(self, task: Task, world: [u64]) -> Bool {
  @origin.is_closed(task, world)
    and (every fact: Size { @facts.has(fact) == @origin.facts.has(fact) })
    and (every small in @task.operators {
      @origin.operators.has(small.source) and stands_for(small, task, @facts)
    })
    and (every number in @origin.operators {
      any small in @task.operators { small.source == number }
    })
    and are_numbers_of(@task.goal, task.goal, @facts)
    and @agrees(@task.start, world)
}

// Whether no fact has been lost, apart from its own that can be removed.
pub spec fn Subtask.keeps_the_rest(self, task: Task, world: [u64], after: [u64]) -> Bool {
  every fact: Size {
    (states.has(after, fact) == states.has(world, fact) or @origin.facts.has(fact))
      and (always_holds(task, after, fact) or not always_holds(task, world, fact))
      and (never_holds(task, after, fact) or not never_holds(task, world, fact))
  }
}

pub spec fn Subtask.finishes(self, task: Task, world: [u64], after: [u64]) -> Bool {
  @keeps_the_rest(task, world, after)
    and every fact in task.goal { states.has(after, fact) or not @origin.facts.has(fact) }
}

proof fn a_step_carries_over(
  subtask: Subtask,
  task: Task,
  world: [u64],
  small: [u64],
  state: [u64],
  step: Size,
) {
  require subtask.mirrors(task, world), subtask.agrees(small, state), state.size == task.start.size
  require subtask.keeps_the_rest(task, world, state), subtask.task.can_all_run(small, [step])

  spec operator = subtask.task.operators[step]
  claim task.can_all_run(state, [operator.source])
  claim subtask.agrees(operator.after(small), task.operators[operator.source].after(state))
  claim subtask.keeps_the_rest(task, world, task.operators[operator.source].after(state))
}
