// Why a fact that the relaxation doesn't reach can never hold. It reached all that holds at the
// start, and all that's added by a step whose preconditions it reached.
part of catalog

proof fn it_never_holds<Name: Copy + Owned, Fact: Key + Copy + Owned>(
  task: Task,
  actions: [Action<Name, Fact>],
  kept: Set<Fact>,
  start: Set<Fact>,
  goal: [Fact],
  distances: [Distance],
  number: Size,
) {
  require mirrors(task, actions, kept, goal), is_closed(task, distances)
  require stays_in_reach(distances, kept, List<Action<Name, Fact>>(), 0, start)
  require number < kept.size, is_unreached(distances, number)
  claim is_impossible(actions, start, [kept.key_at(number)])

  prove every steps: List<Action<Name, Fact>> {
    if are_from(steps, actions) and is_plan(steps, start, [kept.key_at(number)]) { false }
  } by {
    steps_stay_in_reach(task, actions, kept, start, goal, distances, steps, steps.size)
  }
}

// Whether each kept fact that holds after the first `count` steps was reached.
spec fn stays_in_reach<Name: Copy + Owned, Fact: Key + Copy + Owned>(
  distances: [Distance],
  kept: Set<Fact>,
  steps: [Action<Name, Fact>],
  count: Int,
  start: Set<Fact>,
) -> Bool {
  every number in 0..kept.size {
    if holds_after(steps, count, start, kept.key_at(number)) { not is_unreached(distances, number) }
  }
}

proof fn steps_stay_in_reach<Name: Copy + Owned, Fact: Key + Copy + Owned>(
  task: Task,
  actions: [Action<Name, Fact>],
  kept: Set<Fact>,
  start: Set<Fact>,
  goal: [Fact],
  distances: [Distance],
  steps: [Action<Name, Fact>],
  count: Int,
) {
  require mirrors(task, actions, kept, goal), is_closed(task, distances)
  require stays_in_reach(distances, kept, steps, 0, start)
  require are_from(steps, actions), is_plan(steps, start, []), 0 <= count <= steps.size
  claim stays_in_reach(distances, kept, steps, count, start)
  decreases count

  if count == 0 { return }

  steps_stay_in_reach(task, actions, kept, start, goal, distances, steps, count - 1)
  step = steps[count - 1]
  if task.operators.find_where(operator => identical(actions[operator.action], step))
      is some(number) {
    operator = task.operators[number]
    prove stands_for(operator, step, kept)
    prove every fact in operator.requires { not is_unreached(distances, fact) }
  } else {
    prove every number in 0..kept.size { not step.adds.has(kept.key_at(number)) }
  }
}
