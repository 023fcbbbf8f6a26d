// Why a fact that the relaxation doesn't reach can never hold. None holds at the start, and each
// action that adds one requires another.
part of catalog

spec fn OutOfReach.is_true_of<Fact: Key + Copy + Owned, Name: Copy + Owned>(
  self,
  actions: [Action<Name, Fact>],
  start: Set<Fact>,
) -> Bool {
  opaque

  (every fact in @facts { not start.has(fact) }) and every position, action in actions {
    if @actions.has(position) {
      any fact in action.requires { @facts.has(fact) }
    } else {
      every fact in action.adds { not @facts.has(fact) }
    }
  }
}

// Whether it has just the unreached facts among the first `count`.
spec fn lists_unreached<Fact: Key + Copy + Owned>(
  found: Set<Fact>,
  kept: Set<Fact>,
  distances: [Distance],
  count: Int,
) -> Bool {
  (every fact in found { kept.has(fact) }) and every number in 0..kept.size {
    found.has(kept.key_at(number)) == (number < count and is_unreached(distances, number))
  }
}

// Whether it has the actions of just those of the first `count` operators that are stuck.
spec fn lists_stuck(found: Set<Size>, task: Task, distances: [Distance], count: Int) -> Bool {
  (every position in found {
    any operator in task.operators {
      operator.source == position and is_stuck(operator, distances)
    }
  })
    and every at, operator in task.operators {
      if at < count and is_stuck(operator, distances) { found.has(operator.source) }
    }
}

spec fn is_stuck(operator: Operator, distances: [Distance]) -> Bool {
  any number in operator.requires { is_unreached(distances, number) }
}

proof fn it_is_out_of_reach<Name: Copy + Owned, Fact: Key + Copy + Owned>(
  out: OutOfReach<Fact>,
  task: Task,
  actions: [Action<Name, Fact>],
  kept: Set<Fact>,
  start: Set<Fact>,
  goal: [Fact],
  distances: [Distance],
) {
  require mirrors(task, actions, kept, goal, Set<Size>()), is_closed(task, distances)
  require every number in 0..kept.size {
    not (start.has(kept.key_at(number)) and is_unreached(distances, number))
  }

  require lists_unreached(out.facts, kept, distances, kept.size)
  require lists_stuck(out.actions, task, distances, task.operators.size)
  claim out.is_true_of(actions, start)

  prove every position, action in actions {
    if out.actions.has(position) {
      any fact in action.requires { out.facts.has(fact) }
    }
  }
}

proof fn it_never_holds<Name: Copy + Owned, Fact: Key + Copy + Owned>(
  out: OutOfReach<Fact>,
  actions: [Action<Name, Fact>],
  start: Set<Fact>,
  goal: [Fact],
  steps: [Action<Name, Fact>],
  count: Int,
) {
  require out.is_true_of(actions, start), still_work(steps, actions, start, goal)
  require 0 <= count <= steps.size
  claim every fact in out.facts { not holds_after(steps, count, start, fact) }
  claim every position, action in actions {
    if count < steps.size and mean_the_same(action, steps[count]) { not out.actions.has(position) }
  }

  decreases count

  if count > 0 { it_never_holds(out, actions, start, goal, steps, count - 1) }
}

proof fn it_is_unreachable<Name: Copy + Owned, Fact: Key + Copy + Owned>(
  out: OutOfReach<Fact>,
  actions: [Action<Name, Fact>],
  start: Set<Fact>,
) {
  require out.is_true_of(actions, start)
  claim every fact in out.facts { is_impossible(actions, start, [fact]) } by {
    prove every steps: List<Action<Name, Fact>> {
      if are_from(steps, actions) and is_plan(steps, start, [fact]) { false }
    } by {
      it_never_holds(out, actions, start, [fact], steps, steps.size)
    }
  }
}
