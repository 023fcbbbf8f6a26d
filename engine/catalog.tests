import /bench/puzzles
import /tests/model
import /tests/numbering { task_for }

fn camp() -> Catalog<Text, Text> {
  Catalog<Text, Text>.new([
    Action { name: "chop", requires: ["axe"], adds: ["wood", "blisters"], cost: 4 },
    Action { name: "whistle", adds: ["tune"] },
    Action { name: "burn", requires: ["wood"], adds: ["fire"], removes: ["wood"] },
  ])
}

test "a task has only the actions and facts that can matter to its goal" {
  task = task_for(camp().actions, ["axe"], ["fire"])
  expect task.operators.map(operator => operator.source) == [0, 2]
  expect task.fact_count() == 2
}

test "a task has no action that can never run, nor a fact that only such an action needs" {
  task = task_for(camp().actions, [], ["fire"])
  expect task.operators.is_empty() and task.fact_count() == 1
}

// Each fact is only removed by the way to the one before it, and the first by a needless action.
test "facts that nothing relevant removes are left out, however long it takes to see that" {
  count = each(1, most_rounds, 10 * most_rounds)
  actions =
    List.filled_by(count + 1, n => Action<Int, Int> { name: n, adds: [n], removes: [n + 1] })
  facts = List.filled_by(count, n => n + 1)
  expect task_for(actions, facts, facts).operators.is_empty()
}

// Without the rounds in `relevant_to`, this task would be empty.
test "a fact of the start is kept if it's only removed on the way to getting it again" {
  service = puzzles.services(1)
  up: List<Text> = ["0 up"]
  expect task_for(service.actions, up, up).operators.size == 2
}

test "a fact that holds from the start is left out, unless something removes it" {
  expect task_for(camp().actions, ["axe"], ["fire"]).fact_count() == 2
  expect task_for(camp().actions, ["axe", "wood"], ["fire"]).fact_count() == 2
  expect task_for(camp().actions, ["fire"], ["fire"]).operators.is_empty()
}

test "operators do what their actions do" {
  task = task_for(camp().actions, ["axe"], ["fire"])
  [chop, burn] = task.operators else panic("there are two")
  var state = copy task.start
  expect chop.cost == 4 and chop.can_run(state) and not burn.can_run(state)
  chop.apply(edit state)
  expect burn.can_run(state) and not task.is_goal(state)
  burn.apply(edit state)
  expect task.is_goal(state) and not burn.can_run(state)
}

// Facts that can't matter are dropped, so a wide problem could still have narrow states.
test "the model's wide problems have states of two, three and four words" {
  sizes = List.filled_by(400, seed => {
    problem = model.wide_problem(u64(seed))
    task_for(problem.actions, problem.start, problem.goal).start.size
  })

  for words in 2..=4 { expect sizes.count(size => size == words) >= 30 }
}

test "a step stands for the first action that's like it, whatever its name" {
  adds: List<Text> = each([], ["wood"], ["wood", "blisters"])
  step = Action<Text, Text> { name: "mine", requires: ["axe"], adds }
  others: List<Action<Text, Text>> = [
    Action { ..step, cost: 2 },
    Action { ..step, name: "first" },
    Action { ..step, name: "second" },
    step,
  ]

  expect Catalog(camp().actions + others).position_of(step) == 4
}

test "a step that differs in its cost or in any list stands for no action" {
  chop = camp().actions[0]
  step = each(
    Action { ..chop, cost: 3 },
    Action { ..chop, requires: [] },
    Action { ..chop, adds: [] },
    Action { ..chop, adds: ["wood", "wood"] },
    Action { ..chop, adds: ["wood", "gold"] },
    Action { ..chop, removes: ["axe"] },
  )

  expect camp().position_of(chop) == 0 and camp().position_of(step) is none
}

test "the order of a step's facts doesn't matter, and nor do repeats" {
  chop = camp().actions[0]
  step =
    each(Action { ..chop, requires: ["axe", "axe"] }, Action { ..chop, adds: ["blisters", "wood"] })

  expect camp().position_of(step) == 0
}
