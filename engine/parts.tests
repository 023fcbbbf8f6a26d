import ./actions { Action }
import /tests/model
import /tests/numbering { task_for }

// Tea and cake both need the stove. Making tea uses up the leaves.
fn kitchen(goal: List<Text>, with_leaf_cake: Bool = false) -> Task {
  var actions: List<Action<Text, Text>> = [
    Action { name: "light", adds: ["stove"] },
    Action { name: "brew", requires: ["stove", "leaves"], adds: ["tea"], removes: ["leaves"] },
    Action { name: "bake", requires: ["stove"], adds: ["cake"] },
  ]

  if with_leaf_cake {
    actions.push(Action { name: "steep", requires: ["leaves"], adds: ["cake"] })
  }

  task_for(actions, ["leaves"], goal)
}

fn first_part(task: Task) -> Part { Part(task, Links(task), task.start, task.goal[0]) }

test "a part has the steps that its fact needs, and not those that only share them" {
  expect first_part(kitchen(["tea", "cake"])).operators == Set<Size>.of([0, 1])
  expect first_part(kitchen(["cake", "tea"])).operators == Set<Size>.of([0, 2])
}

test "operators that require a fact which can be removed are in one part" {
  expect first_part(kitchen(["tea", "cake"], with_leaf_cake: true)).operators.size == 4
}

test "a part has dependents until its plan settles what they require" {
  task = kitchen(["tea", "cake"])
  tea = first_part(task)
  expect tea.dependents(task, task.start, task.start) == [2]

  subtask = tea.subtask(task, Links(task), task.start)
  expect subtask.task.fact_count() == 3 and subtask.task.goal.size == 1
  (steps, after) = subtask.carry_out(task, task.start, [0, 1])
  expect steps == [0, 1] and tea.dependents(task, task.start, after).is_empty()
  expect Part(task, Links(task), after, task.goal[1]).operators == Set<Size>.of([2])
}

test "the model's loose problems often have several parts, and often dependents" {
  var split = 0, with_dependents = 0
  for seed in 0..1000 {
    problem = model.loose_problem(u64(seed))
    task = task_for(problem.actions, problem.start, problem.goal)
    if task.goal.is_empty() { continue }
    first = first_part(task)
    split += Int(first.operators.size < task.operators.size)
    with_dependents += Int(not first.dependents(task, task.start, task.start).is_empty())
  }

  expect split >= 300 and with_dependents >= 150
}
