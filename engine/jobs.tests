import ./actions { Action }
import ./parts { Links }
import /tests/numbering { task_for }

// Tea can be had without the stove, but cake can't.
fn kitchen() -> Task {
  actions: List<Action<Text, Text>> = [
    Action { name: "light", adds: ["stove"], cost: 3 },
    Action { name: "brew", requires: ["stove"], adds: ["tea"] },
    Action { name: "bake", requires: ["stove"], adds: ["cake"] },
    Action { name: "buy", adds: ["tea"], cost: 2 },
  ]

  goal: List<Text> = ["tea", "cake"]
  task_for(actions, [], goal)
}

fn find_tea(edit jobs: Jobs, plan: List<Size>) -> Size? {
  task = kitchen()
  tea = Part(task, Links(task), task.start, task.goal[0])
  find(
    edit jobs,
    task,
    turns_in(task, plan),
    task.start,
    tea,
    tea.subtask(task, Links(task), task.start),
  )
}

test "a job starts from the steps that the whole plan takes in its part" {
  var jobs = Jobs()
  expect find_tea(edit jobs, [0, 2, 1]) == 0
  expect jobs.value_at(0).steps(kitchen()) == [0, 1] and jobs.value_at(0).stands_alone(kitchen())
}

test "a job leaves out a step that only other parts need, and then doesn't stand alone" {
  var jobs = Jobs()
  expect find_tea(edit jobs, [0, 2, 3]) == 0
  expect jobs.value_at(0).steps(kitchen()) == [3] and not jobs.value_at(0).stands_alone(kitchen())
}

test "a part that's met again keeps its job, and the cheaper of its plans" {
  var jobs = Jobs()
  expect find_tea(edit jobs, [0, 2, 3]) == 0 and find_tea(edit jobs, [0, 2, 1]) == 0
  expect jobs.size == 1 and jobs.value_at(0).refiner.cost == 2
}

test "steps that aren't a plan for the part make no job" {
  var jobs = Jobs()
  expect find_tea(edit jobs, [0, 2]) is none and jobs.is_empty()
}
