import random
import /tests/model
import /tests/numbering { task_for }

// The search seldom makes a detour on a small problem, but a random walk makes many.
test "no detour is left in a random walk to the goal" {
  var shortened = 0
  for seed in 0..3000 {
    problem = model.random_problem(u64(seed))
    task = task_for(problem.actions, problem.start, problem.goal)
    walk = random_walk(task, u64(seed)) else continue
    steps = remove(task, walk).map(number => problem.actions[task.operators[number].source])
    expect model.is_plan(problem, steps) and not model.has_detour(problem, steps)
    shortened += Int(steps.size < walk.size)
  }

  expect shortened >= 500
}

fn random_walk(task: Task, seed: u64) -> List<Size>? {
  var rng = random.new(seed), state = copy task.start, steps = List<Size>()
  while steps.size < 40 {
    if task.is_goal(state) { return steps }
    numbers = List.filled_by(task.operators.size, number => Size(number))
    choices = numbers.filter(number => task.operators[number].can_run(state))
    step = try rng.choice(choices)
    task.operators[step].apply(edit state)
    steps.push(step)
  }

  none
}

test "a random walk to the goal still gets there with its steps swapped for cheaper ones" {
  var cheapened = 0
  for seed in 0..3000 {
    problem = model.random_problem(u64(seed))
    task = task_for(problem.actions, problem.start, problem.goal)
    walk = random_walk(task, u64(seed)) else continue
    steps = economize(task, walk).map(number => problem.actions[task.operators[number].source])
    saving =
      walk.sum(number => Int(task.operators[number].cost)) - steps.sum(step => Int(step.cost))
    expect model.is_plan(problem, steps) and saving >= 0
    cheapened += Int(saving > 0)
  }

  expect cheapened >= 500
}
