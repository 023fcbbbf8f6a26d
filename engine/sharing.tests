import ./catalog { operators_for }
import ./in_parts
import ./search { price }
import /tests/model
import /tests/numbering { task_for }

// Returns none if the task isn't split. If a check in here failed, the best mode would quietly go
// on with the whole task as one part.
fn cost_by_parts(problem: model.Problem, task: Task, plan: List<Size>) -> Int? {
  var budget: Size = 100_000, known = Jobs()
  if split.into_shares(task, plan, edit known, edit budget) is none {
    expect known.is_empty()
    return none
  }

  var whole = Refiner(task, plan, price(task, plan) else panic("these plans are short"))
  improve(edit whole, 0, edit budget)
  expect whole.floor == whole.cost
  expect whole.cost == model.least_cost(model.least_costs(problem), problem.goal)
  whole.cost
}

test "a task that's split gets its cheapest plan from its parts alone" {
  set_time_limit(120s)
  var split_count = 0, improved = 0
  for seed in 0..4000 {
    problem = model.loose_problem(u64(seed))
    task = task_for(problem.actions, problem.start, problem.goal)
    var budget: Size = 100_000
    :found(steps) = in_parts.run(task, :quick, edit budget) else continue
    plan = detours.remove(task, steps)
    cost = cost_by_parts(problem, task, plan) else continue
    split_count += 1
    improved += Int(price(task, plan) != cost)
  }

  expect split_count >= 1000 and improved >= 50
}

// A caller's own steps can mix up the parts, and go ways that the quick mode wouldn't.
test "a task that's split by any walk to the goal gets its cheapest plan from its parts alone" {
  set_time_limit(120s)
  var split_count = 0
  for seed in 0..4000 {
    problem = model.loose_problem(u64(seed))
    walk = model.wander(problem, u64(seed))
    if not model.is_plan(problem, walk) { continue }
    task = task_for(problem.actions, problem.start, problem.goal)
    plan = detours.remove(task, operators_for(task, walk.map(step => Size(step.name))))
    split_count += Int(cost_by_parts(problem, task, plan) is not none)
  }

  expect split_count >= 1000
}
