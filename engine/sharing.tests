import ./catalog { Catalog }
import ./in_parts
import ./refiner { price }
import /tests/model

// If a check in here failed, the best mode would quietly go on with the whole task as one part.
test "a task that's split gets its cheapest plan from its parts alone" {
  set_time_limit(120s)
  var split_count = 0, improved = 0
  for seed in 0..4000 {
    problem = model.loose_problem(u64(seed))
    task = Catalog(problem.actions).task(Set.of(problem.start), problem.goal)
    var budget: Size = 100_000, known = Jobs()
    :found(steps) = in_parts.run(task, :quick, edit budget) else continue
    plan = detours.remove(task, steps)
    if split.into_shares(task, plan, edit known, edit budget) is none {
      expect known.is_empty()
      continue
    }

    cost = price(task, plan) else panic("these plans are short")
    var whole = Refiner(task, plan, cost)
    improve(edit whole, 0, edit budget)
    expect whole.floor == whole.cost
    expect whole.cost == model.least_cost(model.least_costs(problem), problem.goal)
    split_count += 1
    improved += Int(whole.cost < cost)
  }

  expect split_count >= 1000 and improved >= 50
}
