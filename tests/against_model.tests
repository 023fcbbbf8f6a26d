import planner { Mode, Planner }
import ./model { Problem }

fn expect_the_models_answer(problem: Problem, mode: Mode) {
  least_cost = model.least_cost(model.least_costs(problem), problem.goal)
  match Planner(problem.actions).plan(problem.start, problem.goal, mode) {
    :found(plan) => {
      expect model.is_plan(problem, plan.steps)
      expect plan.cost == plan.steps.sum(step => Int(step.cost))
      if mode == :cheapest { expect plan.cost == least_cost }
    }
    :conflict(_) => expect least_cost is none
    :out_of_budget => panic("the default budget is plenty for 256 worlds")
  }
}

test "both modes agree with the model" {
  for seed in 0..3000 {
    for mode in Mode.all {
      expect_the_models_answer(model.random_problem(u64(seed)), mode)
    }
  }
}

test "they agree on fresh problems too" (seed: u64, mode: Mode) {
  expect_the_models_answer(model.random_problem(seed), mode)
}

test "too small a budget gives out_of_budget, and never another answer" {
  for seed in 0..1000 {
    problem = model.random_problem(u64(seed))
    planner = Planner(problem.actions)
    for mode in Mode.all {
      :found(plan) = planner.plan(problem.start, problem.goal, mode) else continue
      expect planner.plan(problem.start, problem.goal, mode, plan.budget_used) == :found(plan)
      for budget in 0..plan.budget_used {
        expect planner.plan(problem.start, problem.goal, mode, budget) is :out_of_budget
      }
    }
  }
}
