import planner { Action, Mode, Outcome, Plan, Planner, default_budget }
import random
import ./model { Problem, World }

fn can_hold(costs: Map<World, Int>, facts: [Int]) -> Bool {
  model.least_cost(costs, facts) is not none
}

fn expect_the_models_answer(problem: Problem, mode: Mode) {
  outcome = Planner(problem.actions).plan(problem.start, problem.goal, mode)
  expect_an_exact_answer(problem, model.least_costs(problem), mode, outcome)
}

fn expect_an_exact_answer(
  problem: Problem,
  costs: Map<World, Int>,
  mode: Mode,
  outcome: Outcome<Int, Int>,
) {
  goal = Set.of(problem.goal).keys()
  unreachable = goal.filter(fact => not can_hold(costs, [fact]))
  match outcome {
    :found(plan) => {
      expect model.is_plan(problem, plan.steps) and not model.has_detour(problem, plan.steps)
      expect plan.cost == plan.steps.sum(step => Int(step.cost))
      least = model.least_cost(costs, problem.goal) else panic("the model has no plan")
      expect plan.floor <= least
      if mode != :quick { expect plan.cost == least and plan.floor == least }
    }
    :unreachable(facts, :exact) => expect facts == unreachable and not facts.is_empty()
    :conflict(facts, :exact) => {
      expect unreachable.is_empty() and not can_hold(costs, facts)
      expect facts == goal.filter(fact => facts.has(fact))
      for fact in facts { expect can_hold(costs, facts.filter(other => other != fact)) }
    }
    :unreachable(_, :inexact) | :conflict(_, :inexact) | :out_of_budget =>
      panic("the default budget is plenty for so few worlds")
  }
}

test "every mode agrees with the model" {
  for seed in 0..3000 {
    for mode in Mode.all {
      expect_the_models_answer(model.random_problem(u64(seed)), mode)
    }
  }
}

test "every mode agrees with the model on fresh problems" (seed: u64, mode: Mode) {
  expect_the_models_answer(model.random_problem(seed), mode)
}

test "every mode agrees with the model when the goal's parts are only loosely related" {
  set_time_limit(120s)
  for seed in 0..2000 {
    for mode in Mode.all {
      expect_the_models_answer(model.loose_problem(u64(seed)), mode)
    }
  }
}

test "every mode agrees with the model on fresh loose problems" (seed: u64, mode: Mode) {
  expect_the_models_answer(model.loose_problem(seed), mode)
}

test "every mode agrees with the model when a state takes several words" {
  set_time_limit(120s)
  for seed in 0..400 {
    for mode in Mode.all {
      expect_the_models_answer(model.wide_problem(u64(seed)), mode)
    }
  }
}

test "every mode agrees with the model on fresh wide problems" (seed: u64, mode: Mode) {
  expect_the_models_answer(model.wide_problem(seed), mode)
}

test "every mode agrees with the model when the estimates' sums get too large to keep" {
  for seed in 0..100 {
    for mode in Mode.all { expect_the_models_answer(model.far_problem(u64(seed)), mode) }
  }
}

test "too small a budget gives out_of_budget, and never another answer" {
  for seed in 0..1000 {
    problem = model.random_problem(u64(seed))
    planner = Planner(problem.actions)
    for mode in Mode.all {
      :found(plan) = planner.plan(problem.start, problem.goal, mode) else continue
      expect planner.plan(problem.start, problem.goal, mode, plan.budget_used) == :found(plan)

      // The best mode has a plan as soon as the quick mode has.
      first_mode = if mode == :best { Mode.quick } else { mode }
      :found(first) = planner.plan(problem.start, problem.goal, first_mode) else panic("no plan")
      for budget in 0..first.budget_used {
        expect planner.plan(problem.start, problem.goal, mode, budget) is :out_of_budget
      }
    }
  }
}

// Tries every budget up to the one that the best mode needs, and on to exact blame if there's no
// plan.
fn expect_steady_progress(problem: Problem, margin: Int, current: [Action<Int, Int>] = []) {
  planner = Planner(problem.actions)
  least = model.least_cost(model.least_costs(problem), problem.goal)
  var last: Plan<Int, Int>? = none
  for budget in 0..default_budget {
    outcome = planner.plan(problem.start, problem.goal, :best, budget, margin, current)
    quick = planner.plan(problem.start, problem.goal, :quick, budget, current: current)
    :found(first) = quick else {
      expect outcome == quick
      if quick is :unreachable(_, :exact) | :conflict(_, :exact) { return }
      continue
    }

    :found(plan) = outcome else panic("the quick mode has a plan")
    expect model.is_plan(problem, plan.steps) and not model.has_detour(problem, plan.steps)
    expect plan.cost <= first.cost and least is some(cost) and plan.floor <= cost
    expect plan.cost < first.cost or plan.steps == first.steps
    if last is some(earlier) {
      expect plan.cost <= earlier.cost and plan.floor >= earlier.floor
    }

    expect plan.budget_used == budget
    if 100 * plan.cost <= (100 + margin) * plan.floor {
      expect planner.plan(problem.start, problem.goal, :best, default_budget, margin, current)
        == outcome
      return
    }

    last = plan
  }

  panic("the default budget is plenty for so few worlds")
}

test "each state leaves the best mode no worse off, and it stops just when it's within the margin" {
  set_time_limit(120s)
  margin = each(0, 25)
  for seed in 0..500 {
    expect_steady_progress(model.random_problem(u64(seed)), margin)
    expect_steady_progress(model.loose_problem(u64(seed)), margin)
  }
}

test "on fresh problems, each state leaves the best mode no worse off" (seed: u64, margin: u8) {
  expect_steady_progress(model.random_problem(seed), margin)
  expect_steady_progress(model.loose_problem(seed), margin)
}

// Gives one action a later twin, and adds one that does nothing. Then it draws a walk, renames its
// steps, and may spoil one or list its facts another way.
fn with_current_steps(drawn: Problem, seed: u64) -> (Problem, List<Action<Int, Int>>) {
  var rng = random.new(~seed), problem = drawn
  twin = drawn.actions[rng.below(drawn.actions.size)]
  problem.actions.push(Action { ..twin, name: problem.actions.size })
  problem.actions.push(Action { name: problem.actions.size, cost: u32(rng.below(2)) })

  var current = model.wander(problem, seed).map(step => Action { ..step, name: -1 })
  if current.is_empty() { return (problem, current) }
  at = rng.below(current.size)
  match rng.below(12) {
    0 => current[at].cost ^= 1
    1 => current[at].requires.reverse()
    2 => current[at].adds += problem.goal
    3 => current[at].removes.clear()
    4 => _ = current.remove(at)
    5 => current.swap(0, at)
    6 => current[at].adds += current[at].adds.reversed()
    else => {}
  }

  (problem, current)
}

fn expect_the_models_use_of_steps(drawn: Problem, seed: u64) {
  (problem, current) = with_current_steps(drawn, seed)
  planner = Planner(problem.actions)
  working = model.still_working(problem, current)
  for mode in Mode.all {
    for budget in [0, 3, default_budget] {
      outcome = planner.plan(problem.start, problem.goal, mode, Size(budget), current: current)
      if mode != :cheapest and working is some(steps) {
        :found(plan) = outcome else panic("the current steps are a plan")
        expect model.is_plan(problem, plan.steps) and not model.has_detour(problem, plan.steps)
        expect plan.cost <= steps.sum(step => Int(step.cost))
        if mode == :quick {
          expect model.is_made_of(plan.steps, steps) and plan.budget_used == 0
          expect plan.steps == steps or model.has_detour(problem, steps)
        }
      } else {
        expect outcome == planner.plan(problem.start, problem.goal, mode, Size(budget))
      }
    }
  }

  if working is not none { expect_steady_progress(problem, 25 * Int(seed % 2), current) }
}

test "current steps are used just when the model says that they still work" {
  set_time_limit(120s)
  for seed in 0..1500 {
    expect_the_models_use_of_steps(model.random_problem(u64(seed)), u64(seed))
    expect_the_models_use_of_steps(model.loose_problem(u64(seed)), u64(seed))
  }
}

test "current steps that undo each other come back with no loop or overrun" {
  set_time_limit(120s)
  var tangled = 0
  for seed in 0..1500 {
    problem = model.switch_problem(u64(seed))
    expect_the_models_use_of_steps(problem, u64(seed))
    walk = model.wander(problem, u64(seed))
    tangled += Int(model.is_plan(problem, walk) and model.goes_too_far(problem, walk))
  }

  expect tangled >= 300
}

test "fresh current steps are used just when the model says that they still work" (seed: u64) {
  expect_the_models_use_of_steps(model.switch_problem(seed), seed)
  expect_the_models_use_of_steps(model.random_problem(seed), seed)
  expect_the_models_use_of_steps(model.loose_problem(seed), seed)
  expect_the_models_use_of_steps(model.wide_problem(seed), seed)
}

test "the drawn steps include plenty that work, that have detours, and that are spoiled" {
  var lean = 0, roundabout = 0, spoiled = 0
  for seed in 0..1500 {
    (problem, current) = with_current_steps(model.loose_problem(u64(seed)), u64(seed))
    if model.still_working(problem, current) is some(steps) {
      if model.has_detour(problem, steps) { roundabout += 1 } else { lean += Int(steps.size > 0) }
    } else {
      spoiled += Int(model.is_plan(problem, model.wander(problem, u64(seed))))
    }
  }

  expect lean >= 10 and roundabout >= 300 and spoiled >= 100
}

test "whatever the budget, the facts that are blamed really can't hold" {
  for seed in 0..1000 {
    problem = model.random_problem(u64(seed))
    costs = model.least_costs(problem)
    planner = Planner(problem.actions)
    for mode in Mode.all {
      for budget in 0..12 {
        match planner.plan(problem.start, problem.goal, mode, budget) {
          :found(plan) => expect model.is_plan(problem, plan.steps) and plan.budget_used <= budget
          :unreachable(facts, _) => {
            expect not facts.is_empty()
            expect facts.all(fact => problem.goal.has(fact) and not can_hold(costs, [fact]))
          }
          :conflict(facts, _) => {
            expect facts.size >= 2 and facts.all(fact => problem.goal.has(fact))
            expect not can_hold(costs, facts)
          }
          :out_of_budget => {}
        }
      }
    }
  }
}

test "whatever the budget, blame that's marked exact is the model's" {
  for seed in 0..1000 {
    problem = model.random_problem(u64(seed))
    costs = model.least_costs(problem)
    planner = Planner(problem.actions)
    for budget in 0..30 {
      outcome = planner.plan(problem.start, problem.goal, :quick, budget)
      if outcome is :unreachable(_, :exact) | :conflict(_, :exact) {
        expect_an_exact_answer(problem, costs, :quick, outcome)
      }
    }
  }
}

test "a budget of 0 names the facts that would be out of reach if nothing were removed" {
  for seed in 0..1000 {
    problem = model.random_problem(u64(seed))
    keepers = problem.actions.map(action => Action { ..action, removes: [] })
    costs = model.least_costs(Problem { ..problem, actions: keepers })
    out_of_reach = Set.of(problem.goal).keys().filter(fact => not can_hold(costs, [fact]))
    outcome = Planner(problem.actions).plan(problem.start, problem.goal, :quick, 0)
    if out_of_reach.is_empty() {
      expect outcome is :found(_) | :out_of_budget
    } else {
      expect outcome is :unreachable(facts, _) and facts == out_of_reach
    }
  }
}

test "the random problems include plenty of each outcome" {
  var long_plans = 0, unreachable = 0, conflicts = 0
  for seed in 0..1000 {
    problem = model.random_problem(u64(seed))
    match Planner(problem.actions).plan(problem.start, problem.goal, :cheapest) {
      :found(plan) => long_plans += Int(plan.steps.size >= 4)
      :unreachable(_, _) => unreachable += 1
      :conflict(_, _) => conflicts += 1
      :out_of_budget => {}
    }
  }

  expect long_plans >= 50 and unreachable >= 50 and conflicts >= 50
}
