// The best mode gives the best plan that a budget allows, and a floor under its cost.
import planner { Mode, default_budget }
import /bench/puzzles

test "a small round gets its cheapest plan, with budget left over" {
  (items, least) = each((8, 148), (10, 168))
  plan = puzzles.round(Size(items)).solve(:best)
  expect plan.cost == least and plan.floor == least and plan.budget_used < default_budget
}

test "the other modes ignore the margin" {
  (round, mode) = (puzzles.round(each(8, 10)), each(Mode.quick, Mode.cheapest))
  expect round.solve(mode, margin: 200) == round.solve(mode)
}

test "a large round gets a good plan long before the cheapest is known" {
  set_time_limit(120s)
  plan = puzzles.round(20).solve(:best, 20_000)
  expect plan.cost <= 290 and 100 <= plan.floor <= 232
}

test "other puzzles get cheaper plans early too" {
  set_time_limit(120s)
  puzzle = each(puzzles.round(30), puzzles.gripper(20), puzzles.deliveries(20, 2))
  expect 10 * puzzle.solve(:best, 3000).cost <= 9 * puzzle.solve(:quick).cost
}

test "what the cheapest mode solves takes the quick mode's states, and at most twice its own" {
  set_time_limit(120s)
  puzzle =
    each(puzzles.round(8), puzzles.gripper(6), puzzles.blocks(7, 1), puzzles.deliveries(4, 1))
  priced = puzzle.priced(each([1], [3, 10, 1, 7, 2, 9, 5], [0, 1, 4]))
  cheapest = priced.solve(:cheapest)
  plan = priced.solve(:best, priced.solve(:quick).budget_used + 2 * cheapest.budget_used)
  expect plan.cost == cheapest.cost and plan.floor == cheapest.cost
}

test "a margin stops it early" {
  plan = puzzles.round(20).solve(:best, margin: 200)
  expect plan.budget_used < 20_000 and plan.cost <= 3 * plan.floor

  short = puzzles.round(20).solve(:best, Size(plan.budget_used - 1), 200)
  expect short.cost > 3 * short.floor
}

test "a larger budget never gives a costlier plan or a lower floor" {
  set_time_limit(120s)
  round = puzzles.round(20)
  expect round.ask(:best, 10) is :out_of_budget

  var last = round.solve(:quick)
  expect last.budget_used == 250
  for budget in [250, 500, 1000, 2000, 5000, 10_000] {
    plan = round.solve(:best, Size(budget))
    expect plan.cost <= last.cost and last.floor <= plan.floor <= 232
    expect plan.floor >= 100 and plan.budget_used == budget
    last = plan
  }
}

test "the widest margin settles for the quick mode's plan" {
  round = puzzles.round(8)
  (quick, plan) = (round.solve(:quick), round.solve(:best, margin: Int.max_value()))
  expect plan.steps == quick.steps and plan.budget_used == quick.budget_used
}

test "a conflict is named beside a round" {
  puzzle = puzzles.round(20).with_servers().wanting(["proxy", "wiki"])
  expect puzzle.ask(:best) == :conflict(["proxy", "wiki"], :exact)
}
