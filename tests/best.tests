// The best mode gives the best plan that a budget allows, and a floor under its cost.
import planner { Margin, Mode, Outcome, Plan, Planner, default_budget }
import /bench/puzzles { Puzzle }

fn ask(
  puzzle: Puzzle,
  mode: Mode,
  budget: Size = default_budget,
  margin: Margin = 0,
) -> Outcome<Text, Text> {
  Planner(puzzle.actions).plan(puzzle.start, puzzle.goal, mode, budget, margin)
}

fn solve(
  puzzle: Puzzle,
  mode: Mode,
  budget: Size = default_budget,
  margin: Margin = 0,
) -> Plan<Text, Text> {
  :found(plan) = ask(puzzle, mode, budget, margin) else panic("no plan for {puzzle.title}")
  plan
}

test "a small round gets its cheapest plan, with budget left over" {
  (items, least) = each((8, 148), (10, 168))
  plan = solve(puzzles.round(Size(items)), :best)
  expect plan.cost == least and plan.floor == least and plan.budget_used < default_budget
}

test "the other modes ignore the margin" {
  (round, mode) = (puzzles.round(each(8, 10)), each(Mode.quick, Mode.cheapest))
  expect solve(round, mode, margin: 200) == solve(round, mode)
}

test "a larger budget never gives a costlier plan or a lower floor" {
  set_time_limit(120s)
  round = puzzles.round(20)
  expect ask(round, :best, 10) is :out_of_budget

  var last = solve(round, :quick)
  expect last.budget_used == 250
  for budget in [250, 500, 1000, 2000, 5000, 10_000] {
    plan = solve(round, :best, Size(budget))
    expect plan.cost <= last.cost and last.floor <= plan.floor <= 232
    expect plan.floor >= 100 and plan.budget_used == budget
    last = plan
  }
}

test "the widest margin settles for the quick mode's plan" {
  round = puzzles.round(8)
  (quick, plan) = (solve(round, :quick), solve(round, :best, margin: Int.max_value()))
  expect plan.steps == quick.steps and plan.budget_used == quick.budget_used
}

test "a conflict is named beside a round" {
  puzzle = puzzles.round(20).with_servers().wanting(["proxy", "wiki"])
  expect ask(puzzle, :best) == :conflict(["proxy", "wiki"], :exact)
}
