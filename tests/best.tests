// The best mode gives the best plan that a budget allows, and a floor under its cost.
import planner { Action, Mode, default_budget }
import /bench/puzzles { Puzzle }
import ./builders { Shared, apart, cost_within, draw_parts_with_tools, groundwork, side_by_side }

// One character has a round of 20 and another a round of 8. All that they do requires these facts.
fn two_rounds(is_hard_first: Bool, shared: Shared = :nothing) -> Puzzle {
  var rounds: List<Puzzle> = [apart(puzzles.round(20), "hard"), apart(puzzles.round(8), "easy")]
  if not is_hard_first { rounds.reverse() }
  var both = side_by_side(rounds)
  for edit action in both.actions { action.requires += shared.facts }
  side_by_side([groundwork(), both])
}

test "a small round gets its cheapest plan, with budget left over" {
  (items, least) = each((8, 148), (10, 168))
  plan = puzzles.round(Size(items)).solve(:best)
  expect plan.cost == least and plan.floor == least and plan.budget_used < default_budget
}

test "the quick and cheapest modes ignore the margin" {
  (round, mode) = (puzzles.round(each(8, 10)), each(Mode.quick, Mode.cheapest))
  expect round.solve(mode, margin: 200) == round.solve(mode)
}

test "a large round gets a good plan long before the cheapest is known" {
  set_time_limit(120s)
  plan = puzzles.round(20).solve(:best, 20_000)
  expect plan.cost <= 290 and 100 <= plan.floor <= 232
}

test "the best mode cuts a tenth off the quick mode's cost early, on several kinds of puzzle" {
  set_time_limit(120s)
  puzzle = each(puzzles.round(30), puzzles.gripper(20), puzzles.deliveries(20, 2))
  expect 10 * puzzle.solve(:best, 3000).cost <= 9 * puzzle.solve(:quick).cost
}

test "what the cheapest mode solves takes the quick mode's states, and at most twice its own" {
  set_time_limit(120s)
  puzzle =
    each(puzzles.round(8), puzzles.gripper(6), puzzles.blocks(7, 1), puzzles.deliveries(4, 1))
  priced = puzzle.priced(each([1], [3, 10, 1, 7, 2, 9, 5], [0, 1, 4]))
  cheapest = priced.solve(:cheapest)
  plan = priced.solve(:best, priced.solve(:quick).budget_used + 2 * cheapest.budget_used)
  expect plan.cost == cheapest.cost and plan.floor == cheapest.cost
}

test "a margin stops the best mode early" {
  plan = puzzles.round(20).solve(:best, margin: 200)
  expect plan.budget_used < 20_000 and plan.cost <= 3 * plan.floor

  short = puzzles.round(20).solve(:best, Size(plan.budget_used - 1), 200)
  expect short.cost > 3 * short.floor
}

test "a larger budget never gives a costlier plan or a lower floor" {
  set_time_limit(120s)
  round = puzzles.round(20)
  expect round.ask(:best, 10) is :out_of_budget

  var last = round.solve(:quick)
  expect last.budget_used == 250
  for budget in [250, 500, 1000, 2000, 5000, 10_000] {
    plan = round.solve(:best, Size(budget))
    expect plan.cost <= last.cost and last.floor <= plan.floor <= 232
    expect plan.floor >= 100 and plan.budget_used == budget
    last = plan
  }
}

test "the widest margin settles for the quick mode's plan" {
  round = puzzles.round(8)
  (quick, plan) = (round.solve(:quick), round.solve(:best, margin: Int.max_value()))
  expect plan.steps == quick.steps and plan.budget_used == quick.budget_used
}

test "a conflict is named beside a round" {
  puzzle = puzzles.round(20).with_servers().wanting(["proxy", "wiki"])
  expect puzzle.ask(:best) == :conflict(["proxy", "wiki"], :exact)
}

test "in the best mode, a hard part doesn't keep an easy one from its cheapest plan" {
  set_time_limit(120s)
  shared = each(Shared.nothing, Shared.two_steps)
  plan = two_rounds(each(true, false), shared).solve(:best, 20_000)
  expect cost_within(plan, "easy") == 148
  expect plan.cost - shared.cost <= 438 and 248 <= plan.floor - shared.cost <= 380
}

test "every part gets a plan before any is improved" {
  rounds = two_rounds(each(true, false))
  quick = rounds.solve(:quick)
  expect rounds.solve(:best, quick.budget_used).cost == quick.cost
}

test "the margin is for the whole plan, and not for each part" {
  plan = side_by_side([puzzles.round(20), puzzles.services(200)]).solve(:best, default_budget, 20)
  expect plan.budget_used < 5000 and 100 * plan.cost <= 120 * plan.floor
}

test "the best mode's floor counts every service, and their index once" {
  plan = puzzles.services(30).with_index(each("new", "up")).solve(:best, 2000)
  expect plan.steps.size == 91 and plan.cost == 212 and plan.floor == 212
}

// The quick mode gets the index for the first file, but a file's cheapest plan does without.
test "parts aren't tied together when a cheaper plan for one drops the step that they share" {
  files: Size = each(1, 10)
  setup = puzzles.services(30).with_index("up").with_files(files, free_steps: 5)
  plan = setup.solve(:best, 4 * setup.solve(:cheapest).budget_used)
  expect plan.cost == 212 + files and plan.floor == plan.cost
}

// The quick mode upgrades each service by hand, but a service's cheapest plan gets the index.
test "parts that the quick mode ties together come apart when a cheaper plan settles what they share" {
  var setup = puzzles.services(30)
  for action in puzzles.services(30).actions {
    if action.cost == 5 {
      setup.actions.push(Action { ..action, requires: action.requires + ["index"], cost: 2 })
    }
  }

  setup.allow_slowly("index", each(1, 2))
  quick = setup.solve(:quick)
  cheapest = setup.solve(:cheapest)
  plan = setup.solve(:best, quick.budget_used + 4 * cheapest.budget_used)
  expect quick.cost == 210 and plan.cost == cheapest.cost and plan.floor == plan.cost
}

test "however parts are tied by tools, the best mode needs a few times the cheapest one's states" {
  set_time_limit(120s)
  for seed in 0..200 {
    puzzle = draw_parts_with_tools(u64(seed))
    :found(cheapest) = puzzle.ask(:cheapest, 500) else continue
    quick = puzzle.solve(:quick)
    plan = puzzle.solve(:best, quick.budget_used + 4 * cheapest.budget_used + 50)
    expect plan.cost == cheapest.cost and plan.floor == cheapest.cost
  }
}

test "no budget does worse than a smaller one, though the parts are split again on the way" {
  set_time_limit(120s)
  for seed in 0..40 {
    puzzle = draw_parts_with_tools(u64(seed))
    :found(quick) = puzzle.ask(:quick) else continue
    var last = quick
    for budget in quick.budget_used..quick.budget_used + 150 {
      plan = puzzle.solve(:best, Size(budget))
      expect plan.cost <= last.cost and plan.floor >= last.floor and plan.budget_used == budget
      if plan.cost == plan.floor { break }
      last = plan
    }
  }
}
