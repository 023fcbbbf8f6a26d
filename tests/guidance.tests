// A search without good estimates would need far more states than these budgets allow.
import planner { Mode, Planner, Plan }
import /bench/puzzles { Puzzle }

fn solve(puzzle: Puzzle, mode: Mode, budget: Size) -> Plan<Text, Text> {
  outcome = Planner(puzzle.actions).plan(puzzle.start, puzzle.goal, mode, budget)
  :found(plan) = outcome else panic("no plan for {puzzle.title}")
  plan
}

test "the quick mode solves large puzzles in few states" {
  _ = solve(puzzles.gripper(20), :quick, 400)
  _ = solve(puzzles.blocks(12, 2), :quick, 400)
  _ = solve(puzzles.deliveries(20, 1), :quick, 400)
}

test "the quick mode goes straight to a goal that nothing gets in the way of" {
  expect solve(puzzles.grid(20), :quick, 38).cost == 38
  expect solve(puzzles.installs(200, each(0, 1)), :quick, 200).steps.size == 200
}
