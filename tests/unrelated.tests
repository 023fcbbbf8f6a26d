// Unrelated parts of a goal add to the states that a call needs, and don't multiply them.
import planner { Mode, Outcome, Planner, default_budget }
import /bench/puzzles { Puzzle }

fn ask(puzzle: Puzzle, mode: Mode, budget: Size = default_budget) -> Outcome<Text, Text> {
  Planner(puzzle.actions).plan(puzzle.start, puzzle.goal, mode, budget)
}

test "thirty services are upgraded at the least cost" {
  expect ask(puzzles.services(30), :cheapest) is :found(plan)
    and plan.steps.size == 90
    and plan.cost == 210
}

test "a step that they all need is taken once" {
  expect ask(puzzles.services(30).with_index("new"), :cheapest) is :found(plan)
    and plan.steps.size == 91
    and plan.cost == 212
}

test "a conflict is found beside thirty services" {
  setup = puzzles.services(30).with_index("new").with_servers().wanting(["proxy", "wiki"])
  expect ask(setup, each(Mode.all)) == :conflict(["proxy", "wiki"], :exact)
}

test "an unreachable fact is found beside thirty files that each have two mirrors" {
  setup = puzzles.downloads(30, 2).priced([1, 2]).with_servers().wanting(["site"])
  expect ask(setup, each(Mode.all)) == :unreachable(["site"], :exact)
}
