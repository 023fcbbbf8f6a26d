// Times each mode on large problems. Build it with optimizations first.
import planner { Mode, default_budget }
import ./puzzles { Puzzle }

fn time(puzzle: Puzzle, mode: Mode, budget: Size = default_budget) {
  began = Clock.monotonic()
  outcome = puzzle.ask(mode, budget)
  took = Clock.monotonic() - began
  answer = match outcome {
    :found(plan) =>
      "{plan.steps.size} steps, cost {plan.cost}, floor {plan.floor}, {plan.budget_used} states"
    :out_of_budget => "out of budget"
    else => panic("every puzzle has a plan")
  }

  Console.print(
    "{mode.name.pad_end(9)}{puzzle.title}, {puzzle.actions.size} actions: {answer}, {took.ms()} ms"
  )
}

fn main() {
  time(puzzles.gripper(100), :quick)
  time(puzzles.blocks(20, 1), :quick)
  time(puzzles.deliveries(200, 1), :quick)
  time(puzzles.grid(100), :quick)
  time(puzzles.installs(2000, 1), :quick)
  time(puzzles.gripper(10), :cheapest)
  time(puzzles.blocks(8, 1), :cheapest)
  time(puzzles.deliveries(5, 1), :cheapest)
  time(puzzles.grid(100), :cheapest)
  time(puzzles.installs(1000, 1), :cheapest)
  for puzzle in [puzzles.round(10), puzzles.round(20), puzzles.deliveries(50, 1)] {
    time(puzzle, :quick)
    for budget in [1000, 5000, 20_000, 100_000] { time(puzzle, :best, Size(budget)) }
    time(puzzle, :cheapest)
  }
}
