// Times large calls against others on the same machine, to catch work that grows too fast.
import planner { Mode, Planner }
import /bench/puzzles { Puzzle }

fn time(puzzle: Puzzle, mode: Mode, budget: Size) -> Duration {
  began = Clock.monotonic()
  _ = Planner(puzzle.actions).plan(puzzle.start, puzzle.goal, mode, budget)
  Clock.monotonic() - began
}

// A busy machine can hold up any one run, so a call gets three tries.
fn check_time(puzzle: Puzzle, mode: Mode, budget: Size, limit: Duration) {
  for _ in 0..3 {
    if time(puzzle, mode, budget) <= limit { return }
  }

  panic("{puzzle.title} took over {limit} in the {mode.name} mode, with a budget of {budget}")
}

fn check_a_misspelled_goal() {
  setup = puzzles.layers(5000)
  one_state = time(setup, :quick, 0)
  check_time(Puzzle { ..setup, goal: setup.goal + ["misspelled"] }, :quick, 0, one_state * 20)
}

fn main() { check_a_misspelled_goal() }
