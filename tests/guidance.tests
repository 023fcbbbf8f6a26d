// A search without good estimates would need far more states than these budgets allow.
import planner { Action, Mode, default_budget, reaches }
import random
import /bench/puzzles { Puzzle }

test "the quick mode solves large puzzles in few states" {
  puzzle = each(puzzles.gripper(20), puzzles.blocks(12, 2), puzzles.deliveries(20, 1))
  expect reaches(puzzle.solve(:quick, 400).steps, puzzle.start, puzzle.goal)
}

test "every mode goes straight to a goal that nothing gets in the way of" {
  mode = each(Mode.all)
  expect puzzles.grid(20).solve(mode, 38).cost == 38
  expect puzzles.installs(200, each(0, 1)).solve(mode, 200).steps.size == 200
}

test "the cheapest mode finds the known best for the gripper" {
  balls = each(2, 4, 6)
  expect puzzles.gripper(balls).solve(:cheapest, 2000).cost == 3 * balls - 1
}

test "the quick mode restacks blocks at uneven costs" {
  costs: List<u32> = each([3, 10, 1, 7, 2, 9, 5], [1, 10, 100], [1, 2, 3, 4, 5, 6, 7])
  puzzle = puzzles.blocks(each(15, 20), each(1, 2, 3)).priced(costs)
  expect reaches(puzzle.solve(:quick, default_budget).steps, puzzle.start, puzzle.goal)
}

fn hard_puzzles(seed: u64) -> List<Puzzle> {
  [puzzles.blocks(12, seed), puzzles.gripper(20), puzzles.deliveries(10, seed), puzzles.grid(15)]
}

test "whatever the costs, the quick mode needs few more states than at equal costs" {
  seed = u64(each(0..8))
  highest = each(2, 10, 1000, 0xffff_ffff)
  var rng = random.new(seed)
  for puzzle in hard_puzzles(seed) {
    costs = List.filled_by(1 + rng.below(40), _ => u32(rng.below(highest + 1)))
    budget = puzzle.priced([1]).solve(:quick, default_budget).budget_used + 1000
    expect reaches(puzzle.priced(costs).solve(:quick, budget).steps, puzzle.start, puzzle.goal)
  }
}

test "however hard the costs make it, the quick mode takes the cheaper of two like actions" {
  puzzle = puzzles.blocks(12, each(1, 2, 3)).priced([3, 10, 1, 7, 2, 9, 5])
  dear = puzzle.actions.map(action => Action { ..action, cost: action.cost + 10 })
  plan = Puzzle { ..puzzle, actions: dear + puzzle.actions }.solve(:quick, default_budget)
  expect plan.steps.all(step => step.cost <= 10)
}

test "the cheapest mode delivers parcels for free" {
  expect puzzles.deliveries(10, 1).priced([0]).solve(:cheapest, default_budget).cost == 0
}

// Ways for a puzzle's own actions to be free, while something else may have a cost.
type Fee = nothing | to_begin | to_finish | for_shortcuts

// Returns the puzzle with that fee, and the cost of its cheapest plan.
fn charging(puzzle: Puzzle, fee: Fee) -> (Puzzle, Int) {
  var free = puzzle.priced([0])
  match fee {
    :nothing => (free, 0)
    :to_begin => {
      for edit action in free.actions { action.requires.push("ticket") }
      free.actions.push(Action { name: "pay", adds: ["ticket"], cost: 5 })
      (free, 5)
    }
    :to_finish => (free.bundled(), 1)
    :for_shortcuts => {
      for fact in puzzle.goal { free.actions.push(Action { name: "pay", adds: [fact] }) }
      (free, 0)
    }
  }
}

test "among free actions, the cheapest mode needs few more states than the quick one" {
  fee = each(Fee.all)
  for puzzle in hard_puzzles(u64(each(0..4))) {
    budget = puzzle.priced([0]).solve(:quick, default_budget).budget_used + 10
    (charged, least_cost) = charging(puzzle, fee)
    expect charged.solve(:cheapest, budget).cost == least_cost
  }
}
