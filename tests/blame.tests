// Finding what's to blame shouldn't take many times the budget of planning the rest of the goal.
import planner { Outcome, Planner }
import random
import /bench/puzzles { Puzzle }

type Order = as_given | reversed | shuffled

// Adds facts to a goal that has a plan, and allows 40 times the states that its plan took.
fn blame(puzzle: Puzzle, culprits: List<Text>, order: Order) -> Outcome<Text, Text> {
  planner = Planner(puzzle.actions)
  :found(plan) = planner.plan(puzzle.start, puzzle.goal, :quick) else panic("there's a plan")
  var goal = puzzle.goal + culprits, rng = random.new(1)
  match order {
    :as_given => {}
    :reversed => goal.reverse()
    :shuffled => rng.shuffle(edit goal)
  }

  planner.plan(puzzle.start, goal, :quick, 40 * plan.budget_used)
}

fn setups() -> List<Puzzle> {
  [puzzles.layers(200), puzzles.apps(200), puzzles.installs(200, 1)]
}

test "an unreachable fact is named, wherever it is in a long setup" {
  setup = each(setups()).with_servers()
  expect blame(setup, ["site"], each(Order.all)) == :unreachable(["site"], :exact)
}

test "a conflict is narrowed, wherever it is in a long setup" {
  setup = each(setups()).with_servers()
  expect blame(setup, ["proxy", "wiki"], each(Order.all)) is :conflict(facts, :exact)
    and facts.sorted() == ["proxy", "wiki"]
}

// Here the facts are easy to get one at a time, but searching for them along with the site would
// try every arrangement.
test "a fact that takes a search to rule out is named beside one that doesn't" {
  puzzle = each(setups() + [puzzles.gripper(20), puzzles.blocks(12, 2), puzzles.deliveries(20, 1)])
  expect blame(puzzle.with_servers(), ["misspelled", "site"], each(Order.all))
      is :unreachable(facts, :exact)
    and facts.sorted() == ["misspelled", "site"]
}
