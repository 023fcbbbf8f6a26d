// A caller hands back the steps that are left of a plan, when it plans again.
import planner { Action, Mode, Plan, Planner, default_budget }
import random
import /bench/puzzles { Puzzle }
import ./builders { apart, cost_within, draw_parts_with_tools, side_by_side }

fn two_steps_in() -> (Puzzle, List<Action<Text, Text>>) {
  round = Puzzle { ..puzzles.round(20), start: ["at 3", "item 3"] }
  (round, round.tour(3, [6, 12, 15, 10, 19, 5, 2, 20, 8, 14, 17, 11, 16, 13, 1, 7, 4, 18, 9]))
}

// Both servers have to be stopped for a patch, and start together. These are the steps for that.
fn patching() -> List<Action<Text, Text>> {
  stopped: List<Text> = ["db down", "web down"]
  [
    Action { name: "stop db", requires: ["db up"], adds: ["db down"], removes: ["db up"] },
    Action { name: "stop web", requires: ["web up"], adds: ["web down"], removes: ["web up"] },
    Action { name: "patch", requires: stopped, adds: ["patched"] },
    Action { name: "start both", requires: stopped, adds: ["db up", "web up"], removes: stopped },
  ]
}

const write_docs: Action<Text, Text> = Action { name: "write docs", adds: ["docs"] }

fn patched_servers() -> Puzzle {
  facts: List<Text> = ["db up", "web up", "patched"]
  Puzzle { title: "servers", actions: patching() + [write_docs], start: facts, goal: facts }
}

// Two characters go on tours, and take a step each in turn.
fn tours_in_turn(first: List<Int>, second: List<Int>) -> (Puzzle, List<Action<Text, Text>>) {
  var rounds = List<Puzzle>(), turns = List<(Int, Action<Text, Text>)>()
  for (label, places) in [("first", first), ("second", second)] {
    round = puzzles.round(places.size)
    rounds.push(apart(round, label))
    tour = apart(Puzzle { title: label, actions: round.tour(0, places) }, label)
    for turn, step in tour.actions { turns.push((turn, step)) }
  }

  turns.sort_by(((turn, _)) => turn)
  (side_by_side(rounds), turns.map(((_, step)) => step))
}

// Returns the quick mode's plan for when the costs are all mixed up. Some mixes lead it astray, so
// it's given another if it takes long.
fn poor_plan(puzzle: Puzzle, seed: u64) -> List<Action<Text, Text>> {
  var rng = random.new(seed)
  for _ in 0..20 {
    var actions = List<Action<Size, Text>>()
    for name, Action { requires, adds, removes, .. } in puzzle.actions {
      actions.push(Action { name, requires, adds, removes, cost: u32(rng.below(20)) })
    }

    if Planner(actions).plan(puzzle.start, puzzle.goal, :quick, 10_000) is :found(plan) {
      return plan.steps.map(step => puzzle.actions[step.name])
    }
  }

  panic("no plan for {puzzle.title}")
}

test "two steps into a round, the quick mode gives the rest back without a search" {
  (round, current) = two_steps_in()
  plan = round.solve(:quick, each(0, default_budget), current: current)
  expect plan.steps == current and plan.steps.size == 39
  expect plan.cost == 214 and plan.budget_used == 0
}

test "the best mode keeps good current steps on a small budget, and spends that on the floor" {
  (round, current) = two_steps_in()
  budget: Size = each(0, 100, 500)
  plan = round.solve(:best, budget, current: current)
  expect plan.steps == current and plan.cost == 214
  expect 100 <= plan.floor <= 214 and plan.budget_used == budget
}

test "the best mode spends nothing if the current steps are within the margin" {
  (round, current) = two_steps_in()
  plan = round.solve(:best, margin: 114, current: current)
  expect plan.steps == current and plan.budget_used == 0
}

test "a poor tour is only improved by the best mode, given a budget" {
  round = puzzles.round(8)
  current = round.tour(0, [1, 2, 3, 4, 5, 6, 7, 8])
  quick = round.solve(:quick, current: current)
  expect quick.steps == current and quick.steps.size == 17 and quick.cost == 326
  expect round.solve(:best, 0, current: current).steps == current

  best = round.solve(:best, current: current)
  expect best.cost == 148 and best.floor == 148
}

test "a tour isn't turned round for a plan that's just as cheap" {
  round = puzzles.round(8)
  places: List<Int> = [3, 6, 4, 8, 5, 2, 7, 1]
  current = round.tour(0, each(places, places.reversed()))
  plan = round.solve(:best, current: current)
  expect plan.steps == current and plan.cost == 148 and plan.floor == 148
}

test "servers that someone else has patched aren't restarted" {
  servers = patched_servers().priced([each(0, 1)])
  plan = servers.solve(each(Mode.all), each(0, default_budget), current: servers.actions[..4])
  expect plan == Plan { steps: [], cost: 0, floor: 0, budget_used: 0 }
}

test "patched servers aren't restarted when there's something else left to do" {
  current = each(patching() + [write_docs], [write_docs] + patching())
  plan = patched_servers().wanting(["docs"]).solve(each(Mode.quick, Mode.best), 0, current: current)
  expect plan.steps == [write_docs] and plan.cost == 1
}

test "servers that still need the patch are restarted" {
  servers = Puzzle { ..patched_servers(), start: ["db up", "web up"] }.wanting(["docs"])
  current = each(patching() + [write_docs], [write_docs] + patching())
  plan = servers.solve(each(Mode.quick, Mode.best), 0, current: current)
  expect plan.steps == current and plan.cost == 5
}

test "current steps aren't regrouped by part when there's nothing cheaper" {
  places: List<Int> = [3, 6, 4, 8, 5, 2, 7, 1]
  (rounds, current) = tours_in_turn(places, places.reversed())
  plan = rounds.solve(:best, default_budget, current: current)
  expect plan.steps == current and plan.cost == 296 and plan.floor == 296
}

test "an easy part of the current steps gets its cheapest plan beside a hard one" {
  (rounds, current) = tours_in_turn(List.filled_by(20, n => n + 1), List.filled_by(8, n => n + 1))
  plan = rounds.solve(:best, 3000, current: current)
  expect cost_within(plan, "second") == 148 and cost_within(plan, "first") <= 290
  expect 248 <= plan.floor <= 380 and plan.budget_used == 3000
}

test "from poor current steps, the best mode needs a few times the cheapest one's states" {
  set_time_limit(120s)
  for seed in 0..200 {
    puzzle = draw_parts_with_tools(u64(seed))
    :found(cheapest) = puzzle.ask(:cheapest, 500) else continue
    plan = puzzle.solve(:best, 4 * cheapest.budget_used + 50, current: poor_plan(puzzle, u64(seed)))
    expect plan.cost == cheapest.cost and plan.floor == cheapest.cost
  }
}

test "current steps that do without a shared step don't tie together the parts that could use it" {
  by_hand = puzzles.services(30)
  var setup = copy by_hand
  setup.actions.push(Action { name: "update", adds: ["index"], cost: 2 })
  for action in by_hand.actions {
    if action.cost == 5 {
      setup.actions.push(Action { ..action, requires: action.requires + ["index"], cost: 2 })
    }
  }

  plan = setup.solve(:best, 4 * setup.solve(:cheapest).budget_used, current: poor_plan(by_hand, 0))
  expect plan.cost == 122 and plan.floor == 122
}
