// Unrelated parts of a goal add to the states that a call needs, and don't multiply them.
import planner { Action, Mode, default_budget }
import random
import /bench/puzzles { Puzzle }
import ./builders { Shared, apart, as_puzzle, crowded, draw_parts, side_by_side, together }
import ./model { Problem }

// Returns the least budget that gets exact blame or a plan, which in the best mode is a cheapest.
fn states_needed(puzzle: Puzzle, mode: Mode) -> Size {
  var low: Size = 0, high = default_budget
  while low < high {
    middle = (low + high) / 2
    is_enough = match puzzle.ask(mode, middle) {
      :found(plan) => mode != :best or plan.floor == plan.cost
      :unreachable(_, precision) | :conflict(_, precision) => precision == :exact
      :out_of_budget => false
    }

    if is_enough { high = middle } else { low = middle + 1 }
  }

  low
}

fn states_apart(parts: [Puzzle], mode: Mode) -> Size {
  Size(parts.sum(part => states_needed(together([part], 0), mode)))
}

// A yard restacks its blocks for a bundle, which takes the cheapest mode about 2,000 states. A
// crane could use the index for that, but costs too much. Then it ships the bundle.
fn yards(count: Size, shipping: List<Action<Text, Text>>) -> Puzzle {
  var yard = puzzles.blocks(7, 1).bundled().wanting(["shipped", "open"])
  yard.start.push("open")
  yard.actions.push(Action { name: "crane by index", adds: ["bundle"], cost: 100 })
  yard.actions += shipping
  side_by_side(List.filled_by(count, n => apart(yard, "yard {n}"))).with_index("by index")
}

// Draws a problem that needs the index, though only some of its actions require it. All of them
// wait for a robot, whose work takes a long search. It also returns the least cost, less the
// index's.
fn draw_hard_part(edit rng: random.Rng) -> (Puzzle, Int) {
  loop {
    problem = model.loose_problem(u64(rng.below(1_000_000)))
    is_indexed = List.filled_by(problem.actions.size, _ => rng.below(3) == 0)
    offline = Problem {
      ..problem,
      actions: problem.actions.filter(step => not is_indexed[step.name]),
    }

    if model.least_cost(model.least_costs(offline), problem.goal) is not none { continue }
    cost = model.least_cost(model.least_costs(problem), problem.goal) else continue

    var part = as_puzzle(problem, :nothing)
    for at, edit action in part.actions {
      action.requires.push("bundle")
      if is_indexed[at] { action.requires.push("index") }
    }

    robot = Puzzle { ..puzzles.gripper(6).bundled(), goal: [] }
    return (side_by_side([robot, part]), 18 + cost)
  }
}

test "thirty services are upgraded at the least cost" {
  expect puzzles.services(30).ask(:cheapest) is :found(plan)
    and plan.steps.size == 90
    and plan.cost == 210
}

test "a step that all the services need is taken once" {
  expect puzzles.services(30).with_index("new").ask(:cheapest) is :found(plan)
    and plan.steps.size == 91
    and plan.cost == 212
}

test "a conflict is found beside thirty services" {
  setup = puzzles.services(30).with_index("new").with_servers().wanting(["proxy", "wiki"])
  expect setup.ask(each(Mode.all)) == :conflict(["proxy", "wiki"], :exact)
}

test "an unreachable fact is found beside thirty files that each have two mirrors" {
  setup = puzzles.downloads(30, 2).priced([1, 2]).with_servers().wanting(["site"])
  expect setup.ask(each(Mode.all)) == :unreachable(["site"], :exact)
}

test "a plan for many drawn parts takes about the states that they take apart" {
  (mode, shared, seed) = (each(Mode.all), each(Shared.all), u64(each(0..3)))
  (parts, least_cost) = draw_parts(40, shared, seed)
  outcome = together(parts, seed).ask(mode, 2 * states_apart(parts, mode))
  expect outcome is :found(plan) and (mode == :quick or plan.cost == least_cost)
}

test "a step that all parts need is shared, even if that only shows once something is removed" {
  setup = puzzles.services(30).with_index("up")
  expect setup.ask(:cheapest, 200) is :found(plan) and plan.cost == 212
}

test "a part that could do without a shared step doesn't tie together those that need it" {
  files: Size = each(1, 30)
  setup = puzzles.services(30).with_index("new").with_files(files)
  expect setup.ask(:cheapest, 400) is :found(plan) and plan.cost == 212 + files
}

test "parts that take a long search before they need the shared step aren't tied together" {
  shipping: List<Action<Text, Text>> = [
    Action { name: "ship by index", requires: ["bundle"], adds: ["shipped"] },
  ]

  budget = 3 * yards(1, shipping).solve(:cheapest).budget_used
  expect yards(3, shipping).ask(:cheapest, budget) is :found(plan) and plan.cost == 3 * 26 + 2
}

test "hard parts aren't tied by a shared step whose need only shows once something is removed" {
  shipping: List<Action<Text, Text>> = [
    Action { name: "ship", requires: ["bundle"], adds: ["shipped"], removes: ["open"] },
    Action { name: "reopen by index", adds: ["open"] },
  ]

  var three = yards(3, shipping), rng = random.new(u64(each(0..4)))
  rng.shuffle(edit three.goal)
  budget = 3 * yards(1, shipping).solve(:cheapest).budget_used
  expect three.ask(:cheapest, budget) is :found(plan) and plan.cost == 3 * 27 + 2
}

test "a plan for hard drawn parts, which each need the index somewhere, takes about their states" {
  seed = u64(each(0..12))
  var rng = random.new(seed), parts = List<Puzzle>(), least_cost = 2
  for number in 0..4 {
    (part, cost) = draw_hard_part(edit rng)
    parts.push(apart(part, "part {number}"))
    least_cost += cost
  }

  states = Size(parts.sum(part => together([part], 0).solve(:cheapest).budget_used))
  expect together(parts, seed).ask(:cheapest, 2 * states) is :found(plan)
    and plan.cost == least_cost
}

test "blame beside many drawn parts takes a few times the states that they take apart" {
  (mode, shared, seed) = (each(Mode.all), each(Shared.all), u64(each(0..2)))
  (parts, _) = draw_parts(60, shared, seed)
  states = 3 * states_apart(parts, mode)

  site = Puzzle { title: "site" }.with_servers().wanting(["site"])
  outcome = together(parts + [site], seed).ask(mode, states + 2 * states_apart([site], mode))
  expect outcome == :unreachable(["site"], :exact)

  servers = crowded(4)
  expect together(parts + [servers], seed).ask(mode, states + 2 * states_apart([servers], mode))
      is :conflict(facts, :exact)
    and facts.sorted() == servers.goal
}
