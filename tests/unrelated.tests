// Unrelated parts of a goal add to the states that a call needs, and don't multiply them.
import planner { Action, Mode, Plan, Planner, default_budget }
import random
import /bench/puzzles { Puzzle }
import ./builders {
  Shared, apart, as_puzzle, copies, cost_within, crowded, draw_parts, draw_parts_with_tools,
  groundwork, side_by_side, small_tower, together,
}
import ./model { Problem }

test "thirty services are upgraded at the least cost" {
  expect puzzles.services(30).ask(:cheapest) is :found(plan)
    and plan.steps.size == 90
    and plan.cost == 210
}

test "a step that they all need is taken once" {
  expect puzzles.services(30).with_index("new").ask(:cheapest) is :found(plan)
    and plan.steps.size == 91
    and plan.cost == 212
}

test "a conflict is found beside thirty services" {
  setup = puzzles.services(30).with_index("new").with_servers().wanting(["proxy", "wiki"])
  expect setup.ask(each(Mode.all)) == :conflict(["proxy", "wiki"], :exact)
}

test "an unreachable fact is found beside thirty files that each have two mirrors" {
  setup = puzzles.downloads(30, 2).priced([1, 2]).with_servers().wanting(["site"])
  expect setup.ask(each(Mode.all)) == :unreachable(["site"], :exact)
}

// Returns the least budget that gets exact blame or a plan, which in the best mode is a cheapest.
fn states_needed(puzzle: Puzzle, mode: Mode) -> Size {
  var low: Size = 0, high = default_budget
  while low < high {
    middle = (low + high) / 2
    is_enough = match puzzle.ask(mode, middle) {
      :found(plan) => mode != :best or plan.floor == plan.cost
      :unreachable(_, precision) | :conflict(_, precision) => precision == :exact
      :out_of_budget => false
    }

    if is_enough { high = middle } else { low = middle + 1 }
  }

  low
}

fn states_apart(parts: [Puzzle], mode: Mode) -> Size {
  Size(parts.sum(part => states_needed(together([part], 0), mode)))
}

test "a plan for many drawn parts takes about the states that they take apart" {
  (mode, shared, seed) = (each(Mode.all), each(Shared.all), u64(each(0..3)))
  (parts, least_cost) = draw_parts(40, shared, seed)
  outcome = together(parts, seed).ask(mode, 2 * states_apart(parts, mode))
  expect outcome is :found(plan) and (mode == :quick or plan.cost == least_cost)
}

test "a step that they all need is shared, even if that only shows once something is removed" {
  setup = puzzles.services(30).with_index("up")
  expect setup.ask(:cheapest, 200) is :found(plan) and plan.cost == 212
}

test "an action that can never run doesn't tie the parts together" {
  var setup = puzzles.services(30)
  for service in 0..30 {
    setup.actions.push(Action { name: "patch", requires: ["root"], adds: ["{service} new"] })
  }

  expect setup.ask(:cheapest, 200) is :found(plan) and plan.cost == 210
}

fn patchable_services() -> Puzzle {
  var setup = puzzles.services(9)
  for service in 0..9 {
    setup.actions.push(Action { name: "patch", requires: ["root"], adds: ["{service} new"] })
  }

  setup.actions.push(Action { name: "sudo", requires: ["password"], adds: ["root"] })
  setup
}

test "nor does one whose way to run is closed further back, or that adds to every part" {
  var restorable = puzzles.services(9)
  all_up = List.filled_by(9, service => "{service} up")
  restorable.actions.push(Action { name: "restore", requires: ["backup"], adds: all_up })
  expect each(patchable_services(), restorable).ask(each(Mode.cheapest, Mode.best), 100)
      is :found(plan)
    and plan.steps.size == 27
    and plan.cost == 63
    and plan.floor == 63
}

test "the same planner uses those actions in a world where they can run" {
  setup = patchable_services()
  planner = Planner(setup.actions)
  mode = each(Mode.cheapest, Mode.best)
  expect planner.plan(setup.start, setup.goal, mode, 100) is :found(plan) and plan.cost == 63
  expect planner.plan(setup.start + ["password"], setup.goal, mode, 100) is :found(plan)
    and plan.steps.map(step => step.name) == ["sudo"] + List.filled(9, Text("patch"))
    and plan.cost == 10
}

test "a crane that can never be had doesn't tie towers together" {
  var site = copies(15, small_tower())
  for facts in site.goal.chunks(5) {
    site.actions.push(Action { name: "lift", requires: ["crane"], adds: facts })
  }

  site.actions.push(Action { name: "hire", requires: ["permit"], adds: ["crane"] })
  expect site.ask(each(Mode.quick, Mode.best), 2000) is :found(_)
}

test "a part that could do without a shared step doesn't tie together those that need it" {
  files: Size = each(1, 30)
  setup = puzzles.services(30).with_index("new").with_files(files)
  expect setup.ask(:cheapest, 400) is :found(plan) and plan.cost == 212 + files
}

// A yard restacks its blocks for a bundle, which takes the cheapest mode about 2,000 states. A
// crane could use the index for that, but costs too much. Then it ships the bundle.
fn yards(count: Size, shipping: List<Action<Text, Text>>) -> Puzzle {
  var yard = puzzles.blocks(7, 1).bundled().wanting(["shipped", "open"])
  yard.start.push("open")
  yard.actions.push(Action { name: "crane by index", adds: ["bundle"], cost: 100 })
  yard.actions += shipping
  side_by_side(List.filled_by(count, n => apart(yard, "yard {n}"))).with_index("by index")
}

test "parts that take a long search before they need the shared step aren't tied together" {
  shipping: List<Action<Text, Text>> = [
    Action { name: "ship by index", requires: ["bundle"], adds: ["shipped"] },
  ]

  budget = 3 * yards(1, shipping).solve(:cheapest).budget_used
  expect yards(3, shipping).ask(:cheapest, budget) is :found(plan) and plan.cost == 3 * 26 + 2
}

test "nor are they if that need only shows once something is removed" {
  shipping: List<Action<Text, Text>> = [
    Action { name: "ship", requires: ["bundle"], adds: ["shipped"], removes: ["open"] },
    Action { name: "reopen by index", adds: ["open"] },
  ]

  var three = yards(3, shipping), rng = random.new(u64(each(0..4)))
  rng.shuffle(edit three.goal)
  budget = 3 * yards(1, shipping).solve(:cheapest).budget_used
  expect three.ask(:cheapest, budget) is :found(plan) and plan.cost == 3 * 27 + 2
}

// Draws a problem that needs the index, though only some of its actions require it. All of them
// wait for a robot, whose work takes a long search. It also returns the least cost, less the
// index's.
fn draw_hard_part(edit rng: random.Rng) -> (Puzzle, Int) {
  loop {
    problem = model.loose_problem(u64(rng.below(1_000_000)))
    is_indexed = List.filled_by(problem.actions.size, _ => rng.below(3) == 0)
    offline = Problem {
      ..problem,
      actions: problem.actions.filter(step => not is_indexed[step.name]),
    }

    if model.least_cost(model.least_costs(offline), problem.goal) is not none { continue }
    cost = model.least_cost(model.least_costs(problem), problem.goal) else continue

    var part = as_puzzle(problem, :nothing)
    for at, edit action in part.actions {
      action.requires.push("bundle")
      if is_indexed[at] { action.requires.push("index") }
    }

    robot = Puzzle { ..puzzles.gripper(6).bundled(), goal: [] }
    return (side_by_side([robot, part]), 18 + cost)
  }
}

test "a plan for hard drawn parts, which each need the index somewhere, takes about their states" {
  seed = u64(each(0..12))
  var rng = random.new(seed), parts = List<Puzzle>(), least_cost = 2
  for number in 0..4 {
    (part, cost) = draw_hard_part(edit rng)
    parts.push(apart(part, "part {number}"))
    least_cost += cost
  }

  states = Size(parts.sum(part => together([part], 0).solve(:cheapest).budget_used))
  expect together(parts, seed).ask(:cheapest, 2 * states) is :found(plan)
    and plan.cost == least_cost
}

// Each job costs 5 by hand, or 1 with any of its tools. A tool costs 6, so it only pays if shared.
fn workshop(jobs: Size, tools_for: fn(Int) -> List<Int>) -> Puzzle {
  var puzzle = Puzzle { title: "workshop" }, tools = Set<Int>()
  for job in 0..jobs {
    done = "job {job}"
    puzzle.goal.push(done)
    puzzle.actions.push(Action { name: "by hand", adds: [done], cost: 5 })
    for tool in tools_for(job) {
      puzzle.actions.push(Action { name: "by tool", requires: ["tool {tool}"], adds: [done] })
      if tools.add(tool) {
        puzzle.actions.push(Action { name: "buy", adds: ["tool {tool}"], cost: 6 })
      }
    }
  }

  puzzle
}

test "jobs that could share a tool are planned together, and apart from the other pairs" {
  pairs = workshop(60, job => [job / 2])
  expect pairs.ask(:cheapest, 1500) is :found(plan) and plan.cost == 30 * 8
}

// Each pair needs the index for its second job. The first could use it too, but wouldn't pay for
// it.
test "a pair is planned together before it's tied to others by the step that they all need" {
  var pairs = workshop(60, job => [job / 2])
  pairs.actions.push(Action { name: "update", adds: ["index"], cost: 2 })
  for job in 0..60 by 2 {
    for edit action in pairs.actions {
      if action.adds.has("job {job + 1}") { action.requires.push("index") }
    }

    pairs.actions.push(Action {
      name: "look up",
      requires: ["index"],
      adds: ["job {job}"],
      cost: 4,
    })
  }

  expect pairs.ask(:cheapest, 1500) is :found(plan) and plan.cost == 30 * 8 + 2
}

test "related jobs that all wait for one long search don't each repeat it" {
  var jobs = workshop(50, job => [job, job + 1])
  for edit action in jobs.actions { action.requires.push("bundle") }
  tower = puzzles.blocks(20, 1).bundled()
  setup = side_by_side([Puzzle { ..tower, goal: [] }, jobs]).priced([1])
  expect setup.ask(:quick, 6000) is :found(_)
}

test "a long chain of related jobs isn't searched again for each link" {
  chain = workshop(500, job => [job, job + 1])
  expect chain.ask(:quick, 6000) is :found(_)
}

test "services that could share a tool get a plan, whatever it costs" {
  set_time_limit(120s)
  setup = puzzles.services_by_hand_or_tool(500).with_tool(each(1, 4, 5, 1000))
  expect setup.ask(:quick, 15_000) is :found(_)
}

// Bundles a part's goal. The bundle is shipped in one step with the tool, or in three without.
fn shipped(part: Puzzle) -> Puzzle {
  var puzzle = Puzzle { ..part.bundled(), goal: ["shipped"] }
  puzzle.actions += [
    Action { name: "hoist", requires: ["bundle", "tool"], adds: ["shipped"] },
    Action { name: "wrap", requires: ["bundle"], adds: ["wrapped"] },
    Action { name: "drag", requires: ["wrapped"], adds: ["dragged"] },
    Action { name: "heave", requires: ["dragged"], adds: ["shipped"] },
  ]

  puzzle
}

test "so do towers that could share a crane" {
  set_time_limit(120s)
  site = copies(15, shipped(small_tower())).with_tool(5)
  expect site.ask(each(Mode.quick, Mode.best), 5000) is :found(_)
}

// The ways that an optional tool may be had. The last only seems to be a way.
type Supply = bought | slowly | for_a_coin | after_a_tower | both_servers

fn tool_supply(supply: Supply, cost: u32) -> Puzzle {
  var shop = Puzzle { title: "shop" }, needs = List<Text>()
  match supply {
    :bought => {}
    :slowly => {
      shop.allow_slowly("kit", 0)
      needs = ["kit"]
    }
    :for_a_coin => {
      shop.start = ["coin"]
      shop.actions = [
        Action { name: "order", requires: ["coin"], adds: ["kit"], removes: ["coin"] },
      ]
      needs = ["kit"]
    }
    :after_a_tower => {
      shop = Puzzle { ..puzzles.blocks(3, 1).bundled(), goal: [] }
      needs = ["bundle"]
    }
    :both_servers => {
      shop = shop.with_servers()
      needs = ["site"]
    }
  }

  shop.actions.push(Action { name: "buy", requires: needs, adds: ["tool"], cost })
  shop
}

// Draws parts of several kinds, in which the tool is one more way to a goal fact.
fn draw_parts_for_a_tool(seed: u64) -> List<Puzzle> {
  var rng = random.new(seed), (parts, _) = draw_parts(20, :nothing, seed)
  for edit part in parts {
    fact = rng.choice(part.goal) else panic("it has a goal")
    part.actions.push(Action { name: "by tool", requires: ["tool"], adds: [fact] })
  }

  for number in 0..10 {
    tower = puzzles.blocks(5, seed + u64(number))
    parts.push(apart(shipped(tower).wanting(tower.goal[..rng.below(3)]), "tower {number}"))
    parts.push(apart(puzzles.services_by_hand_or_tool(1), "service {number}"))
  }

  parts
}

test "however an optional tool is had, and whatever it costs, its parts' states add up" {
  set_time_limit(120s)
  (seed, cost) = (u64(each(0..2)), u32(each(0, 7, 0xffff_ffff)))
  (shop, parts) = (tool_supply(each(Supply.all), cost), draw_parts_for_a_tool(seed))
  states = 4 * Size(parts.sum(part => side_by_side([shop, part]).solve(:quick).budget_used))
  var whole = side_by_side([shop] + parts), rng = random.new(seed)
  rng.shuffle(edit whole.goal)
  expect whole.ask(:quick, states) is :found(_)

  // So do those that it takes to find a conflict beside them.
  servers = crowded(2)
  expect side_by_side([whole, servers]).ask(:quick, 3 * states) == :conflict(servers.goal, :exact)
}

// A part like this takes in all its dependents at once, to save repeating its search.
test "hard parts aren't tied by a tool when they take in the steps that depend on them" {
  set_time_limit(120s)
  robot = puzzles.gripper(40)
  var part = Puzzle { ..shipped(robot), goal: robot.goal + ["shipped"] }
  part.actions.push(Action { name: "replace", adds: ["shipped"], cost: 10_000 })
  states = part.with_tool(50).solve(:quick).budget_used
  expect copies(10, part).with_tool(50).ask(:quick, 15 * states) is :found(_)
}

test "blame beside many drawn parts takes a few times the states that they take apart" {
  (mode, shared, seed) = (each(Mode.all), each(Shared.all), u64(each(0..2)))
  (parts, _) = draw_parts(60, shared, seed)
  states = 3 * states_apart(parts, mode)

  site = Puzzle { title: "site" }.with_servers().wanting(["site"])
  outcome = together(parts + [site], seed).ask(mode, states + 2 * states_apart([site], mode))
  expect outcome == :unreachable(["site"], :exact)

  servers = crowded(4)
  expect together(parts + [servers], seed).ask(mode, states + 2 * states_apart([servers], mode))
      is :conflict(facts, :exact)
    and facts.sorted() == servers.goal
}

// One character has a round of 20 and another a round of 8. All that they do requires these facts.
fn two_rounds(is_hard_first: Bool, shared: Shared = :nothing) -> Puzzle {
  var rounds: List<Puzzle> = [apart(puzzles.round(20), "hard"), apart(puzzles.round(8), "easy")]
  if not is_hard_first { rounds.reverse() }
  var both = side_by_side(rounds)
  for edit action in both.actions { action.requires += shared.facts }
  side_by_side([groundwork(), both])
}

test "in the best mode, a hard part doesn't keep an easy one from its cheapest plan" {
  set_time_limit(120s)
  shared = each(Shared.nothing, Shared.two_steps)
  plan = two_rounds(each(true, false), shared).solve(:best, 20_000)
  expect cost_within(plan, "easy") == 148
  expect plan.cost - shared.cost <= 438 and 248 <= plan.floor - shared.cost <= 380
}

test "every part gets a plan before any is improved" {
  rounds = two_rounds(each(true, false))
  quick = rounds.solve(:quick)
  expect rounds.solve(:best, quick.budget_used).cost == quick.cost
}

test "the margin is for the whole plan, and not for each part" {
  plan = side_by_side([puzzles.round(20), puzzles.services(200)]).solve(:best, default_budget, 20)
  expect plan.budget_used < 5000 and 100 * plan.cost <= 120 * plan.floor
}

test "the best mode's floor counts every service, and their index once" {
  plan = puzzles.services(30).with_index(each("new", "up")).solve(:best, 2000)
  expect plan.steps.size == 91 and plan.cost == 212 and plan.floor == 212
}

// The quick mode gets the index for the first file, but a file's cheapest plan does without.
test "parts aren't tied together when a cheaper plan for one drops the step that they share" {
  files: Size = each(1, 10)
  setup = puzzles.services(30).with_index("up").with_files(files, free_steps: 5)
  plan = setup.solve(:best, 4 * setup.solve(:cheapest).budget_used)
  expect plan.cost == 212 + files and plan.floor == plan.cost
}

// The quick mode upgrades each service by hand, but a service's cheapest plan gets the index.
test "parts that the quick mode ties together come apart when a cheaper plan settles what they share" {
  var setup = puzzles.services(30)
  for action in puzzles.services(30).actions {
    if action.cost == 5 {
      setup.actions.push(Action { ..action, requires: action.requires + ["index"], cost: 2 })
    }
  }

  setup.allow_slowly("index", each(1, 2))
  quick = setup.solve(:quick)
  cheapest = setup.solve(:cheapest)
  plan = setup.solve(:best, quick.budget_used + 4 * cheapest.budget_used)
  expect quick.cost == 210 and plan.cost == cheapest.cost and plan.floor == plan.cost
}

test "however parts are tied by tools, the best mode needs a few times the cheapest one's states" {
  set_time_limit(120s)
  for seed in 0..200 {
    puzzle = draw_parts_with_tools(u64(seed))
    :found(cheapest) = puzzle.ask(:cheapest, 500) else continue
    quick = puzzle.solve(:quick)
    plan = puzzle.solve(:best, quick.budget_used + 4 * cheapest.budget_used + 50)
    expect plan.cost == cheapest.cost and plan.floor == cheapest.cost
  }
}

test "no budget does worse than a smaller one, though the parts are split again on the way" {
  set_time_limit(120s)
  for seed in 0..40 {
    puzzle = draw_parts_with_tools(u64(seed))
    :found(quick) = puzzle.ask(:quick) else continue
    var last = quick
    for budget in quick.budget_used..quick.budget_used + 150 {
      plan = puzzle.solve(:best, Size(budget))
      expect plan.cost <= last.cost and plan.floor >= last.floor and plan.budget_used == budget
      if plan.cost == plan.floor { break }
      last = plan
    }
  }
}

// Two characters go on tours, and take a step each in turn.
fn tours_in_turn(first: List<Int>, second: List<Int>) -> (Puzzle, List<Action<Text, Text>>) {
  var rounds = List<Puzzle>(), turns = List<(Int, Action<Text, Text>)>()
  for (label, places) in [("first", first), ("second", second)] {
    round = puzzles.round(places.size)
    rounds.push(apart(round, label))
    tour = apart(Puzzle { title: label, actions: round.tour(0, places) }, label)
    for turn, step in tour.actions { turns.push((turn, step)) }
  }

  turns.sort_by(((turn, _)) => turn)
  (side_by_side(rounds), turns.map(((_, step)) => step))
}

test "current steps aren't regrouped by part when there's nothing cheaper" {
  places: List<Int> = [3, 6, 4, 8, 5, 2, 7, 1]
  (rounds, current) = tours_in_turn(places, places.reversed())
  plan = rounds.solve(:best, default_budget, current: current)
  expect plan.steps == current and plan.cost == 296 and plan.floor == 296
}

test "an easy part of the current steps gets its cheapest plan beside a hard one" {
  (rounds, current) = tours_in_turn(List.filled_by(20, n => n + 1), List.filled_by(8, n => n + 1))
  plan = rounds.solve(:best, 3000, current: current)
  expect cost_within(plan, "second") == 148 and cost_within(plan, "first") <= 290
  expect 248 <= plan.floor <= 380 and plan.budget_used == 3000
}

// Returns the quick mode's plan for when the costs are all mixed up. Some mixes lead it astray, so
// it's given another if it takes long.
fn poor_plan(puzzle: Puzzle, seed: u64) -> List<Action<Text, Text>> {
  var rng = random.new(seed)
  for _ in 0..20 {
    var actions = List<Action<Size, Text>>()
    for name, Action { requires, adds, removes, .. } in puzzle.actions {
      actions.push(Action { name, requires, adds, removes, cost: u32(rng.below(20)) })
    }

    if Planner(actions).plan(puzzle.start, puzzle.goal, :quick, 10_000) is :found(plan) {
      return plan.steps.map(step => puzzle.actions[step.name])
    }
  }

  panic("no plan for {puzzle.title}")
}

test "from poor current steps too, the best mode needs a few times the cheapest one's states" {
  set_time_limit(120s)
  for seed in 0..200 {
    puzzle = draw_parts_with_tools(u64(seed))
    :found(cheapest) = puzzle.ask(:cheapest, 500) else continue
    plan = puzzle.solve(:best, 4 * cheapest.budget_used + 50, current: poor_plan(puzzle, u64(seed)))
    expect plan.cost == cheapest.cost and plan.floor == cheapest.cost
  }
}

test "current steps that do without a shared step don't tie together the parts that could use it" {
  by_hand = puzzles.services(30)
  var setup = copy by_hand
  setup.actions.push(Action { name: "update", adds: ["index"], cost: 2 })
  for action in by_hand.actions {
    if action.cost == 5 {
      setup.actions.push(Action { ..action, requires: action.requires + ["index"], cost: 2 })
    }
  }

  plan = setup.solve(:best, 4 * setup.solve(:cheapest).budget_used, current: poor_plan(by_hand, 0))
  expect plan.cost == 122 and plan.floor == 122
}
