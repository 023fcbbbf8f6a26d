// Parts that could share an optional tool are searched together only as far as they have to be.
import planner { Action, Mode }
import random
import /bench/puzzles { Puzzle }
import ./builders { apart, copies, crowded, draw_parts, side_by_side, small_tower }

// Each job costs 5 by hand, or 1 with any of its tools. A tool costs 6, so it only pays if shared.
fn workshop(jobs: Size, tools_for: fn(Int) -> List<Int>) -> Puzzle {
  var puzzle = Puzzle { title: "workshop" }, tools = Set<Int>()
  for job in 0..jobs {
    done = "job {job}"
    puzzle.goal.push(done)
    puzzle.actions.push(Action { name: "by hand", adds: [done], cost: 5 })
    for tool in tools_for(job) {
      puzzle.actions.push(Action { name: "by tool", requires: ["tool {tool}"], adds: [done] })
      if tools.add(tool) {
        puzzle.actions.push(Action { name: "buy", adds: ["tool {tool}"], cost: 6 })
      }
    }
  }

  puzzle
}

// Bundles a part's goal. The bundle is shipped in one step with the tool, or in three without.
fn shipped(part: Puzzle) -> Puzzle {
  var puzzle = Puzzle { ..part.bundled(), goal: ["shipped"] }
  puzzle.actions += [
    Action { name: "hoist", requires: ["bundle", "tool"], adds: ["shipped"] },
    Action { name: "wrap", requires: ["bundle"], adds: ["wrapped"] },
    Action { name: "drag", requires: ["wrapped"], adds: ["dragged"] },
    Action { name: "heave", requires: ["dragged"], adds: ["shipped"] },
  ]

  puzzle
}

// The ways that an optional tool may be had. The last only seems to be a way.
type Supply = bought | slowly | for_a_coin | after_a_tower | both_servers

fn tool_supply(supply: Supply, cost: u32) -> Puzzle {
  var shop = Puzzle { title: "shop" }, needs = List<Text>()
  match supply {
    :bought => {}
    :slowly => {
      shop.allow_slowly("kit", 0)
      needs = ["kit"]
    }
    :for_a_coin => {
      shop.start = ["coin"]
      shop.actions = [
        Action { name: "order", requires: ["coin"], adds: ["kit"], removes: ["coin"] },
      ]
      needs = ["kit"]
    }
    :after_a_tower => {
      shop = Puzzle { ..puzzles.blocks(3, 1).bundled(), goal: [] }
      needs = ["bundle"]
    }
    :both_servers => {
      shop = shop.with_servers()
      needs = ["site"]
    }
  }

  shop.actions.push(Action { name: "buy", requires: needs, adds: ["tool"], cost })
  shop
}

// Draws parts of several kinds, in which the tool is one more way to a goal fact.
fn draw_parts_for_a_tool(seed: u64) -> List<Puzzle> {
  var rng = random.new(seed), (parts, _) = draw_parts(20, :nothing, seed)
  for edit part in parts {
    fact = rng.choice(part.goal) else panic("it has a goal")
    part.actions.push(Action { name: "by tool", requires: ["tool"], adds: [fact] })
  }

  for number in 0..10 {
    tower = puzzles.blocks(5, seed + u64(number))
    parts.push(apart(shipped(tower).wanting(tower.goal[..rng.below(3)]), "tower {number}"))
    parts.push(apart(puzzles.services_by_hand_or_tool(1), "service {number}"))
  }

  parts
}

test "jobs that could share a tool are planned together, and apart from the other pairs" {
  pairs = workshop(60, job => [job / 2])
  expect pairs.ask(:cheapest, 1500) is :found(plan) and plan.cost == 30 * 8
}

// Each pair needs the index for its second job. The first could use it too, but wouldn't pay for
// it.
test "two jobs are planned together before they're tied to others by a step that all need" {
  var pairs = workshop(60, job => [job / 2])
  pairs.actions.push(Action { name: "update", adds: ["index"], cost: 2 })
  for job in 0..60 by 2 {
    for edit action in pairs.actions {
      if action.adds.has("job {job + 1}") { action.requires.push("index") }
    }

    pairs.actions.push(Action {
      name: "look up",
      requires: ["index"],
      adds: ["job {job}"],
      cost: 4,
    })
  }

  expect pairs.ask(:cheapest, 1500) is :found(plan) and plan.cost == 30 * 8 + 2
}

test "related jobs that all wait for one long search don't each repeat it" {
  var jobs = workshop(50, job => [job, job + 1])
  for edit action in jobs.actions { action.requires.push("bundle") }
  tower = puzzles.blocks(20, 1).bundled()
  setup = side_by_side([Puzzle { ..tower, goal: [] }, jobs]).priced([1])
  expect setup.ask(:quick, 6000) is :found(_)
}

test "a long chain of related jobs isn't searched again for each link" {
  chain = workshop(500, job => [job, job + 1])
  expect chain.ask(:quick, 6000) is :found(_)
}

test "services that could share a tool get a plan, whatever it costs" {
  set_time_limit(120s)
  setup = puzzles.services_by_hand_or_tool(500).with_tool(each(1, 4, 5, 1000))
  expect setup.ask(:quick, 15_000) is :found(_)
}

test "towers that could share a crane get a plan on a small budget" {
  set_time_limit(120s)
  site = copies(15, shipped(small_tower())).with_tool(5)
  expect site.ask(each(Mode.quick, Mode.best), 5000) is :found(_)
}

test "however an optional tool is had, and whatever it costs, its parts' states add up" {
  set_time_limit(120s)
  (seed, cost) = (u64(each(0..2)), u32(each(0, 7, 0xffff_ffff)))
  (shop, parts) = (tool_supply(each(Supply.all), cost), draw_parts_for_a_tool(seed))
  states = 4 * Size(parts.sum(part => side_by_side([shop, part]).solve(:quick).budget_used))
  var whole = side_by_side([shop] + parts), rng = random.new(seed)
  rng.shuffle(edit whole.goal)
  expect whole.ask(:quick, states) is :found(_)

  // So do those that it takes to find a conflict beside them.
  servers = crowded(2)
  expect side_by_side([whole, servers]).ask(:quick, 3 * states) == :conflict(servers.goal, :exact)
}

// A part like this takes in all its dependents at once, to save repeating its search.
test "hard parts aren't tied by a tool when they take in the steps that depend on them" {
  set_time_limit(120s)
  robot = puzzles.gripper(40)
  var part = Puzzle { ..shipped(robot), goal: robot.goal + ["shipped"] }
  part.actions.push(Action { name: "replace", adds: ["shipped"], cost: 10_000 })
  states = part.with_tool(50).solve(:quick).budget_used
  expect copies(10, part).with_tool(50).ask(:quick, 15 * states) is :found(_)
}
