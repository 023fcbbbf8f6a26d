// Builds puzzles that have several parts, for the tests of more than one file.
import planner { Action, Plan }
import random
import /bench/puzzles { Puzzle }
import ./model { Problem }

// What every action of every part requires, and where that comes from.
pub table Shared | facts: List<Text>             | cost: Int {
  nothing        | []                            | 0
  from_start     | ["power"]                     | 0
  one_step       | ["index"]                     | 2
  two_steps      | ["index", "power", "license"] | 9
}

// The license uses something up, and there's a choice of ways to what it requires.
pub fn groundwork() -> Puzzle {
  Puzzle {
    title: "groundwork",
    start: ["power", "voucher"],
    actions: [
      Action { name: "update", adds: ["index"], cost: 2 },
      Action { name: "dial", adds: ["online"], cost: 5 },
      Action { name: "plug in", adds: ["online"], cost: 3 },
      Action {
        name: "redeem",
        requires: ["online", "voucher"],
        adds: ["license"],
        removes: ["voucher"],
        cost: 4,
      },
    ],
  }
}

// Gives a puzzle facts of its own, other than the tool and those that the groundwork provides.
pub fn apart(puzzle: Puzzle, label: Str) -> Puzzle {
  Puzzle {
    title: label,
    start: labeled(puzzle.start, label),
    goal: labeled(puzzle.goal, label),
    actions: puzzle.actions.map(action => Action {
      ..action,
      requires: labeled(action.requires, label),
      adds: labeled(action.adds, label),
      removes: labeled(action.removes, label),
    }),
  }
}

fn labeled(facts: [Text], label: Str) -> List<Text> {
  shared = Shared.two_steps.facts + ["tool"]
  facts.map(fact => if shared.has(fact) { fact } else { "{label}: {fact}" })
}

pub fn side_by_side(parts: [Puzzle]) -> Puzzle {
  Puzzle {
    title: "{parts.size} parts",
    actions: parts.flat_map(part => part.actions),
    start: parts.flat_map(part => part.start),
    goal: parts.flat_map(part => part.goal),
  }
}

// Puts parts side by side on the groundwork, with their goal facts in any order.
pub fn together(parts: [Puzzle], seed: u64) -> Puzzle {
  var whole = side_by_side([groundwork()] + parts), rng = random.new(seed)
  rng.shuffle(edit whole.goal)
  whole
}

pub fn copies(count: Size, part: Puzzle) -> Puzzle {
  side_by_side(List.filled_by(count, n => apart(part, "part {n}")))
}

pub fn small_tower() -> Puzzle {
  stack: List<Text> = ["0 on table", "2 on 0", "4 on 2", "1 on 4", "3 on 1", "5 on 3"]
  Puzzle { ..puzzles.blocks(6, 1), start: stack + ["clear 5", "free"] }
}

// There's one port too few, so any server could be left out.
pub fn crowded(servers: Size) -> Puzzle {
  var puzzle = Puzzle { title: "crowded", goal: List.filled_by(servers, n => "server {n}") }
  for number in 1..servers {
    port = "port {number}"
    puzzle.start.push(port)
    for server in puzzle.goal {
      puzzle.actions.push(Action {
        name: "bind",
        requires: [port],
        adds: [server],
        removes: [port],
      })
    }
  }

  puzzle
}

pub fn as_puzzle(problem: Problem, shared: Shared) -> Puzzle {
  Puzzle {
    title: "drawn",
    start: named(problem.start),
    goal: named(problem.goal),
    actions: problem.actions.map(action => Action<Text, Text> {
      name: "{action.name}",
      requires: named(action.requires) + shared.facts,
      adds: named(action.adds),
      removes: named(action.removes),
      cost: action.cost,
    }),
  }
}

fn named(facts: [Int]) -> List<Text> { facts.map(fact => "{fact}") }

// Draws problems whose plans have a cost, and returns them with the least that they cost together.
pub fn draw_parts(count: Size, shared: Shared, seed: u64) -> (List<Puzzle>, Int) {
  var rng = random.new(seed), parts = List<Puzzle>(), total = shared.cost
  while parts.size < count {
    problem = model.random_problem(u64(rng.below(1_000_000)))
    if model.least_cost(model.least_costs(problem), problem.goal) is some(cost) and cost > 0 {
      parts.push(apart(as_puzzle(problem, shared), "part {parts.size}"))
      total += cost
    }
  }

  (parts, total)
}

// Draws a few parts, some of whose actions require one of some tools, or are cheaper with it. A
// tool may be free.
pub fn draw_parts_with_tools(seed: u64) -> Puzzle {
  var rng = random.new(seed), tools = Puzzle { title: "tools" }
  tool_count = 1 + rng.below(3)
  for tool in 0..tool_count { tools.allow_slowly("tool {tool}", u32(rng.below(4))) }

  (drawn, _) = draw_parts(Size(1 + rng.below(4)), :nothing, seed)
  var whole = side_by_side(drawn + [puzzles.round(3), puzzles.services(2), puzzles.blocks(4, seed)])
  rarity = 2 + rng.below(10)
  for edit action in whole.actions {
    if rng.below(rarity) > 0 { continue }
    if rng.below(2) == 0 {
      tools.actions.push(Action { ..action, cost: u32(rng.below(12)) })
    }

    action.requires.push("tool {rng.below(tool_count)}")
  }

  rng.shuffle(edit whole.goal)
  side_by_side([tools, whole])
}

// Adds up the steps of the part that `apart` gave this label.
pub fn cost_within(plan: Plan<Text, Text>, label: Str) -> Int {
  plan.steps.filter(step => step.adds[0].starts_with(label)).sum(step => Int(step.cost))
}
