// A slow and plain planner for small worlds, written from the spec. It calls nothing in the
// package.
import planner { Action }
import random

// Item n says whether fact n holds.
pub type World = List<Bool>

pub data Problem {
  fact_count: Size,
  actions: List<Action<Int, Int>>,
  start: List<Int>,
  goal: List<Int>,
}

// Makes a problem in which each action is named by its position. Some costs are zero or as large as
// they can be, and some lists are empty or repeat a fact.
pub fn random_problem(seed: u64) -> Problem {
  var rng = random.new(seed), actions = List<Action<Int, Int>>()
  fact_count = 3 + rng.below(6)
  costs: [u32; 8] = [0, 1, 1, 2, 3, 5, 9, 0xffff_ffff]
  for name in 0..fact_count + rng.below(2 * fact_count) {
    requires = some_facts(edit rng, fact_count, 0, 2)
    spends = if rng.below(2) == 0 { requires } else { [] }
    actions.push(Action {
      name,
      requires,
      adds: some_facts(edit rng, fact_count, 1, 2),
      removes: spends + some_facts(edit rng, fact_count, 0, 4),
      cost: costs[rng.below(costs.size)],
    })
  }

  start = some_facts(edit rng, fact_count, 0, 3)
  Problem { fact_count, actions, start, goal: some_facts(edit rng, fact_count, 1, 5) }
}

pub fn some_facts(edit rng: random.Rng, fact_count: Size, least: Size, most: Size) -> List<Int> {
  var facts = List<Int>()
  for _ in 0..least + rng.below(most - least + 1) { facts.push(rng.below(fact_count)) }
  facts
}

// Makes a problem whose facts come in pairs. Most actions change just one pair, and few remove
// anything, so the goal tends to fall into parts that may need facts from each other.
pub fn loose_problem(seed: u64) -> Problem {
  var rng = random.new(seed), actions = List<Action<Int, Int>>()
  pairs = 3 + rng.below(3)
  fact_count = 2 * pairs
  for name in 0..fact_count + rng.below(fact_count) {
    own = name % fact_count
    twin = own ^ 1
    spends: List<Int> = if rng.below(8) == 0 { [twin] } else { [] }
    needs = some_facts(edit rng, fact_count, 0, 2).filter(fact => fact < own or name >= fact_count)
    actions.push(Action {
      name,
      requires: spends + needs,
      adds: [own] + some_facts(edit rng, fact_count, 0, Size(Int(rng.below(8) == 0))),
      removes: spends + some_facts(edit rng, fact_count, 0, Size(Int(rng.below(6) == 0))),
      cost: u32(rng.below(6)),
    })
  }

  start = some_facts(edit rng, fact_count, 1, 4)
  Problem { fact_count, actions, start, goal: some_facts(edit rng, fact_count, 2, 6) }
}

// Makes a problem with 66 facts or more, but few enough worlds to try them all. Each fact of a
// small problem becomes a bundle. Actions require and add whole bundles, but remove just one fact
// of each, so two worlds may differ in a single fact, anywhere in the state.
pub fn wide_problem(seed: u64) -> Problem {
  small = random_problem(seed)
  var rng = random.new(~seed)
  width = 22 + rng.below(40)
  keys = List.filled_by(small.fact_count, fact => fact * width + rng.below(width))
  Problem {
    fact_count: small.fact_count * width,
    actions: small.actions.map(action => Action {
      ..action,
      requires: bundles(action.requires, width),
      adds: bundles(action.adds, width),
      removes: action.removes.map(fact => keys[fact]),
    }),
    start: bundles(small.start, width),
    goal: small.goal.map(fact => keys[fact]),
  }
}

fn bundles(facts: [Int], width: Size) -> List<Int> {
  facts.flat_map(fact => List.filled_by(width, member => fact * width + member))
}

// Puts a small problem at the top of a ladder. Each rung needs both sides of the one below, so an
// estimate that adds up distances doubles at each, and passes any limit that fits in an Int.
pub fn far_problem(seed: u64) -> Problem {
  small = random_problem(seed)
  rungs = 50 + Int(seed % 20)
  bottom = small.fact_count
  top = bottom + 2 * rungs
  var actions = small.actions.map(action => Action { ..action, requires: action.requires + [top] })
  for left in bottom..top by 2 {
    sides: List<Int> = [left, left + 1]
    above: List<Int> = if left + 2 == top { small.start + [top] } else { [left + 2, left + 3] }
    actions.push(Action { name: actions.size, requires: sides, adds: above, removes: sides })
  }

  Problem { fact_count: top + 1, actions, start: [bottom, bottom + 1], goal: small.goal }
}

// Makes a problem of a few switches, each of which is a pair of facts. An action flips one or more,
// so steps are often undone together, and can then only be left out together.
pub fn switch_problem(seed: u64) -> Problem {
  var rng = random.new(seed), actions = List<Action<Int, Int>>()
  switches = 2 + rng.below(3)
  for name in 0..4 * switches {
    flipped = Set.of(some_facts(edit rng, switches, 1, 3)).map(switch => 2 * switch + rng.below(2))
    actions.push(Action {
      name,
      requires: flipped,
      adds: flipped.map(fact => fact ^ 1),
      removes: flipped,
      cost: u32(rng.below(3)),
    })
  }

  Problem {
    fact_count: 2 * switches,
    actions,
    start: List.filled_by(switches, switch => 2 * switch),
    goal: List.filled_by(switches, switch => 2 * switch + Int(rng.below(3) == 0)),
  }
}

pub fn Problem.start_world(self) -> World {
  var world = List.filled(@fact_count, false)
  for fact in @start { world[fact] = true }
  world
}

pub fn has_all(world: World, facts: [Int]) -> Bool { facts.all(fact => world[fact]) }

pub fn after(world: World, action: Action<Int, Int>) -> World? {
  if not has_all(world, action.requires) { return none }
  var next = copy world
  for fact in action.removes { next[fact] = false }
  for fact in action.adds { next[fact] = true }
  next
}

// Returns the least cost of every world that can be reached, by trying everything until nothing
// gets cheaper.
pub fn least_costs(problem: Problem) -> Map<World, Int> {
  var costs = Map.of_pairs([(problem.start_world(), 0)]), has_changed = true
  while has_changed {
    has_changed = false
    for world in costs.keys() {
      for action in problem.actions {
        next = after(world, action) else continue
        cost = costs[world] + action.cost
        if costs.get(next) is some(known) and known <= cost { continue }
        costs[next] = cost
        has_changed = true
      }
    }
  }

  costs
}

// Returns the least cost of making all these facts hold at once, or none if they can't.
pub fn least_cost(costs: Map<World, Int>, facts: [Int]) -> Int? {
  costs.filter((world, _) => has_all(world, facts)).values().min()
}

// Returns the actions that could run if nothing were ever removed.
pub fn could_ever_run(problem: Problem) -> List<Action<Int, Int>> {
  var world = problem.start_world()
  for _ in problem.actions {
    for action in problem.actions {
      if after(world, Action { ..action, removes: [] }) is some(next) { world = next }
    }
  }

  problem.actions.filter(action => has_all(world, action.requires))
}

pub fn is_plan(problem: Problem, steps: [Action<Int, Int>]) -> Bool {
  var world = problem.start_world()
  for step in steps {
    if problem.actions.get(step.name) != step { return false }
    world = after(world, step) else return false
  }

  has_all(world, problem.goal)
}

// Whether the steps go on once the goal holds, or come back to a world that they've been in.
pub fn goes_too_far(problem: Problem, steps: [Action<Int, Int>]) -> Bool {
  var world = problem.start_world(), earlier = List<World>()
  for step in steps {
    if has_all(world, problem.goal) { return true }
    earlier.push(world)
    world = after(world, step) else panic("a plan's steps can run")
    if earlier.has(world) { return true }
  }

  false
}

// Whether a plan goes too far, or has a step to spare.
pub fn has_detour(problem: Problem, steps: [Action<Int, Int>]) -> Bool {
  goes_too_far(problem, steps) or has_a_spare_step(problem, steps)
}

// Whether the goal is still reached without some step, and the later ones that then can't run.
pub fn has_a_spare_step(problem: Problem, steps: [Action<Int, Int>]) -> Bool {
  for skipped in 0..steps.size {
    var world = problem.start_world()
    for turn, step in steps {
      if turn != skipped and after(world, step) is some(next) { world = next }
    }

    if has_all(world, problem.goal) { return true }
  }

  false
}

// Returns the actions that some current steps stand for, if those still work.
pub fn still_working(problem: Problem, current: [Action<Int, Int>]) -> List<Action<Int, Int>>? {
  var steps = List<Action<Int, Int>>()
  for step in current {
    steps.push(try problem.actions.first_where(action => meaning(action) == meaning(step)))
  }

  if is_plan(problem, steps) { steps } else { none }
}

fn meaning(action: Action<Int, Int>) -> (u32, Set<Int>, Set<Int>, Set<Int>) {
  (action.cost, Set.of(action.requires), Set.of(action.adds), Set.of(action.removes))
}

// Whether some of the steps, in their order, make up this plan.
pub fn is_made_of(plan: [Action<Int, Int>], steps: [Action<Int, Int>]) -> Bool {
  var matched = 0
  for step in steps {
    if plan.get(matched) == step { matched += 1 }
  }

  matched == plan.size
}

// Takes any steps that can run, and tends to stop at the goal.
pub fn wander(problem: Problem, seed: u64) -> List<Action<Int, Int>> {
  var rng = random.new(seed), world = problem.start_world(), steps = List<Action<Int, Int>>()
  while steps.size < 40 and not (has_all(world, problem.goal) and rng.below(3) > 0) {
    choices = problem.actions.filter(action => has_all(world, action.requires))
    step = rng.choice(choices) else break
    world = after(world, step) else panic("it can run")
    steps.push(step)
  }

  steps
}
