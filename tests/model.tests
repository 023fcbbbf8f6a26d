// A slow and plain planner for small worlds, written from the spec. It calls nothing in the
// package.
import planner { Action }
import random

// A world is a number whose bit n says whether fact n holds.
pub data Problem {
  fact_count: Size,
  actions: List<Action<Int, Int>>,
  start: List<Int>,
  goal: List<Int>,
}

// Makes a problem in which each action is named by its position. Some costs are zero or as large as
// they can be, and some lists are empty or repeat a fact.
pub fn random_problem(seed: u64) -> Problem {
  var rng = random.new(seed), actions = List<Action<Int, Int>>()
  fact_count = 3 + rng.below(6)
  costs: [u32; 8] = [0, 1, 1, 2, 3, 5, 9, 0xffff_ffff]
  for name in 0..fact_count + rng.below(2 * fact_count) {
    requires = some_facts(edit rng, fact_count, 0, 2)
    spends = if rng.below(2) == 0 { requires } else { [] }
    actions.push(Action {
      name,
      requires,
      adds: some_facts(edit rng, fact_count, 1, 2),
      removes: spends + some_facts(edit rng, fact_count, 0, 4),
      cost: costs[rng.below(costs.size)],
    })
  }

  start = some_facts(edit rng, fact_count, 0, 3)
  Problem { fact_count, actions, start, goal: some_facts(edit rng, fact_count, 1, 5) }
}

fn some_facts(edit rng: random.Rng, fact_count: Size, least: Size, most: Size) -> List<Int> {
  var facts = List<Int>()
  for _ in 0..least + rng.below(most - least + 1) { facts.push(rng.below(fact_count)) }
  facts
}

pub fn world_of(facts: [Int]) -> u64 {
  var world: u64 = 0
  for fact in facts { world |= u64(1) << fact }
  world
}

pub fn has_all(world: u64, facts: [Int]) -> Bool { world_of(facts) & ~world == 0 }

pub fn after(world: u64, action: Action<Int, Int>) -> u64? {
  if not has_all(world, action.requires) { return none }
  (world & ~world_of(action.removes)) | world_of(action.adds)
}

// Returns the least cost of every world that can be reached, by trying everything until nothing
// gets cheaper.
pub fn least_costs(problem: Problem) -> Map<u64, Int> {
  var costs = Map.of_pairs([(world_of(problem.start), 0)]), has_changed = true
  while has_changed {
    has_changed = false
    for world in costs.keys() {
      for action in problem.actions {
        next = after(world, action) else continue
        cost = costs[world] + action.cost
        if costs.get(next) is some(known) and known <= cost { continue }
        costs[next] = cost
        has_changed = true
      }
    }
  }

  costs
}

// Returns the least cost of making all these facts hold at once, or none if they can't.
pub fn least_cost(costs: Map<u64, Int>, facts: [Int]) -> Int? {
  costs.filter((world, _) => has_all(world, facts)).values().min()
}

pub fn is_plan(problem: Problem, steps: [Action<Int, Int>]) -> Bool {
  var world = world_of(problem.start)
  for step in steps {
    if problem.actions.get(step.name) != step { return false }
    world = after(world, step) else return false
  }

  has_all(world, problem.goal)
}

// Whether the goal is still reached without some step, and the later ones that then can't run.
pub fn has_detour(problem: Problem, steps: [Action<Int, Int>]) -> Bool {
  for skipped in 0..steps.size {
    var world = world_of(problem.start)
    for turn, step in steps {
      if turn != skipped and after(world, step) is some(next) { world = next }
    }

    if has_all(world, problem.goal) { return true }
  }

  false
}
