// A repeat in any list of facts changes neither the answer nor the states.
import planner { Action, Mode, Planner, default_budget }
import random
import /bench/puzzles
import ./model { Problem }

test "a bundle is ruled out at once, though each added fact is listed twice" {
  servers = puzzles.downloads(30, 1).with_servers().wanting(["proxy", "wiki"])
  setup = servers.bundled().repeating_adds(2)
  expect setup.ask(each(Mode.all), 1000) == :unreachable(["bundle"], :exact)
}

test "a current step stands for an action with the same facts, whatever their order or repeats" {
  service = puzzles.services(1)
  [stop, start, upgrade] = service.actions else panic("a service has three actions")
  twin = Action { ..upgrade, name: "copy", requires: ["0 old", "0 down"], adds: ["0 new", "0 new"] }
  (planner, mode) = (Planner(service.actions), each(Mode.quick, Mode.best))
  expect planner.plan(service.start, service.goal, mode, 0, current: [stop, twin, start])
      is :found(plan)
    and plan.steps == [stop, upgrade, start]
    and plan.cost == 7
}

// Lists each fact once, and then repeats up to `most` of them, each somewhere after its first.
fn relisted(facts: [Int], most: Size, edit rng: random.Rng) -> List<Int> {
  var list = Set.of(facts).keys()
  if list.is_empty() { return list }
  for _ in 0..rng.below(most + 1) {
    at = rng.below(list.size)
    list.insert(at + 1 + rng.below(list.size - at), list[at])
  }

  list
}

fn relisted_steps(steps: [Action<Int, Int>], most: Size, seed: u64) -> List<Action<Int, Int>> {
  var rng = random.new(seed)
  steps.map(step => Action {
    ..step,
    requires: relisted(step.requires, most, edit rng),
    adds: relisted(step.adds, most, edit rng),
    removes: relisted(step.removes, most, edit rng),
  })
}

fn with_repeats(problem: Problem, most: Size, seed: u64) -> Problem {
  var rng = random.new(seed)
  Problem {
    ..problem,
    actions: relisted_steps(problem.actions, most, ~seed),
    start: relisted(problem.start, most, edit rng),
    goal: relisted(problem.goal, most, edit rng),
  }
}

const budgets: List<Size> = [0, 2, 5, 12, default_budget]

fn expect_repeats_to_change_nothing(drawn: Problem, seed: u64) {
  (plain, repeated) = (with_repeats(drawn, 0, seed), with_repeats(drawn, 4, seed))
  (first, second) = (Planner(plain.actions), Planner(repeated.actions))
  walk = if seed % 4 == 0 { model.wander(plain, seed) } else { [] }
  current = relisted_steps(walk, 4, seed)
  for mode in Mode.all {
    for budget in budgets {
      var outcome = second.plan(repeated.start, repeated.goal, mode, budget, current: current)
      if edit outcome is :found(plan) {
        plan.steps = plan.steps.map(step => plain.actions[step.name])
      }

      expect outcome == first.plan(plain.start, plain.goal, mode, budget, current: walk)
    }
  }
}

test "repeats in any list change nothing in the answer, at any budget" {
  set_time_limit(120s)
  for seed in 0..500 {
    expect_repeats_to_change_nothing(model.random_problem(u64(seed)), u64(seed))
    expect_repeats_to_change_nothing(model.loose_problem(u64(seed)), u64(seed))
  }
}

test "repeats change nothing in fresh problems, even in long lists" (seed: u64) {
  expect_repeats_to_change_nothing(model.loose_problem(seed), seed)
  expect_repeats_to_change_nothing(model.wide_problem(seed), seed)
}
