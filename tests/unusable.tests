// An action that couldn't run, even if nothing were ever removed, counts as if it weren't declared.
import planner { Action, Mode, Planner, default_budget }
import random
import /bench/puzzles { Puzzle }
import ./builders { copies, small_tower }
import ./model { Problem }

// Mixes in actions that each require one of three new facts, which only they can add. They may
// require, add and remove any of the others too.
fn with_locked_actions(drawn: Problem, seed: u64) -> Problem {
  var rng = random.new(~seed), actions = copy drawn.actions
  fact_count = drawn.fact_count + 3
  for _ in 0..1 + rng.below(6) {
    lock = drawn.fact_count + rng.below(3)
    action = Action<Int, Int> {
      name: actions.size,
      requires: model.some_facts(edit rng, fact_count, 0, 2) + [lock],
      adds: model.some_facts(edit rng, fact_count, 0, 5),
      removes: model.some_facts(edit rng, fact_count, 0, 5),
      cost: u32(rng.below(4)),
    }

    actions.insert(rng.below(actions.size + 1), action)
  }

  Problem { ..drawn, fact_count, actions }
}

const budgets: List<Size> = [0, 2, 5, 12, default_budget]

fn expect_the_answer_without_them(drawn: Problem, seed: u64) {
  problem = with_locked_actions(drawn, seed)
  (declared, usable) = (Planner(problem.actions), Planner(model.could_ever_run(problem)))
  current = if seed % 4 == 0 { model.wander(problem, seed) } else { [] }
  for mode in Mode.all {
    for budget in budgets {
      expect declared.plan(problem.start, problem.goal, mode, budget, current: current)
        == usable.plan(problem.start, problem.goal, mode, budget, current: current)
    }
  }
}

fn patchable_services() -> Puzzle {
  var setup = puzzles.services(9)
  for service in 0..9 {
    setup.actions.push(Action { name: "patch", requires: ["root"], adds: ["{service} new"] })
  }

  setup.actions.push(Action { name: "sudo", requires: ["password"], adds: ["root"] })
  setup
}

test "actions that can never run change no plan, no blame and no count of states" {
  set_time_limit(120s)
  for seed in 0..500 {
    expect_the_answer_without_them(model.random_problem(u64(seed)), u64(seed))
    expect_the_answer_without_them(model.loose_problem(u64(seed)), u64(seed))
  }
}

test "actions that can never run change nothing in fresh problems" (seed: u64) {
  expect_the_answer_without_them(model.random_problem(seed), seed)
  expect_the_answer_without_them(model.loose_problem(seed), seed)
}

test "an action that can never run doesn't tie the parts together" {
  var setup = puzzles.services(30)
  for service in 0..30 {
    setup.actions.push(Action { name: "patch", requires: ["root"], adds: ["{service} new"] })
  }

  expect setup.ask(:cheapest, 200) is :found(plan) and plan.cost == 210
}

test "an action that's blocked further back, or that adds to every part, doesn't tie the parts" {
  var restorable = puzzles.services(9)
  all_up = List.filled_by(9, service => "{service} up")
  restorable.actions.push(Action { name: "restore", requires: ["backup"], adds: all_up })
  expect each(patchable_services(), restorable).ask(each(Mode.cheapest, Mode.best), 100)
      is :found(plan)
    and plan.steps.size == 27
    and plan.cost == 63
    and plan.floor == 63
}

test "a planner that left actions out for one world uses them in another, where they can run" {
  setup = patchable_services()
  planner = Planner(setup.actions)
  mode = each(Mode.cheapest, Mode.best)
  expect planner.plan(setup.start, setup.goal, mode, 100) is :found(plan) and plan.cost == 63
  expect planner.plan(setup.start + ["password"], setup.goal, mode, 100) is :found(plan)
    and plan.steps.map(step => step.name) == ["sudo"] + List.filled(9, Text("patch"))
    and plan.cost == 10
}

test "a crane that can never be had doesn't tie towers together" {
  var site = copies(15, small_tower())
  for facts in site.goal.chunks(5) {
    site.actions.push(Action { name: "lift", requires: ["crane"], adds: facts })
  }

  site.actions.push(Action { name: "hire", requires: ["permit"], adds: ["crane"] })
  expect site.ask(each(Mode.quick, Mode.best), 2000) is :found(_)
}
