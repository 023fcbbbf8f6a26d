// An action that couldn't run, even if nothing were ever removed, counts as if it weren't declared.
import planner { Action, Mode, Planner, default_budget }
import random
import ./model { Problem }

// Mixes in actions that each require one of three new facts, which only they can add. They may
// require, add and remove any of the others too.
fn with_locked_actions(drawn: Problem, seed: u64) -> Problem {
  var rng = random.new(~seed), actions = copy drawn.actions
  fact_count = drawn.fact_count + 3
  for _ in 0..1 + rng.below(6) {
    lock = drawn.fact_count + rng.below(3)
    action = Action<Int, Int> {
      name: actions.size,
      requires: model.some_facts(edit rng, fact_count, 0, 2) + [lock],
      adds: model.some_facts(edit rng, fact_count, 0, 5),
      removes: model.some_facts(edit rng, fact_count, 0, 5),
      cost: u32(rng.below(4)),
    }

    actions.insert(rng.below(actions.size + 1), action)
  }

  Problem { ..drawn, fact_count, actions }
}

const budgets: List<Size> = [0, 2, 5, 12, default_budget]

fn expect_the_answer_without_them(drawn: Problem, seed: u64) {
  problem = with_locked_actions(drawn, seed)
  (declared, usable) = (Planner(problem.actions), Planner(model.could_ever_run(problem)))
  current = if seed % 4 == 0 { model.wander(problem, seed) } else { [] }
  for mode in Mode.all {
    for budget in budgets {
      expect declared.plan(problem.start, problem.goal, mode, budget, current: current)
        == usable.plan(problem.start, problem.goal, mode, budget, current: current)
    }
  }
}

test "actions that can never run change no plan, no blame and no count of states" {
  set_time_limit(120s)
  for seed in 0..500 {
    expect_the_answer_without_them(model.random_problem(u64(seed)), u64(seed))
    expect_the_answer_without_them(model.loose_problem(u64(seed)), u64(seed))
  }
}

test "that's so of fresh problems too" (seed: u64) {
  expect_the_answer_without_them(model.random_problem(seed), seed)
  expect_the_answer_without_them(model.loose_problem(seed), seed)
}
