// Runs large problems through a built program, and two that use up the whole default budget.
import planner { Action, Mode, Planner, default_budget }
import /bench/puzzles

fn check(is_right: Bool, what: Str) {
  if not is_right { panic("wrong answer for {what}") }
}

// Only 39 of these million actions matter.
fn check_a_huge_catalog(mode: Mode) {
  actions =
    List.filled_by(1_000_000, n => Action<Int, Int> { name: n, requires: [n / 2], adds: [n] })
  planner = Planner(actions)
  outcome = planner.plan([0], [999_999, 777_777], mode)
  check(outcome is :found(plan) and plan.cost == 39, "the huge catalog")

  // Taking every one of them in turn works too.
  again = planner.plan([0], [999_999, 777_777], mode, current: actions)
  check(
    again is :found(plan) and plan.cost == 39 and (mode != :quick or plan.budget_used == 0),
    "a million current steps",
  )
}

fn check_a_long_setup(mode: Mode) {
  setup = puzzles.installs(1000, 1).with_servers()
  installer = Planner(setup.actions)
  one = installer.plan(setup.start, setup.goal + ["wiki"], mode)
  check(one is :found(plan) and plan.cost == 1001, "one server")
  both = installer.plan(setup.start, setup.goal + ["proxy", "wiki"], mode)
  check(both == :conflict(["proxy", "wiki"], :exact), "two servers on one port")
  neither = installer.plan([], setup.goal + ["proxy", "wiki"], mode)
  check(neither == :unreachable(["proxy", "wiki"], :exact), "no port")
}

fn check_a_long_chain() {
  setup = puzzles.layers(5000).with_servers().wanting(["site"])
  outcome = setup.ask(:quick)
  check(outcome == :unreachable(["site"], :exact), setup.title)
}

fn check_many_services(mode: Mode) {
  setup = puzzles.services(3000).with_index("new").with_servers()
  planner = Planner(setup.actions)
  check(
    planner.plan(setup.start, setup.goal, mode) is :found(plan) and plan.cost == 21_002,
    setup.title,
  )
  both = planner.plan(setup.start, setup.goal + ["proxy", "wiki"], mode)
  check(both == :conflict(["proxy", "wiki"], :exact), "two servers beside the services")
}

fn check_an_optional_tool(cost: u32) {
  setup = puzzles.services_by_hand_or_tool(500).with_tool(cost)
  check(setup.ask(:best, 15_000) is :found(_), setup.title)
}

// There's a plan, but showing that one is the cheapest takes far more states than the default.
fn check_a_spent_budget() {
  puzzle = puzzles.gripper(20)
  outcome = puzzle.ask(:cheapest)
  check(outcome is :out_of_budget, puzzle.title)
}

// The round is too hard to finish, so it takes all of the budget that the services leave.
fn check_the_best_of_a_spent_budget() {
  (round, setup) = (puzzles.round(20), puzzles.services(3000).with_index("new"))
  planner = Planner(round.actions + setup.actions)
  outcome = planner.plan(round.start + setup.start, round.goal + setup.goal, :best)
  check(
    outcome is :found(plan)
      and plan.budget_used == default_budget
      and plan.cost <= 21_002 + 250
      and 21_002 + 150 <= plan.floor <= 21_002 + 232,
    "a round beside the services",
  )
}

// She has planned to go round and round, when once would do.
fn check_a_long_detour() {
  round = puzzles.round(8)
  current = round.tour(0, List.filled_by(20_000, n => n % 8 + 1))
  outcome = round.ask(:quick, 0, current: current)
  check(outcome is :found(plan) and plan.cost == 326, "a long detour")
}

fn main() {
  for mode in Mode.all {
    check_a_huge_catalog(mode)
    check_a_long_setup(mode)
    check_many_services(mode)
  }

  for cost in [1, 4, 5, 1000] { check_an_optional_tool(u32(cost)) }
  check_a_long_chain()
  check_a_long_detour()
  check_a_spent_budget()
  check_the_best_of_a_spent_budget()
}
