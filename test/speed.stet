// Times large calls against others on the same machine, to catch work that grows too fast.
import planner { Action, Mode, Outcome, default_budget }
import random
import /bench/puzzles { Puzzle }

fn time(puzzle: Puzzle, mode: Mode, budget: Size, current: [Action<Text, Text>] = []) -> Duration {
  began = Clock.monotonic()
  _ = puzzle.ask(mode, budget, current: current)
  Clock.monotonic() - began
}

// A busy machine can hold up any one run, so a call gets three tries.
fn check_time(
  puzzle: Puzzle,
  mode: Mode,
  budget: Size,
  limit: Duration,
  current: [Action<Text, Text>] = [],
) {
  for _ in 0..3 {
    if time(puzzle, mode, budget, current) <= limit { return }
  }

  panic("{puzzle.title} took over {limit} in the {mode.name} mode, with a budget of {budget}")
}

// Adds apps that each require a fact, and makes them the goal.
fn with_apps(setup: Puzzle, count: Size, base: Text) -> Puzzle {
  apps = List.filled_by(count, n => "app {n}")
  installs = apps.map(app => Action<Text, Text> { name: app, requires: [base], adds: [app] })
  Puzzle { ..setup, title: "apps on {setup.title}", actions: setup.actions + installs, goal: apps }
}

fn installed_layers(count: Size) -> Puzzle {
  setup = puzzles.layers(count)
  Puzzle { ..setup, start: setup.goal }
}

fn check_blame(puzzle: Puzzle, mode: Mode, expected: Outcome<Text, Text>, limit: Duration) {
  check_time(puzzle, mode, default_budget, limit)
  if puzzle.ask(mode) != expected { panic("wrong blame for {puzzle.title}") }
}

fn check_a_typo_among_many_apps() {
  setup = with_apps(installed_layers(20_000), 20_000, "19999")
  plan_time = time(setup, :quick, default_budget)
  for mode in Mode.all {
    check_blame(setup.wanting(["typo"]), mode, :unreachable(["typo"], :exact), plan_time * 2)
  }
}

// Each of these is quick to get, but has a great deal behind it that a search has to read.
fn large_bases(size: Size) -> List<Puzzle> {
  var from_source = puzzles.layers(size).bundled()
  from_source.actions.push(Action { name: "download", adds: ["bundle"] })

  mirrors = List.filled(size, Action<Text, Text> { name: "download", adds: ["bundle"] })
  installed = installed_layers(size)
  [
    installed.bundled(),
    Puzzle { ..installed, title: "fixed packages", actions: [] }.bundled(),
    Puzzle { ..installed, goal: ["{size - 1}"] }.bundled(),
    from_source,
    Puzzle { title: "mirrors", actions: mirrors },
  ]
}

// Whatever the apps share, and whatever is wrong with the goal, blame takes about as long as a
// plan.
fn check_that_blame_keeps_up(base: Puzzle) {
  var setup = with_apps(base, 6000, "bundle").with_servers(), rng = random.new(1)

  // Some apps take two steps, so that groups of them take uneven numbers of states.
  for app in 0..6000 {
    if rng.below(2) == 0 { continue }
    setup.actions[base.actions.size + app].requires.push("file {app}")
    setup.actions.push(Action { name: "fetch", adds: ["file {app}"] })
  }

  limit = time(setup, :quick, default_budget) * 4
  check_blame(setup.wanting(["typo"]), :quick, :unreachable(["typo"], :exact), limit)
  check_blame(setup.wanting(["site"]), :quick, :unreachable(["site"], :exact), limit)
  both: List<Text> = ["proxy", "wiki"]
  check_blame(setup.wanting(both), :quick, :conflict(both, :exact), limit)
}

// Makes a setup impossible in each way, and then does the same with all its packages installed.
fn impossible_setups(setup: Puzzle) -> List<Puzzle> {
  offline = setup.actions.map(action => Action { ..action, requires: action.requires + ["online"] })
  fresh: List<Puzzle> = [
    Puzzle { ..setup, title: "{setup.title}, offline", actions: offline },
    setup.wanting(["misspelled"]),
    setup.with_servers().wanting(["proxy", "wiki"]),
    setup.with_servers().wanting(["site"]),
  ]

  fresh + fresh.map(puzzle => Puzzle {
    ..puzzle,
    title: "{puzzle.title}, installed",
    start: puzzle.start + setup.goal,
  })
}

// However a call spends its budget, it takes about as long as looking at that many states.
fn check_that_a_small_budget_is_quick(setup: Puzzle) {
  one_state = time(setup, :quick, 0)
  for puzzle in impossible_setups(setup) {
    for budget in [0, 2, 10] {
      check_time(puzzle, :quick, Size(budget), one_state * (20 + budget))
    }
  }
}

// Both modes go straight to this goal, so they visit the same number of states.
fn check_that_cheapest_keeps_up(setup: Puzzle) {
  check_time(setup, :cheapest, default_budget, time(setup, :quick, default_budget) * 15)
}

// The best mode visits up to a few times the states, and each takes about as long.
fn check_that_best_keeps_up(puzzle: Puzzle, budget: Size = default_budget) {
  check_time(puzzle, :best, budget, time(puzzle, :cheapest, budget) * 8)
}

// No step is compared with all the actions, though each adds the same fact first.
fn check_that_current_steps_are_matched_quickly() {
  var setup = Puzzle { ..puzzles.downloads(100_000, 1), goal: ["0"] }
  for edit action in setup.actions { action.adds.insert(0, "busy") }
  check_time(setup, :quick, 0, time(setup, :quick, 0) * 20, setup.actions)
}

// A repeated fact takes no time beyond reading it.
fn check_that_repeats_are_quick() {
  setup = puzzles.downloads(2000, 1).bundled()
  twice = setup.repeating_adds(2)
  check_time(twice, :cheapest, 2001, time(setup, :cheapest, 2001) * 3)
  outcome = twice.ask(:cheapest)
  if not (outcome is :found(plan) and plan.cost == 2001 and plan.budget_used == 2001) {
    panic("wrong answer for {twice.title}")
  }
}

// Nor is it read again by each search for what's to blame.
fn check_that_repeats_are_read_once() {
  base = puzzles.downloads(1, 1)
  (once, often) = (with_apps(base, 2000, "0"), with_apps(base.repeating_adds(200_000), 2000, "0"))
  limit = (time(once.wanting(["typo"]), :quick, default_budget) + time(often, :quick, 0)) * 5
  check_blame(often.wanting(["typo"]), :quick, :unreachable(["typo"], :exact), limit)
}

fn main() {
  check_a_typo_among_many_apps()
  for base in large_bases(4000) { check_that_blame_keeps_up(base) }
  check_that_a_small_budget_is_quick(puzzles.layers(5000))
  check_that_a_small_budget_is_quick(puzzles.installs(40_000, 1))
  check_that_cheapest_keeps_up(puzzles.downloads(3000, 1))
  check_that_cheapest_keeps_up(puzzles.downloads(3000, 2))
  check_that_cheapest_keeps_up(puzzles.downloads(3000, 1).bundled())
  check_that_cheapest_keeps_up(puzzles.installs(2000, 1).bundled())
  check_that_best_keeps_up(puzzles.round(20), 10_000)
  check_that_best_keeps_up(puzzles.services(2000).with_index("new"))
  check_that_best_keeps_up(puzzles.services(1000).with_index("up").with_files(1000))
  check_that_current_steps_are_matched_quickly()
  check_that_repeats_are_quick()
  check_that_repeats_are_read_once()
}
