import /bench/puzzles

fn camp() -> Planner<Text, Text> {
  Planner<Text, Text>.new([
    Action { name: "buy wood", requires: ["coin"], adds: ["wood"], removes: ["coin"], cost: 9 },
    Action { name: "fetch axe", adds: ["axe"], cost: 2 },
    Action { name: "chop", requires: ["axe"], adds: ["wood"], cost: 3 },
    Action { name: "burn", requires: ["wood"], adds: ["fire"], removes: ["wood"] },
  ])
}

fn names(outcome: Outcome<Text, Text>) -> Text {
  :found(plan) = outcome else return "no plan"
  plan.steps.map(step => step.name).join(", ")
}

test "the cheapest plan needn't be the shortest" {
  outcome = camp().plan(["coin"], ["fire"], each(:cheapest, :best))
  expect names(outcome) == "fetch axe, chop, burn"
  expect outcome is :found(plan) and plan.cost == 6 and plan.floor == 6
}

test "a plan's floor is its cost in the cheapest mode, and no higher in the quick one" {
  (items, least) = each((8, 148), (10, 168))
  round = puzzles.round(Size(items))
  walker = Planner(round.actions)
  expect walker.plan(round.start, round.goal, :cheapest) is :found(plan)
    and plan.cost == least
    and plan.floor == least
  expect walker.plan(round.start, round.goal, :quick) is :found(plan) and plan.floor <= least
}

test "an action can be used more than once" {
  expect names(camp().plan(["axe"], ["fire", "wood"], :cheapest)) == "chop, burn, chop"
}

test "a goal that's empty or already holds takes no steps and no budget" {
  mode = each(Mode.all)
  expect camp().plan([], [], mode, 0)
    == :found(Plan { steps: [], cost: 0, floor: 0, budget_used: 0 })
  expect names(camp().plan(["wood"], ["wood"], mode, 0)) == ""
}

test "running out of budget is an outcome of its own" {
  expect camp().plan([], ["fire"], each(Mode.all), each(0..3)) is :out_of_budget
}

test "what's left of a plan can be checked against a changed world" {
  :found(plan) = camp().plan([], ["fire"], :cheapest) else panic("there's a plan")
  expect reaches(plan.steps[1..], ["axe"], ["fire"])
  expect not reaches(plan.steps[1..], [], ["fire"])
}

test "the quick mode still prefers cheap ways to a fact" {
  outcome = camp().plan(["coin"], ["fire"], :quick)
  expect names(outcome) == "fetch axe, chop, burn"
  expect outcome is :found(plan) and plan.cost == 6
}

fn buy_and_burn() -> List<Action<Text, Text>> { [camp().actions()[0], camp().actions()[3]] }

test "current steps that still work are the quick mode's plan, and the others find a cheaper one" {
  current = buy_and_burn()
  expect camp().plan(["coin"], ["fire"], :quick, current: current)
    == :found(Plan { steps: current, cost: 10, floor: 0, budget_used: 0 })

  outcome = camp().plan(["coin"], ["fire"], each(:best, :cheapest), current: current)
  expect names(outcome) == "fetch axe, chop, burn"
  expect outcome is :found(plan) and plan.cost == 6 and plan.floor == 6
  expect camp().plan(["coin"], ["fire"], :cheapest, 0, current: current) is :out_of_budget
}

test "the rest of a plan can be handed back when the world changes" {
  :found(first) = camp().plan([], ["fire"], :best) else panic("there's a plan")
  left = first.steps[1..]
  outcome = camp().plan(["axe", "coin"], ["fire"], :best, budget: each(0, 100), current: left)
  expect names(outcome) == "chop, burn"
}

fn expect_to_be_ignored(current: [Action<Text, Text>], start: [Text], mode: Mode) {
  outcome = camp().plan(start, ["fire"], mode, current: current)
  expect names(outcome) == "fetch axe, chop, burn"
  expect outcome is :found(plan) and plan.budget_used == 3
  expect camp().plan(start, ["fire"], mode, 0, current: current) is :out_of_budget
}

test "current steps that can't run are ignored" {
  expect_to_be_ignored(buy_and_burn(), [], each(Mode.all))
}

test "current steps that the planner has no action for are ignored" {
  var current = buy_and_burn()
  current[0].cost = 2
  expect_to_be_ignored(current, ["coin"], each(Mode.all))
}

test "current steps that stop short of the goal are ignored" {
  expect_to_be_ignored(buy_and_burn()[..1], ["coin"], each(Mode.all))
}

test "one bad step has all the current steps ignored, even if the rest would work without it" {
  extra = each(camp().actions()[2], Action<Text, Text> { name: "whistle", adds: ["tune"] })
  expect_to_be_ignored([extra] + buy_and_burn(), ["coin"], each(Mode.all))
}

test "a current step comes back as the planner's own action" {
  var current = buy_and_burn()
  current[0].name = "haggle"
  outcome = camp().plan(["coin"], ["fire"], :quick, current: current)
  expect names(outcome) == "buy wood, burn" and outcome is :found(plan) and plan.cost == 10
}

test "current steps that the plan works without are left out, even free ones" {
  extras: List<Action<Text, Text>> = [
    Action { name: "wait", cost: 0 },
    Action { name: "whistle", adds: ["tune"], cost: 0 },
  ]

  idler = Planner(camp().actions() + extras)
  current = extras + [camp().actions()[1]] + buy_and_burn() + extras
  mode = each(Mode.quick, Mode.best)
  expect names(idler.plan(["coin"], ["fire"], mode, 0, current: current)) == "buy wood, burn"
  expect names(idler.plan(["coin", "fire"], ["fire"], mode, 0, current: current)) == ""
}

// There's one coin, and a picnic takes both things that it can buy.
fn shop() -> Planner<Text, Text> {
  Planner<Text, Text>.new([
    Action { name: "buy tea", requires: ["coin"], adds: ["tea"], removes: ["coin"] },
    Action { name: "buy bun", requires: ["coin"], adds: ["bun"], removes: ["coin"] },
    Action { name: "lay out", requires: ["tea", "bun"], adds: ["picnic"] },
    Action { name: "smile", adds: ["cheer"] },
  ])
}

test "facts that nothing leads to are named once each, even with no budget" {
  outcome = shop().plan(["coin"], ["cake", "tea", "jam", "cake"], each(Mode.all), 0)
  expect outcome == :unreachable(["cake", "jam"], :inexact)
}

test "a fact that's only out of reach because of what's removed is named too" {
  expect shop().plan(["coin"], ["tea", "picnic"], each(Mode.all))
    == :unreachable(["picnic"], :exact)
  expect shop().plan(["coin"], ["cake", "picnic"], :quick)
    == :unreachable(["cake", "picnic"], :exact)
}

test "a conflict names just the facts that exclude each other" {
  expect shop().plan(["coin"], ["tea", "cheer", "bun"], each(Mode.all))
    == :conflict(["tea", "bun"], :exact)
}

test "a goal isn't called impossible until the search has shown it" {
  mode = each(Mode.all)
  expect shop().plan(["coin"], ["picnic"], mode, 1) is :out_of_budget
  expect shop().plan(["coin"], ["picnic"], mode, 2) == :unreachable(["picnic"], :exact)
}

// It takes 3 states to show that the goal is impossible, as tea is first tried without the picnic.
// Then it takes 1 to get tea, and 2 to rule out a picnic.
test "finding an unreachable fact only gets what's left of the budget" {
  mode = each(Mode.all)
  goal: List<Text> = ["tea", "picnic"]
  expect shop().plan(["coin"], goal, mode, each(3..6)) == :conflict(goal, :inexact)
  expect shop().plan(["coin"], goal, mode, 6) == :unreachable(["picnic"], :exact)
}

// It takes 2 states to show that the goal is impossible, and 3 to get each fact alone. Narrowing
// then takes 2 to rule out the pair, and 1 each to show that neither could be left out.
test "narrowing a conflict only gets what's left of the budget" {
  mode = each(Mode.all)
  goal: List<Text> = ["tea", "cheer", "bun"]
  expect shop().plan(["coin"], goal, mode, each(2..7)) == :conflict(goal, :inexact)
  expect shop().plan(["coin"], goal, mode, each(7..9)) == :conflict(["tea", "bun"], :inexact)
  expect shop().plan(["coin"], goal, mode, 9) == :conflict(["tea", "bun"], :exact)
}

test "blame says whether the budget ran out before it was exact" {
  mode = each(Mode.all)
  servers = puzzles.Puzzle { title: "servers" }.with_servers().wanting(["site", "typo"])
  planner = Planner(servers.actions)
  expect planner.plan(servers.start, servers.goal, mode) == :unreachable(["site", "typo"], :exact)
  expect planner.plan(servers.start, servers.goal, mode, 0) == :unreachable(["typo"], :inexact)
}

test "blame that takes no search is exact, even with no budget" {
  outcome = shop().plan(["coin"], ["cake", "coin", "jam"], each(Mode.all), 0)
  expect outcome == :unreachable(["cake", "jam"], :exact)
}

test "with no actions, only what holds at the start can be reached" {
  idle = Planner<Text, Text>.new([])
  expect idle.plan(["tea"], ["tea", "bun"], each(Mode.all)) == :unreachable(["bun"], :exact)
}

test "a plan has no pointless steps, even if they're free" {
  errands = Planner<Text, Text>.new([
    Action { name: "go out", requires: ["home"], adds: ["out"], removes: ["home"], cost: 0 },
    Action { name: "pick up flint", requires: ["out"], adds: ["flint"], cost: 0 },
    Action { name: "come back", requires: ["out"], adds: ["home"], removes: ["out"], cost: 0 },
    Action { name: "strike flint", requires: ["home", "flint"], adds: ["fire"], cost: 5 },
    Action { name: "light match", requires: ["home"], adds: ["fire"], cost: 0 },
  ])

  expect names(errands.plan(["home"], ["fire"], each(Mode.all))) == "light match"
}

// The quick mode used to leave another "dig" at the front.
test "a step is dropped if removing a later detour makes it pointless" {
  cost: u32 = each(0, 1)
  chores = Planner<Text, Text>.new([
    Action { name: "rest", requires: ["d"], adds: ["h"], cost },
    Action { name: "clean", adds: ["c"], removes: ["h"], cost },
    Action { name: "dig", requires: ["h"], adds: ["d"], cost },
    Action { name: "arm", adds: ["a"], removes: ["d"], cost },
    Action { name: "fight", requires: ["d", "a"], adds: ["f"], removes: ["c"], cost },
  ])

  outcome = chores.plan(["h"], ["h", "c", "f"], each(Mode.all))
  expect names(outcome) == "arm, dig, fight, clean, rest"
}

// Forty installs that have nothing to do with each other, or with the shop. Each needs a download.
fn shop_with_installs() -> (Planner<Text, Text>, List<Text>) {
  var actions = copy shop().actions(), installed = List<Text>()
  for n in 0..40 {
    actions.push(Action { name: "download {n}", adds: ["file {n}"] })
    actions.push(Action { name: "install {n}", requires: ["file {n}"], adds: ["app {n}"] })
    installed.push("app {n}")
  }

  actions.push(Action { name: "earn", requires: ["job"], adds: ["coin"] })
  (Planner(actions), installed)
}

test "steps that don't affect each other aren't tried in every order" {
  mode = each(Mode.all)
  (setup, installed) = shop_with_installs()
  expect setup.plan(["coin", "job"], installed + ["picnic"], mode, 100) is :found(plan)
    and plan.cost == 84
  expect setup.plan(["coin"], installed + ["picnic"], mode, 200) == :unreachable(["picnic"], :exact)
}

test "a step that every plan needs still waits, if doing it early would waste it" {
  chores = Planner<Text, Text>.new([
    Action { name: "mop", adds: ["clean"] },
    Action { name: "paint", adds: ["painted"], removes: ["clean"] },
  ])

  expect names(chores.plan([], ["clean", "painted"], each(Mode.all))) == "paint, mop"
}

test "two facts that conflict are found among many, on a small budget" {
  (setup, installed) = shop_with_installs()
  goal = installed[..10] + ["tea"] + installed[10..] + ["bun"]
  expect setup.plan(["coin"], goal, each(Mode.all), 600) == :conflict(["tea", "bun"], :exact)
}

test "an unreachable fact is named at the end of a long setup" {
  setup = puzzles.layers(500).with_servers().wanting(["site"])
  expect setup.ask(:quick) == :unreachable(["site"], :exact)
}
