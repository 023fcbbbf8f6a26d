// Small worked examples of what an action means, and of each kind of answer.
import planner { Action, Mode, Planner }
import /bench/puzzles

fn spending(name: Text, fact: Text, adds: List<Text>, cost: u32 = 1) -> Action<Text, Text> {
  Action { name, requires: [fact], adds, removes: [fact], cost }
}

test "an action makes its changes to a world whether or not it can run there" {
  burn = spending("burn", "wood", ["fire"])
  has_wood = each(true, false)
  var world = Set<Text>.of(["axe"])
  if has_wood { world.add("wood") }
  expect burn.can_run(world) == has_wood
  burn.apply(edit world)
  expect world == Set<Text>.of(["axe", "fire"])
}

test "a plan keeps a fact that its step both spends and adds" {
  renew = spending("renew", "lease", ["lease", "receipt"])
  expect Planner([renew]).plan(["lease"], ["lease", "receipt"], each(Mode.all)) is :found(plan)
    and plan.steps == [renew]
    and plan.cost == 1
}

test "actions come back just as they were declared, with a shared name or a repeated fact" {
  actions: List<Action<Text, Text>> = [
    Action { name: "gather", adds: ["wood"], cost: 5 },
    Action { name: "gather", adds: ["wood", "wood"], cost: 2 },
  ]

  gatherer = Planner(actions)
  expect gatherer.plan([], ["wood"], each(Mode.cheapest, Mode.best)) is :found(plan)
    and plan.steps == [actions[1]]
    and plan.cost == 2
    and plan.floor == 2
  expect gatherer.actions() == actions
}

test "a plan's cost and floor can be larger than any one action's cost can" {
  cost: u32 = 4_294_967_295
  actions: List<Action<Text, Text>> = [
    Action { name: "first", adds: ["a"], cost },
    Action { name: "second", requires: ["a"], adds: ["b"], cost },
    Action { name: "third", requires: ["b"], adds: ["c"], cost },
  ]

  mode = each(Mode.all)
  expect Planner(actions).plan([], ["c"], mode) is :found(plan)
    and plan.steps == actions
    and plan.cost == 12_884_901_885
    and (mode == :quick or plan.floor == 12_884_901_885)
}

test "an unreachable fact is named before a conflict, and a conflict keeps the goal's order" {
  shop = Planner<Text, Text>.new([
    spending("buy tea", "coin", ["tea"]),
    spending("buy bun", "coin", ["bun"]),
    Action { name: "smile", adds: ["cheer"] },
  ])

  mode = each(Mode.all)
  expect shop.plan(["coin"], ["tea", "cake", "bun"], mode) == :unreachable(["cake"], :exact)
  expect shop.plan(["coin"], ["bun", "cheer", "tea", "bun"], mode)
    == :conflict(["bun", "tea"], :exact)
}

test "a coin buys the services their tool unless lunch needs it, and can't buy both" {
  setup = puzzles.services_by_hand_or_tool(3)
  purchases = [spending("buy tool", "coin", ["tool"]), spending("buy lunch", "coin", ["lunch"])]
  (admin, start) = (Planner(purchases + setup.actions), setup.start + ["coin"])
  mode = each(Mode.all)
  if mode != :quick {
    expect admin.plan(start, setup.goal, mode) is :found(plan)
      and plan.cost == 10
      and plan.floor == 10
  }

  expect admin.plan(start, setup.goal + ["lunch"], mode) is :found(plan) and plan.cost == 16
  expect admin.plan(start, setup.goal + ["lunch", "tool"], mode)
    == :conflict(["lunch", "tool"], :exact)
}

test "free current steps lose their loop, and what comes after the goal, with no budget" {
  (open, close) = (spending("open", "shut", ["ajar"], 0), spending("close", "ajar", ["shut"], 0))
  enter = Action<Text, Text> { name: "enter", requires: ["ajar"], adds: ["inside"], cost: 0 }
  (visitor, mode) = (Planner([open, close, enter]), each(Mode.quick, Mode.best))
  expect visitor.plan(["shut"], ["inside"], mode, 0, current: [open, close, open, enter, close])
      is :found(plan)
    and plan.steps == [open, enter]
}
