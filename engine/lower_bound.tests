import ./actions { Action }
import /tests/model { Problem }
import /tests/numbering { task_for }

fn estimate(actions: List<Action<Text, Text>>, start: List<Text>, goal: List<Text>) -> Int? {
  task = task_for(actions, start, goal)
  var bound = LowerBound(task)
  bound.estimate(task, task.start)
}

fn shop() -> List<Action<Text, Text>> {
  [
    Action { name: "earn", requires: ["job"], adds: ["coin"], cost: 100 },
    Action { name: "buy tea", requires: ["coin"], adds: ["tea"], removes: ["coin"], cost: 2 },
    Action { name: "buy bun", requires: ["coin"], adds: ["bun"], removes: ["coin"], cost: 3 },
  ]
}

test "separate costs add up, and a shared one counts once" {
  expect estimate(shop(), ["coin"], ["tea", "bun"]) == 5
  expect estimate(shop(), ["job"], ["tea", "bun"]) == 105
}

test "an action that serves both goals is counted, though it's the best way to neither" {
  deal = Action<Text, Text> { name: "meal deal", adds: ["tea", "bun"], cost: 4 }
  expect estimate(shop() + [deal], ["coin"], ["tea", "bun"]) == 4
}

// The model's facts are already numbers, so this task keeps them all.
fn task_of(problem: Problem) -> Task {
  operators = problem.actions.map(action => Operator {
    source: action.name,
    requires: sizes(action.requires),
    adds: sizes(action.adds),
    removes: sizes(action.removes),
    cost: action.cost,
  })

  var start = states.empty(problem.fact_count)
  for fact in problem.start { states.add(edit start, fact) }
  Task(problem.fact_count, operators, start, sizes(problem.goal))
}

fn sizes(facts: [Int]) -> List<Size> { facts.map(fact => Size(fact)) }

test "no state's estimate is more than the cost of its cheapest plan" {
  for seed in 0..100 {
    problem = model.random_problem(u64(seed))
    task = task_of(problem)
    var bound = LowerBound(task)
    for world in 0..1 << problem.fact_count {
      start = List
        .filled_by(problem.fact_count, fact => Int(fact))
        .filter(fact => (world >> fact) & 1 == 1)
      estimate = bound.estimate(task, [u64(world)])
      if model.least_cost(model.least_costs(Problem { ..problem, start }), problem.goal)
          is some(least) {
        expect estimate is some(cost) and cost <= least
      }
    }
  }
}
