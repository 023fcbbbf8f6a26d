import ./actions { Action }
import /tests/numbering { task_for }

fn estimate(actions: List<Action<Text, Text>>, start: List<Text>, goal: List<Text>) -> Int? {
  task = task_for(actions, start, goal)
  var plan = RelaxedPlan(task)
  plan.estimate(task, task.start)
}

fn shop() -> List<Action<Text, Text>> {
  [
    Action { name: "earn", requires: ["job"], adds: ["coin"] },
    Action { name: "buy tea", requires: ["coin"], adds: ["tea"], removes: ["coin"] },
    Action { name: "buy bun", requires: ["coin"], adds: ["bun"], removes: ["coin"] },
  ]
}

test "nothing is removed, and a step that serves two goals counts once" {
  expect estimate(shop(), ["coin"], ["tea", "bun"]) == 2
  expect estimate(shop(), ["job"], ["tea", "bun"]) == 3
}

test "a state is a dead end if a goal fact is out of reach" {
  expect estimate(shop(), ["tea"], ["tea", "bun"]) is none
}

fn ladder(levels: Size, cost: u32) -> List<Action<Text, Text>> {
  List.filled_by(levels, level => Action<Text, Text> {
    name: "climb",
    requires: ["left {level}", "right {level}"],
    adds: ["left {level + 1}", "right {level + 1}"],
    cost,
  })
}

test "sums that double 200 times don't overflow" {
  expect estimate(ladder(200, 0xffff_ffff), ["left 0", "right 0"], ["left 200"]) == 200
}

// With sums cut short, the way around the loop could seem shorter than the way into it.
test "a loop beyond the largest sum is only followed once" {
  var actions = ladder(70, 1)
  actions.push(Action { name: "go in", requires: ["left 70"], adds: ["hall"], cost: 9 })
  actions.push(Action { name: "go on", requires: ["hall"], adds: ["room"] })
  actions.push(Action { name: "go back", requires: ["room"], adds: ["hall"] })
  expect estimate(actions, ["left 0", "right 0"], ["room"]) == 72
}
