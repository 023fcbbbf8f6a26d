import ./actions { Action }
import /tests/numbering { task_for }

// Tea can be made in two ways, which both take the stove in the end. Salad can do without.
fn count_milestones(goal: List<Text>, stove_goes_out: Bool = false) -> Int {
  spent: List<Text> = if stove_goes_out { ["stove"] } else { [] }
  actions: List<Action<Text, Text>> = [
    Action { name: "light", adds: ["stove"] },
    Action { name: "boil", requires: ["stove"], adds: ["hot water"] },
    Action { name: "steep", requires: ["hot water"], adds: ["tea"] },
    Action { name: "simmer", requires: ["stove"], adds: ["tea"], removes: spent },
    Action { name: "wilt", requires: ["stove"], adds: ["salad"] },
    Action { name: "blanch", requires: ["hot water"], adds: ["salad"] },
    Action { name: "toss", adds: ["salad"], cost: 9 },
  ]

  task = task_for(actions, [], goal)
  add_to_goal(task).goal.size - task.goal.size
}

test "a shared fact is a milestone if every way to some goal fact takes it" {
  expect count_milestones(["salad", "tea"]) == 1
}

test "a fact isn't a milestone if the goal can do without it, lists it, or may use it up" {
  expect count_milestones(["salad"]) == 0
  expect count_milestones(["salad", "tea", "stove"]) == 0
  expect count_milestones(["salad", "tea"], stove_goes_out: true) == 0
}
