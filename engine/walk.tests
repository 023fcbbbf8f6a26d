import ./actions { Action }
import /tests/numbering { task_for }

// Tea and cake can each be bought, or made on the stove.
fn kitchen() -> Task {
  actions: List<Action<Text, Text>> = [
    Action { name: "light", adds: ["stove"] },
    Action { name: "brew", requires: ["stove"], adds: ["tea"] },
    Action { name: "buy tea", adds: ["tea"] },
    Action { name: "bake", requires: ["stove"], adds: ["cake"] },
    Action { name: "buy cake", adds: ["cake"] },
  ]

  goal: List<Text> = ["tea", "cake"]
  task_for(actions, [], goal)
}

test "a walk gives each goal fact that doesn't hold a turn in each of two rounds" {
  task = kitchen()
  var walk = Walk(task), world = copy task.start, turns = List<Size?>()
  states.add(edit world, task.goal[0])
  for turn in 0..walk.turn_count { turns.push(walk.begin_turn(task, world, turn)) }
  expect turns == [none, task.goal[1], none, task.goal[1]]
}

test "a tied part is put off in the first round, and grows in the last" {
  task = kitchen()
  (world, [tea, cake]) = (task.start, task.goal) else panic("there are two goal facts")
  var walk = Walk(task), piece = Part(task, Links(task), world, tea)
  tie = Tie { dependents: piece.dependents(task, world, world), after: world }
  expect walk.begin_turn(task, world, 0) == tea
  expect walk.put_off_or_grow(task, world, edit piece, tie, 1) is :put_off
  expect piece.operators.size == 3

  expect walk.begin_turn(task, world, 1) == cake and walk.begin_turn(task, world, 2) == tea
  expect walk.put_off_or_grow(task, world, edit piece, tie, 1) is :grown
  expect piece.operators.size == 5
}
