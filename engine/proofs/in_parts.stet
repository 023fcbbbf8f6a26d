// Why the parts' plans join up into a plan, which in the cheapest mode is a cheapest one.
part of in_parts

spec fn least_cost(mode: Mode, cost: Int) -> Int {
  if mode == :cheapest { cost } else { 0 }
}

// Whether it can run from a world, and gives up no plan, or in the cheapest mode no cheaper one.
spec fn Leg.is_a_good_start(self, task: Task, mode: Mode, world: [u64]) -> Bool {
  @after.size == task.start.size
    and leads_to(task, world, @steps, @after)
    and @cost == task.cost_of(@steps)
    and carries_bounds(task, world, @after, least_cost(mode, @cost))
}

// Whether it can run from a world, and reaches the goal facts of a subtask's part.
spec fn Leg.finishes(self, subtask: Subtask, task: Task, world: [u64]) -> Bool {
  @after.size == world.size
    and leads_to(task, world, @steps, @after)
    and @cost == task.cost_of(@steps)
    and subtask.finishes(task, world, @after)
}

// Whether it's a plan for a subtask, and that was made from this part in this world.
spec fn is_a_parts_plan(
  plan: [Size],
  subtask: Subtask,
  piece: Part,
  task: Task,
  world: [u64],
) -> Bool {
  world.size == task.start.size
    and subtask.mirrors(task, world)
    and identical(subtask.origin, piece)
    and subtask.task.is_plan(subtask.task.start, plan)
    and subtask.task.cost_of(plan) <= Int.max_value()
}

proof fn a_way_starts(task: Task, mode: Mode, way: Leg) {
  require way.steps.size == 0, way.cost == 0, way.after == task.start
  claim way.is_a_good_start(task, mode, task.start)
}

proof fn legs_join_up(task: Task, mode: Mode, way: Leg, leg: Leg) {
  require way.is_a_good_start(task, mode, task.start), leg.is_a_good_start(task, mode, way.after)
  claim leads_to(task, task.start, way.steps + leg.steps, leg.after)
  claim task.cost_of(way.steps + leg.steps) == way.cost + leg.cost
  claim carries_bounds(task, task.start, leg.after, least_cost(mode, way.cost + leg.cost))

  steps_join_up(task, task.start, way.steps, way.after, leg.steps, leg.after)
}

proof fn steps_join_up(
  task: Task,
  from: [u64],
  steps: [Size],
  via: [u64],
  more: [Size],
  to: [u64],
) {
  require leads_to(task, from, steps, via), leads_to(task, via, more, to)
  claim leads_to(task, from, steps + more, to)
  decreases steps.size

  if steps.first() is some(first) {
    steps_join_up(task, task.operators[first].after(from), steps[1..], via, more, to)
  }
}

proof fn a_bound_is_carried(task: Task, from: [u64], to: [u64], spent: Int, cost: Int) {
  require carries_bounds(task, from, to, spent)
  claim if task.is_lower_bound(to, cost) { task.is_lower_bound(from, cost + spent) }
}

proof fn a_dead_end_carries_back(task: Task, mode: Mode, way: Leg) {
  require way.is_a_good_start(task, mode, task.start), task.is_dead_end(way.after)
  claim task.is_dead_end(task.start)

  prove every route: Route {
    if task.is_plan(task.start, route.steps) { false }
  } by {
    a_bound_is_carried(
      task,
      task.start,
      way.after,
      least_cost(mode, way.cost),
      task.cost_of(route.steps) + 1,
    )
  }
}

proof fn a_way_ends(task: Task, mode: Mode, way: Leg) {
  require way.is_a_good_start(task, mode, task.start), has_all(way.after, task.goal)
  claim task.is_plan(task.start, way.steps)
  claim task.is_lower_bound(task.start, least_cost(mode, way.cost))

  detours.a_plan_goes_on(task, task.start, way.steps, way.after, [])
  prove task.is_lower_bound(way.after, 0)
}
