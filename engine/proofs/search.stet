// Why the search misses no plan, and why its first plan in the cheapest mode is a cheapest one.
// Follow any plan from the start. Each step that the search has tried leads to a state that it has
// visited at no greater cost, and the first that it hasn't tried is waiting in the queue.
part of search

// What holds between steps. `pending` is a step that's marked as tried, but hasn't been followed
// yet.
spec fn Search.is_sound(self, task: Task, pending: Step?) -> Bool {
  @guide.fits(task)
    and (@guide is :cheapest(_, _)) == (@mode == :cheapest)
    and @nodes_describe_states(task)
    and @costs_add_up(task)
    and @steps_lead_back(task)
    and @tried_steps_are_covered(task, pending)
    and @unfinished_nodes_are_queued(task)
    and @entries_match_nodes()
    and is_heap(@queue.items(), goes_before)
}

spec fn Search.nodes_describe_states(self, task: Task) -> Bool {
  every at in 0..@nodes.size {
    @nodes.key_at(at).size == task.start.size
      and @nodes.value_at(at).tried <= @nodes.value_at(at).operators.size
      and @nodes.value_at(at).describes(task, @mode == :cheapest, @nodes.key_at(at))
  }
}

spec fn Node.describes(self, task: Task, is_cheapest: Bool, state: [u64]) -> Bool {
  estimate = @estimate else return task.is_dead_end(state) and @operators.size == 0
  (not is_cheapest or task.is_lower_bound(state, estimate))
    and task.can_all_run(state, @operators)
    and (lists_choices(task, state, @operators)
      or (@operators.size == 1 and is_forced(task, state, @operators[0])))
}

spec fn lists_choices(task: Task, state: [u64], choices: [Size]) -> Bool {
  opaque

  every number, operator in task.operators {
    if has_all(state, operator.requires) { choices.has(number) }
  }
}

// Whether no node's cost is less than that of the steps that lead to it.
spec fn Search.costs_add_up(self, task: Task) -> Bool {
  every at in 0..@nodes.size {
    node = @nodes.value_at(at)
    if node.last_step is some(step) {
      step.from < @nodes.size
        and @nodes.value_at(step.from).cost + task.step_cost(step.operator) <= node.cost
    }
  }
}

// How many steps led to a node when it was last visited.
spec data Depth { steps: Int } where steps >= 0

// Whether following the last steps back from any node ends at the start. Free steps could form a
// circle, but each step back lowers either the cost or the depth.
spec fn Search.steps_lead_back(self, task: Task) -> Bool {
  every at in 0..@nodes.size {
    node = @nodes.value_at(at)
    if node.last_step is some(step) {
      step.from < @nodes.size
        and is_move(task, @nodes.key_at(step.from), step.operator, @nodes.key_at(at))
        and (@nodes.value_at(step.from).cost < node.cost
          or @nodes.value_at(step.from).depth.steps < node.depth.steps)
    } else {
      @nodes.key_at(at) == task.start
    }
  }
}

spec fn is_move(task: Task, from: [u64], operator: Size, to: [u64]) -> Bool {
  operator < task.operators.size
    and has_all(from, task.operators[operator].requires)
    and to == task.operators[operator].after(from)
}

spec fn Search.tried_steps_are_covered(self, task: Task, pending: Step?) -> Bool {
  every at in 0..@nodes.size {
    node = @nodes.value_at(at)
    every turn, operator in node.operators {
      if turn < node.tried
          and not (pending is some(step) and step.from == at and step.operator == operator) {
        operator < task.operators.size
          and @covers(
            task.operators[operator].after(@nodes.key_at(at)),
            node.cost + task.step_cost(operator),
          )
      }
    }
  }
}

// A node at the goal is never finished, since the search ends when it comes to the front.
spec fn Search.unfinished_nodes_are_queued(self, task: Task) -> Bool {
  every at in 0..@nodes.size {
    node = @nodes.value_at(at)
    if node.estimate is some(estimate)
        and (node.tried < node.operators.size or has_all(@nodes.key_at(at), task.goal)) {
      any entry in @queue.items() {
        entry.node == at and (@mode == :quick or entry.priority <= node.cost + estimate)
      }
    }
  }
}

spec fn Search.entries_match_nodes(self) -> Bool {
  every entry in @queue.items() {
    entry.node < @nodes.size
      and (@mode == :quick or @nodes.value_at(entry.node).cost <= entry.priority)
  }
}

spec fn Search.costs_are_at_most(self, limit: Int) -> Bool {
  every at in 0..@nodes.size { @nodes.value_at(at).cost <= limit }
}

// Between visits, each turn either tries an operator or drops an entry.
spec fn Search.work_left(self) -> Int {
  @nodes.values().sum(node => max(node.operators.size - node.tried, 0)) + @queue.size
}

// Whether getting to a state at this cost would tell the search nothing new.
spec fn Search.covers(self, state: [u64], cost: Int) -> Bool {
  @nodes.get(state) is some(node)
    and (@mode == :quick or node.estimate is none or node.cost <= cost)
}

spec fn Search.covers_all_of(self, earlier: Search) -> Bool {
  every at in 0..earlier.nodes.size {
    at < @nodes.size
      and @nodes.key_at(at) == earlier.nodes.key_at(at)
      and @nodes.value_at(at).cost <= earlier.nodes.value_at(at).cost
      and @nodes.value_at(at).estimate == earlier.nodes.value_at(at).estimate
  }
}

spec fn Search.leads_to(self, task: Task, step: Step, state: [u64], cost: Int) -> Bool {
  step.from < @nodes.size
    and is_move(task, @nodes.key_at(step.from), step.operator, state)
    and cost == @nodes.value_at(step.from).cost + task.step_cost(step.operator)
}

// Whether this is what the search has come to. A move leads to `state`.
spec fn Search.awaits(self, task: Task, next: Next, state: [u64]) -> Bool {
  match next {
    :move(move) => @is_sound(task, move.step)
      and @leads_to(task, move.step, state, move.cost)
      and not @covers(state, move.cost)
      and (@mode == :quick
        or (task.is_lower_bound(task.start, move.priority)
          and 0 <= move.priority
          and move.cost <= move.priority + u32.max_value()))
    :found(steps) => task.is_plan(task.start, steps)
      and (any at in 0..@nodes.size { task.cost_of(steps) <= @nodes.value_at(at).cost })
      and (@mode == :quick or task.is_lower_bound(task.start, task.cost_of(steps)))
    :impossible => task.is_dead_end(task.start)
  }
}

proof fn every_plan_is_queued(search: Search, task: Task, state: [u64], cost: Int, steps: [Size]) {
  require search.is_sound(task, none), search.covers(state, cost), task.is_plan(state, steps)
  claim any entry in search.queue.items() {
    search.mode == :quick or entry.priority <= cost + task.cost_of(steps)
  }

  decreases steps.size

  spec route = Route { steps }
  if search.nodes.position(state) is some(at) {
    node = search.nodes.value_at(at)
    if steps.first() is some(first) and node.tried >= node.operators.size {
      is_free = lists_choices(task, state, node.operators)
      step = if is_free { first } else { node.operators[0] }
      rest = if is_free { steps[1..] } else { forced.rest_after(task, state, step, route) }
      next = task.operators[step].after(state)
      every_plan_is_queued(search, task, next, cost + task.step_cost(step), rest)
    }
  }
}

proof fn there_is_no_plan(search: Search, task: Task) {
  require search.is_sound(task, none), search.covers(task.start, 0), search.queue.size == 0
  claim task.is_dead_end(task.start)

  prove every route: Route {
    if task.is_plan(task.start, route.steps) { false }
  } by {
    every_plan_is_queued(search, task, task.start, 0, route.steps)
  }
}

proof fn no_plan_is_cheaper(search: Search, task: Task) {
  require search.is_sound(task, none), search.covers(task.start, 0), search.queue.size > 0
  claim if search.mode == :cheapest {
    task.is_lower_bound(task.start, search.queue.items()[0].priority)
  }

  prove every route: Route {
    if search.mode == :cheapest and task.is_plan(task.start, route.steps) {
      search.queue.items()[0].priority <= task.cost_of(route.steps)
    }
  } by {
    every_plan_is_queued(search, task, task.start, 0, route.steps)
  }
}
