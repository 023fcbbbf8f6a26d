// Why no way to a fact is missed. Each operator has either made its offer, or requires a fact that
// will still be settled. So once the queue is empty, all that can run have made theirs. Nothing
// here relies on the queue's order, which only saves work.
part of relaxation

// Whether it was made for this task, and is ready for any state.
pub spec fn Relaxation.fits(self, task: Task) -> Bool { @has_room_for(task) and @queue.size == 0 }

pub spec fn Relaxation.is_at_rest(self, task: Task) -> Bool {
  @fits(task)
    and @is_sound(task)
    and @counts_are_right(task)
    and @new_facts_are_queued(none)
    and @origin_is_counted()
}

pub spec fn Relaxation.is_finished(self, task: Task, costs: [Size]) -> Bool {
  @is_at_rest(task) and @is_spreading(task, costs)
}

spec fn Relaxation.is_spreading(self, task: Task, costs: [Size]) -> Bool {
  @is_sound(task)
    and @counts_are_right(task)
    and @new_facts_are_queued(none)
    and costs.size == task.operators.size
    and every number in 0..task.operators.size { @is_handled(task, number, costs) }
}

spec fn Relaxation.has_room_for(self, task: Task) -> Bool {
  @distances.size == task.adders.size
    and @supporters.size == task.adders.size
    and @is_counted.size == task.adders.size
    and @unmet.size == task.operators.size
}

// Whether each fact that's been reached has a real way to it.
spec fn Relaxation.is_sound(self, task: Task) -> Bool {
  @has_room_for(task)
    and (every entry in @queue.items() { entry.fact < @distances.size })
    and every fact in 0..@distances.size {
      if states.has(@origin, fact) {
        @distances[fact] == 0
      } else if @distances[fact] == unreached {
        not @is_counted[fact]
      } else {
        is_attainable(task, @origin, fact)
          and @supporters[fact] < task.operators.size
          and @has_reached(task.operators[@supporters[fact]].requires)
      }
    }
}

pub spec fn Relaxation.has_reached(self, facts: [Size]) -> Bool {
  every fact in facts { fact < @distances.size and @distances[fact] != unreached }
}

spec fn Relaxation.counts_are_right(self, task: Task) -> Bool {
  @unmet.size == task.operators.size and every number, operator in task.operators {
    @unmet[number] == uncounted(operator.requires, @is_counted)
  }
}

spec fn uncounted(facts: [Size], is_counted: [Bool]) -> Int {
  opaque

  claim 0 <= result <= facts.size
  claim (result == 0) == every fact in facts { is_among(is_counted, fact) }
  claim if every fact in facts { not is_among(is_counted, fact) } { result == facts.size }

  facts.count(fact => not is_among(is_counted, fact))
}

spec fn is_among(flags: [Bool], fact: Size) -> Bool { fact < flags.size and flags[fact] }

spec fn Relaxation.is_queued(self, fact: Size) -> Bool {
  fact < @distances.size
    and any entry in @queue.items() { entry.fact == fact and entry.distance == @distances[fact] }
}

// `popped` is a fact that has left the queue, but hasn't been settled yet.
spec fn Relaxation.new_facts_are_queued(self, popped: Size?) -> Bool {
  every fact in 0..@distances.size {
    @distances[fact] == unreached
      or states.has(@origin, fact)
      or is_among(@is_counted, fact)
      or @is_queued(fact)
      or popped == fact
  }
}

spec fn Relaxation.origin_is_counted(self) -> Bool {
  every fact in 0..@distances.size {
    if states.has(@origin, fact) { is_among(@is_counted, fact) }
  }
}

// Whether an operator has made its offer, or requires a fact that's yet to be settled.
pub spec fn Relaxation.is_handled(self, task: Task, number: Size, costs: [Size]) -> Bool {
  number < task.operators.size and number < costs.size and {
    operator = task.operators[number]
    (any fact in operator.requires { not is_among(@is_counted, fact) or @is_queued(fact) })
      or (@has_reached(operator.adds)
        and (@combine == :sum or every fact in operator.adds {
          is_within(@distances, fact, operator.requires, costs[number])
        }))
  }
}

// Whether a fact's amount is at most this much more than the largest of the others', or than zero.
pub spec fn is_within(amounts: [Int], fact: Size, others: [Size], gap: Int) -> Bool {
  fact < amounts.size
    and (amounts[fact] <= gap or any other in others {
      other < amounts.size and amounts[fact] <= amounts[other] + gap
    })
}

// Whether no fact is farther off than any one way to it.
pub spec fn is_consistent(task: Task, distances: [Distance], costs: [Size]) -> Bool {
  every number, operator in task.operators {
    number < costs.size and every fact in operator.adds {
      is_within(distances, fact, operator.requires, costs[number])
    }
  }
}

pub proof fn distances_are_consistent(relaxation: Relaxation, task: Task, costs: [Size]) {
  require relaxation.is_finished(task, costs), relaxation.combine == :farthest
  claim is_consistent(task, relaxation.distances, costs)
}

// Whether it has only got further with the same state.
pub spec fn Relaxation.follows(self, earlier: Relaxation) -> Bool {
  @combine == earlier.combine
    and @origin == earlier.origin
    and @distances.size == earlier.distances.size
    and every fact in 0..@distances.size {
      @distances[fact] <= earlier.distances[fact]
        and if is_among(earlier.is_counted, fact) { is_among(@is_counted, fact) }
    }
}

spec fn Relaxation.queues_changes_since(self, earlier: Relaxation) -> Bool {
  @distances.size == earlier.distances.size and every fact in 0..@distances.size {
    @is_queued(fact)
      or (@distances[fact] == earlier.distances[fact] and not earlier.is_queued(fact))
  }
}

// A fact is only queued when it gets nearer.
spec fn Relaxation.work_left(self) -> Int { @distances.sum() + @queue.size }

// Whether a fact could be had if nothing were removed. It could if no barrier surrounds it.
pub spec fn is_attainable(task: Task, state: [u64], fact: Size) -> Bool {
  opaque

  every marks: List<Size> {
    if is_barrier(task, state, marks) { not is_marked(marks, fact) }
  }
}

// Whether no marked fact holds, and each way to one requires another.
pub spec fn is_barrier(task: Task, state: [u64], marks: [Size]) -> Bool {
  (every fact: Size { not (states.has(state, fact) and is_marked(marks, fact)) })
    and every operator in task.operators {
      (any fact in operator.requires { is_marked(marks, fact) })
        or every fact in operator.adds { not is_marked(marks, fact) }
    }
}

pub spec fn is_marked(marks: [Size], fact: Size) -> Bool { fact < marks.size and marks[fact] > 0 }

proof fn an_operator_attains(task: Task, state: [u64], number: Size) {
  require number < task.operators.size
  require every fact in task.operators[number].requires {
    states.has(state, fact) or is_attainable(task, state, fact)
  }

  claim every fact in task.operators[number].adds { is_attainable(task, state, fact) }
}

proof fn counting_a_fact(task: Task, is_counted: [Bool], fact: Size) {
  require fact < is_counted.size, is_counted.size == task.users.size
  claim are_below(task.users[fact], task.operators.size)
  claim every number, operator in task.operators {
    task.users[fact].has(number) == operator.requires.has(fact)
  }

  claim every number, operator in task.operators {
    uncounted(operator.requires, is_counted)
      == uncounted(operator.requires, is_counted.with_item_at(fact, true))
        + if is_counted[fact] { 0 } else { task.users[fact].count_of(number) }
  }

  prove every operator in task.operators {
    uncounted(operator.requires, is_counted)
      == uncounted(operator.requires, is_counted.with_item_at(fact, true))
        + if is_counted[fact] { 0 } else { operator.requires.count_of(fact) }
  }
}

proof fn it_is_a_dead_end(relaxation: Relaxation, task: Task, costs: [Size]) {
  require relaxation.is_finished(task, costs), not relaxation.has_reached(task.goal)
  claim task.is_dead_end(relaxation.origin)

  prove every route: Route { not task.is_plan(relaxation.origin, route.steps) } by {
    plans_stay_in_reach(task, relaxation.distances, relaxation.origin, route.steps)
  }
}

pub spec fn is_unreached(distances: [Distance], fact: Size) -> Bool {
  fact < distances.size and distances[fact] == unreached
}

spec fn is_in_reach(distances: [Distance], state: [u64]) -> Bool {
  every fact: Size {
    not (states.has(state, fact) and is_unreached(distances, fact))
  }
}

pub spec fn is_closed(task: Task, distances: [Distance]) -> Bool {
  every operator in task.operators {
    (any fact in operator.requires { is_unreached(distances, fact) })
      or every fact in operator.adds { not is_unreached(distances, fact) }
  }
}

proof fn plans_stay_in_reach(task: Task, distances: [Distance], state: [u64], steps: [Size]) {
  require is_in_reach(distances, state), is_closed(task, distances)
  claim if task.is_plan(state, steps) {
    every fact in task.goal { not is_unreached(distances, fact) }
  }

  decreases steps.size

  if steps.size > 0 and task.is_plan(state, steps) {
    plans_stay_in_reach(task, distances, task.operators[steps[0]].after(state), steps[1..])
  }
}
