// Works out how far each fact is from a state, pretending that nothing is ever removed. All modes
// make their estimates from these distances.
part proofs/relaxation

import ./states
import ./task { Route, Task, are_below }

// Sums can double with each action in a chain, so distances stop here, at the largest Size. One
// that's cut short only makes an estimate less exact.
const max_distance = 1 << 56
const unreached = max_distance + 1

pub type Distance = Int where 0 <= it <= unreached

// How far off an operator is: as far as its farthest precondition, or as all of them added up.
pub type Combine = farthest | sum

// Its lists are kept from one state to the next, only to save allocating them.
pub type Relaxation {
  pub readonly combine: Combine,
  pub readonly origin: ProofOnly<List<u64>>,  // The state that the distances are from.
  pub readonly distances: List<Distance>,
  pub readonly supporters: List<Size>,  // For each fact, the operator that got there most cheaply.
  // For each fact, whether the operators that require it know it's reached.
  is_counted: List<Bool>,
  unmet: List<Size>,  // For each operator, how many of its preconditions haven't been counted.
  queue: Heap<Reached>,
}

data Reached { distance: Size, fact: Size }

fn is_nearer(a: Reached, b: Reached) -> Bool { a.distance < b.distance }

pub fn Relaxation.new(task: Task, combine: Combine) -> Relaxation {
  claim never panics
  claim result.fits(task) and result.combine == combine

  Relaxation {
    combine,
    origin: proof_only([]),
    distances: List.filled(task.fact_count(), Distance(unreached)),
    supporters: List.filled(task.fact_count(), Size(0)),
    is_counted: List.filled(task.fact_count(), false),
    unmet: List.filled(task.operators.size, Size(0)),
    queue: Heap(),
  }
}

// Finds each fact's distance, by Dijkstra's algorithm with these costs for the operators. Returns
// false if the goal is out of reach even so, which makes the state a dead end.
pub fn Relaxation.explore(edit self, task: Task, state: [u64], costs: [Size]) -> Bool {
  proved require @fits(task) and state.size == task.start.size and costs.size == task.operators.size
  claim never panics
  claim terminates
  claim @combine == old @combine and @origin == state and @is_finished(task, costs)
  claim if result { @has_reached(task.goal) } else { task.is_dead_end(state) }

  @reset(task, state)
  for number, operator in task.operators {
    invariant @combine == old @combine and @origin == state
    invariant @is_sound(task) and @new_facts_are_queued(none)
    invariant every other in 0..number {
      @unmet[other] == task.operators[other].requires.size and @is_handled(task, other, costs)
    }

    invariant every fact in 0..task.fact_count() { not @is_counted[fact] }

    @unmet[number] = operator.requires.size
    if operator.requires.is_empty() { @fire(task, number, costs) }
  }

  for fact in 0..task.fact_count() {
    invariant @combine == old @combine and @origin == state
    invariant @is_spreading(task, costs)
    invariant every earlier in 0..fact {
      if states.has(state, earlier) { @is_counted[earlier] }
    }

    if states.holds(state, fact) { @settle(task, fact, costs) }
  }

  @spread(task, costs)
  if task.goal.all(fact => @reaches(fact)) { return true }
  proof it_is_a_dead_end(self, task, costs)
  false
}

// Whether the last exploration found a way to a fact.
pub fn Relaxation.reaches(self, fact: Size) -> Bool { @distances[fact] != unreached }

// Starts again, with just the facts of a state reached.
fn Relaxation.reset(edit self, task: Task, state: [u64]) {
  proved require @fits(task) and state.size == task.start.size
  claim never panics
  claim @combine == old @combine and @origin == state
  claim @is_sound(task) and @new_facts_are_queued(none)
  claim every fact in 0..task.fact_count() { not @is_counted[fact] }

  @origin = proof_only(state)
  @is_counted.fill(false)
  for fact, edit distance in @distances {
    distance = if states.holds(state, fact) { 0 } else { unreached }
  }
}

// Brings the distances up to date after these operators got cheaper.
pub fn Relaxation.update(edit self, task: Task, cheaper: [Size], costs: [Size]) {
  proved require @is_at_rest(task) and costs.size == task.operators.size
  proved require are_below(cheaper, task.operators.size)
  proved require every number in 0..task.operators.size {
    cheaper.has(number) or @is_handled(task, number, costs)
  }

  claim never panics
  claim terminates
  claim @follows(old self) and @is_finished(task, costs)

  for at, number in cheaper {
    invariant every other in 0..task.operators.size {
      cheaper[at..].has(other) or @is_handled(task, other, costs)
    }

    if @unmet[number] == 0 { @fire(task, number, costs) }
  }

  @spread(task, costs)
}

fn Relaxation.spread(edit self, task: Task, costs: [Size]) {
  proved require @is_spreading(task, costs) and @origin_is_counted()
  claim never panics
  claim terminates
  claim @follows(old self) and @is_finished(task, costs)

  while @queue.pop(is_nearer) is some(next) {
    invariant @follows(old self) and @is_spreading(task, costs)
    decreases @work_left()

    if next.distance == @distances[next.fact] { @settle(task, next.fact, costs) }
  }
}

// Fires the operators that require this fact, unless they're still waiting for another. A fact is
// settled again whenever it gets nearer, but it's only counted the first time.
inline fn Relaxation.settle(edit self, task: Task, fact: Size, costs: [Size]) {
  proved require @is_sound(task) and @counts_are_right(task) and @new_facts_are_queued(fact)
  proved require @has_reached([fact]) and costs.size == task.operators.size
  proved require every number, operator in task.operators {
    operator.requires.has(fact) or @is_handled(task, number, costs)
  }

  claim never panics
  claim @follows(old self) and @is_spreading(task, costs) and @is_counted[fact]
  claim @work_left() <= (old self).work_left()

  is_new = not replace(edit @is_counted[fact], true)
  proof counting_a_fact(task, old @is_counted, fact)
  for at, number in task.users[fact] {
    invariant @follows(old self) and @work_left() <= (old self).work_left()
    invariant @is_sound(task) and @new_facts_are_queued(none) and @is_counted[fact]
    invariant every other, operator in task.operators {
      @unmet[other]
        == uncounted(operator.requires, @is_counted)
          + if is_new { task.users[fact][at..].count_of(other) } else { 0 }
    }

    invariant every other in 0..task.operators.size {
      task.users[fact][at..].has(other) or @is_handled(task, other, costs)
    }

    if is_new { @unmet[number] -= 1 }
    if @unmet[number] == 0 { @fire(task, number, costs) }
  }
}

// Offers each fact that an operator adds a way through that operator.
fn Relaxation.fire(edit self, task: Task, number: Size, costs: [Size]) {
  proved require @is_sound(task) and @new_facts_are_queued(none)
  proved require number < task.operators.size and costs.size == task.operators.size
  proved require @has_reached(task.operators[number].requires)
  claim never panics
  claim @follows(old self) and @unmet == old @unmet and @is_counted == old @is_counted
  claim @is_sound(task) and @new_facts_are_queued(none) and @work_left() <= (old self).work_left()
  claim every other in 0..task.operators.size {
    if other == number or (old self).is_handled(task, other, costs) {
      @is_handled(task, other, costs)
    }
  }

  operator = task.operators[number]
  distance = min(@distance_to_all(operator.requires) + costs[number], max_distance)
  proof an_operator_attains(task, @origin, number)
  for at, fact in operator.adds {
    invariant @follows(old self) and @queues_changes_since(old self)
    invariant @is_sound(task) and @work_left() <= (old self).work_left()
    invariant every done in operator.adds[..at] { @distances[done] <= distance }

    if distance < @distances[fact] {
      @distances[fact] = distance
      @supporters[fact] = number
      @queue.push(Reached { distance, fact }, is_nearer)
    }
  }
}

fn Relaxation.distance_to_all(self, facts: [Size]) -> Distance {
  proved require are_below(facts, @distances.size)
  claim never panics
  claim if @combine == :farthest {
    result == 0 or any fact in facts { result == @distances[fact] }
  }

  var distance: Distance = 0
  for fact in facts {
    distance = match @combine {
      :farthest => max(distance, @distances[fact])
      :sum => min(distance + @distances[fact], max_distance)
    }
  }

  distance
}
