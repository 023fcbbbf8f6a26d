// Works out how far each fact is from a state, pretending that nothing is ever removed. Both modes
// make their estimates from these distances.
import ./states
import ./task { Route, Task }

// Sums can double with each action in a chain, so distances stop here, at the largest Size. One
// that's cut short only makes an estimate less exact.
const farthest = 1 << 56
const unreached = farthest + 1

pub type Distance = Int where 0 <= it <= unreached

// How far off an operator is: as far as its farthest precondition, or as all of them added up.
pub type Combine = farthest | sum

// Its lists are kept from one state to the next, only to save allocating them.
pub type Relaxation {
  combine: Combine,
  pub readonly distances: List<Distance>,
  pub readonly supporters: List<Size>,  // For each fact, the operator that got there most cheaply.
  // For each fact, whether the operators that require it know it's reached.
  is_counted: List<Bool>,
  unmet: List<Size>,  // For each operator, how many of its preconditions haven't been counted.
  queue: Heap<Reached>,
}

data Reached { distance: Size, fact: Size }

fn is_nearer(a: Reached, b: Reached) -> Bool { a.distance < b.distance }

pub fn Relaxation.new(task: Task, combine: Combine) -> Relaxation {
  Relaxation {
    combine,
    distances: List.filled(task.fact_count(), Distance(unreached)),
    supporters: List.filled(task.fact_count(), Size(0)),
    is_counted: List.filled(task.fact_count(), false),
    unmet: List.filled(task.operators.size, Size(0)),
    queue: Heap(),
  }
}

// Finds each fact's distance, by Dijkstra's algorithm with these costs for the operators. Returns
// false if the goal is out of reach even so, which makes the state a dead end.
pub fn Relaxation.explore(edit self, task: Task, state: [u64], costs: [Size]) -> Bool {
  claim result or task.is_dead_end(state)

  for fact, edit distance in @distances {
    distance = if states.holds(state, fact) { 0 } else { unreached }
  }

  @is_counted.fill(false)
  for number, operator in task.operators {
    @unmet[number] = operator.requires.size
    if operator.requires.is_empty() { @fire(task, number, costs) }
  }

  for fact in 0..task.fact_count() {
    if states.holds(state, fact) { @settle(task, fact, costs) }
  }

  @spread(task, costs)
  if task.goal.all(fact => @distances[fact] != unreached) { return true }
  if not @is_complete(task, state) { panic("a fact was missed, so this may not be a dead end") }
  prove task.is_dead_end(state) by {
    prove every route: Route { not task.is_plan(state, route.steps) } by {
      plans_stay_in_reach(task, @distances, state, route.steps)
    }
  }

  false
}

// A wrong dead end could make a possible goal look impossible, so each one is checked. No fact that
// wasn't reached may hold already, or be added by an operator whose preconditions were.
fn Relaxation.is_complete(self, task: Task, state: [u64]) -> Bool {
  claim if result {
    is_in_reach(@distances, state) and is_closed(task, @distances)
  }

  for fact, distance in @distances {
    if distance == unreached and states.holds(state, fact) { return false }
  }

  task.operators.all(operator => {
    operator.requires.any(fact => @distances[fact] == unreached)
      or operator.adds.all(fact => @distances[fact] != unreached)
  })
}

// Brings the distances up to date after these operators got cheaper.
pub fn Relaxation.update(edit self, task: Task, cheaper: [Size], costs: [Size]) {
  for number in cheaper {
    if @unmet[number] == 0 { @fire(task, number, costs) }
  }

  @spread(task, costs)
}

fn Relaxation.spread(edit self, task: Task, costs: [Size]) {
  while @queue.pop(is_nearer) is some(next) {
    if next.distance == @distances[next.fact] { @settle(task, next.fact, costs) }
  }
}

// Fires the operators that require this fact, unless they're still waiting for another. A fact is
// settled again whenever it gets nearer, but it's only counted the first time.
fn Relaxation.settle(edit self, task: Task, fact: Size, costs: [Size]) {
  is_new = not replace(edit @is_counted[fact], true)
  for number in task.users[fact] {
    if is_new { @unmet[number] -= 1 }
    if @unmet[number] == 0 { @fire(task, number, costs) }
  }
}

// Offers each fact that an operator adds a way through that operator.
fn Relaxation.fire(edit self, task: Task, number: Size, costs: [Size]) {
  operator = task.operators[number]
  var distance = 0
  for fact in operator.requires {
    distance = match @combine {
      :farthest => max(distance, @distances[fact])
      :sum => min(distance + @distances[fact], farthest)
    }
  }

  distance = min(distance + costs[number], farthest)
  for fact in operator.adds {
    if distance < @distances[fact] {
      @distances[fact] = distance
      @supporters[fact] = number
      @queue.push(Reached { distance, fact }, is_nearer)
    }
  }
}

spec fn is_unreached(distances: [Distance], fact: Size) -> Bool {
  fact < distances.size and distances[fact] == unreached
}

spec fn is_in_reach(distances: [Distance], state: [u64]) -> Bool {
  every fact: Size {
    not (states.has(state, fact) and is_unreached(distances, fact))
  }
}

spec fn is_closed(task: Task, distances: [Distance]) -> Bool {
  every operator in task.operators {
    (any fact in operator.requires { is_unreached(distances, fact) })
      or every fact in operator.adds { not is_unreached(distances, fact) }
  }
}

proof fn plans_stay_in_reach(task: Task, distances: [Distance], state: [u64], steps: [Size]) {
  require is_in_reach(distances, state), is_closed(task, distances)
  claim if task.is_plan(state, steps) {
    every fact in task.goal { not is_unreached(distances, fact) }
  }

  decreases steps.size

  if steps.size > 0 and task.is_plan(state, steps) {
    plans_stay_in_reach(task, distances, task.operators[steps[0]].after(state), steps[1..])
  }
}
