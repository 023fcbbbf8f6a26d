// The cheapest mode's estimate, which never overstates the remaining cost.
//
// If nothing were ever removed, a plan would still have to pay for the way to the farthest goal
// fact. That distance alone says little when there are several things to do, and adding up all the
// distances would count shared steps twice. So it works in rounds. Each counts the distance to the
// farthest goal fact, and charges it to the operators that lead there. The next sees only what's
// left of their costs, so nothing is counted twice. This is Helmert and Domshlak's LM-cut, except
// that a round covers the whole way to a fact, and not one step of it.
import ./amounts { Amounts }
import ./relaxation { Relaxation }
import ./states
import ./task { Operator, Task }

pub type LowerBound {
  relaxation: Relaxation,
  unspent: List<Int>,  // For each operator, the part of its cost that no round has charged.
  progress: Amounts,   // For each fact, how much of this round's distance is behind it.
  charges: Amounts,    // For each operator, the most progress that it can make.
  queue: Heap<Lead>,
}

data Lead { progress: Int, fact: Size }

fn is_ahead(a: Lead, b: Lead) -> Bool { a.progress > b.progress }

pub fn LowerBound.new(task: Task) -> LowerBound {
  LowerBound {
    relaxation: Relaxation(task, :farthest),
    unspent: List.filled(task.operators.size, 0),
    progress: Amounts(task.fact_count()),
    charges: Amounts(task.operators.size),
    queue: Heap(),
  }
}

// Returns a cost that no plan from this state can beat, or none if it's a dead end.
pub fn LowerBound.estimate(edit self, task: Task, state: [u64]) -> Int? {
  for number, operator in task.operators { @unspent[number] = operator.cost }
  if not @relaxation.explore(task, state, @unspent) { return none }

  var total = 0
  while @farthest_of(task.goal) is some(target) and @relaxation.distances[target] > 0 {
    distance = @relaxation.distances[target]
    @measure_progress(task, target, distance)
    @charge_operators(task, state)
    total += distance
    @relaxation.update(task, @charges.nonzero, @unspent)
  }

  total
}

// Whether the last estimate counted all of this operator's cost, which makes it worth trying early.
pub fn LowerBound.favors(self, operator: Size) -> Bool { @unspent[operator] == 0 }

fn LowerBound.farthest_of(self, facts: [Size]) -> Size? {
  facts.max_by(fact => @relaxation.distances[fact])
}

// Works back from the target through each operator's farthest precondition. A fact's progress is
// the target's distance, less the cost of getting from that fact to the target.
fn LowerBound.measure_progress(edit self, task: Task, target: Size, distance: Int) {
  @progress.clear()
  @progress.raise(target, distance)
  @queue.push(Lead { progress: distance, fact: target }, is_ahead)
  while @queue.pop(is_ahead) is some(lead) {
    if lead.progress < @progress.of[lead.fact] { continue }
    for number in task.adders[lead.fact] {
      progress = lead.progress - @unspent[number]
      if progress <= 0 { continue }
      fact = @farthest_of(task.operators[number].requires)
        else panic("a fact's distance is more than the cost of a way to it")
      if @progress.raise(fact, progress) { @queue.push(Lead { progress, fact }, is_ahead) }
    }
  }
}

// Takes from each operator's cost the most progress that it can make. A plan starts with none, and
// ends with the round's whole distance, so its steps are charged at least that much.
fn LowerBound.charge_operators(edit self, task: Task, state: [u64]) {
  @charges.clear()
  for fact in @progress.nonzero {
    if states.holds(state, fact) { panic("a fact that already holds was counted as progress") }
    for number in task.adders[fact] {
      @charges.raise(number, @progress.of[fact] - @progress_before(task.operators[number]))
    }
  }

  for number in @charges.nonzero {
    if @charges.of[number] > @unspent[number] {
      panic("an operator was charged more than it costs")
    }

    @unspent[number] -= @charges.of[number]
  }
}

// Returns the progress that must have been made before an operator can run.
fn LowerBound.progress_before(self, operator: Operator) -> Size {
  var most: Size = 0
  for fact in operator.requires { most = max(most, @progress.of[fact]) }
  most
}
