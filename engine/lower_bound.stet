// The cheapest mode's estimate, which never overstates the remaining cost.
//
// If nothing were ever removed, a plan would still have to pay for the way to the farthest goal
// fact. That distance alone says little when there are several things to do, and adding up all the
// distances would count shared steps twice. So it works in rounds. Each counts the distance to the
// farthest goal fact, and charges it to the operators that lead there. The next sees only what's
// left of their costs, so nothing is counted twice. This is Helmert and Domshlak's LM-cut, except
// that a round covers the whole way to a fact, and not one step of it.
part proofs/lower_bound

import ./amounts { Amounts }
import ./relaxation { Relaxation }
import ./states
import ./task { Operator, Route, Task }

pub type LowerBound {
  relaxation: Relaxation,
  unspent: List<Size>,  // For each operator, the part of its cost that no round has charged.
  progress: Amounts,    // For each fact, how much of this round's distance is behind it.
  charges: Amounts,     // For each operator, the most progress that it can make.
  queue: Heap<Lead>,
}

data Lead { progress: Int, fact: Size }

fn is_ahead(a: Lead, b: Lead) -> Bool { a.progress > b.progress }

pub fn LowerBound.new(task: Task) -> LowerBound {
  claim result.fits(task)

  LowerBound {
    relaxation: Relaxation(task, :farthest),
    unspent: List.filled(task.operators.size, Size(0)),
    progress: Amounts(task.fact_count()),
    charges: Amounts(task.operators.size),
    queue: Heap(),
  }
}

// Returns a cost that no plan from this state can beat, or none if it's a dead end.
pub fn LowerBound.estimate(edit self, task: Task, state: [u64]) -> Int? {
  proved require @fits(task) and state.size == task.start.size
  claim @fits(task)
  claim if result is some(bound) { bound >= 0 and task.is_lower_bound(state, bound) }
  claim if result is none { task.is_dead_end(state) }

  @unspent = task.operators.map(operator => Size(operator.cost))
  if not @relaxation.explore(task, state, @unspent) { return none }

  var total = 0
  while @farthest_of(task.goal) is some(target) and @relaxation.distances[target] > 0 {
    // Every plan costs at least the total so far, plus what's unspent of its own steps.
    invariant total >= 0 and is_affordable(task, state, total, @unspent)
    invariant @fits(task) and @relaxation.is_finished(task, @unspent)

    spec unspent = @unspent
    @measure_progress(task, target, @relaxation.distances[target])
    @charge_operators(task, state)
    proof a_round_is_affordable(
      task, state, total, unspent, @unspent, @progress.of, @charges.of, target,
    )
    total += @progress.of[target]
    @relaxation.update(task, @charges.nonzero, @unspent)
  }

  total
}

// Whether the last estimate counted all of this operator's cost, which makes it worth trying early.
pub fn LowerBound.favors(self, operator: Size) -> Bool { @unspent[operator] == 0 }

fn LowerBound.farthest_of(self, facts: [Size]) -> Size? {
  claim if result is some(fact) { facts.has(fact) }

  facts.max_by(fact => @relaxation.distances[fact])
}

// Works back from the target through each operator's farthest precondition. A fact's progress is
// the target's distance, less the cost of getting from that fact to the target.
fn LowerBound.measure_progress(edit self, task: Task, target: Size, distance: Int) {
  claim @progress.of.size == old @progress.of.size and @queue.size == 0

  @progress.clear()
  @progress.raise(target, distance)
  @queue.push(Lead { progress: distance, fact: target }, is_ahead)
  while @queue.pop(is_ahead) is some(lead) {
    if lead.progress < @progress.of[lead.fact] { continue }
    for number in task.adders[lead.fact] {
      progress = lead.progress - @unspent[number]
      if progress <= 0 { continue }
      fact = @farthest_of(task.operators[number].requires)
        else panic("a fact's distance is more than the cost of a way to it")
      if @progress.raise(fact, progress) { @queue.push(Lead { progress, fact }, is_ahead) }
    }
  }
}

// Takes from each operator's cost the most progress that it can make. A plan starts with none, and
// ends with the round's whole distance, so its steps are charged at least that much.
fn LowerBound.charge_operators(edit self, task: Task, state: [u64]) {
  claim @unspent.size == old @unspent.size and @charges.of.size == old @charges.of.size
  claim every number in 0..@unspent.size {
    @charges.nonzero.has(number) or @unspent[number] == (old @unspent)[number]
  }

  claim progress_is_at_most(@progress.of, state, 0)
  claim charges_cover_progress(task, @progress.of, @charges.of)
  claim every number: Size {
    at(@unspent, number) + at(@charges.of, number) <= at(old @unspent, number)
  }

  @charges.clear()
  for done, fact in @progress.nonzero {
    invariant every earlier in @progress.nonzero[..done] { not states.has(state, earlier) }
    invariant every earlier in @progress.nonzero[..done] {
      earlier < task.adders.size and every number in task.adders[earlier] {
        is_charged(task, @progress.of, @charges.of, number, earlier)
      }
    }

    if states.holds(state, fact) { panic("a fact that already holds was counted as progress") }
    spec charges = @charges.of
    for charged, number in task.adders[fact] {
      invariant every other: Size { at(@charges.of, other) >= at(charges, other) }
      invariant every other in task.adders[fact][..charged] {
        is_charged(task, @progress.of, @charges.of, other, fact)
      }

      @charges.raise(number, @progress.of[fact] - @progress_before(task.operators[number]))
    }
  }

  for done, number in @charges.nonzero {
    invariant every other: Size { at(@unspent, other) <= at(old @unspent, other) }
    invariant every other in @charges.nonzero[..done] {
      at(@unspent, other) + at(@charges.of, other) <= at(old @unspent, other)
    }

    @unspent[number] = Size.of(@unspent[number] - @charges.of[number])
      else panic("an operator was charged more than it costs")
  }
}

// Returns the progress that must have been made before an operator can run.
fn LowerBound.progress_before(self, operator: Operator) -> Size {
  claim result == most_progress(@progress.of, operator.requires)

  var most: Size = 0
  for fact in operator.requires { most = max(most, @progress.of[fact]) }

  most
}
