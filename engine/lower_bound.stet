// The cheapest mode's estimate, which never overstates the remaining cost.
//
// If nothing were ever removed, a plan would still have to pay for the way to the farthest goal
// fact. That distance alone says little when there are several things to do, and adding up all the
// distances would count shared steps twice. So it works in rounds. Each counts the distance to the
// farthest goal fact, and charges it to the operators that lead there. The next sees only what's
// left of their costs, so nothing is counted twice. This is Helmert and Domshlak's LM-cut, except
// that a round covers the whole way to a fact, and not one step of it.
part proofs/lower_bound, proofs/rounds

import ./amounts { Amounts }
import ./relaxation { Distance, Relaxation, is_attainable, is_barrier, is_consistent, is_within }
import ./states
import ./task { Operator, Route, Task, are_below }

pub type LowerBound {
  relaxation: Relaxation,
  unspent: List<Size>,  // For each operator, the part of its cost that no round has charged.
  progress: Amounts,    // For each fact, how much of this round's distance is behind it.
  charges: Amounts,     // For each operator, the most progress that it can make.
  queue: Heap<Lead>,
}

data Lead { progress: Int, fact: Size }

fn is_ahead(a: Lead, b: Lead) -> Bool { a.progress > b.progress }

// A goal fact, by its position in the goal, and how far off it was when it was last looked at.
data Target { distance: Distance, position: Size }

fn is_farther(a: Target, b: Target) -> Bool { (b.distance, a.position) < (a.distance, b.position) }

pub fn LowerBound.new(task: Task) -> LowerBound {
  claim never panics
  claim result.fits(task)

  LowerBound {
    relaxation: Relaxation(task, :farthest),
    unspent: List.filled(task.operators.size, Size(0)),
    progress: Amounts(task.fact_count()),
    charges: Amounts(task.operators.size),
    queue: Heap(),
  }
}

// Returns a cost that no plan from this state can beat, or none if it's a dead end.
pub fn LowerBound.estimate(edit self, task: Task, state: [u64]) -> Size? {
  proved require @fits(task) and state.size == task.start.size
  claim never panics
  claim terminates
  claim @fits(task)
  claim if result is some(bound) { task.is_lower_bound(state, bound) }
  claim if result is none { task.is_dead_end(state) }

  @unspent = task.operators.map(operator => Size(operator.cost))
  if not @relaxation.explore(task, state, @unspent) { return none }

  var total: Size = 0, targets = @targets(task)
  while @farthest_target(task, edit targets) is some(target) {
    // Every plan costs at least the total so far, plus what's unspent of its own steps.
    invariant is_affordable(task, state, total, @unspent)
    invariant @relaxation.origin == state and @relaxation.has_reached(task.goal)
    decreases @unspent.sum()

    spec unspent = @unspent
    proof relaxation.distances_are_consistent(@relaxation, task, @unspent)
    @measure_progress(task, target, @relaxation.distances[target])
    @charge_operators(task)
    proof a_round_is_affordable(
      task, state, total, unspent, @unspent, @progress.of, @charges.of, target,
    )
    proof a_round_charges_something(task, state, @progress.of, @charges, target)

    // A bound that's cut short is still a bound.
    total.add_capped(@progress.of[target])
    @relaxation.update(task, @charges.nonzero, @unspent)
  }

  total
}

// Whether the last estimate counted all of this operator's cost, which makes it worth trying early.
pub fn LowerBound.favors(self, operator: Size) -> Bool { @unspent[operator] == 0 }

// There may be a round for each goal fact, so they're kept in a heap, and not searched each time.
fn LowerBound.targets(self, task: Task) -> Heap<Target> {
  proved require @fits(task)
  claim never panics
  claim are_in_goal(result, task)

  var targets = List<Target>()
  for position, fact in task.goal {
    distance = @relaxation.distances[fact]
    if distance > 0 { targets.push(Target { distance, position }) }
  }

  Heap.of(targets, is_farther)
}

// Returns the farthest goal fact, unless none has any distance left. Facts only get nearer, so the
// first target is the farthest if it's up to date.
fn LowerBound.farthest_target(self, task: Task, edit targets: Heap<Target>) -> Size? {
  proved require @fits(task) and are_in_goal(targets, task)
  claim never panics
  claim terminates
  claim are_in_goal(targets, task)
  claim if result is some(fact) { task.goal.has(fact) and @relaxation.distances[fact] > 0 }

  while targets.peek() is some(first) {
    decreases targets.items().sum(target => target.distance + 1)

    fact = task.goal[first.position]
    distance = @relaxation.distances[fact]
    if distance == 0 {
      targets.pop(is_farther)
    } else if distance < first.distance {
      targets.replace_first(Target { ..first, distance }, is_farther)
    } else {
      return fact
    }
  }

  none
}

fn LowerBound.farthest_of(self, facts: [Size]) -> Size? {
  proved require are_below(facts, @relaxation.distances.size)
  claim never panics
  claim (result is none) == facts.is_empty()
  claim if result is some(fact) {
    facts.has(fact)
      and every other in facts { @relaxation.distances[other] <= @relaxation.distances[fact] }
  }

  facts.max_by(fact => @relaxation.distances[fact])
}

// Works back from the target through each operator's farthest precondition. A fact's progress is
// the target's distance, less the cost of getting from that fact to the target.
fn LowerBound.measure_progress(edit self, task: Task, target: Size, distance: Size) {
  proved require @fits(task) and is_consistent(task, @relaxation.distances, @unspent)
  proved require target < task.adders.size and 0 < distance <= @relaxation.distances[target]
  claim never panics
  claim terminates
  claim @is_measuring(task, none) and @queue.size == 0 and @progress.of[target] > 0

  @progress.clear()
  @progress.raise(target, distance)
  @queue.push(Lead { progress: distance, fact: target }, is_ahead)
  while @queue.pop(is_ahead) is some(lead) {
    invariant @is_measuring(task, none) and @progress.of[target] > 0
    decreases @work_left()

    if lead.progress < @progress.of[lead.fact] { continue }
    @follow(task, lead)
  }
}

// Passes a fact's progress back through each operator that adds it.
fn LowerBound.follow(edit self, task: Task, lead: Lead) {
  proved require is_consistent(task, @relaxation.distances, @unspent)
  proved require @is_measuring(task, lead.fact)
  proved require lead.fact < task.adders.size and lead.progress == @progress.of[lead.fact]
  claim never panics
  claim @is_measuring(task, none) and @work_left() <= (old self).work_left()
  claim every fact in 0..task.adders.size { @progress.of[fact] >= (old @progress.of)[fact] }

  for done, number in task.adders[lead.fact] {
    invariant @is_measuring(task, lead.fact) and @work_left() <= (old self).work_left()
    invariant lead.progress == @progress.of[lead.fact]
    invariant every earlier in task.adders[lead.fact][..done] { @can_pay(task, earlier, lead.fact) }

    progress = lead.progress - @unspent[number]
    if progress <= 0 { continue }

    // The fact is farther off than this operator costs, so the operator has a precondition.
    fact = @farthest_of(task.operators[number].requires) else never
    if @progress.raise(fact, progress) { @queue.push(Lead { progress, fact }, is_ahead) }
  }
}

// Takes from each operator's cost the most progress that it can make. A plan starts with none, and
// ends with the round's whole distance, so its steps are charged at least that much.
fn LowerBound.charge_operators(edit self, task: Task) {
  proved require @is_measuring(task, none) and @queue.size == 0
  claim never panics
  claim @fits(task) and charges_cover_progress(task, @progress.of, @charges.of)
  claim every number: Size {
    at(@unspent, number) + at(@charges.of, number) == at(old @unspent, number)
  }

  claim @unspent.sum() + @charges.nonzero.size <= (old @unspent).sum()

  @charges.clear()
  for done, fact in @progress.nonzero {
    invariant @charges.of.size == task.operators.size
    invariant every other: Size { at(@charges.of, other) <= at(@unspent, other) }
    invariant every earlier in @progress.nonzero[..done] {
      earlier < task.adders.size and every number in task.adders[earlier] {
        is_charged(task, @progress.of, @charges.of, number, earlier)
      }
    }

    spec charges = @charges.of
    for charged, number in task.adders[fact] {
      invariant every other: Size {
        at(charges, other) <= at(@charges.of, other) <= at(@unspent, other)
      }

      invariant every other in task.adders[fact][..charged] {
        is_charged(task, @progress.of, @charges.of, other, fact)
      }

      @charges.raise(number, @progress.of[fact] - @progress_before(task.operators[number]))
    }
  }

  for done, number in @charges.nonzero {
    invariant @unspent.size == task.operators.size and @unspent.sum() + done <= (old @unspent).sum()
    invariant every other: Size {
      at(@unspent, other)
        == at(old @unspent, other)
          - if @charges.nonzero[..done].has(other) { at(@charges.of, other) } else { 0 }
    }

    @unspent[number] -= @charges.of[number]
  }
}

// Returns the progress that must have been made before an operator can run.
fn LowerBound.progress_before(self, operator: Operator) -> Size {
  proved require are_below(operator.requires, @progress.of.size)
  claim never panics
  claim result == most_progress(@progress.of, operator.requires)

  var most: Size = 0
  for fact in operator.requires { most = max(most, @progress.of[fact]) }

  most
}
