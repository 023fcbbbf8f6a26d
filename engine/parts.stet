// Finds the part of a task that belongs with a goal fact, and makes it a small task of its own.
//
// A part has every operator that changes one of its facts, and every fact that those mention. It
// leaves out the settled facts, which hold and will never be removed, so any number of parts can
// require those.
part harm, proofs/parts, proofs/going_first, proofs/harm

import ./catalog { are_numbers_of, numbers_of }
import ./detours { leads_to }
import ./states { State }
import ./task { Operator, Route, Task, a_step_lowers_a_bound, are_below }

// What it takes to find a task's parts, beyond the task's own lists.
pub type Links {
  removers: List<List<Size>>,  // For each fact, the operators that remove it.
  goal: Set<Size>,
}

pub fn Links.new(task: Task) -> Links {
  claim never panics
  claim result.fits(task)

  var removers = List.filled(task.fact_count(), List<Size>())
  for number, operator in task.operators {
    for fact in operator.removes { removers[fact].push(number) }
  }

  Links { removers, goal: Set.of(task.goal) }
}

pub type Part {
  pub readonly facts: Set<Size>,
  pub readonly operators: Set<Size>,
  done: Size,  // How many of the facts have had their operators added.
}

// Returns the smallest part that has a fact which doesn't hold yet.
pub fn Part.new(task: Task, links: Links, world: State, fact: Size) -> Part {
  proved require links.fits(task) and world.size == task.start.size and fact < task.fact_count()
  claim never panics
  claim terminates
  claim result.is_closed(task, world) and result.facts.has(fact)

  var found = Part { facts: Set<Size>.of([fact]), operators: Set(), done: 0 }
  found.grow(task, links, world, [])
  found
}

// Adds these operators, and all that belongs with them.
pub fn Part.grow(edit self, task: Task, links: Links, world: State, numbers: [Size]) {
  proved require links.fits(task) and world.size == task.start.size
  proved require @is_growing(task, world) and are_below(numbers, task.operators.size)
  claim never panics
  claim terminates
  claim @is_closed(task, world) and @extends(old self) and @has_operators(numbers)
  claim if any number in numbers { not (old @operators).has(number) } {
    @operators.size > old @operators.size
  }

  @add_operators(task, world, numbers)
  while @done < @facts.size {
    invariant @is_growing(task, world) and @extends(old self) and @has_operators(numbers)
    decreases Size.largest() - @done

    fact = @facts.key_at(@done)
    if can_ever_hold(task, world, fact) {
      @add_operators(task, world, task.adders[fact])
      @add_operators(task, world, links.removers[fact])

      // A fact that lasts may be settled by the time that another part needs it.
      proof users_are_listed(task, fact)
      if not task.is_lasting[fact] { @add_operators(task, world, task.users[fact]) }
    }

    prove has_changers(@operators, task, world, fact) and @facts.key_at(@done) == fact
    @done += 1
  }
}

fn Part.add_operators(edit self, task: Task, world: State, numbers: [Size]) {
  proved require world.size == task.start.size
  proved require @is_growing(task, world) and are_below(numbers, task.operators.size)
  claim never panics
  claim @is_growing(task, world) and @extends(old self) and @has_operators(numbers)
  claim @done == old @done

  for at, number in numbers {
    invariant @is_growing(task, world) and @extends(old self) and @has_operators(numbers[..at])

    if not @operators.add(number) { continue }
    operator = task.operators[number]
    add_unsettled(edit @facts, task, world, operator.requires)
    add_unsettled(edit @facts, task, world, operator.adds)
    add_unsettled(edit @facts, task, world, operator.removes)
  }
}

fn add_unsettled(edit kept: Set<Size>, task: Task, world: State, facts: [Size]) {
  proved require world.size == task.start.size and are_below(facts, task.fact_count())
  claim never panics
  claim are_kept_or_settled(facts, kept, task, world) and starts_with(kept, old kept)
  claim every fact in kept {
    (old kept).has(fact) or (facts.has(fact) and not always_holds(task, world, fact))
  }

  for fact in facts {
    if not is_settled(task, world, fact) { kept.add(fact) }
  }
}

fn is_settled(task: Task, world: State, fact: Size) -> Bool {
  proved require world.size == task.start.size and fact < task.fact_count()
  claim never panics
  claim result == always_holds(task, world, fact)

  task.is_lasting[fact] and states.holds(world, fact)
}

fn can_ever_hold(task: Task, world: State, fact: Size) -> Bool {
  proved require world.size == task.start.size and fact < task.fact_count()
  claim never panics
  claim result == not never_holds(task, world, fact)

  states.holds(world, fact) or not task.adders[fact].is_empty()
}

// Returns some of the other operators that require a fact which its plan has left unsettled, if
// there are any. Another plan might have suited them better, so they belong with it after all.
pub fn Part.dependents(self, task: Task, world: State, after: State) -> List<Size> {
  proved require @is_closed(task, world)
  proved require world.size == task.start.size and after.size == task.start.size
  claim never panics
  claim every number in result { number < task.operators.size and not @operators.has(number) }
  claim if result.is_empty() { @stands_alone(task, world, after) }

  @dependents_on(@facts, task, world, after)
}

// Returns the other operators that require one of these facts, which its plan has left unsettled.
// If several facts have such dependents, it returns just those of the fact with the fewest, since a
// larger part's plan may settle one that's widely shared. If no fact has any, the list is empty.
pub fn Part.dependents_on(
  self,
  facts: Set<Size>,
  task: Task,
  world: State,
  after: State,
) -> List<Size> {
  proved require every fact in facts { fact < task.fact_count() }
  proved require world.size == task.start.size and after.size == task.start.size
  claim never panics
  claim every number in result { number < task.operators.size and not @operators.has(number) }
  claim if result.is_empty() {
    every fact in facts { @has_users(task, world, after, fact) }
  }

  var found = List<Size>()
  for fact in facts {
    invariant if found.is_empty() {
      every done in facts { _rest.has(done) or @has_users(task, world, after, done) }
    }

    if is_settled(task, after, fact) or not can_ever_hold(task, world, fact) { continue }
    proof users_are_listed(task, fact)
    others = task.users[fact].filter(number => not @operators.has(number))
    if found.is_empty() or 0 < others.size < found.size { found = others }
  }

  found
}

// Returns its facts that other operators require. It has dependents unless its plan settles them
// all.
pub fn Part.shared_facts(self, task: Task, world: State) -> List<Size> {
  proved require @is_closed(task, world) and world.size == task.start.size
  claim never panics

  @facts.keys().filter(
    fact => can_ever_hold(task, world, fact)
      and task.users[fact].any(number => not @operators.has(number))
  )
}

// Adds its dependents, and theirs, until it has none but those on the `optional` facts.
pub fn Part.grow_fully(
  edit self,
  task: Task,
  links: Links,
  world: State,
  after: State,
  optional: Set<Size>,
) {
  proved require every fact in optional { fact < task.fact_count() }
  proved require links.fits(task) and @is_closed(task, world)
  proved require world.size == task.start.size and after.size == task.start.size
  claim never panics
  claim terminates
  claim @is_closed(task, world) and @extends(old self)

  // Its next plan will reach every goal fact that it has taken in by then.
  var expected = copy after
  for fact in task.goal { states.add(edit expected, fact) }
  for fact in optional { states.add(edit expected, fact) }

  loop {
    decreases Size.largest() - @operators.size

    dependents = @dependents(task, world, expected)
    if dependents.is_empty() { return }
    @grow(task, links, world, dependents)
  }
}

// A part as a task of its own, whose operators' `source` is their number in the whole task.
pub type Subtask {
  pub readonly task: Task,
  facts: ProofOnly<Set<Size>>,  // What its facts' numbers stand for.
  pub readonly origin: ProofOnly<Part>,
}

// The whole task's order is kept, since it decides ties.
pub fn Part.subtask(self, task: Task, links: Links, world: State) -> Subtask {
  proved require links.fits(task) and world.size == task.start.size and @is_closed(task, world)
  claim never panics
  claim result.mirrors(task, world) and identical(result.origin, self)

  facts = Set.of(@facts.keys().sorted())
  operators = @operators.keys().sorted().map(number => renumbered(task, number, facts))
  var start = states.empty(facts.size), goal = List<Size>()
  for number in 0..facts.size {
    invariant facts.size <= 64 * start.size and every other in 0..facts.size {
      states.has(start, other) == (other < number and states.has(world, facts.key_at(other)))
    }

    invariant every other: Size {
      goal.has(other) == (other < number and task.goal.has(facts.key_at(other)))
    }

    if states.holds(world, facts.key_at(number)) { states.add(edit start, number) }
    if links.goal.has(facts.key_at(number)) { goal.push(number) }
  }

  Subtask {
    task: Task(facts.size, operators, start, goal),
    facts: proof_only(facts),
    origin: proof_only(self),
  }
}

fn renumbered(task: Task, number: Size, facts: Set<Size>) -> Operator {
  proved require number < task.operators.size
  claim never panics
  claim result.source == number and stands_for(result, task, facts)

  operator = task.operators[number]
  Operator {
    source: number,
    requires: numbers_of(operator.requires, facts),
    adds: numbers_of(operator.adds, facts),
    removes: numbers_of(operator.removes, facts),
    cost: operator.cost,
  }
}

// Turns a plan for it into steps of the whole task, and returns those with the world they lead to.
pub fn Subtask.carry_out(self, task: Task, world: State, plan: [Size]) -> (List<Size>, State) {
  proved require world.size == task.start.size and @task.is_plan(@task.start, plan)
  proved require @mirrors(task, world)
  claim never panics
  claim leads_to(task, world, result.0, result.1) and result.1.size == world.size
  claim task.cost_of(result.0) == @task.cost_of(plan)
  claim @finishes(task, world, result.1)

  var steps = List<Size>(), after = copy world
  spec var small = @task.start
  for at, step in plan {
    invariant after.size == world.size and leads_to(task, world, steps, after)
    invariant @agrees(small, after) and @task.is_plan(small, plan[at..])
    invariant @keeps_the_rest(task, world, after)
    invariant task.cost_of(steps) == @task.cost_of(plan[..at])

    proof a_step_carries_over(self, task, world, small, after, step)
    number = @task.operators[step].source
    proof detours.a_step_leads_on(task, world, steps, after, number)
    spec small = @task.operators[step].after(small)
    task.operators[number].apply(edit after)
    steps.push(number)
  }

  (steps, after)
}
