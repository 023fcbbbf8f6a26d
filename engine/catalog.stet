// Turns the user's actions, a start and a goal into a numbered task. What can't matter to that goal
// is left out, since each fact that's kept may double the number of states to search.
part current, proofs/catalog, proofs/current, proofs/out_of_reach, proofs/same_plans

import ./actions {
  Action, all_hold_after, are_from, cost_of, mean_the_same, holds_after, is_impossible,
  is_lower_bound, is_plan, meaning_of, needs_every_step, reaches, short_list, still_work,
  stops_at_the_goal,
}
import ./detours
import ./relaxation { Distance, Relaxation, is_closed, is_unreached }
import ./states
import ./task { Operator, Route, Task, a_step_lowers_a_bound, are_below, has_all }

// The user's actions, indexed once so that each task takes time only for the part that it needs.
pub type Catalog<Name: Copy + Owned, Fact: Key + Copy + Owned> {
  pub readonly actions: List<Action<Name, Fact>>,
  adders: Map<Fact, List<Size>>,
  removable: Set<Fact>,
}
  claim lists_adders(@adders, @actions, @actions.size)
  claim every _, positions in @adders { are_below(positions, @actions.size) }
  claim every action in @actions {
    every fact in action.removes { @removable.has(fact) }
  }

pub fn Catalog.new(take actions: List<Action<Name, Fact>>) -> Catalog<Name, Fact> {
  claim never panics
  claim terminates
  claim identical(result.actions, old actions)

  var adders = Map<Fact, List<Size>>(), removable = Set<Fact>()
  for position, action in actions {
    invariant lists_adders(adders, actions, position)
    invariant every _, positions in adders { are_below(positions, actions.size) }
    invariant every done in actions[..position] {
      every fact in done.removes { removable.has(fact) }
    }

    for at, fact in action.adds {
      invariant lists_adders(adders, actions, position)
      invariant every _, positions in adders { are_below(positions, actions.size) }
      invariant every done in action.adds[..at] {
        adders.get(done) is some(list) and list.has(position)
      }

      edit listed = adders.get_or_insert(fact, [])
      if listed.last() != position { listed.push(position) }
    }

    removable.extend(action.removes)
  }

  Catalog { actions, adders, removable }
}

pub fn Catalog.task(self, start: Set<Fact>, goal: [Fact]) -> Task {
  claim never panics
  claim terminates

  // Nothing that's left out could have made a plan possible, or cheaper.
  claim if result.is_dead_end(result.start) { is_impossible(@actions, start, goal) }
  claim every bound: Int {
    if result.is_lower_bound(result.start, bound) { is_lower_bound(@actions, start, goal, bound) }
  }

  claim keeps_plans(result, @actions, start, goal) and is_in_order(result)

  // Nor could it have stopped one from working.
  claim has_same_plans(result, @actions, start, goal)
  claim every operator in result.operators {
    operator.action < @actions.size and operator.cost == @actions[operator.action].cost
  }

  (task, facts) = @task_and_facts(start, goal)
  proof bounds_carry_over(task, @actions, facts, start, goal)
  proof plans_carry_over(task, @actions, facts, start, goal)
  proof working_steps_carry_over(task, @actions, facts, start, goal)
  task
}

// Returns the goal facts that couldn't be reached even if nothing were ever removed.
pub fn Catalog.out_of_reach(self, start: Set<Fact>, goal: [Fact]) -> Set<Fact> {
  claim never panics
  claim terminates
  claim every fact in result { is_impossible(@actions, start, [fact]) }

  (task, facts) = @task_and_facts(start, goal)
  var reach = Relaxation(task, :farthest), found = Set<Fact>()
  _ = reach.explore(task, task.start, List.filled(task.operators.size, Size(0)))
  for number in task.goal {
    invariant every fact in found { is_impossible(@actions, start, [fact]) }

    if reach.reaches(number) { continue }
    proof it_never_holds(task, @actions, facts, start, goal, reach.distances, number)
    found.add(facts.key_at(number))
  }

  found
}

// Returns the goal facts that have these numbers in the goal's task.
pub fn Catalog.goal_facts(self, start: Set<Fact>, goal: [Fact], numbers: Set<Size>) -> Set<Fact> {
  claim never panics
  claim terminates

  (facts, _) = @relevant_to(start, goal)
  Set.of(goal.filter(fact => facts.position(fact) is some(number) and numbers.has(number)))
}

// Returns a task, and the facts that its numbers stand for.
fn Catalog.task_and_facts(self, start: Set<Fact>, goal: [Fact]) -> (Task, Set<Fact>) {
  claim never panics
  claim terminates
  claim mirrors(result.0, @actions, result.1, goal) and is_in_order(result.0)
  claim drops_only_fixed(result.0, @actions, result.1, start, goal)
  claim result.0.fact_count() == result.1.size and every number in 0..result.1.size {
    states.has(result.0.start, number) == start.has(result.1.key_at(number))
  }

  (facts, positions) = @relevant_to(start, goal)
  operators = positions.map(position => @operator(position, facts))
  (Task(facts.size, operators, state_of(start, facts), distinct_numbers_of(goal, facts)), facts)
}

fn Catalog.operator(self, position: Size, kept: Set<Fact>) -> Operator {
  proved require position < @actions.size
  claim never panics
  claim result.action == position and stands_for(result, @actions[position], kept)

  action = @actions[position]
  Operator {
    action: position,
    requires: distinct_numbers_of(action.requires, kept),
    adds: distinct_numbers_of(action.adds, kept),
    removes: distinct_numbers_of(action.removes, kept),
    cost: action.cost,
  }
}

// Works back from the goal, and returns the facts that may have to be brought about, with the
// positions of the actions that add them. No other action can help, as nothing requires a fact to
// be absent.
fn Catalog.relevant_to(self, start: Set<Fact>, goal: [Fact]) -> (Set<Fact>, List<Size>) {
  claim never panics
  claim terminates
  claim are_below(result.1, @actions.size) and result.1.is_sorted()
  claim has_adders(result.1, @actions, result.0, result.0.size)
  claim are_kept_or_fixed(goal, result.0, @actions, start)
  claim every position in result.1 {
    are_kept_or_fixed(@actions[position].requires, result.0, @actions, start)
  }

  var facts = Set<Fact>(), positions = Set<Size>(), done = 0
  @add_changeable(edit facts, goal, start)
  while done < facts.size {
    invariant 0 <= done <= facts.size and has_adders(positions.keys(), @actions, facts, done)
    invariant @has_needs_of(positions, goal, facts, start)
    decreases Size.largest() - done

    spec fact = facts.key_at(done)
    if @adders.get(facts.key_at(done)) is some(adders) {
      for at, position in adders {
        invariant done < facts.size
          and facts.key_at(done) == fact
          and has_adders(positions.keys(), @actions, facts, done)
        invariant @has_needs_of(positions, goal, facts, start)
        invariant every earlier in adders[..at] { positions.has(earlier) }

        if positions.add(position) {
          @add_changeable(edit facts, @actions[position].requires, start)
        }
      }
    }

    done += 1
  }

  // The user's order is kept, so that ties tend to go to the action that was declared first, and
  // an action's operator can be found by halving.
  (facts, positions.into_list().sorted())
}

// Adds the needed facts, apart from those that hold at the start and that nothing removes.
fn Catalog.add_changeable(self, edit facts: Set<Fact>, needed: [Fact], start: Set<Fact>) {
  claim are_kept_or_fixed(needed, facts, @actions, start)
  claim every fact in old facts { facts.has(fact) }
  claim facts.size >= old facts.size
  claim every number in 0..old facts.size { facts.key_at(number) == (old facts).key_at(number) }

  for fact in needed {
    if @removable.has(fact) or not start.has(fact) { facts.add(fact) }
  }
}

// The search goes by how many actions add a fact, and how many facts an action requires, so each
// number is only listed once.
fn distinct_numbers_of<Fact: Key + Copy + Owned>(facts: [Fact], kept: Set<Fact>) -> List<Size> {
  claim are_numbers_of(result, facts, kept)
  claim every later in 0..result.size { not result[..later].has(result[later]) }

  numbers = numbers_of(facts, kept)
  if numbers.size > short_list { return Set.of(numbers).into_list() }
  for at, number in numbers {
    if numbers[..at].has(number) { return Set.of(numbers).into_list() }
  }

  numbers
}

// A fact's number is its position among those that were kept. The others are dropped.
pub fn numbers_of<Fact: Key + Copy + Owned>(facts: [Fact], kept: Set<Fact>) -> List<Size> {
  claim are_numbers_of(result, facts, kept)

  var numbers = List<Size>()
  for fact in facts {
    if kept.position(fact) is some(number) { numbers.push(number) }
  }

  numbers
}

fn state_of<Fact: Key + Copy + Owned>(world: Set<Fact>, kept: Set<Fact>) -> states.State {
  claim kept.size <= 64 * result.size
  claim every number in 0..kept.size {
    states.has(result, number) == world.has(kept.key_at(number))
  }

  var state = states.empty(kept.size)
  for number in 0..kept.size {
    invariant kept.size <= 64 * state.size

    if world.has(kept.key_at(number)) { states.add(edit state, number) }
  }

  state
}

// Whether a list of the task's operators is a plan exactly when the actions that they stand for
// are.
pub spec fn has_same_plans<Name: Copy + Owned, Fact: Key + Copy + Owned>(
  task: Task,
  actions: [Action<Name, Fact>],
  start: Set<Fact>,
  goal: [Fact],
) -> Bool {
  opaque

  every route: Route {
    every steps: List<Action<Name, Fact>> {
      if are_actions_for(steps, route.steps, task, actions) {
        is_plan(steps, start, goal) == task.is_plan(task.start, route.steps)
      }
    }
  }
}

pub spec fn are_actions_for<Name: Copy + Owned, Fact: Key + Copy + Owned>(
  steps: [Action<Name, Fact>],
  numbers: [Size],
  task: Task,
  actions: [Action<Name, Fact>],
) -> Bool {
  steps.size == numbers.size and every turn, number in numbers {
    number < task.operators.size
      and task.operators[number].action < actions.size
      and identical(steps[turn], actions[task.operators[number].action])
  }
}
