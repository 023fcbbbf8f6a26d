// Turns the user's actions, a start and a goal into a numbered task. What can't matter to that goal
// is left out, since each fact that's kept may double the number of states to search.
part current, relevance, scope
part proofs/catalog, proofs/current, proofs/out_of_reach, proofs/same_plans

import ./actions {
  Action, all_hold_after, are_from, cost_of, holds_after, is_impossible, is_lower_bound, is_plan,
  mean_the_same, meaning_of, needs_every_step, reaches, still_work, stops_at_the_goal,
  without_repeats,
}
import ./detours
import ./relaxation { Distance, Relaxation, is_closed, is_unreached }
import ./states
import ./task { Operator, Route, Task, a_step_lowers_a_bound, are_below, has_all }

// The user's actions, indexed once so that each task takes time only for the part that it needs.
pub type Catalog<Name: Copy + Owned, Fact: Key + Copy + Owned> {
  pub readonly actions: List<Action<Name, Fact>>,
  adders: Map<Fact, List<Size>>,
  removable: Set<Fact>,  // The facts that any action removes.
  // Copies of just the actions that repeat a fact, by their positions, with the repeats left out.
  tidied: Map<Size, Action<Name, Fact>>,
}
  claim stand_in_for(@tidied, @actions)
  claim lists_adders(@adders, @actions, @actions.size)
  claim every _, positions in @adders { are_below(positions, @actions.size) }

pub fn Catalog.new(take actions: List<Action<Name, Fact>>) -> Catalog<Name, Fact> {
  claim never panics
  claim terminates
  claim identical(result.actions, old actions)

  var adders = Map<Fact, List<Size>>(), removable = Set<Fact>()
  for position, action in actions {
    invariant lists_adders(adders, actions, position)
    invariant every _, positions in adders { are_below(positions, actions.size) }

    for at, fact in action.adds {
      invariant lists_adders(adders, actions, position)
      invariant every _, positions in adders { are_below(positions, actions.size) }
      invariant every done in action.adds[..at] {
        adders.get(done) is some(list) and list.has(position)
      }

      edit listed = adders.get_or_insert(fact, [])
      if listed.last() != position { listed.push(position) }
    }

    removable.extend(action.removes)
  }

  tidied = tidy(actions)
  Catalog { actions, adders, removable, tidied }
}

fn tidy<Name: Copy + Owned, Fact: Key + Copy + Owned>(
  actions: [Action<Name, Fact>],
) -> Map<Size, Action<Name, Fact>> {
  claim never panics
  claim terminates
  claim stand_in_for(result, actions)

  var tidied = Map<Size, Action<Name, Fact>>()
  for position, action in actions { tidied[position] = without_repeats(action) else continue }

  tidied
}

// Returns an action with each fact listed once. A repeat would take time whenever it was read, and
// would mislead the search, which counts the facts of an action and the ways to a fact.
pub fn Catalog.tidy_action(self, position: Size) -> read Action<Name, Fact> {
  proved require position < @actions.size
  claim never panics
  claim mean_the_same(result, @actions[position])

  @tidied.get(position) else @actions[position]
}

fn Catalog.task_of(
  self,
  relevant: Relevant<Fact>,
  start: Set<Fact>,
  goal: [Fact],
  out: OutOfReach<Fact>,
) -> Task {
  proved require out.is_true_of(@actions, start)
  proved require relevant.is_complete(@actions, start, goal, out.actions)
  claim never panics
  claim terminates
  claim mirrors(result, @actions, relevant.facts, goal, out.actions)
  claim starts_at(result, relevant.facts, start) and is_task_for(result, @actions, start, goal)

  Relevant { facts, positions, removed, .. } = relevant

  // The user's order is kept, so that ties tend to go to the action that was declared first, and
  // an action's operator can be found by halving.
  operators = positions.keys().sorted().map(position => @operator(position, facts))
  task =
    Task(facts.size, operators, state_of(start, facts), numbers_of(Set.of(goal).into_list(), facts))
  prove every operator in task.operators { positions.has(operator.source) }
  proof only_fixed_facts_are_dropped(relevant, task, @actions, start, goal)
  proof bounds_carry_over(task, @actions, facts, start, goal, out)
  proof plans_carry_over(task, @actions, facts, start, goal, out.actions, removed)
  proof working_steps_carry_over(task, @actions, facts, start, goal, out)
  task
}

fn Catalog.operator(self, position: Size, kept: Set<Fact>) -> Operator {
  proved require position < @actions.size
  claim never panics
  claim result.source == position and stands_for(result, @actions[position], kept)

  action = @tidy_action(position)
  Operator {
    source: position,
    requires: numbers_of(action.requires, kept),
    adds: numbers_of(action.adds, kept),
    removes: numbers_of(action.removes, kept),
    cost: action.cost,
  }
}

// A fact's number is its position among those that were kept. The others are dropped.
pub fn numbers_of<Fact: Key + Copy + Owned>(facts: [Fact], kept: Set<Fact>) -> List<Size> {
  claim are_numbers_of(result, facts, kept)

  var numbers = List<Size>()
  for fact in facts {
    if kept.position(fact) is some(number) { numbers.push(number) }
  }

  numbers
}

fn state_of<Fact: Key + Copy + Owned>(world: Set<Fact>, kept: Set<Fact>) -> states.State {
  claim kept.size <= 64 * result.size
  claim every number in 0..kept.size {
    states.has(result, number) == world.has(kept.key_at(number))
  }

  var state = states.empty(kept.size)
  for number in 0..kept.size {
    invariant kept.size <= 64 * state.size

    if world.has(kept.key_at(number)) { states.add(edit state, number) }
  }

  state
}

pub spec fn is_task_for<Name: Copy + Owned, Fact: Key + Copy + Owned>(
  task: Task,
  actions: [Action<Name, Fact>],
  start: Set<Fact>,
  goal: [Fact],
) -> Bool {
  // Nothing that's left out could have made a plan possible, or cheaper.
  (if task.is_dead_end(task.start) { is_impossible(actions, start, goal) })
    and (every bound: Int {
      if task.is_lower_bound(task.start, bound) { is_lower_bound(actions, start, goal, bound) }
    })
    and keeps_plans(task, actions, start, goal)
    and is_in_order(task)
    // Nor could it have stopped one from working.
    and plans_match_actions(task, actions, start, goal)
    and every operator in task.operators {
      operator.source < actions.size and operator.cost == actions[operator.source].cost
    }
}

// Whether a list of the task's operators is a plan exactly when the actions that they stand for
// are.
pub spec fn plans_match_actions<Name: Copy + Owned, Fact: Key + Copy + Owned>(
  task: Task,
  actions: [Action<Name, Fact>],
  start: Set<Fact>,
  goal: [Fact],
) -> Bool {
  opaque

  every route: Route {
    every steps: List<Action<Name, Fact>> {
      if are_actions_for(steps, route.steps, task, actions) {
        is_plan(steps, start, goal) == task.is_plan(task.start, route.steps)
      }
    }
  }
}

pub spec fn are_actions_for<Name: Copy + Owned, Fact: Key + Copy + Owned>(
  steps: [Action<Name, Fact>],
  numbers: [Size],
  task: Task,
  actions: [Action<Name, Fact>],
) -> Bool {
  steps.size == numbers.size and every turn, number in numbers {
    number < task.operators.size
      and task.operators[number].source < actions.size
      and identical(steps[turn], actions[task.operators[number].source])
  }
}
