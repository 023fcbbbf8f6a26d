// Finds a sequence of actions that reaches a goal, from each action's preconditions and effects.

pub module

import ./engine/actions {
  are_from, cost_of, is_impossible, is_lower_bound, is_possible_without, is_plan, needs_every_step,
  still_work, stops_at_the_goal,
}
import ./engine/best
import ./engine/blame
import ./engine/catalog { Catalog, Scope, are_actions_for }
import ./engine/detours
import ./engine/in_parts
import ./engine/margins
import ./engine/search
import ./engine/task { Task, are_below }

// The number of states that a call may visit, unless it's given another.
pub const default_budget: Size = 100_000

// `Name` is whatever tells the user which action this is, such as a Text or a case of a variant.
// `Fact` is any type that can be a Map's key.
pub type Action<Name: Copy + Owned, Fact: Key + Copy + Owned> = actions.Action<Name, Fact>

// `:quick` settles for any plan, and `:cheapest` finds one with the least total cost. `:best` finds
// the quick mode's plan, and spends the rest of the budget on finding cheaper ones.
pub type Mode = quick | cheapest | best

// How far over its floor a plan's cost may be for the best mode to stop, as a whole percentage.
pub type Margin = margins.Margin

pub type Outcome<Name: Copy + Owned, Fact: Key + Copy + Owned> =
  | found(Plan<Name, Fact>)
  | unreachable(List<Fact>, Precision)  // Each of these goal facts can never hold.
  | conflict(List<Fact>, Precision)     // These goal facts can never all hold at once.
  | out_of_budget                       // There may or may not be a plan.

// Blame is `:exact` if every unreachable goal fact is named, or if there's none and the conflict
// has no fact that could be left out. `:inexact` blame is still true, but the budget ran out first.
pub type Precision = exact | inexact

pub data Plan<Name: Copy + Owned, Fact: Key + Copy + Owned> {
  steps: List<Action<Name, Fact>>,
  cost: Int,
  floor: Int = 0,  // No plan for the goal costs less than this.
  budget_used: Size,
}

// A set of actions, indexed for planning. Make it once, and ask it for any number of plans.
pub type Planner<Name: Copy + Owned, Fact: Key + Copy + Owned> { catalog: Catalog<Name, Fact> }

pub fn Planner.new(take actions: List<Action<Name, Fact>>) -> Planner<Name, Fact> {
  claim never panics
  claim terminates
  claim identical(result.actions(), old actions)

  Planner { catalog: Catalog(actions) }
}

pub fn Planner.actions(self) -> [Action<Name, Fact>] { @catalog.actions }

// Looks for steps that make every fact in `goal` hold, from a world in which just the facts in
// `start` do. It visits at most `budget` states besides the start. If the goal turns out to be
// impossible, what's left of the budget goes to finding which of its facts are to blame. Only the
// best mode looks at `margin`.
//
// `current` is what's left of an earlier plan. If those steps still work, the quick mode gives them
// back without a search, and the best mode starts from them. Otherwise they're ignored, as they
// always are in the cheapest mode.
pub fn Planner.plan(
  self,
  start: [Fact],
  goal: [Fact],
  mode: Mode,
  budget: Size = default_budget,
  margin: Margin = 0,
  current: [Action<Name, Fact>] = [],
) -> Outcome<Name, Fact> {
  // The one panic that's left is a cost that overflows, which takes over two billion steps.
  claim never panics except [search.too_costly]
  claim if max(budget, current.size) <= search.safe_budget { search.too_costly never called }
  claim terminates

  claim if result is :found(plan) {
    are_from(plan.steps, @actions())
      and is_plan(plan.steps, Set.of(start), goal)
      and plan.cost == cost_of(plan.steps)
  }

  claim if result is :found(plan) { needs_every_step(plan.steps, Set.of(start), goal) }
  claim if result is :found(plan) { stops_at_the_goal(plan.steps, Set.of(start), goal) }
  claim if result is :found(plan) { is_lower_bound(@actions(), Set.of(start), goal, plan.floor) }
  claim if result is :found(plan) and mode == :cheapest { plan.floor == plan.cost }
  claim if result is :found(plan) and mode == :best and plan.budget_used < budget {
    100 * plan.cost <= (100 + margin) * plan.floor
  }

  // A goal that already holds gets no steps, whatever the mode, the budget and the current steps.
  claim if every fact in goal { start.has(fact) } {
    result is :found(plan) and plan.steps.size == 0 and plan.floor == 0 and plan.budget_used == 0
  }

  // Steps that still work are never lost for a costlier plan or for none, whatever the budget.
  claim if mode != :cheapest and still_work(current, @actions(), Set.of(start), goal) {
    result is :found(plan)
      and plan.cost <= cost_of(current)
      and (mode == :best or plan.budget_used == 0)
  }

  // Whatever the budget, these two outcomes mean that there's no plan, and blame the right facts.
  claim if result is :unreachable(_, _) | :conflict(_, _) {
    is_impossible(@actions(), Set.of(start), goal)
  }

  claim @blames_truly(result, Set.of(start), goal)

  // Blame that's marked exact is no more and no less than it should be. It's always marked so if
  // some budget is left over.
  claim if not is_inexact(result) { @blames_exactly(result, Set.of(start), goal) }
  claim if is_inexact(result) { search.visits() == budget }

  // The budget covers the whole call, including the searches that find what's to blame.
  claim search.visits() <= budget
  claim if result is :found(plan) { search.visits() == plan.budget_used }
  claim if result is :out_of_budget { search.visits() == budget }

  world = Set.of(start)
  if goal.all(fact => world.has(fact)) {
    return :found(Plan { steps: [], cost: 0, budget_used: 0 })
  }

  scope = Scope(@catalog, world, goal)
  task = scope.task
  var budget_left = budget
  ending = if mode == :cheapest {
    in_parts.run(task, :cheapest, edit budget_left)
  } else {
    any_plan(task, @catalog.positions_if_working(current, start, goal), edit budget_left)
  }

  match ending {
    :found(operators) => {
      var kept = detours.remove(task, operators)
      bound = if mode == :best {
        best.improve(task, edit kept, margin, edit budget_left)
      } else {
        0
      }

      steps = @actions_for(task, kept)
      proof catalog.a_lean_plan_carries_over(task, @actions(), world, goal, kept, steps)

      // This is proved to pass. It stays for facts of types that the proofs weren't checked for.
      if not reaches(steps, start, goal) { panic("the search found steps that aren't a plan") }
      prove cost_of(steps) <= Int.max_value()
      cost = steps.sum(step => Int(step.cost))
      floor = if mode == :cheapest { cost } else { bound }
      :found(Plan { steps, cost, floor, budget_used: budget - budget_left })
    }
    :impossible(numbers) => @explain(scope, goal, numbers, budget_left)
    :out_of_budget => :out_of_budget
  }
}

// At the same budget, the best mode has the quick mode's steps or strictly cheaper ones, or else
// the same answer.
pub proof fn best_is_no_worse_than_quick<Name: Copy + Owned, Fact: Key + Copy + Owned>(
  planner: Planner<Name, Fact>,
  start: [Fact],
  goal: [Fact],
  budget: Size,
  margin: Margin,
  current: [Action<Name, Fact>],
) {
  claim if planner.plan(start, goal, :quick, budget, 0, current) returns quick
      and planner.plan(start, goal, :best, budget, margin, current) returns outcome {
    if quick is :found(first) {
      outcome is :found(plan)
        and plan.cost <= first.cost
        and (plan.cost < first.cost or identical(plan.steps, first.steps))
    } else {
      identical(outcome, quick)
    }
  }
}

// Steps that don't work change nothing in the answer, and nor do any steps in the cheapest mode.
pub proof fn ignored_steps_change_nothing<Name: Copy + Owned, Fact: Key + Copy + Owned>(
  planner: Planner<Name, Fact>,
  start: [Fact],
  goal: [Fact],
  mode: Mode,
  budget: Size,
  margin: Margin,
  current: [Action<Name, Fact>],
) {
  require mode == :cheapest or not still_work(current, planner.actions(), Set.of(start), goal)
  claim if planner.plan(start, goal, mode, budget, margin) returns fresh
      and planner.plan(start, goal, mode, budget, margin, current) returns outcome {
    identical(outcome, fresh)
  }
}

// Only searches if the actions at these positions aren't a plan already.
fn any_plan(task: Task, positions: [Size], edit budget: Size) -> in_parts.TaskEnding {
  proved require catalog.is_in_order(task)

  spec held = catalog.numbers_for(task, positions)
  spec most_steps = max(old budget, positions.size)
  claim never panics except [search.too_costly]
  claim if most_steps <= search.safe_budget { search.too_costly never called }
  claim terminates
  claim if result is :impossible(_) { task.is_dead_end(task.start) }
  claim if result is :found(steps) {
    task.is_plan(task.start, steps)
      and task.cost_of(steps) <= min(most_steps * u32.max_value(), Int.max_value())
  }

  claim if task.is_plan(task.start, held) {
    result is :found(steps) and task.cost_of(steps) <= task.cost_of(held) and budget == old budget
  }

  claim budget <= old budget and (budget == 0 or result is not :out_of_budget)
  claim search.visits() == old budget - budget

  operators = catalog.operators_for(task, positions)
  if detours.what_still_runs(task, task.start, operators) is some(plan) {
    if search.price(task, plan) is none { search.too_costly() }
    return :found(plan)
  }

  in_parts.run(task, :quick, edit budget)
}

fn Planner.actions_for(self, task: Task, operators: [Size]) -> List<Action<Name, Fact>> {
  proved require every operator in task.operators {
    operator.source < @actions().size and operator.cost == @actions()[operator.source].cost
  }

  proved require are_below(operators, task.operators.size)
  claim never panics
  claim are_actions_for(result, operators, task, @actions())
  claim are_from(result, @actions()) and cost_of(result) == task.cost_of(operators)

  operators.map(number => @catalog.actions[task.operators[number].source])
}

// Says why a goal that has been shown to be impossible is so. The numbers are those of the facts
// in the part that has no plan. They're looked at first, and nothing is taken for granted about
// them.
fn Planner.explain(
  self,
  scope: Scope<Name, Fact>,
  goal: [Fact],
  numbers: Set<Size>,
  budget: Size,
) -> Outcome<Name, Fact> {
  proved require identical(scope.catalog, @catalog) and scope.rules_out(goal)
  claim never panics except [search.too_costly]
  claim if budget <= search.safe_budget { search.too_costly never called }
  claim terminates
  claim result is :unreachable(_, _) | :conflict(_, _) and @blames_truly(result, scope.start, goal)
  claim search.visits() <= budget
  claim if not is_inexact(result) { @blames_exactly(result, scope.start, goal) }
  claim if is_inexact(result) { search.visits() == budget }

  // Even a search that visits nothing takes time, so none starts once the budget is spent.
  claim before in_parts.run(budget: left) { left > 0 }
  claim before search.run(budget: left) { left > 0 }

  facts = Set.of(goal).into_list()
  prove scope.rules_out(facts)
  if facts.size == 1 { return :unreachable(facts, :exact) }

  suspects = Set.of(facts.filter(fact => scope.number_of(fact) is some(n) and numbers.has(n)))
  var left = budget
  alone = blame.unreachable(scope, facts, suspects, edit left)
  if not alone.facts.is_empty() { return :unreachable(alone.facts, exact_if(alone.is_exact)) }
  together = blame.narrow_conflict(scope, facts, suspects, edit left)
  :conflict(together.facts, exact_if(alone.is_exact and together.is_exact))
}

fn exact_if(is_exact: Bool) -> Precision {
  if is_exact { :exact } else { :inexact }
}

spec fn is_inexact<Name: Copy + Owned, Fact: Key + Copy + Owned>(
  outcome: Outcome<Name, Fact>,
) -> Bool {
  outcome is :unreachable(_, :inexact) | :conflict(_, :inexact)
}

spec fn Planner.blames_truly(
  self,
  outcome: Outcome<Name, Fact>,
  start: Set<Fact>,
  goal: [Fact],
) -> Bool {
  match outcome {
    :unreachable(facts, _) => facts.size > 0
      and every fact in facts { goal.has(fact) and is_impossible(@actions(), start, [fact]) }
    :conflict(facts, _) => is_impossible(@actions(), start, facts)
      and every fact in facts { goal.has(fact) }
    :found(_) | :out_of_budget => true
  }
}

// Whether every unreachable fact is named, and a conflict has no fact that could be left out.
spec fn Planner.blames_exactly(
  self,
  outcome: Outcome<Name, Fact>,
  start: Set<Fact>,
  goal: [Fact],
) -> Bool {
  match outcome {
    :unreachable(facts, _) => every fact in goal {
      facts.has(fact) or not is_impossible(@actions(), start, [fact])
    }
    :conflict(facts, _) => (every fact in goal { not is_impossible(@actions(), start, [fact]) })
      and every fact in facts { is_possible_without(@actions(), start, facts, fact) }
    :found(_) | :out_of_budget => true
  }
}

// Returns true if each step can run when its turn comes, and the goal holds after the last one.
// When the world has changed, this tells whether what's left of a plan still works.
pub fn reaches<Name: Copy + Owned, Fact: Key + Copy + Owned>(
  steps: [Action<Name, Fact>],
  start: [Fact],
  goal: [Fact],
) -> Bool {
  claim never panics
  claim terminates
  claim result == is_plan(steps, Set.of(start), goal)

  actions.reaches(steps, start, goal)
}
