// Searches a task one part at a time, so that unrelated parts add to the states and don't multiply
// them. Each part starts from the world that the last one left. So a step that they all need is
// paid for by the first, and what it adds is settled for the rest.
part proofs/in_parts

import ./detours { leads_to }
import ./guide { Mode }
import ./milestones
import ./parts { Bound, Harm, Links, Part, Subtask, carries_bounds }
import ./relaxation { Relaxation }
import ./search { safe_budget, too_costly, visits }
import ./states { State }
import ./task { Route, Task, are_below, has_all }

// How much effort is worth spending on plans that are thrown away. A try's effort is its states,
// plus its operators, which take time to set up.
pub const patience = 1000

// Steps of the whole task, with their cost and the world that they lead to.
data Leg { steps: List<Size>, cost: Int, after: State }

// The facts of the parts that have been put off, and the effort that's left for trying those again.
pub data Waiting { facts: Set<Size>, spare: Int, is_over: Bool = false }

// A plan is given as the numbers of its operators. If there's none, it gives the facts of the part
// that has none, which is where to look for what's to blame.
pub type TaskEnding = found(List<Size>) | impossible(Set<Size>) | out_of_budget

type PartEnding = found(Leg) | put_off | impossible(Set<Size>) | out_of_budget

// Searches for a plan, and takes one from the budget for each state that a search visits.
pub fn run(task: Task, mode: Mode, edit budget: Size) -> TaskEnding {
  claim never panics except [too_costly]
  claim if old budget <= safe_budget { too_costly never called }
  claim terminates
  claim if result is :impossible(_) { task.is_dead_end(task.start) }
  claim if result is :found(steps) {
    task.is_plan(task.start, steps)
      and task.cost_of(steps) <= min((old budget - budget) * u32.max_value(), Int.max_value())
  }

  claim if result is :found(steps) and mode == :cheapest {
    task.is_lower_bound(task.start, task.cost_of(steps))
  }

  claim budget <= old budget and (budget == 0 or result is not :out_of_budget)
  claim visits() == old budget - budget

  // This takes no states, so it doesn't wait for the parts that come first.
  var reach = Relaxation(task, :farthest)
  if not reach.explore(task, task.start, List.filled(task.operators.size, Size(0))) {
    return :impossible(Set.of(task.goal))
  }

  search_parts(milestones.add_to_goal(task), mode, edit budget)
}

fn search_parts(task: Task, mode: Mode, edit budget: Size) -> TaskEnding {
  claim never panics except [too_costly]
  claim if old budget <= safe_budget { too_costly never called }
  claim terminates
  claim if result is :impossible(_) { task.is_dead_end(task.start) }
  claim if result is :found(steps) {
    task.is_plan(task.start, steps)
      and task.cost_of(steps) <= min((old budget - budget) * u32.max_value(), Int.max_value())
  }

  claim if result is :found(steps) and mode == :cheapest {
    task.is_lower_bound(task.start, task.cost_of(steps))
  }

  claim budget <= old budget and (budget == 0 or result is not :out_of_budget)
  claim visits() == old budget - budget

  links = Links(task)
  var way = Leg { steps: [], cost: 0, after: copy task.start }
  proof a_way_starts(task, mode, way)

  // Each goal fact gets a second turn. On its first, a part with dependents can be put off, since
  // one of those may settle what they share.
  turns = task.goal + task.goal
  var waiting = Waiting(task), spared = Set<Size>()
  for turn, fact in turns {
    invariant every shared in spared { shared < task.fact_count() }
    invariant way.is_a_good_start(task, mode, task.start)
    invariant every earlier in task.goal.size..turn { states.has(way.after, turns[earlier]) }
    invariant budget <= old budget and visits() == old budget - budget
    invariant way.cost <= (old budget - budget) * u32.max_value()

    prove way.after.size == task.start.size and fact < task.fact_count()
    if states.holds(way.after, fact) { continue }
    if turn >= task.goal.size { waiting.is_over = true }
    if waiting.facts.has(fact) and not waiting.is_over { continue }
    match search_part(task, links, way.after, fact, mode, edit waiting, edit spared, edit budget) {
      :found(leg) => {
        proof legs_join_up(task, mode, way, leg)
        way.cost = way.cost.checked_add(leg.cost) else too_costly()
        way.steps.extend(leg.steps)
        way.after = leg.after
      }
      :put_off => {}
      :impossible(facts) => {
        proof a_dead_end_carries_back(task, mode, way)
        return :impossible(facts)
      }
      :out_of_budget => return :out_of_budget
    }
  }

  prove every at, fact in task.goal {
    turns[task.goal.size + at] == fact and states.has(way.after, fact)
  }

  proof a_way_ends(task, mode, way)
  :found(way.steps)
}

// Plans the part that a goal fact is in. If that leaves something undone which other operators
// require, they aren't unrelated after all, so it takes them in and starts again. But if it can
// wait, it's put off instead. In the quick mode, it only takes in those that its plan has harmed.
fn search_part(
  task: Task,
  links: Links,
  world: State,
  fact: Size,
  mode: Mode,
  edit waiting: Waiting,
  edit spared: Set<Size>,
  edit budget: Size,
) -> PartEnding {
  proved require every shared in spared { shared < task.fact_count() }
  proved require links.fits(task) and world.size == task.start.size and task.goal.has(fact)
  claim never panics except [too_costly]
  claim if old budget <= safe_budget { too_costly never called }
  claim terminates
  claim if result is :impossible(_) { task.is_dead_end(world) }
  claim if result is :put_off { not old waiting.is_over }
  claim every shared in spared { shared < task.fact_count() }
  claim if result is :found(leg) {
    leg.is_a_good_start(task, mode, world)
      and leg.cost <= (old budget - budget) * u32.max_value()
      and states.has(leg.after, fact)
      and every other in task.goal { states.has(leg.after, other) or not states.has(world, other) }
  }

  claim budget <= old budget and (budget == 0 or result is not :out_of_budget)
  claim visits() == old budget - budget

  budget_at_first = budget
  var piece = Part(task, links, world, fact)
  while budget > 0 {
    invariant piece.is_closed(task, world) and piece.facts.has(fact)
    invariant every shared in spared { shared < task.fact_count() }
    invariant budget <= old budget and visits() == old budget - budget
    decreases Size.largest() - piece.operators.size

    subtask = piece.subtask(task, links, world)
    proof parts.a_dead_end_carries_over(subtask, task, world)
    plan = match search.run(subtask.task, mode, edit budget) {
      :found(plan) => plan
      :impossible => return :impossible(piece.facts)
      :out_of_budget => return :out_of_budget
    }

    var leg = leg_for(subtask, task, world, plan)
    var dependents = piece.dependents(task, world, leg.after)
    if dependents.is_empty() {
      proof parts.a_part_can_go_first(subtask, task, world, leg.after, least_cost(mode, leg.cost))
      return :found(leg)
    }

    // The quick mode needn't make the most of what's shared, so long as it leaves the others a way.
    if mode == :quick {
      // A detour might use up something that they need.
      leg = leg_for(subtask, task, world, detours.remove(subtask.task, plan))
      harm = Harm(piece, task, links, world, leg.after)
      spared.add_all(piece.facts.filter(own => task.is_lasting[own] and not harm.facts.has(own)))
      dependents = piece.dependents_on(harm.facts, task, world, leg.after)
      prove if dependents.is_empty() { carries_bounds(task, world, leg.after, 0) } by {
        parts.a_harmless_part_can_go_first(harm, subtask, task, world, leg.after)
      }
    }

    // Even a harmless part waits if it can, as another may get what would make it cheaper.
    effort = budget_at_first - budget + piece.operators.size
    if waiting.admit(piece, effort) { return :put_off }
    if dependents.is_empty() { return :found(leg) }

    // Going further at once could take in unrelated parts, through a step that these will share
    // with them. But a long chain of dependents mustn't take a search for each link.
    spec size_before = piece.operators.size
    prove not piece.operators.has(dependents[0])
    piece.grow(task, links, world, dependents)
    prove piece.operators.size > size_before
    if effort > patience { piece.grow_fully(task, links, world, leg.after, spared) }
  }

  :out_of_budget
}

fn leg_for(subtask: Subtask, task: Task, world: State, plan: [Size]) -> Leg {
  proved require world.size == task.start.size and subtask.mirrors(task, world)
  proved require subtask.task.is_plan(subtask.task.start, plan)
  proved require subtask.task.cost_of(plan) <= Int.max_value()
  claim never panics
  claim leads_to(task, world, result.steps, result.after) and result.after.size == world.size
  claim result.cost == task.cost_of(result.steps) and result.cost == subtask.task.cost_of(plan)
  claim subtask.finishes(task, world, result.after)

  (steps, after) = subtask.carry_out(task, world, plan)
  proof detours.a_plan_uses_operators(subtask.task, subtask.task.start, plan)
  Leg { steps, cost: Int(subtask.task.total_cost(plan)), after }
}

pub fn Waiting.new(task: Task) -> Waiting {
  Waiting { facts: Set(), spare: task.operators.size + patience }
}

// Puts off a part if it can. One that's mostly new only adds its own states, but many that share
// one hard search would each repeat it, so their effort is limited.
pub fn Waiting.admit(edit self, piece: Part, effort: Int) -> Bool {
  proved require effort >= 0
  claim never panics
  claim @is_over == old @is_over and not (result and @is_over)

  if @is_over { return false }
  if 2 * piece.facts.count(fact => @facts.has(fact)) > piece.facts.size {
    if effort >= @spare { return false }
    @spare -= effort
  }

  @facts.add_all(piece.facts)
  true
}
