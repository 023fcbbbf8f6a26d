// Searches a task one part at a time, so that unrelated parts add to the states and don't multiply
// them. Each part starts from the world that the last one left. So a step that they all need is
// paid for by the first, and what it adds is settled for the rest.
part proofs/in_parts

import ./detours { leads_to }
import ./guide { Mode }
import ./milestones
import ./parts { Bound, Harm, Part, Subtask, carries_bounds }
import ./relaxation { Relaxation }
import ./search { safe_budget, too_costly, visits }
import ./states { State }
import ./task { Route, Task, are_below, has_all }
import ./walk { Tie, Walk }

// Steps of the whole task, with their cost and the world that they lead to.
data Leg { steps: List<Size>, cost: Int, after: State }

// A plan is given as the numbers of its operators. If there's none, it gives the facts of the part
// that has none, which is where to look for what's to blame.
pub type TaskEnding = found(List<Size>) | impossible(Set<Size>) | out_of_budget

type PartEnding = found(Leg) | put_off | impossible(Set<Size>) | out_of_budget

// What a part's plan means for the other parts. It may leave nothing undone that they require, or
// just what they can still do for themselves, or it may tie the part to some of their operators.
type Standing = alone(Leg) | harmless(Leg) | tied(Tie)

// Searches for a plan, and takes one from the budget for each state that a search visits.
pub fn run(task: Task, mode: Mode, edit budget: Size) -> TaskEnding {
  claim never panics except [too_costly]
  claim if old budget <= safe_budget { too_costly never called }
  claim terminates
  claim if result is :impossible(_) { task.is_dead_end(task.start) }
  claim if result is :found(steps) {
    task.is_plan(task.start, steps)
      and task.cost_of(steps) <= min((old budget - budget) * u32.max_value(), Int.max_value())
  }

  claim if result is :found(steps) and mode == :cheapest {
    task.is_lower_bound(task.start, task.cost_of(steps))
  }

  claim budget <= old budget and (budget == 0 or result is not :out_of_budget)
  claim visits() == old budget - budget

  // This takes no states, so it doesn't wait for the parts that come first.
  var reach = Relaxation(task, :farthest)
  if not reach.explore(task, task.start, List.filled(task.operators.size, Size(0))) {
    return :impossible(Set.of(task.goal))
  }

  search_parts(milestones.add_to_goal(task), mode, edit budget)
}

fn search_parts(task: Task, mode: Mode, edit budget: Size) -> TaskEnding {
  claim never panics except [too_costly]
  claim if old budget <= safe_budget { too_costly never called }
  claim terminates
  claim if result is :impossible(_) { task.is_dead_end(task.start) }
  claim if result is :found(steps) {
    task.is_plan(task.start, steps)
      and task.cost_of(steps) <= min((old budget - budget) * u32.max_value(), Int.max_value())
  }

  claim if result is :found(steps) and mode == :cheapest {
    task.is_lower_bound(task.start, task.cost_of(steps))
  }

  claim budget <= old budget and (budget == 0 or result is not :out_of_budget)
  claim visits() == old budget - budget

  var walk = Walk(task), way = Leg { steps: [], cost: 0, after: copy task.start }
  proof a_way_starts(task, mode, way)
  for turn in 0..walk.turn_count {
    invariant walk.fits(task) and way.is_a_good_start(task, mode, task.start)
    invariant every at in 0..turn - task.goal.size { states.has(way.after, task.goal[at]) }
    invariant budget <= old budget and visits() == old budget - budget
    invariant way.cost <= (old budget - budget) * u32.max_value()

    fact = walk.begin_turn(task, way.after, turn) else continue
    match search_part(task, mode, way.after, fact, edit walk, edit budget) {
      :found(leg) => {
        proof legs_join_up(task, mode, way, leg)
        way.cost = way.cost.checked_add(leg.cost) else too_costly()
        way.steps.extend(leg.steps)
        way.after = leg.after
      }
      :put_off => {}
      :impossible(facts) => {
        proof a_dead_end_carries_back(task, mode, way)
        return :impossible(facts)
      }
      :out_of_budget => return :out_of_budget
    }
  }

  proof a_way_ends(task, mode, way)
  :found(way.steps)
}

// Plans the part that a goal fact is in. If that leaves it tied to other operators, they aren't
// unrelated after all, so it's put off, or else takes them in and starts again.
fn search_part(
  task: Task,
  mode: Mode,
  world: State,
  fact: Size,
  edit walk: Walk,
  edit budget: Size,
) -> PartEnding {
  proved require walk.fits(task) and world.size == task.start.size and task.goal.has(fact)
  claim never panics except [too_costly]
  claim if old budget <= safe_budget { too_costly never called }
  claim terminates
  claim walk.fits(task) and walk.is_last_round == old walk.is_last_round
  claim if result is :impossible(_) { task.is_dead_end(world) }
  claim if result is :put_off { not walk.is_last_round }
  claim if result is :found(leg) {
    leg.is_a_good_start(task, mode, world)
      and leg.cost <= (old budget - budget) * u32.max_value()
      and states.has(leg.after, fact)
      and every other in task.goal { states.has(leg.after, other) or not states.has(world, other) }
  }

  claim budget <= old budget and (budget == 0 or result is not :out_of_budget)
  claim visits() == old budget - budget

  budget_at_first = budget
  var piece = Part(task, walk.links, world, fact)
  while budget > 0 {
    invariant piece.is_closed(task, world) and piece.facts.has(fact)
    invariant walk.fits(task) and walk.is_last_round == old walk.is_last_round
    invariant budget <= old budget and visits() == old budget - budget
    decreases Size.largest() - piece.operators.size

    subtask = piece.subtask(task, walk.links, world)
    proof parts.a_dead_end_carries_over(subtask, task, world)
    plan = match search.run(subtask.task, mode, edit budget) {
      :found(plan) => plan
      :impossible => return :impossible(piece.facts)
      :out_of_budget => return :out_of_budget
    }

    var standing = standing_of(task, world, piece, subtask, plan)
    if mode == :quick and standing is :tied(_) {
      standing = standing_by_harm(task, world, piece, subtask, plan, edit walk)
    }

    effort = budget_at_first - budget + piece.operators.size
    match take standing {
      :alone(leg) => {
        proof parts.a_part_can_go_first(subtask, task, world, leg.after, least_cost(mode, leg.cost))
        return :found(leg)
      }
      // It waits if it can, as another part may get what would make it cheaper.
      :harmless(leg) => return if walk.put_off(piece, effort) { :put_off } else { :found(leg) }
      :tied(tie) => {
        if walk.put_off_or_grow(task, world, edit piece, tie, effort) is :put_off {
          return :put_off
        }
      }
    }
  }

  :out_of_budget
}

// A part is tied to any other operator that requires something which its plan has left undone.
fn standing_of(task: Task, world: State, piece: Part, subtask: Subtask, plan: [Size]) -> Standing {
  proved require is_a_parts_plan(plan, subtask, piece, task, world)
  claim never panics
  claim match result {
    :alone(leg) => leg.finishes(subtask, task, world)
      and leg.cost == subtask.task.cost_of(plan)
      and piece.stands_alone(task, world, leg.after)
    :harmless(_) => false
    :tied(tie) => tie.binds(piece, task)
  }

  leg = leg_for(subtask, task, world, plan)
  dependents = piece.dependents(task, world, leg.after)
  if dependents.is_empty() { :alone(leg) } else { :tied(Tie { dependents, after: leg.after }) }
}

// The quick mode needn't make the most of what's shared, such as an optional tool, so long as it
// leaves the others a way to it. So there a part is only tied to those that its plan has harmed.
fn standing_by_harm(
  task: Task,
  world: State,
  piece: Part,
  subtask: Subtask,
  plan: [Size],
  edit walk: Walk,
) -> Standing {
  proved require walk.fits(task) and is_a_parts_plan(plan, subtask, piece, task, world)
  claim never panics
  claim terminates
  claim walk.fits(task) and walk.is_last_round == old walk.is_last_round
  claim match result {
    :alone(_) => false
    :harmless(leg) => leg.finishes(subtask, task, world)
      and leg.cost <= subtask.task.cost_of(plan)
      and carries_bounds(task, world, leg.after, 0)
    :tied(tie) => tie.binds(piece, task)
  }

  // A detour might use up something that they need.
  leg = leg_for(subtask, task, world, detours.remove(subtask.task, plan))
  harm = Harm(piece, task, walk.links, world, leg.after)
  walk.note_optional(piece.facts.filter(own => task.is_lasting[own] and not harm.facts.has(own)))
  dependents = piece.dependents_on(harm.facts, task, world, leg.after)
  if not dependents.is_empty() { return :tied(Tie { dependents, after: leg.after }) }
  proof parts.a_harmless_part_can_go_first(harm, subtask, task, world, leg.after)
  :harmless(leg)
}

fn leg_for(subtask: Subtask, task: Task, world: State, plan: [Size]) -> Leg {
  proved require world.size == task.start.size and subtask.mirrors(task, world)
  proved require subtask.task.is_plan(subtask.task.start, plan)
  proved require subtask.task.cost_of(plan) <= Int.max_value()
  claim never panics
  claim result.finishes(subtask, task, world) and result.cost == subtask.task.cost_of(plan)

  (steps, after) = subtask.carry_out(task, world, plan)
  proof detours.a_plan_uses_operators(subtask.task, subtask.task.start, plan)
  Leg { steps, cost: Int(subtask.task.total_cost(plan)), after }
}
