// Finds milestones, which are shared facts that hold at the end of every plan, though the goal
// doesn't list them. Once it does, the first part that could use one has to settle it, even if that
// part could do without. So it doesn't tie together the others that require it.
part proofs/milestones

import ./relaxation { Distance, Relaxation, is_consistent }
import ./states
import ./task { Route, Task, are_below }

// Looking at a fact takes as long as a state of the whole task, so only the most shared get a look.
const candidate_count = 16

// Returns a task with the same plans, whose goal also lists milestones.
pub fn add_to_goal(task: Task) -> Task {
  claim never panics
  claim terminates
  claim has_same_plans(task, result)

  var reach = Relaxation(task, :farthest), found = List<Size>()
  for fact in most_shared(task) {
    if is_on_every_way(task, edit reach, fact) { found.push(fact) }
  }

  fuller = task.wanting(found)
  proof milestones_change_no_plan(task, fuller, found)
  fuller
}

// Returns lasting facts that several operators require, and that neither start nor goal has.
fn most_shared(task: Task) -> List<Size> {
  claim never panics
  claim every fact in result { fact < task.fact_count() and task.is_lasting[fact] }

  goal = Set.of(task.goal)
  var ranked = List<(Int, Size)>()
  for fact, users in task.users {
    if users.size < 2 or not task.is_lasting[fact] { continue }
    if goal.has(fact) or states.holds(task.start, fact) { continue }
    ranked.push((-users.size, fact))
  }

  ranked.sort()
  ranked.first_items(candidate_count).map(((_, fact)) => fact)
}

// Whether the goal would need this fact even if nothing were ever removed. Only the ways to the
// fact are given a cost, so whatever is any distance away has to go through it.
fn is_on_every_way(task: Task, edit reach: Relaxation, fact: Size) -> Bool {
  proved require reach.fits(task) and reach.combine == :farthest
  proved require fact < task.fact_count() and task.is_lasting[fact]
  claim never panics
  claim terminates
  claim reach.fits(task) and reach.combine == :farthest
  claim if result { is_milestone(task, fact) }

  costs = task.operators.map(operator => Size(Int(operator.adds.has(fact))))
  _ = reach.explore(task, task.start, costs)
  beyond = task.goal.first_where(wanted => reach.distances[wanted] > 0) else return false
  proof it_is_a_milestone(task, reach.distances, costs, fact, beyond)
  true
}
