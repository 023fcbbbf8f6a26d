// The best mode, from the point where the quick mode has found it a plan.
import ./detours
import ./margins { Margin, is_good_enough }
import ./milestones
import ./refiner { Refiner }
import ./search { price, safe_budget, too_costly, visits }
import ./sharing
import ./task { Route, Task }

// Looks for cheaper plans until one is good enough or the budget ends. It leaves the cheapest in
// `plan`, and returns a floor.
pub fn improve(task: Task, edit plan: List<Size>, margin: Margin, edit budget: Size) -> Int {
  proved require task.is_plan(task.start, plan) and detours.is_lean(task, plan)
  claim never panics except [too_costly]
  claim if task.cost_of(old plan) <= safe_budget * u32.max_value() { too_costly never called }
  claim terminates
  claim task.is_plan(task.start, plan) and detours.is_lean(task, plan)
  claim task.cost_of(plan) <= task.cost_of(old plan) and task.is_lower_bound(task.start, result)
  claim task.cost_of(plan) < task.cost_of(old plan) or plan == old plan
  claim budget == 0 or 100 * task.cost_of(plan) <= (100 + margin) * result
  claim budget <= old budget and visits() == old budget - budget

  first_cost = price(task, plan) else too_costly()
  var whole = Refiner(milestones.add_to_goal(task), plan, first_cost)
  sharing.improve(edit whole, margin, edit budget)

  // A task that couldn't be split is improved here, as a single part. If it was split, its parts
  // have already spent the budget or met the margin, and this loop doesn't run.
  while budget > 0 and not is_good_enough(whole.cost, whole.floor, margin) {
    budget -= 1
    whole.advance()
  }

  if whole.cost < first_cost { plan = detours.remove(task, whole.plan) }
  whole.floor
}
