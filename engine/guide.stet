// The estimate that guides each mode.
import ./lower_bound { LowerBound }
import ./relaxed_plan { RelaxedPlan }
import ./task { Task, has_all }

// The quick mode settles for any plan, and the cheapest finds one with the least total cost.
pub type Mode = quick | cheapest

// A lower bound can't tell free actions apart, so if there are any, a relaxed plan breaks its ties.
pub type Guide = quick(RelaxedPlan) | cheapest(LowerBound, RelaxedPlan?)

pub fn Guide.new(task: Task, mode: Mode) -> Guide {
  claim never panics
  claim result.fits(task) and (result is :cheapest(_, _)) == (mode == :cheapest)

  match mode {
    :quick => :quick(RelaxedPlan(task))
    :cheapest => :cheapest(LowerBound(task), tiebreaker(task))
  }
}

// Costs outweigh steps here, so that it doesn't head for a shortcut that would have to be paid for.
fn tiebreaker(task: Task) -> RelaxedPlan? {
  if task.operators.all(operator => operator.cost > 0) { return none }
  RelaxedPlan(task, cost_weight: u16.max_value())
}

// The cheapest mode's estimate, with the operators of a cheap relaxed plan as the favored ones.
pub fn Guide.favoring_a_plan(task: Task) -> Guide {
  claim never panics
  claim result.fits(task) and result is :cheapest(_, _)

  :cheapest(LowerBound(task), RelaxedPlan(task, cost_weight: u16.max_value()))
}

// The guide that the quick mode would have if all costs were equal.
pub fn Guide.ignoring_costs(task: Task) -> Guide {
  claim never panics
  claim result.fits(task) and result is :quick(_)

  :quick(RelaxedPlan(task, cost_weight: 0))
}

// Returns how far the goal seems from a state, or none if there's no plan from there.
pub fn Guide.estimate(edit self, task: Task, state: [u64]) -> Size? {
  proved require @fits(task) and state.size == task.start.size
  claim never panics
  claim terminates
  claim @fits(task) and (self is :cheapest(_, _)) == (old self is :cheapest(_, _))
  claim if result is none { task.is_dead_end(state) }
  claim if self is :cheapest(_, _) and result is some(bound) { task.is_lower_bound(state, bound) }

  match edit self {
    :quick(plan) => plan.estimate(task, state)
    :cheapest(bound, _) => bound.estimate(task, state)
  }
}

// Returns how many steps away the goal seems, if that's needed to break the cheapest mode's ties.
pub fn Guide.steps_left(edit self, task: Task, state: [u64]) -> Size? {
  proved require @fits(task) and state.size == task.start.size
  claim never panics
  claim terminates
  claim @fits(task) and (self is :cheapest(_, _)) == (old self is :cheapest(_, _))

  if edit self is :cheapest(_, some(plan)) { plan.estimate(task, state) } else { none }
}

// Lists the operators that can run in the state that was last estimated: first those that the
// estimate favored, and then the others.
pub fn Guide.choices(self, task: Task, state: [u64]) -> (List<Size>, List<Size>) {
  proved require @fits(task) and state.size == task.start.size
  claim never panics
  claim every number, operator in task.operators {
    if has_all(state, operator.requires) { result.0.has(number) or result.1.has(number) }
  }

  claim task.can_all_run(state, result.0) and task.can_all_run(state, result.1)

  var favored = List<Size>(), others = List<Size>()
  for number, operator in task.operators {
    if not operator.can_run(state) { continue }
    if @favors(number) { favored.push(number) } else { others.push(number) }
  }

  (favored, others)
}

fn Guide.favors(self, operator: Size) -> Bool {
  match self {
    :quick(plan) | :cheapest(_, some(plan)) => plan.favors(operator)
    :cheapest(bound, none) => bound.favors(operator)
  }
}

// Whether it was made for this task.
pub spec fn Guide.fits(self, task: Task) -> Bool {
  opaque

  match self {
    :quick(plan) => plan.fits(task)
    :cheapest(bound, none) => bound.fits(task)
    :cheapest(bound, some(plan)) => bound.fits(task) and plan.fits(task)
  }
}
