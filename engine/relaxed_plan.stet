// The quick mode's estimate: the length of a plan that would work if nothing were ever removed, as
// in Hoffmann and Nebel's planner FF. It may be too high or too low.
import ./relaxation { Relaxation }
import ./states
import ./task { Task }

pub type RelaxedPlan {
  relaxation: Relaxation,
  costs: List<Size>,
  is_chosen: List<Bool>,
  needed: List<Size>,
}

// It picks the nearest way to each fact. Each step counts 1, plus `cost_weight` times its cost.
pub fn RelaxedPlan.new(task: Task, cost_weight: u16 = 1) -> RelaxedPlan {
  claim never panics
  claim result.fits(task)

  RelaxedPlan {
    relaxation: Relaxation(task, :sum),
    costs: task.operators.map(operator => Size(Int(operator.cost) * cost_weight + 1)),
    is_chosen: List.filled(task.operators.size, false),
    needed: [],
  }
}

// Returns the number of steps in a relaxed plan from this state, or none if it's a dead end.
pub fn RelaxedPlan.estimate(edit self, task: Task, state: [u64]) -> Size? {
  proved require @fits(task) and state.size == task.start.size
  claim never panics
  claim terminates
  claim @fits(task)
  claim if result is none { task.is_dead_end(state) }

  if not @relaxation.explore(task, state, @costs) { return none }

  var length: Size = 0
  @is_chosen.fill(false)
  @needed.extend(task.goal)
  while @needed.pop() is some(fact) {
    invariant @is_chosen.size == task.operators.size and @relaxation.has_reached(@needed)
    invariant length == @is_chosen.count(is_chosen => is_chosen)
    decreases (task.operators.size - length, @needed.size)

    if states.holds(state, fact) { continue }
    supporter = @relaxation.supporters[fact]
    if @is_chosen[supporter] { continue }
    @is_chosen[supporter] = true
    length += 1
    @needed.extend(task.operators[supporter].requires)
  }

  length
}

// Whether the last estimate's plan uses this operator, which makes it worth trying early.
pub fn RelaxedPlan.favors(self, operator: Size) -> Bool { @is_chosen[operator] }

// Whether it was made for this task.
pub spec fn RelaxedPlan.fits(self, task: Task) -> Bool {
  @relaxation.fits(task)
    and @needed.size == 0
    and @costs.size == task.operators.size
    and @is_chosen.size == task.operators.size
}
