// Holds a task's cheapest known plan and a floor under its cost, and brings them together a state
// at a time. It never looks at the budget, so a larger one only carries on where a smaller one
// stops.
import ./detours
import ./search { Price, Resumable, Sweep, price, visits }
import ./task { Route, Task }

pub type Refiner {
  pub readonly task: Task,
  pub readonly plan: List<Size>,
  pub readonly cost: Price,
  pub readonly floor: Price,
  cheapest: Resumable,   // Raises the floor, and ends with a cheapest plan.
  sweep: Sweep? = none,  // Finds cheaper plans meanwhile. It's only made if it gets a turn.
  is_sweeps_turn: Bool = false,
}
  claim @task.is_plan(@task.start, @plan) and @cost == @task.cost_of(@plan)
  claim @task.is_lower_bound(@task.start, @floor) and @floor <= @cost
  claim @cheapest.fits(@task) and if @sweep is some(sweep) { sweep.fits(@task) }
  claim if @cheapest.floor() is some(floor) { floor <= @floor } else { @floor == @cost }

pub fn Refiner.new(take task: Task, take plan: List<Size>, cost: Price) -> Refiner {
  proved require task.is_plan(task.start, plan) and cost == task.cost_of(plan)
  claim never panics
  claim terminates
  claim result.task == old task and result.cost <= cost and visits() == 0

  cheapest = Resumable(task)
  var best = plan, least: Price = cost
  floor = catch_up(task, cheapest, edit best, edit least)
  Refiner { task, plan: best, cost: least, floor, cheapest }
}

// Whether there may be a cheaper plan than its own.
pub fn Refiner.has_a_gap(self) -> Bool { @floor < @cost }

// Whether the cheapest mode's search has ended, so that there's nothing more to learn.
pub fn Refiner.is_finished(self) -> Bool { @cheapest.floor() is none }

// Visits one state. The two searches take turns, unless the sweep has nothing left to find.
pub fn Refiner.advance(edit self) {
  proved require not @is_finished()
  claim never panics
  claim terminates
  claim @is_no_worse_than(old self) and visits() == 1

  if replace(edit @is_sweeps_turn, not @is_sweeps_turn) and @has_a_gap() {
    if @sweep is none { @sweep = Sweep(@task) }
    edit sweep = @sweep else never
    match sweep.advance(@task, @cost) {
      :plan(steps) => return @offer(detours.remove(@task, steps))
      :nothing => return
      :exhausted => {}
    }
  }

  @cheapest.advance(@task)
  @floor = max(@floor, catch_up(@task, @cheapest, edit @plan, edit @cost))
}

// Takes a plan in place of its own, if that's cheaper.
pub fn Refiner.offer(edit self, take plan: List<Size>) {
  proved require @task.is_plan(@task.start, plan)
  claim never panics
  claim @is_no_worse_than(old self)

  if price(@task, plan) is some(cost) and cost < @cost {
    @plan = plan
    @cost = cost
  }
}

// Takes a floor that was found some other way, if that's higher.
pub fn Refiner.raise_floor(edit self, floor: Price) {
  proved require @task.is_lower_bound(@task.start, floor)
  claim never panics
  claim @is_no_worse_than(old self)

  @floor = max(@floor, floor)
}

// Takes the search's plan if it has ended, and returns the floor that it has come to.
fn catch_up(task: Task, cheapest: Resumable, edit plan: List<Size>, edit cost: Price) -> Price {
  proved require cheapest.fits(task)
    and task.is_plan(task.start, plan)
    and cost == task.cost_of(plan)
  claim never panics
  claim terminates
  claim task.is_plan(task.start, plan) and cost == task.cost_of(plan) and cost <= old cost
  claim task.is_lower_bound(task.start, result) and result == (cheapest.floor() else cost)

  if cheapest.floor() is some(floor) { return Price(floor) }

  // Even a needless free step stays, since it may settle something that other parts require.
  plan = cheapest.plan() else never
  cost = price(task, plan) else never
  cost
}

pub spec fn Refiner.is_no_worse_than(self, earlier: Refiner) -> Bool {
  @task == earlier.task and @cost <= earlier.cost and @floor >= earlier.floor
}
