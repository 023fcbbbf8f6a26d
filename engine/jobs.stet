// The parts that the best mode has met, each with all that its searches have found so far.
import ./detours
import ./parts { Part, Subtask }
import ./refiner { Refiner }
import ./search { price, visits }
import ./states { State }
import ./task { Task, are_below }

pub data Job {
  refiner: Refiner,
  // The part's facts that other operators require, by the whole task's numbers.
  shared: List<Size>,
}

// A job is found by its part's task, and keeps its position for good.
pub type Jobs = Map<Task, Job>

// For each operator of the whole task, the turns at which a plan takes it.
pub type Turns = List<List<Size>>

pub fn turns_in(task: Task, plan: [Size]) -> Turns {
  proved require are_below(plan, task.operators.size)
  claim never panics
  claim result.size == task.operators.size

  var turns = List.filled(task.operators.size, List<Size>())
  for turn, step in plan { turns[step].push(turn) }
  turns
}

// Returns the position of a part's job, which it gives the steps that the whole plan takes in that
// part. Those should be a plan for it. That's checked and not proved, so it may return none.
pub fn find(
  edit jobs: Jobs,
  task: Task,
  turns: Turns,
  world: State,
  piece: Part,
  subtask: Subtask,
) -> Size? {
  proved require are_for(jobs, task) and turns.size == task.operators.size
  proved require world.size == task.start.size
    and subtask.mirrors(task, world)
    and piece.is_closed(task, world)
  claim never panics
  claim terminates
  claim are_for(jobs, task) and extend(jobs, old jobs) and visits() == 0
  claim if result is some(at) { at < jobs.size and jobs.key_at(at) == subtask.task }

  small = subtask.task
  plan = try detours.what_still_runs(small, small.start, steps_within(small, turns))
  lean = detours.remove(small, plan)
  if jobs.position(small) is some(at) {
    jobs.value_at(at).refiner.offer(lean)
    return at
  }

  refiner = Refiner(small, lean, try price(small, lean))
  jobs[small] = Job { refiner, shared: piece.shared_facts(task, world) }
  jobs.size - 1
}

fn steps_within(small: Task, turns: Turns) -> List<Size> {
  proved require every operator in small.operators { operator.source < turns.size }
  claim never panics
  claim are_below(result, small.operators.size)

  var taken = List<(Size, Size)>()
  for number, operator in small.operators {
    invariant every pair in taken { pair.1 < small.operators.size }

    taken += turns[operator.source].map(turn => (turn, Size(number)))
  }

  taken.sort()
  taken.map(((_, number)) => number)
}

// Visits up to this many states for a job that has shared facts. Returns false if the budget ends
// first.
pub fn Job.try_out(edit self, allowed: Size, edit budget: Size) -> Bool {
  claim never panics
  claim terminates
  claim @refiner.is_no_worse_than(old @refiner)
  claim budget <= old budget and visits() == old budget - budget

  if @shared.is_empty() { return true }
  for _ in 0..allowed {
    if not @refiner.has_a_gap() { break }
    if budget == 0 { return false }
    budget -= 1
    @refiner.advance()
  }

  true
}

// Returns its plan, as steps of the whole task.
pub fn Job.steps(self, task: Task) -> List<Size> {
  proved require is_part_of(@refiner.task, task)
  claim never panics
  claim are_below(result, task.operators.size)

  proof detours.a_plan_uses_operators(@refiner.task, @refiner.task.start, @refiner.plan)
  @refiner.plan.map(step => @refiner.task.operators[step].source)
}

// Returns the shared facts that its plan leaves unsettled.
pub fn Job.unsettled(self, task: Task) -> List<Size> {
  proved require is_part_of(@refiner.task, task)
  claim never panics

  added = Set.of(@steps(task).flat_map(step => task.operators[step].adds))
  @shared.filter(fact => not added.has(fact))
}

pub fn Job.stands_alone(self, task: Task) -> Bool {
  proved require is_part_of(@refiner.task, task)
  claim never panics

  @unsettled(task).is_empty()
}

pub spec fn is_part_of(small: Task, task: Task) -> Bool {
  every operator in small.operators { operator.source < task.operators.size }
}

pub spec fn are_for(jobs: Jobs, task: Task) -> Bool {
  every at in 0..jobs.size {
    jobs.value_at(at).refiner.task == jobs.key_at(at) and is_part_of(jobs.key_at(at), task)
  }
}

pub spec fn extend(jobs: Jobs, earlier: Jobs) -> Bool {
  jobs.size >= earlier.size and every at in 0..earlier.size {
    jobs.key_at(at) == earlier.key_at(at)
      and jobs.value_at(at).refiner.is_no_worse_than(earlier.value_at(at).refiner)
  }
}
