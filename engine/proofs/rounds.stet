// Why each round can be paid for, and why the rounds end. No fact's progress is more than its
// distance, so a fact that holds has none. No operator makes more progress than it has left to pay
// with, and each round charges at least one.
part of lower_bound

// Whether it was made for this task, and is ready for any state.
pub spec fn LowerBound.fits(self, task: Task) -> Bool { @has_room_for(task) and @queue.size == 0 }

spec fn LowerBound.has_room_for(self, task: Task) -> Bool {
  @relaxation.fits(task)
    and @relaxation.combine == :farthest
    and @unspent.size == task.operators.size
    and @progress.of.size == task.adders.size
    and @charges.of.size == task.operators.size
}

// `popped` is a fact that has left the queue, but hasn't been followed yet.
spec fn LowerBound.is_measuring(self, task: Task, popped: Size?) -> Bool {
  @has_room_for(task)
    and (every lead in @queue.items() {
      lead.fact < task.adders.size and lead.progress <= @progress.of[lead.fact]
    })
    and every fact in 0..task.adders.size {
      @progress.of[fact] <= @relaxation.distances[fact]
        and (popped == fact
          or (any lead in @queue.items() {
            lead.fact == fact and lead.progress == @progress.of[fact]
          })
          or every number in task.adders[fact] { @can_pay(task, number, fact) })
    }
}

// Whether what's left of an operator's cost covers the progress that it makes by adding a fact.
spec fn LowerBound.can_pay(self, task: Task, number: Size, fact: Size) -> Bool {
  number < task.operators.size
    and is_within(@progress.of, fact, task.operators[number].requires, at(@unspent, number))
}

// A fact is only queued when its progress rises.
spec fn LowerBound.work_left(self) -> Int {
  @progress.of.sum(progress => Size.largest() - progress) + @queue.size
}

// With no charges, the facts that have progress would be a barrier around the target.
proof fn a_round_charges_something(
  task: Task,
  state: [u64],
  progress: List<Size>,
  charges: Amounts,
  target: Size,
) {
  require progress_is_at_most(progress, state, 0),
    charges_cover_progress(task, progress, charges.of)
  require is_attainable(task, state, target), at(progress, target) > 0
  claim charges.nonzero.size > 0

  prove if charges.nonzero.size == 0 { is_barrier(task, state, progress) }
}

spec fn are_in_goal(targets: Heap<Target>, task: Task) -> Bool {
  every target in targets.items() { target.position < task.goal.size }
}
