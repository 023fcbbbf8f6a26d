// Why the parts' floors add up to a floor for the whole task.
part of split

spec fn Splitter.fits(self, task: Task, known: Jobs) -> Bool {
  @walk.fits(task)
    and @turns.size == task.operators.size
    and jobs.are_for(known, task)
    and every _, found in @tried { are_below(found, known.size) }
}

// Whether plans from one world cost more than the cheapest from another, by any floor of a part.
spec fn passes_on(task: Task, from: [u64], to: [u64], small: Task) -> Bool {
  opaque

  every bound: Bound {
    if small.is_lower_bound(small.start, bound.cost) { carries_bounds(task, from, to, bound.cost) }
  }
}

pub spec fn Share.is_sound(self, task: Task, known: Jobs) -> Bool {
  @job < known.size
    and are_below(@steps, task.operators.size)
    and are_below(@seeds, known.size)
    and @floor <= known.value_at(@job).refiner.floor
    and known.value_at(@job).refiner.cost <= @cost
    and passes_on(task, @from, @to, known.key_at(@job))
}

spec fn world_before(shares: [Share], at: Int, task: Task) -> [u64] {
  if 0 < at <= shares.size { shares[at - 1].to } else { task.start }
}

pub spec fn are_sound(shares: [Share], task: Task, known: Jobs) -> Bool {
  every at, share in shares {
    share.is_sound(task, known) and share.from == world_before(shares, at, task)
  }
}

proof fn a_part_passes_on(subtask: Subtask, task: Task, world: [u64], after: [u64]) {
  require subtask.mirrors(task, world), subtask.finishes(task, world, after)
  require subtask.origin.stands_alone(task, world, after), after.size == world.size
  claim passes_on(task, world, after, subtask.task)

  prove every bound: Bound {
    if subtask.task.is_lower_bound(subtask.task.start, bound.cost) {
      carries_bounds(task, world, after, bound.cost)
    }
  } by {
    parts.a_part_can_go_first(subtask, task, world, after, bound.cost)
  }
}

pub proof fn floors_add_up(shares: [Share], task: Task, known: Jobs, at: Int) {
  require jobs.are_for(known, task), are_sound(shares, task, known), 0 <= at <= shares.size
  claim task.is_lower_bound(world_before(shares, at, task), shares[at..].sum(share => share.floor))
  decreases shares.size - at

  if at == shares.size { return }

  share = shares[at]
  small = known.key_at(share.job)
  spec own = Bound { cost: share.floor }
  floors_add_up(shares, task, known, at + 1)
  prove small.is_lower_bound(small.start, own.cost)
}
