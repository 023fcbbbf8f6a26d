// Why the parts' floors add up to a floor for the whole task.
part of split

spec fn Splitter.fits(self, task: Task) -> Bool {
  @links.fits(task) and @turns.size == task.operators.size
}

// Whether plans from one world cost more than the cheapest from another, by any floor of a part.
spec fn passes_on(task: Task, from: [u64], to: [u64], small: Task) -> Bool {
  opaque

  every bound: Bound {
    if small.is_lower_bound(small.start, bound.cost) { carries_bounds(task, from, to, bound.cost) }
  }
}

pub spec fn Share.is_sound(self, task: Task, known: Jobs) -> Bool {
  @job < known.size
    and are_below(@steps, task.operators.size)
    and @floor <= @cost
    and known.key_at(@job).is_lower_bound(known.key_at(@job).start, @floor)
    and passes_on(task, @from, @to, known.key_at(@job))
}

spec fn world_before(shares: [Share], at: Int, task: Task) -> [u64] {
  if 0 < at <= shares.size { shares[at - 1].to } else { task.start }
}

pub spec fn are_sound(shares: [Share], task: Task, known: Jobs) -> Bool {
  every at, share in shares {
    share.is_sound(task, known) and share.from == world_before(shares, at, task)
  }
}
