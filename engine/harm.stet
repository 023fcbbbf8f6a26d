// Finds what a part's plan may have taken from the other parts. They can still get any other fact
// of that part for themselves, such as a tool that its plan did without.
part of parts

// The facts that a plan has used up, and all within its part that would follow from them.
pub type Harm {
  pub readonly facts: Set<Size>,
  operators: Set<Size>,  // Those that require one of the facts, or remove one that's in the goal.
}

pub fn Harm.new(piece: Part, task: Task, links: Links, world: State, after: State) -> Harm {
  proved require links.fits(task) and piece.is_closed(task, world)
  proved require world.size == task.start.size and after.size == task.start.size
  claim never panics
  claim terminates
  claim result.is_complete(piece, task, world, after)

  lost = piece.facts.filter(fact => states.holds(world, fact) and not states.holds(after, fact))
  var harm = Harm { facts: lost, operators: Set() }, done = 0
  while done < harm.facts.size {
    invariant 0 <= done <= harm.facts.size and harm.is_spreading(piece, task, world, after)
    invariant every at in 0..done { harm.has_followed(piece, task, harm.facts.key_at(at)) }
    decreases Size.largest() - done

    fact = harm.facts.key_at(done)
    proof users_are_listed(task, fact)
    harm.spread(piece, task, world, after, task.users[fact])

    // If another part undid this goal fact, there might be no way to get it again.
    if links.goal.has(fact) { harm.spread(piece, task, world, after, links.removers[fact]) }
    prove harm.has_followed(piece, task, fact) and harm.facts.key_at(done) == fact
    done += 1
  }

  harm
}

// Takes in those of these operators that are the part's, and what they add.
fn Harm.spread(edit self, piece: Part, task: Task, world: State, after: State, numbers: [Size]) {
  proved require piece.is_closed(task, world) and after.size == task.start.size
  proved require @is_spreading(piece, task, world, after)
  claim never panics
  claim @is_spreading(piece, task, world, after) and @extends(old self)
  claim every number in numbers { @operators.has(number) or not piece.operators.has(number) }

  for at, number in numbers {
    invariant @is_spreading(piece, task, world, after) and @extends(old self)
    invariant every done in numbers[..at] { @operators.has(done) or not piece.operators.has(done) }

    if not piece.operators.has(number) or not @operators.add(number) { continue }
    add_unsettled(edit @facts, task, after, task.operators[number].adds)
  }
}
