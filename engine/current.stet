// Turns the steps that a caller has left into a plan for a task, if they still work.
part of catalog

// Returns the positions of the actions that the steps stand for. If the steps don't work, it's as
// if there were no steps.
pub fn Catalog.positions_if_working(
  self,
  steps: [Action<Name, Fact>],
  start: [Fact],
  goal: [Fact],
) -> List<Size> {
  claim never panics
  claim terminates
  claim if still_work(steps, @actions, Set.of(start), goal) {
    are_positions_for(result, steps, @actions)
  } else {
    result.is_empty()
  }

  // Most calls have none, and shouldn't pay for another copy of the world.
  if steps.is_empty() or not reaches(steps, start, goal) { return [] }

  var positions = List<Size>()
  for turn, step in steps {
    invariant are_positions_for(positions, steps[..turn], @actions)

    positions.push(@position_of(step) else return [])
  }

  positions
}

// Returns the position of the first action that means the same as a step.
fn Catalog.position_of(self, step: Action<Name, Fact>) -> Size? {
  claim never panics
  claim terminates
  claim if result is some(position) {
    position < @actions.size and mean_the_same(@actions[position], step)
  } else {
    every action in @actions { not mean_the_same(action, step) }
  }

  meaning = meaning_of(step)
  prove every action in @actions { meaning.is_of(action) == mean_the_same(action, step) }

  // Such an action is listed under each fact that it adds, so the shortest of those lists will do.
  rarest = step.adds.min_by(fact => @adders.get(fact)?.size else 0)
    else return @actions.find_where(action => meaning.fits(action))

  prove every action in @actions { action.adds.has(rarest) or not mean_the_same(action, step) }
  adders = try @adders.get(rarest)
  adders.first_where(position => meaning.fits(@tidy_action(position)))
}

// Returns a task's operators for the actions at these positions. It skips the actions that the task
// has left out, since no plan needs those.
pub fn operators_for(task: Task, positions: [Size]) -> List<Size> {
  proved require is_in_order(task)
  claim never panics
  claim terminates
  claim result == numbers_for(task, positions) and are_below(result, task.operators.size)

  positions.filter_map(position => operator_for(task, position))
}

fn operator_for(task: Task, position: Size) -> Size? {
  proved require is_in_order(task)
  claim never panics
  claim terminates
  claim result == number_for(task, position)

  number = task.operators.partition_point(operator => operator.source < position)
  if task.operators.get(number)?.source == position { number } else { none }
}
