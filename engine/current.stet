// Finds the actions that a caller's current steps stand for.
part of catalog

// Returns the position of the first action that's like a step in all but its name.
fn Catalog.position_of(self, step: Action<Name, Fact>) -> Size? {
  // Such an action is listed under each fact that it adds, so the shortest of those lists will do.
  rarest = step.adds.min_by(fact => @adders.get(fact)?.size else 0)
    else return @actions.find_where(action => are_alike(action, step))

  adders = try @adders.get(rarest)
  adders.first_where(position => are_alike(@actions[position], step))
}
