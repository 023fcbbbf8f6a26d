// Works back from a goal, and finds the facts that may have to be brought about, with the actions
// that add them. No other action can help, as nothing requires a fact to be absent.
part of catalog

// Each round can drop actions, and so leave more facts that nothing removes. It reads all the
// relevant actions again, so there's a limit.
const most_rounds = 8

data Relevant<Fact: Key + Copy + Owned> {
  facts: Set<Fact> = Set(),
  positions: Set<Size> = Set(),
  removed: Set<Fact> = Set(),  // The facts of the start that those actions remove.
  assumed: Set<Fact> = Set(),  // Those that were needed when nothing was known to remove them.
}

// A fact that holds at the start only stays if one of the actions that are found removes it. So an
// action that's skipped, or that doesn't matter, can't make others matter.
//
// The first round keeps every needed fact that's `at_risk`, and each later one keeps just those
// that the last round's actions remove. Starting with none at risk would be right at once, but
// gives another task. It numbers the facts in another order, and drops any that are only removed on
// the way to getting them again. That changes which plan a caller gets, and in how many states, so
// it's only the last resort, for when the rounds would take too long.
fn Catalog.relevant_to(
  self,
  start: Set<Fact>,
  goal: [Fact],
  skipped: Set<Size>,
  at_risk: Set<Fact>,
) -> Relevant<Fact> {
  claim never panics
  claim terminates
  claim result.is_complete(@actions, start, goal, skipped)

  var found = @work_back(start, goal, skipped, at_risk)
  for _ in 0..most_rounds {
    if found.facts.all(fact => not start.has(fact) or found.removed.has(fact)) { return found }
    found = @work_back(start, goal, skipped, found.removed)
  }

  @work_back(start, goal, skipped, Set())
}

// It leaves out the actions at the `skipped` positions. It takes a fact of the start to hold for
// good, unless that's `at_risk` or it finds an action that removes it.
fn Catalog.work_back(
  self,
  start: Set<Fact>,
  goal: [Fact],
  skipped: Set<Size>,
  at_risk: Set<Fact>,
) -> Relevant<Fact> {
  claim never panics
  claim terminates
  claim result.is_complete(@actions, start, goal, skipped)

  var found = Relevant<Fact> {}, done = 0
  found.need(goal, start, at_risk)
  while done < found.facts.size {
    invariant 0 <= done <= found.facts.size and found.covers(@actions, start, goal)
    invariant has_adders(found.positions.keys(), skipped, @actions, found.facts, done)
    decreases Size.largest() - done

    spec fact = found.facts.key_at(done)
    if @adders.get(found.facts.key_at(done)) is some(adders) {
      for at, position in adders {
        invariant done < found.facts.size and found.facts.key_at(done) == fact
        invariant found.covers(@actions, start, goal)
        invariant has_adders(found.positions.keys(), skipped, @actions, found.facts, done)
        invariant every earlier in adders[..at] {
          found.positions.has(earlier) or skipped.has(earlier)
        }

        if skipped.has(position) or not found.positions.add(position) { continue }
        action = @tidy_action(position)
        found.note_removal(action.removes, start)
        found.need(action.requires, start, at_risk)
      }
    }

    done += 1
  }

  found
}

fn Relevant.need(edit self, needed: [Fact], start: Set<Fact>, at_risk: Set<Fact>) {
  proved require @is_consistent(start)
  claim never panics
  claim @is_consistent(start) and @extends(old self) and @has_all(needed)

  for fact in needed {
    if not start.has(fact) or at_risk.has(fact) or @removed.has(fact) {
      @facts.add(fact)
    } else {
      @assumed.add(fact)
    }
  }
}

fn Relevant.note_removal(edit self, removes: [Fact], start: Set<Fact>) {
  proved require @is_consistent(start)
  claim never panics
  claim @is_consistent(start) and @extends(old self) and are_noted(removes, @removed, start)

  for fact in removes {
    if start.has(fact) and @removed.add(fact) and @assumed.has(fact) { @facts.add(fact) }
  }
}

spec fn Relevant.is_consistent(self, start: Set<Fact>) -> Bool {
  every fact in @assumed {
    start.has(fact) and (@facts.has(fact) or not @removed.has(fact))
  }
}

spec fn Relevant.has_all(self, needed: [Fact]) -> Bool {
  every fact in needed { @facts.has(fact) or @assumed.has(fact) }
}

// Whether it has the same actions, and has lost nothing else.
spec fn Relevant.extends(self, earlier: Relevant<Fact>) -> Bool {
  identical(@positions, earlier.positions)
    and (every fact in earlier.facts { @facts.has(fact) })
    and (every fact in earlier.removed { @removed.has(fact) })
    and (every fact in earlier.assumed { @assumed.has(fact) })
    and @facts.size >= earlier.facts.size
    and every number in 0..earlier.facts.size {
      @facts.key_at(number) == earlier.facts.key_at(number)
    }
}

// Whether it has taken in the goal, and what each of its actions requires and removes.
spec fn Relevant.covers<Fact: Key + Copy + Owned, Name: Copy + Owned>(
  self,
  actions: [Action<Name, Fact>],
  start: Set<Fact>,
  goal: [Fact],
) -> Bool {
  @is_consistent(start) and @has_all(goal) and every position in @positions {
    position < actions.size
      and @has_all(actions[position].requires)
      and are_noted(actions[position].removes, @removed, start)
  }
}

spec fn Relevant.is_complete<Fact: Key + Copy + Owned, Name: Copy + Owned>(
  self,
  actions: [Action<Name, Fact>],
  start: Set<Fact>,
  goal: [Fact],
  skipped: Set<Size>,
) -> Bool {
  @covers(actions, start, goal)
    and has_adders(@positions.keys(), skipped, actions, @facts, @facts.size)
}
