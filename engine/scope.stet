// Makes the task for a goal, and keeps what that took to learn. Blame asks about many smaller goals
// from the same start, and their tasks are made without working it all out again.
part of catalog

pub type Scope<Name: Copy + Owned, Fact: Key + Copy + Owned> {
  pub readonly catalog: read Catalog<Name, Fact>,
  pub readonly start: read Set<Fact>,
  pub readonly task: Task,
  relevant: Relevant<Fact>,
  out_of_reach: OutOfReach<Fact>,
}
  claim @out_of_reach.is_true_of(@catalog.actions, @start)

// Facts that couldn't hold from some start even if nothing were ever removed, and the positions of
// actions that couldn't run.
data OutOfReach<Fact: Key + Copy + Owned> { facts: Set<Fact> = Set(), actions: Set<Size> = Set() }

// Its task is just the one that there would be if the actions that can never run weren't declared.
pub fn Scope.new(
  catalog: Catalog<Name, Fact>,
  start: Set<Fact>,
  goal: [Fact],
) -> Scope<Name, Fact> {
  from catalog, start
  claim never panics
  claim terminates
  claim identical(result.catalog, catalog) and identical(result.start, start)
  claim is_task_for(result.task, catalog.actions, start, goal)

  var relevant = catalog.relevant_to(start, goal, Set(), catalog.removable)
  var task = catalog.task_of(relevant, start, goal, OutOfReach {})
  out_of_reach = catalog.out_of_reach_in(task, relevant.facts, start, goal)
  if not out_of_reach.actions.is_empty() {
    relevant = catalog.relevant_to(start, goal, out_of_reach.actions, relevant.removed)
    task = catalog.task_of(relevant, start, goal, out_of_reach)
  }

  Scope { catalog, start, task, relevant, out_of_reach }
}

// Returns the task for some of its goal.
pub fn Scope.task_for(self, facts: [Fact]) -> Task {
  claim never panics
  claim terminates
  claim is_task_for(result, @catalog.actions, @start, facts)

  relevant = @catalog.work_back(@start, facts, @out_of_reach.actions, @relevant.removed)
  @catalog.task_of(relevant, @start, facts, @out_of_reach)
}

// Returns a fact's number in its task, unless the task has left it out.
pub fn Scope.number_of(self, fact: Fact) -> Size? { @relevant.facts.position(fact) }

// Whether a goal fact couldn't hold even if nothing were ever removed.
pub fn Scope.is_out_of_reach(self, fact: Fact) -> Bool {
  claim never panics
  claim terminates
  claim if result { @rules_out([fact]) }

  proof it_is_unreachable(@out_of_reach, @catalog.actions, @start)
  @out_of_reach.facts.has(fact)
}

fn Catalog.out_of_reach_in(
  self,
  task: Task,
  facts: Set<Fact>,
  start: Set<Fact>,
  goal: [Fact],
) -> OutOfReach<Fact> {
  proved require mirrors(task, @actions, facts, goal, Set<Size>()) and starts_at(task, facts, start)
  claim never panics
  claim terminates
  claim result.is_true_of(@actions, start)

  var reach = Relaxation(task, :farthest), found = OutOfReach<Fact> {}
  _ = reach.explore(task, task.start, List.filled(task.operators.size, Size(0)))
  for number in 0..facts.size {
    invariant lists_unreached(found.facts, facts, reach.distances, number)

    if not reach.reaches(number) { found.facts.add(facts.key_at(number)) }
  }

  for at, operator in task.operators {
    invariant lists_unreached(found.facts, facts, reach.distances, facts.size)
    invariant lists_stuck(found.actions, task, reach.distances, at)

    if not operator.requires.all(number => reach.reaches(number)) {
      found.actions.add(operator.source)
    }
  }

  proof it_is_out_of_reach(found, task, @actions, facts, start, goal, reach.distances)
  found
}

// Whether these facts can never all hold at once, from its start.
pub spec fn Scope.rules_out(self, facts: [Fact]) -> Bool {
  is_impossible(@catalog.actions, @start, facts)
}
