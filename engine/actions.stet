// What an action is, and what it means for a sequence of them to reach a goal.

// Looking through a list of up to this size is quicker than making a Set of it.
const short_list = 16

// Something that can be done once all the facts in `requires` hold. It takes away `removes` and
// then makes `adds` hold, so a fact that's in both lists holds afterward.
pub data Action<Name: Copy + Owned, Fact: Key + Copy + Owned> {
  name: Name,
  requires: List<Fact> = [],
  adds: List<Fact> = [],
  removes: List<Fact> = [],
  cost: u32 = 1,
}

pub fn Action.can_run(self, world: Set<Fact>) -> Bool {
  claim never panics
  claim terminates
  claim result == every fact in @requires { world.has(fact) }

  @requires.all(fact => world.has(fact))
}

// Makes the action's changes to the world, whether or not it can run there.
pub fn Action.apply(self, edit world: Set<Fact>) {
  claim never panics
  claim terminates
  claim every fact: Fact {
    world.has(fact) == (@adds.has(fact) or ((old world).has(fact) and not @removes.has(fact)))
  }

  for fact in @removes { world.swap_remove(fact) }
  for fact in @adds { world.add(fact) }
}

// Returns a copy that lists each fact just where it first comes, unless that would be no different.
pub fn without_repeats<Name: Copy + Owned, Fact: Key + Copy + Owned>(
  action: Action<Name, Fact>,
) -> Action<Name, Fact>? {
  claim never panics
  claim terminates
  claim if result is some(tidy) { mean_the_same(tidy, action) }

  if not (has_repeats(action.requires) or has_repeats(action.adds) or has_repeats(action.removes)) {
    return none
  }

  Meaning { requires, adds, removes, cost } = meaning_of(action)
  Action {
    name: action.name,
    requires: requires.keys(),
    adds: adds.keys(),
    removes: removes.keys(),
    cost,
  }
}

fn has_repeats<Fact: Key + Copy + Owned>(facts: [Fact]) -> Bool {
  claim never panics
  claim terminates

  if facts.size > short_list { return Set.of(facts).size < facts.size }
  for at, fact in facts {
    if facts[..at].has(fact) { return true }
  }

  false
}

// What an action means, which leaves out its name, and the order and repeats in its lists.
pub data Meaning<Fact: Key + Copy + Owned> {
  requires: Set<Fact>,
  adds: Set<Fact>,
  removes: Set<Fact>,
  cost: u32,
}

pub fn meaning_of<Name: Copy + Owned, Fact: Key + Copy + Owned>(
  action: Action<Name, Fact>,
) -> Meaning<Fact> {
  claim never panics
  claim result.is_of(action)

  Meaning {
    requires: Set.of(action.requires),
    adds: Set.of(action.adds),
    removes: Set.of(action.removes),
    cost: action.cost,
  }
}

pub fn Meaning.fits<Fact: Key + Copy + Owned, Name: Copy + Owned>(
  self,
  action: Action<Name, Fact>,
) -> Bool {
  claim never panics
  claim terminates
  claim result == @is_of(action)

  @cost == action.cost
    and lists_just(action.adds, @adds)
    and lists_just(action.requires, @requires)
    and lists_just(action.removes, @removes)
}

fn lists_just<Fact: Key + Copy + Owned>(list: [Fact], facts: Set<Fact>) -> Bool {
  claim never panics
  claim terminates
  claim result == has_just(list, facts)

  if facts.is_empty() { return list.is_empty() }
  if not list.all(fact => facts.has(fact)) { return false }
  if facts.size > short_list {
    Set.of(list).has_all(facts)
  } else {
    facts.all(fact => list.has(fact))
  }
}

// Returns true if each step can run when its turn comes, and the goal holds after the last one.
pub fn reaches<Name: Copy + Owned, Fact: Key + Copy + Owned>(
  steps: [Action<Name, Fact>],
  start: [Fact],
  goal: [Fact],
) -> Bool {
  claim result == is_plan(steps, Set.of(start), goal)

  var world = Set.of(start)
  for turn, step in steps {
    invariant every fact: Fact {
      world.has(fact) == holds_after(steps, turn, Set.of(start), fact)
    }

    invariant every earlier in 0..turn {
      all_hold_after(steps, earlier, Set.of(start), steps[earlier].requires)
    }

    if not step.can_run(world) { return false }
    step.apply(edit world)
  }

  goal.all(fact => world.has(fact))
}

// The package's claims are written in these terms.

// Whether no sequence of these actions reaches the goal.
pub spec fn is_impossible<Name: Copy + Owned, Fact: Key + Copy + Owned>(
  actions: [Action<Name, Fact>],
  start: Set<Fact>,
  goal: [Fact],
) -> Bool {
  opaque

  every steps: List<Action<Name, Fact>> {
    not (are_from(steps, actions) and is_plan(steps, start, goal))
  }
}

// Whether every sequence of these actions that reaches the goal costs at least this much.
pub spec fn is_lower_bound<Name: Copy + Owned, Fact: Key + Copy + Owned>(
  actions: [Action<Name, Fact>],
  start: Set<Fact>,
  goal: [Fact],
  bound: Int,
) -> Bool {
  opaque

  every steps: List<Action<Name, Fact>> {
    if are_from(steps, actions) and is_plan(steps, start, goal) { bound <= cost_of(steps) }
  }
}

pub spec fn are_from<Name: Copy + Owned, Fact: Key + Copy + Owned>(
  steps: [Action<Name, Fact>],
  actions: [Action<Name, Fact>],
) -> Bool {
  every step in steps {
    any action in actions { identical(action, step) }
  }
}

// Whether some steps reach the goal, and each has an action to stand for.
pub spec fn still_work<Name: Copy + Owned, Fact: Key + Copy + Owned>(
  steps: [Action<Name, Fact>],
  actions: [Action<Name, Fact>],
  start: Set<Fact>,
  goal: [Fact],
) -> Bool {
  is_plan(steps, start, goal) and every step in steps {
    any action in actions { mean_the_same(action, step) }
  }
}

// Whether they have the same cost and the same facts in each list, whatever their order or repeats.
pub spec fn mean_the_same<Name: Copy + Owned, Fact: Key + Copy + Owned>(
  action: Action<Name, Fact>,
  step: Action<Name, Fact>,
) -> Bool {
  action.cost == step.cost
    and have_same_facts(action.requires, step.requires)
    and have_same_facts(action.adds, step.adds)
    and have_same_facts(action.removes, step.removes)
}

spec fn have_same_facts<Fact: Key + Copy + Owned>(a: [Fact], b: [Fact]) -> Bool {
  every fact: Fact { a.has(fact) == b.has(fact) }
}

pub spec fn Meaning.is_of<Fact: Key + Copy + Owned, Name: Copy + Owned>(
  self,
  action: Action<Name, Fact>,
) -> Bool {
  @cost == action.cost
    and has_just(action.requires, @requires)
    and has_just(action.adds, @adds)
    and has_just(action.removes, @removes)
}

spec fn has_just<Fact: Key + Copy + Owned>(list: [Fact], facts: Set<Fact>) -> Bool {
  every fact: Fact { list.has(fact) == facts.has(fact) }
}

pub spec fn cost_of<Name: Copy + Owned, Fact: Key + Copy + Owned>(
  steps: [Action<Name, Fact>],
) -> Int {
  steps.sum(step => Int(step.cost))
}

pub spec fn is_plan<Name: Copy + Owned, Fact: Key + Copy + Owned>(
  steps: [Action<Name, Fact>],
  start: Set<Fact>,
  goal: [Fact],
) -> Bool {
  (every turn, step in steps { all_hold_after(steps, turn, start, step.requires) })
    and all_hold_after(steps, steps.size, start, goal)
}

pub spec fn all_hold_after<Name: Copy + Owned, Fact: Key + Copy + Owned>(
  steps: [Action<Name, Fact>],
  count: Int,
  start: Set<Fact>,
  facts: [Fact],
) -> Bool {
  every fact in facts { holds_after(steps, count, start, fact) }
}

// Whether a fact holds after the first `count` steps.
pub spec fn holds_after<Name: Copy + Owned, Fact: Key + Copy + Owned>(
  steps: [Action<Name, Fact>],
  count: Int,
  start: Set<Fact>,
  fact: Fact,
) -> Bool {
  if not 0 < count <= steps.size { return start.has(fact) }
  last = steps[count - 1]
  last.adds.has(fact) or (holds_after(steps, count - 1, start, fact) and not last.removes.has(fact))
}

// Whether the steps stop being a plan if any one of them is left out.
pub spec fn needs_every_step<Name: Copy + Owned, Fact: Key + Copy + Owned>(
  steps: [Action<Name, Fact>],
  start: Set<Fact>,
  goal: [Fact],
) -> Bool {
  every turn in 0..steps.size { not is_plan(steps.without(turn), start, goal) }
}

// Whether the steps don't go on once they've reached the goal.
pub spec fn stops_at_the_goal<Name: Copy + Owned, Fact: Key + Copy + Owned>(
  steps: [Action<Name, Fact>],
  start: Set<Fact>,
  goal: [Fact],
) -> Bool {
  every count in 0..steps.size { not is_plan(steps[..count], start, goal) }
}

// Whether some sequence of these actions reaches all of a goal but one fact.
pub spec fn is_possible_without<Name: Copy + Owned, Fact: Key + Copy + Owned>(
  actions: [Action<Name, Fact>],
  start: Set<Fact>,
  goal: [Fact],
  left_out: Fact,
) -> Bool {
  opaque

  not is_impossible(actions, start, goal.filter(fact => fact != left_out))
}
