// Finds which facts make an impossible goal so, by searching for parts of it. A search that runs
// out of budget shows nothing, so it can make an answer less exact, but never wrong.
part proofs/blame

import ./actions { Action, is_impossible, is_possible_without }
import ./catalog { Catalog, Scope, a_plan_makes_it_possible }
import ./detours
import ./in_parts
import ./search
import ./task { are_below }

// What a search showed about a goal. A plan is given as the positions of its actions, and comes
// with those of all the actions that could have mattered.
type Verdict = possible(List<Size>, List<Size>) | impossible | unknown

// A group that gets no plan wastes states, so it's only worth risking that for time once this many
// facts have been read again. They take a few hundredths of a second.
const free_rereading = 300_000

// The actions that the searches have read so far, and how many of their facts they've read again.
type Reading { positions: Set<Size> = Set(), reread: Size = 0 }

// Returns the facts that can't be reached even as a goal of their own, and whether it has shown
// that the others can.
pub fn unreachable<Name: Copy + Owned, Fact: Key + Copy + Owned>(
  scope: Scope<Name, Fact>,
  facts: [Fact],
  suspects: Set<Fact>,
  edit budget: Size,
) -> (List<Fact>, Bool) {
  claim never panics except [search.too_costly]
  claim if old budget <= search.safe_budget { search.too_costly never called }
  claim terminates
  claim every fact in result.0 { facts.has(fact) and scope.rules_out([fact]) }

  claim result.1 or budget == 0
  claim if result.1 {
    every fact in facts { result.0.has(fact) or not scope.rules_out([fact]) }
  }

  claim budget <= old budget and search.visits() == old budget - budget

  // These take no search, so they're named whatever the budget.
  var found = Set.of(facts.filter(fact => scope.is_out_of_reach(fact)))
  var doubtful = facts.filter(fact => not scope.start.has(fact) and not found.has(fact))
  proof what_holds_is_possible(scope.catalog.actions, scope.start)

  // An unreachable fact spoils any group that it's in, and the first groups are small.
  doubtful.sort_by(fact => not suspects.has(fact))
  (ruled_out, is_complete) = search_in_groups(scope, doubtful, edit budget)
  found.extend(ruled_out)
  (facts.filter(fact => found.has(fact)), is_complete)
}

// Returns the facts that a search rules out, and whether it got through them all. A search for each
// would repeat the steps that they share, so one plan clears a whole group. Groups double while
// their plans or their reading mostly repeat earlier ones, and halve when no plan is found.
fn search_in_groups<Name: Copy + Owned, Fact: Key + Copy + Owned>(
  scope: Scope<Name, Fact>,
  facts: [Fact],
  edit budget: Size,
) -> (List<Fact>, Bool) {
  claim never panics except [search.too_costly]
  claim if old budget <= search.safe_budget { search.too_costly never called }
  claim terminates
  claim every fact in result.0 { scope.rules_out([fact]) }
  claim result.1 or budget == 0
  claim if result.1 {
    every fact in facts { result.0.has(fact) or not scope.rules_out([fact]) }
  }

  claim budget <= old budget and search.visits() == old budget - budget

  var found = List<Fact>(), done = 0, group_size = 1
  var used_actions = Set<Size>(), last_visits: Size = 0, reading = Reading {}
  while done < facts.size and budget > 0 {
    // A search that runs out of budget settles nothing, so its facts don't count as done.
    invariant 0 <= done <= facts.size
      and every fact in facts[..done] { found.has(fact) or not scope.rules_out([fact]) }

    decreases (budget, facts.size - done, group_size)

    // Facts can be far harder to get together than alone, so a group only gets about twice what
    // the last plan took.
    group = facts[done..].first_items(group_size)
    allowed = if group.size == 1 { budget } else { Size(min(2 * last_visits + 1, budget)) }
    var left = allowed
    verdict = search_for(scope, group, edit left)
    budget -= allowed - left
    if verdict is :possible(steps, relevant) {
      done += group.size
      repeats = steps.count(step => used_actions.has(step))
      is_rereading = reading.record(scope.catalog, relevant)
      if 2 * repeats > steps.size or is_rereading { group_size = 2 * group.size }
      used_actions.extend(steps)
      last_visits = allowed - left
    } else if group.size > 1 {
      group_size = group.size / 2
    } else if verdict is :impossible {
      found.push(group[0])
      done += 1
    }
  }

  (found, done == facts.size)
}

// Notes that a search has read the actions at these positions, and returns true if nearly all of
// that was reading again. A search takes time for each, however few states it visits.
fn Reading.record<Name: Copy + Owned, Fact: Key + Copy + Owned>(
  edit self,
  catalog: Catalog<Name, Fact>,
  positions: [Size],
) -> Bool {
  proved require are_below(positions, catalog.actions.size)
  claim never panics
  claim terminates

  var new: Size = 0, again: Size = 0
  for position in positions {
    action = catalog.tidy_action(position)
    size = Size(action.requires.size + action.adds.size + action.removes.size)
    if @positions.add(position) { new.add_capped(size) } else { again.add_capped(size) }
  }

  @reread.add_capped(again)
  @reread > free_rereading and again > 8 * new
}

// Takes facts that can't all hold at once, and leaves out each one without which the rest still
// can't. It also returns whether it has shown that no more could be left out.
pub fn narrow_conflict<Name: Copy + Owned, Fact: Key + Copy + Owned>(
  scope: Scope<Name, Fact>,
  facts: [Fact],
  suspects: Set<Fact>,
  edit budget: Size,
) -> (List<Fact>, Bool) {
  claim never panics except [search.too_costly]
  claim if old budget <= search.safe_budget { search.too_costly never called }
  claim terminates
  claim every fact in result.0 { facts.has(fact) }
  claim if scope.rules_out(facts) { scope.rules_out(result.0) }

  claim result.1 or budget == 0
  claim if result.1 and facts.size > 1 {
    every fact in result.0 {
      is_possible_without(scope.catalog.actions, scope.start, result.0, fact)
    }
  }

  claim budget <= old budget and search.visits() == old budget - budget

  // Leaving out all the other parts at once saves planning them again in each search below.
  var conflict = copy facts
  likely = facts.filter(fact => suspects.has(fact))
  if 1 < likely.size < facts.size and budget > 0 {
    if search_for(scope, likely, edit budget) is :impossible { conflict = likely }
  }

  // Large groups go first, so that a few culprits among many facts take only a few searches.
  var group_size = conflict.size
  while group_size > 1 {
    invariant budget <= old budget and search.visits() == old budget - budget

    group_size = group_size.ceil_div(2)
    before = copy conflict
    for group in before.chunks(group_size) {
      invariant if group_size == 1 {
        every fact in conflict {
          is_possible_without(scope.catalog.actions, scope.start, conflict, fact)
            or any later in _rest.remaining() { later.has(fact) }
        }
      }

      if budget == 0 { return (conflict, false) }
      left_out = Set.of(group)
      rest = conflict.filter(fact => not left_out.has(fact))
      prove if group_size == 1 { group.size == 1 }
      proof a_culprit_stays_one(scope.catalog.actions, scope.start, conflict, rest)
      match search_for(scope, rest, edit budget) {
        :possible(_, _) => {}
        :impossible => conflict = rest
        :unknown => return (conflict, false)
      }
    }
  }

  (conflict, true)
}

fn search_for<Name: Copy + Owned, Fact: Key + Copy + Owned>(
  scope: Scope<Name, Fact>,
  goal: [Fact],
  edit budget: Size,
) -> Verdict {
  claim never panics except [search.too_costly]
  claim if old budget <= search.safe_budget { search.too_costly never called }
  claim terminates
  claim match result {
    :possible(_, relevant) =>
      not scope.rules_out(goal) and are_below(relevant, scope.catalog.actions.size)
    :impossible => scope.rules_out(goal)
    :unknown => budget == 0
  }

  claim budget <= old budget and search.visits() == old budget - budget

  task = scope.task_for(goal)
  match in_parts.run(task, :quick, edit budget) {
    :found(steps) => {
      proof a_plan_makes_it_possible(task, scope.catalog.actions, scope.start, goal, steps)
      proof detours.a_plan_uses_operators(task, task.start, steps)
      relevant = task.operators.map(operator => operator.source)
      :possible(steps.map(step => relevant[step]), relevant)
    }
    :impossible(_) => :impossible
    :out_of_budget => :unknown
  }
}
