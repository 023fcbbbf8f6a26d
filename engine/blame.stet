// Finds which facts make an impossible goal so, by searching for smaller goals. A fact is
// unreachable if it has no plan even by itself. If there's none like that, facts are dropped from
// the goal for as long as the rest stay impossible, and those that are left are a conflict.
//
// Both try facts in groups, and start from the `suspects`, but only to save work. A search that
// runs out of budget shows nothing, so it can make an answer less exact, but never wrong.
part proofs/blame

import ./actions { Action, is_impossible, is_possible_without }
import ./catalog { Scope, a_plan_makes_it_possible }
import ./detours
import ./in_parts
import ./repetition { History, Work }
import ./search
import ./task { are_below }

// The facts that are to blame, and whether the budget was enough to show that they're just those.
pub data Blame<Fact: Key + Copy + Owned> { facts: List<Fact>, is_exact: Bool }

// What a search showed about some of the goal's facts.
type Verdict = possible(Work) | impossible | unknown

// Returns the facts that can't be reached even as a goal of their own. That's exact if it has shown
// that the others can.
pub fn unreachable<Name: Copy + Owned, Fact: Key + Copy + Owned>(
  scope: Scope<Name, Fact>,
  facts: [Fact],
  suspects: Set<Fact>,
  edit budget: Size,
) -> Blame<Fact> {
  claim never panics except [search.too_costly]
  claim if old budget <= search.safe_budget { search.too_costly never called }
  claim terminates
  claim every fact in result.facts { facts.has(fact) and scope.rules_out([fact]) }
  claim result.is_exact or budget == 0
  claim if result.is_exact {
    every fact in facts { result.facts.has(fact) or not scope.rules_out([fact]) }
  }

  claim budget <= old budget and search.visits() == old budget - budget

  // These take no search, so they're named whatever the budget.
  var found = Set.of(facts.filter(fact => scope.is_out_of_reach(fact)))
  var doubtful = facts.filter(fact => not scope.start.has(fact) and not found.has(fact))
  proof what_holds_is_possible(scope.catalog.actions, scope.start)

  // An unreachable fact spoils any group that it's in, and the first groups are small.
  doubtful.sort_by(fact => not suspects.has(fact))
  searched = search_in_groups(scope, doubtful, edit budget)
  found.extend(searched.facts)
  Blame { facts: facts.filter(fact => found.has(fact)), is_exact: searched.is_exact }
}

// Returns the facts that a search rules out, which is exact if it got through them all. A search
// for each would repeat the work that they share, so one plan clears a whole group. Groups double
// while their searches mostly repeat earlier ones, and halve when no plan is found.
fn search_in_groups<Name: Copy + Owned, Fact: Key + Copy + Owned>(
  scope: Scope<Name, Fact>,
  facts: [Fact],
  edit budget: Size,
) -> Blame<Fact> {
  claim never panics except [search.too_costly]
  claim if old budget <= search.safe_budget { search.too_costly never called }
  claim terminates
  claim every fact in result.facts { scope.rules_out([fact]) }
  claim result.is_exact or budget == 0
  claim if result.is_exact {
    every fact in facts { result.facts.has(fact) or not scope.rules_out([fact]) }
  }

  claim budget <= old budget and search.visits() == old budget - budget

  var found = List<Fact>(), done = 0, group_size = 1
  var history = History(), last_visits: Size = 0
  while done < facts.size and budget > 0 {
    // A search that runs out of budget settles nothing, so its facts don't count as done.
    invariant 0 <= done <= facts.size
      and every fact in facts[..done] { found.has(fact) or not scope.rules_out([fact]) }

    decreases (budget, facts.size - done, group_size)

    // Facts can be far harder to get together than alone, so a group only gets about twice what
    // the last plan took.
    group = facts[done..].first_items(group_size)
    allowed = if group.size == 1 { budget } else { Size(min(2 * last_visits + 1, budget)) }
    var left = allowed
    verdict = search_for(scope, group, edit left)
    budget -= allowed - left
    if verdict is :possible(work) {
      done += group.size
      if history.record(scope.catalog, work) { group_size = 2 * group.size }
      last_visits = allowed - left
    } else if group.size > 1 {
      group_size = group.size / 2
    } else if verdict is :impossible {
      found.push(group[0])
      done += 1
    }
  }

  Blame { facts: found, is_exact: done == facts.size }
}

// Takes facts that can't all hold at once, and leaves out each one without which the rest still
// can't. That's exact if it has shown that no more could be left out.
pub fn narrow_conflict<Name: Copy + Owned, Fact: Key + Copy + Owned>(
  scope: Scope<Name, Fact>,
  facts: [Fact],
  suspects: Set<Fact>,
  edit budget: Size,
) -> Blame<Fact> {
  claim never panics except [search.too_costly]
  claim if old budget <= search.safe_budget { search.too_costly never called }
  claim terminates
  claim every fact in result.facts { facts.has(fact) }
  claim if scope.rules_out(facts) { scope.rules_out(result.facts) }
  claim result.is_exact or budget == 0
  claim if result.is_exact and facts.size > 1 {
    every fact in result.facts {
      is_possible_without(scope.catalog.actions, scope.start, result.facts, fact)
    }
  }

  claim budget <= old budget and search.visits() == old budget - budget

  // Leaving out all the other parts at once saves planning them again in each search below.
  var conflict = copy facts
  likely = facts.filter(fact => suspects.has(fact))
  if 1 < likely.size < facts.size and budget > 0 {
    if search_for(scope, likely, edit budget) is :impossible { conflict = likely }
  }

  // Large groups go first, so that a few culprits among many facts take only a few searches.
  var group_size = conflict.size
  while group_size > 1 {
    invariant budget <= old budget and search.visits() == old budget - budget

    group_size = group_size.ceil_div(2)
    before = copy conflict
    for group in before.chunks(group_size) {
      invariant if group_size == 1 {
        every fact in conflict {
          is_possible_without(scope.catalog.actions, scope.start, conflict, fact)
            or any later in _rest.remaining() { later.has(fact) }
        }
      }

      if budget == 0 { return Blame { facts: conflict, is_exact: false } }
      left_out = Set.of(group)
      rest = conflict.filter(fact => not left_out.has(fact))
      prove if group_size == 1 { group.size == 1 }
      proof a_culprit_stays_one(scope.catalog.actions, scope.start, conflict, rest)
      match search_for(scope, rest, edit budget) {
        :possible(_) => {}
        :impossible => conflict = rest
        :unknown => return Blame { facts: conflict, is_exact: false }
      }
    }
  }

  Blame { facts: conflict, is_exact: true }
}

fn search_for<Name: Copy + Owned, Fact: Key + Copy + Owned>(
  scope: Scope<Name, Fact>,
  goal: [Fact],
  edit budget: Size,
) -> Verdict {
  claim never panics except [search.too_costly]
  claim if old budget <= search.safe_budget { search.too_costly never called }
  claim terminates
  claim match result {
    :possible(work) =>
      not scope.rules_out(goal) and are_below(work.actions_read, scope.catalog.actions.size)
    :impossible => scope.rules_out(goal)
    :unknown => budget == 0
  }

  claim budget <= old budget and search.visits() == old budget - budget

  task = scope.task_for(goal)
  match in_parts.run(task, :quick, edit budget) {
    :found(steps) => {
      proof a_plan_makes_it_possible(task, scope.catalog.actions, scope.start, goal, steps)
      proof detours.a_plan_uses_operators(task, task.start, steps)
      actions_read = task.operators.map(operator => operator.source)
      :possible(Work { steps: steps.map(step => actions_read[step]), actions_read })
    }
    :impossible(_) => :impossible
    :out_of_budget => :unknown
  }
}
