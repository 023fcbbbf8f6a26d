// Finds which facts make an impossible goal so, by searching for parts of it. A search that runs
// out of budget shows nothing, so it can make an answer less exact, but never wrong.
part proofs/blame

import ./actions { Action, are_from, is_impossible, is_plan, is_possible_without }
import ./catalog { Catalog, a_plan_makes_it_possible }
import ./search

// Returns the facts that can't be reached even as a goal of their own.
pub fn unreachable<Name: Copy + Owned, Fact: Key + Copy + Owned>(
  catalog: Catalog<Name, Fact>,
  start: Set<Fact>,
  facts: [Fact],
  edit budget: Size,
) -> List<Fact> {
  claim never panics except [search.too_costly]
  claim if old budget <= search.safe_budget { search.too_costly never called }
  claim terminates
  claim every fact in result {
    facts.has(fact) and is_impossible(catalog.actions, start, [fact])
  }

  claim if budget > 0 {
    every fact in facts {
      result.has(fact) or not is_impossible(catalog.actions, start, [fact])
    }
  }

  claim budget <= old budget and search.visits() == old budget - budget

  // These take no search, so they're named whatever the budget.
  var found = catalog.out_of_reach(start, facts)
  for at, fact in facts {
    invariant every known in found { is_impossible(catalog.actions, start, [known]) }
    invariant if budget > 0 {
      every done in facts[..at] {
        found.has(done) or not is_impossible(catalog.actions, start, [done])
      }
    }

    invariant budget <= old budget and search.visits() == old budget - budget

    if budget == 0 { break }
    proof what_holds_is_possible(catalog.actions, start, fact)
    if start.has(fact) or found.has(fact) { continue }
    if rules_out(catalog, start, [fact], edit budget) { found.add(fact) }
  }

  facts.filter(fact => found.has(fact))
}

// Takes facts that can't all hold at once, and leaves out each one without which the rest still
// can't.
pub fn narrow_conflict<Name: Copy + Owned, Fact: Key + Copy + Owned>(
  catalog: Catalog<Name, Fact>,
  start: Set<Fact>,
  facts: [Fact],
  edit budget: Size,
) -> List<Fact> {
  claim never panics except [search.too_costly]
  claim if old budget <= search.safe_budget { search.too_costly never called }
  claim terminates
  claim every fact in result { facts.has(fact) }
  claim if is_impossible(catalog.actions, start, facts) {
    is_impossible(catalog.actions, start, result)
  }

  claim if budget > 0 and facts.size > 1 {
    every fact in result { is_possible_without(catalog.actions, start, result, fact) }
  }

  claim budget <= old budget and search.visits() == old budget - budget

  // Large groups go first, so that a few culprits among many facts take only a few searches.
  var conflict = copy facts, group_size = facts.size
  while group_size > 1 {
    invariant if budget > 0 and facts.size > 1 and group_size <= 1 {
      every fact in conflict { is_possible_without(catalog.actions, start, conflict, fact) }
    }

    invariant budget <= old budget and search.visits() == old budget - budget

    group_size = group_size.ceil_div(2)
    before = copy conflict
    for group in before.chunks(group_size) {
      invariant every fact in conflict { before.has(fact) }
      invariant if budget > 0 and group_size == 1 {
        every fact in conflict {
          is_possible_without(catalog.actions, start, conflict, fact)
            or any later in _rest.remaining() { later.has(fact) }
        }
      }

      invariant budget <= old budget and search.visits() == old budget - budget

      if budget == 0 { return conflict }
      left_out = Set.of(group)
      rest = conflict.filter(fact => not left_out.has(fact))
      prove if group_size == 1 { group.size == 1 }
      proof a_culprit_stays_one(catalog.actions, start, conflict, rest)
      proof a_culprit_is_found(catalog.actions, start, conflict, group, rest)
      if rules_out(catalog, start, rest, edit budget) { conflict = rest }
    }
  }

  conflict
}

fn rules_out<Name: Copy + Owned, Fact: Key + Copy + Owned>(
  catalog: Catalog<Name, Fact>,
  start: Set<Fact>,
  goal: [Fact],
  edit budget: Size,
) -> Bool {
  claim never panics except [search.too_costly]
  claim if old budget <= search.safe_budget { search.too_costly never called }
  claim terminates
  claim if result { is_impossible(catalog.actions, start, goal) }
  claim if not result and budget > 0 { not is_impossible(catalog.actions, start, goal) }
  claim budget <= old budget and search.visits() == old budget - budget

  task = catalog.task(start, goal)
  ending = search.run(task, :quick, edit budget)
  proof if ending is :found(steps) {
    a_plan_makes_it_possible(task, catalog.actions, start, goal, steps)
  }

  ending is :impossible
}
