// Why one pass over single facts leaves none to spare. A fact stays if the others can hold without
// it, and they still can once some of them have been dropped.
part of blame

proof fn fewer_facts_are_possible<Name: Copy + Owned, Fact: Key + Copy + Owned>(
  actions: [Action<Name, Fact>],
  start: Set<Fact>,
  more: [Fact],
  fewer: [Fact],
) {
  require every fact in fewer { more.has(fact) }
  claim if is_impossible(actions, start, fewer) { is_impossible(actions, start, more) }
}

proof fn a_culprit_stays_one<Name: Copy + Owned, Fact: Key + Copy + Owned>(
  actions: [Action<Name, Fact>],
  start: Set<Fact>,
  more: [Fact],
  fewer: [Fact],
) {
  require every fact in fewer { more.has(fact) }
  claim every fact in fewer {
    if is_possible_without(actions, start, more, fact) {
      is_possible_without(actions, start, fewer, fact)
    }
  } by {
    fewer_facts_are_possible(
      actions,
      start,
      more.filter(other => other != fact),
      fewer.filter(other => other != fact),
    )
  }
}

proof fn a_culprit_is_found<Name: Copy + Owned, Fact: Key + Copy + Owned>(
  actions: [Action<Name, Fact>],
  start: Set<Fact>,
  conflict: [Fact],
  group: [Fact],
  rest: [Fact],
) {
  require every fact in conflict { group.has(fact) or rest.has(fact) }
  claim if group.size == 1 and not is_impossible(actions, start, rest) {
    is_possible_without(actions, start, conflict, group[0])
  } by {
    fewer_facts_are_possible(actions, start, rest, conflict.filter(other => other != group[0]))
  }
}

proof fn what_holds_is_possible<Name: Copy + Owned, Fact: Key + Copy + Owned>(
  actions: [Action<Name, Fact>],
  start: Set<Fact>,
) {
  spec steps = List<Action<Name, Fact>>()
  claim every fact in start { not is_impossible(actions, start, [fact]) } by {
    prove are_from(steps, actions) and is_plan(steps, start, [fact])
  }
}

proof fn each_fact_is_possible<Name: Copy + Owned, Fact: Key + Copy + Owned>(
  actions: [Action<Name, Fact>],
  start: Set<Fact>,
  group: [Fact],
) {
  claim every fact in group {
    if is_impossible(actions, start, [fact]) { is_impossible(actions, start, group) }
  } by {
    fewer_facts_are_possible(actions, start, group, [fact])
  }
}
