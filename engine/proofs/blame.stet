// Why one pass over single facts leaves none to spare. A fact stays if the others can hold without
// it, and they still can once some of them have been dropped.
part of blame

proof fn fewer_facts_are_possible<Name: Copy + Owned, Fact: Key + Copy + Owned>(
  actions: [Action<Name, Fact>],
  start: Set<Fact>,
  more: [Fact],
  fewer: [Fact],
) {
  require every fact in fewer { more.has(fact) }
  claim if is_impossible(actions, start, fewer) { is_impossible(actions, start, more) }
}

proof fn a_culprit_stays_one<Name: Copy + Owned, Fact: Key + Copy + Owned>(
  actions: [Action<Name, Fact>],
  start: Set<Fact>,
  more: [Fact],
  fewer: [Fact],
) {
  require every fact in fewer { more.has(fact) }
  claim every fact in fewer {
    if is_possible_without(actions, start, more, fact) {
      is_possible_without(actions, start, fewer, fact)
    }
  } by {
    fewer_facts_are_possible(
      actions,
      start,
      more.filter(other => other != fact),
      fewer.filter(other => other != fact),
    )
  }
}

proof fn what_holds_is_possible<Name: Copy + Owned, Fact: Key + Copy + Owned>(
  actions: [Action<Name, Fact>],
  start: Set<Fact>,
) {
  claim every fact in start { not is_impossible(actions, start, [fact]) }
}
