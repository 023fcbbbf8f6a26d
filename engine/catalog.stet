// Turns the user's actions, a start and a goal into a numbered task. What can't matter to that goal
// is left out, since each fact that's kept may double the number of states to search.
import ./actions { Action }
import ./states
import ./task { Operator, Task }

// The user's actions, indexed once so that each task takes time only for the part that it needs.
pub type Catalog<Name: Copy + Owned, Fact: Key + Copy + Owned> {
  pub readonly actions: List<Action<Name, Fact>>,
  adders: Map<Fact, List<Size>>,
  removable: Set<Fact>,
}

pub fn Catalog.new(take actions: List<Action<Name, Fact>>) -> Catalog<Name, Fact> {
  var adders = Map<Fact, List<Size>>(), removable = Set<Fact>()
  for position, action in actions {
    for fact in action.adds { adders.get_or_insert(fact, []).push(position) }
    removable.extend(action.removes)
  }

  Catalog { actions, adders, removable }
}

pub fn Catalog.task(self, start: Set<Fact>, goal: [Fact]) -> Task {
  (facts, positions) = @relevant_to(start, goal)
  operators = positions.map(position => {
    action = @actions[position]
    Operator {
      action: position,
      requires: numbers_of(action.requires, facts),
      adds: numbers_of(action.adds, facts),
      removes: numbers_of(action.removes, facts),
      cost: action.cost,
    }
  })

  var state = states.empty(facts.size)
  for number in 0..facts.size {
    if start.has(facts.key_at(number)) { states.add(edit state, number) }
  }

  Task(facts.size, operators, state, numbers_of(goal, facts))
}

// Works back from the goal, and returns the facts that may have to be brought about, with the
// positions of the actions that add them. No other action can help, as nothing requires a fact to
// be absent.
fn Catalog.relevant_to(self, start: Set<Fact>, goal: [Fact]) -> (Set<Fact>, List<Size>) {
  var facts = Set<Fact>(), positions = Set<Size>(), done = 0
  @add_changeable(edit facts, goal, start)
  while done < facts.size {
    if @adders.get(facts.key_at(done)) is some(adders) {
      for position in adders {
        if positions.add(position) {
          @add_changeable(edit facts, @actions[position].requires, start)
        }
      }
    }

    done += 1
  }

  // The user's order is kept, so that ties tend to go to the action that was declared first.
  (facts, positions.into_list().sorted())
}

// Adds the needed facts, apart from those that hold at the start and that nothing removes.
fn Catalog.add_changeable(self, edit facts: Set<Fact>, needed: [Fact], start: Set<Fact>) {
  for fact in needed {
    if @removable.has(fact) or not start.has(fact) { facts.add(fact) }
  }
}

// A fact's number is its position among those that were kept. The others are dropped.
fn numbers_of<Fact: Key + Copy + Owned>(facts: [Fact], kept: Set<Fact>) -> List<Size> {
  var numbers = List<Size>()
  for fact in facts {
    if kept.position(fact) is some(number) { numbers.push(number) }
  }

  numbers
}
