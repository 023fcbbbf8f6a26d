// One planning problem, with its facts and actions replaced by small numbers. The search and its
// estimates work on this, and never see the user's own types.
import ./states { State }

// An action whose facts are numbers. `action` is its position in the user's list.
pub data Operator {
  action: Size,
  requires: List<Size>,
  adds: List<Size>,
  removes: List<Size>,
  cost: u32,
}

pub type Task {
  pub readonly operators: List<Operator>,
  pub readonly start: State,
  pub readonly goal: List<Size>,
  // For each fact, the operators that add it, and those that require it.
  pub readonly adders: List<List<Size>>,
  pub readonly users: List<List<Size>>,
  // For each fact, whether no operator removes it.
  pub readonly is_lasting: List<Bool>,
}
  claim every operator in @operators { none_lasts(@is_lasting, operator.removes) }
  claim lists_adders(@adders, @operators, @operators.size)

pub fn Task.new(
  fact_count: Size,
  take operators: List<Operator>,
  take start: State,
  take goal: List<Size>,
) -> Task {
  claim result.operators == old operators and result.start == old start and result.goal == old goal

  var adders = List.filled(fact_count, List<Size>()), users = List.filled(fact_count, List<Size>())
  for number, operator in operators {
    for fact in operator.adds { adders[fact].push(number) }

    for fact in operator.requires { users[fact].push(number) }
  }

  is_lasting = find_lasting(fact_count, operators)
  Task { operators, start, goal, adders, users, is_lasting }
}

fn find_lasting(fact_count: Size, operators: [Operator]) -> List<Bool> {
  claim every operator in operators { none_lasts(result, operator.removes) }

  var is_lasting = List.filled(fact_count, true)
  for operator in operators {
    for fact in operator.removes { is_lasting[fact] = false }
  }

  is_lasting
}

pub fn Task.fact_count(self) -> Size { @adders.size }

pub fn Task.is_goal(self, state: [u64]) -> Bool {
  claim result == has_all(state, @goal)

  @goal.all(fact => states.holds(state, fact))
}

pub fn Operator.can_run(self, state: [u64]) -> Bool {
  claim result == has_all(state, @requires)

  @requires.all(fact => states.holds(state, fact))
}

pub fn Operator.apply(self, edit state: State) {
  claim state == @after(old state)

  for at, fact in @removes {
    invariant state == states.with_facts(old state, @removes[..at], false)

    states.remove(edit state, fact)
  }

  spec between = state
  for at, fact in @adds {
    invariant state == states.with_facts(between, @adds[..at], true)

    states.add(edit state, fact)
  }
}

// The claims in the other modules are written in these terms.

pub spec fn has_all(state: [u64], facts: [Size]) -> Bool {
  every fact in facts { states.has(state, fact) }
}

pub spec fn Operator.after(self, state: [u64]) -> [u64] {
  opaque

  claim result.size == state.size
  claim every fact: Size {
    states.has(result, fact)
      == ((@adds.has(fact) and fact < 64 * state.size)
        or (states.has(state, fact) and not @removes.has(fact)))
  }

  states.with_facts(states.with_facts(state, @removes, false), @adds, true)
}

// Whether these operators can run in turn from a state, and end at the goal.
pub spec fn Task.is_plan(self, state: [u64], steps: [Size]) -> Bool {
  first = steps.first() else return has_all(state, @goal)
  first < @operators.size
    and has_all(state, @operators[first].requires)
    and @is_plan(@operators[first].after(state), steps[1..])
}

pub spec fn Task.cost_of(self, steps: [Size]) -> Int { steps.sum(step => @step_cost(step)) }

pub spec fn Task.step_cost(self, step: Size) -> Int {
  if step < @operators.size { @operators[step].cost } else { 0 }
}

// Any list of operators, even one that's too long to store.
pub spec data Route { steps: List<Size> }

pub spec fn Task.is_dead_end(self, state: [u64]) -> Bool {
  opaque

  every route: Route { not @is_plan(state, route.steps) }
}

// Whether every plan from a state costs at least this much.
pub spec fn Task.is_lower_bound(self, state: [u64], bound: Int) -> Bool {
  opaque

  every route: Route {
    if @is_plan(state, route.steps) { bound <= @cost_of(route.steps) }
  }
}

// Whether each of the first `count` operators is listed under every fact that it adds.
pub spec fn lists_adders(adders: [List<Size>], operators: [Operator], count: Int) -> Bool {
  every number, operator in operators {
    if number < count {
      every fact in operator.adds { fact < adders.size and adders[fact].has(number) }
    }
  }
}

pub spec fn none_lasts(is_lasting: [Bool], facts: [Size]) -> Bool {
  every fact in facts { fact < is_lasting.size and not is_lasting[fact] }
}
