// One planning problem, with its facts and actions replaced by small numbers. The search and its
// estimates work on this, and never see the user's own types.
import ./states { State }

// An action whose facts are numbers.
pub data Operator {
  // Where it came from: the position of one of the user's actions, or in a `Subtask`, the number of
  // one of the whole task's operators.
  source: Size,
  requires: List<Size>,
  adds: List<Size>,
  removes: List<Size>,
  cost: u32,
}

pub type Task {
  pub readonly operators: List<Operator>,
  pub readonly start: State,
  pub readonly goal: List<Size>,
  // For each fact, the operators that add it, and those that require it.
  pub readonly adders: List<List<Size>>,
  pub readonly users: List<List<Size>>,
  // For each fact, whether no operator removes it.
  pub readonly is_lasting: List<Bool>,
}
  claim every operator in @operators { none_lasts(@is_lasting, operator.removes) }
  claim lists_adders(@adders, @operators, @operators.size)
  claim lists_only_adders(@adders, @operators)
  claim lists_users(@users, @operators, @operators.size)
  // Every fact's number has a place in each of these lists, and in a state.
  claim @users.size == @adders.size and @is_lasting.size == @adders.size
  claim @adders.size <= 64 * @start.size
  claim are_below(@goal, @adders.size)
  claim every operator in @operators { operator.fits(@adders.size) }

pub fn Task.new(
  fact_count: Size,
  take operators: List<Operator>,
  take start: State,
  take goal: List<Size>,
) -> Task {
  proved require fact_count <= 64 * start.size and are_below(goal, fact_count)
  proved require every operator in operators { operator.fits(fact_count) }
  claim never panics
  claim result.operators == old operators and result.start == old start and result.goal == old goal

  adders = find_adders(fact_count, operators)
  users = find_users(fact_count, operators)
  is_lasting = find_lasting(fact_count, operators)
  Task { operators, start, goal, adders, users, is_lasting }
}

fn find_adders(fact_count: Size, operators: [Operator]) -> List<List<Size>> {
  proved require every operator in operators { operator.fits(fact_count) }
  claim never panics
  claim result.size == fact_count
  claim lists_adders(result, operators, operators.size) and lists_only_adders(result, operators)

  var adders = List.filled(fact_count, List<Size>())
  for number, operator in operators {
    for fact in operator.adds { adders[fact].push(number) }
  }

  adders
}

fn find_users(fact_count: Size, operators: [Operator]) -> List<List<Size>> {
  proved require every operator in operators { operator.fits(fact_count) }
  claim never panics
  claim result.size == fact_count and lists_users(result, operators, operators.size)

  var users = List.filled(fact_count, List<Size>())
  for number, operator in operators {
    spec before = users
    for at, fact in operator.requires {
      invariant every other in 0..fact_count {
        every user: Size {
          users[other].count_of(user)
            == before[other].count_of(user)
              + if user == number { operator.requires[..at].count_of(other) } else { 0 }
        }
      }

      users[fact].push(number)
    }
  }

  users
}

fn find_lasting(fact_count: Size, operators: [Operator]) -> List<Bool> {
  proved require every operator in operators { operator.fits(fact_count) }
  claim never panics
  claim result.size == fact_count
  claim every operator in operators { none_lasts(result, operator.removes) }

  var is_lasting = List.filled(fact_count, true)
  for operator in operators {
    for fact in operator.removes { is_lasting[fact] = false }
  }

  is_lasting
}

// Returns a copy with these facts at the end of its goal.
pub fn Task.wanting(self, facts: [Size]) -> Task {
  proved require are_below(facts, @fact_count())
  claim never panics
  claim result.operators == @operators and result.start == @start and result.goal == @goal + facts

  Task { ..self, goal: @goal + facts }
}

pub fn Task.fact_count(self) -> Size { @adders.size }

pub fn Task.has_equal_costs(self) -> Bool {
  @operators.all(operator => operator.cost == @operators[0].cost)
}

// No list of steps is long enough for its cost to overflow an i128.
pub fn Task.total_cost(self, steps: [Size]) -> i128 {
  proved require are_below(steps, @operators.size)
  claim never panics
  claim result == @cost_of(steps)

  steps.sum(step => i128(@operators[step].cost))
}

pub fn Task.is_goal(self, state: [u64]) -> Bool {
  proved require state.size == @start.size
  claim never panics
  claim result == has_all(state, @goal)

  @goal.all(fact => states.holds(state, fact))
}

pub fn Operator.can_run(self, state: [u64]) -> Bool {
  proved require @fits(64 * state.size)
  claim never panics
  claim result == has_all(state, @requires)

  @requires.all(fact => states.holds(state, fact))
}

pub fn Operator.apply(self, edit state: State) {
  proved require @fits(64 * state.size)
  claim never panics
  claim state == @after(old state)

  for at, fact in @removes {
    invariant state == states.with_facts(old state, @removes[..at], false)

    states.remove(edit state, fact)
  }

  spec between = state
  for at, fact in @adds {
    invariant state == states.with_facts(between, @adds[..at], true)

    states.add(edit state, fact)
  }
}

// The claims in the other modules are written in these terms.

pub spec fn has_all(state: [u64], facts: [Size]) -> Bool {
  every fact in facts { states.has(state, fact) }
}

pub spec fn Operator.after(self, state: [u64]) -> [u64] {
  opaque

  claim result.size == state.size
  claim every fact: Size {
    states.has(result, fact)
      == ((@adds.has(fact) and fact < 64 * state.size)
        or (states.has(state, fact) and not @removes.has(fact)))
  }

  states.with_facts(states.with_facts(state, @removes, false), @adds, true)
}

// Whether these operators can run in turn from a state, and end at the goal.
pub spec fn Task.is_plan(self, state: [u64], steps: [Size]) -> Bool {
  first = steps.first() else return has_all(state, @goal)
  first < @operators.size
    and has_all(state, @operators[first].requires)
    and @is_plan(@operators[first].after(state), steps[1..])
}

// Whether each of these operators can run in a state.
pub spec fn Task.can_all_run(self, state: [u64], numbers: [Size]) -> Bool {
  every number in numbers {
    number < @operators.size and has_all(state, @operators[number].requires)
  }
}

pub spec fn Task.cost_of(self, steps: [Size]) -> Int { steps.sum(step => @step_cost(step)) }

pub spec fn Task.step_cost(self, step: Size) -> Int {
  if step < @operators.size { @operators[step].cost } else { 0 }
}

// Any list of operators, even one that's too long to store.
pub spec data Route { steps: List<Size> }

pub spec fn Task.is_dead_end(self, state: [u64]) -> Bool {
  opaque

  every route: Route { not @is_plan(state, route.steps) }
}

// Whether every plan from a state costs at least this much.
pub spec fn Task.is_lower_bound(self, state: [u64], bound: Int) -> Bool {
  opaque

  every route: Route {
    if @is_plan(state, route.steps) { bound <= @cost_of(route.steps) }
  }
}

pub proof fn a_step_lowers_a_bound(task: Task, state: [u64], bound: Int, number: Size) {
  require number < task.operators.size, has_all(state, task.operators[number].requires)

  spec next = task.operators[number].after(state)
  claim if task.is_lower_bound(state, bound) {
    task.is_lower_bound(next, bound - task.step_cost(number))
  }

  prove every route: Route {
    if task.is_lower_bound(state, bound) and task.is_plan(next, route.steps) {
      bound - task.step_cost(number) <= task.cost_of(route.steps)
    }
  } by {
    spec longer = Route { steps: [number] + route.steps }
    prove longer.steps[1..] == route.steps
    prove task.is_plan(state, longer.steps)
    prove task.cost_of(longer.steps) == task.step_cost(number) + task.cost_of(route.steps)
  }
}

// Whether each of the first `count` operators is listed under every fact that it adds.
pub spec fn lists_adders(adders: [List<Size>], operators: [Operator], count: Int) -> Bool {
  every number, operator in operators {
    if number < count {
      every fact in operator.adds { fact < adders.size and adders[fact].has(number) }
    }
  }
}

pub spec fn none_lasts(is_lasting: [Bool], facts: [Size]) -> Bool {
  every fact in facts { fact < is_lasting.size and not is_lasting[fact] }
}

pub spec fn lists_only_adders(adders: [List<Size>], operators: [Operator]) -> Bool {
  every fact, numbers in adders {
    every number in numbers { number < operators.size and operators[number].adds.has(fact) }
  }
}

// Whether a fact lists each of the first `count` operators as often as the operator requires it,
// and lists no others.
pub spec fn lists_users(users: [List<Size>], operators: [Operator], count: Int) -> Bool {
  opaque

  every fact in 0..users.size {
    every number: Size {
      users[fact].count_of(number)
        == if number < count and number < operators.size {
          operators[number].requires.count_of(fact)
        } else {
          0
        }
    }
  }
}

pub spec fn are_below(numbers: [Size], limit: Int) -> Bool {
  every number in numbers { number < limit }
}

pub spec fn Operator.fits(self, fact_count: Int) -> Bool {
  are_below(@requires, fact_count)
    and are_below(@adds, fact_count)
    and are_below(@removes, fact_count)
}
