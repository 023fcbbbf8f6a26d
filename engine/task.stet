// One planning problem, with its facts and actions replaced by small numbers. The search and its
// estimates work on this, and never see the user's own types.
import ./states { State }

// An action whose facts are numbers. `action` is its position in the user's list.
pub data Operator {
  action: Size,
  requires: List<Size>,
  adds: List<Size>,
  removes: List<Size>,
  cost: u32,
}

pub type Task {
  pub readonly operators: List<Operator>,
  pub readonly start: State,
  pub readonly goal: List<Size>,
  // For each fact, the operators that add it, and those that require it.
  pub readonly adders: List<List<Size>>,
  pub readonly users: List<List<Size>>,
}

pub fn Task.new(
  fact_count: Size,
  take operators: List<Operator>,
  take start: State,
  take goal: List<Size>,
) -> Task {
  var adders = List.filled(fact_count, List<Size>()), users = List.filled(fact_count, List<Size>())
  for number, operator in operators {
    for fact in operator.adds { adders[fact].push(number) }
    for fact in operator.requires { users[fact].push(number) }
  }

  Task { operators, start, goal, adders, users }
}

pub fn Task.fact_count(self) -> Size { @adders.size }

pub fn Task.is_goal(self, state: [u64]) -> Bool { states.all_hold(state, @goal) }

pub fn Operator.can_run(self, state: [u64]) -> Bool { states.all_hold(state, @requires) }

pub fn Operator.apply(self, edit state: State) {
  for fact in @removes { states.remove(edit state, fact) }
  for fact in @adds { states.add(edit state, fact) }
}
