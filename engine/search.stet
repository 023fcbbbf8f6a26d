// A best-first search forward from the start.
//
// It tries one operator at a time, and not all of a state's at once. So if the first leads
// somewhere better, the states that the others lead to are never made or estimated.
import ./relaxed_plan { RelaxedPlan }
import ./states { State }
import ./task { Task }

// Once the quick mode has tried a state's favored operators, the rest wait as if the state were
// this many steps farther off. They seldom help, and on the benchmark's towers of blocks this
// visits 15 to 100 times fewer states.
const delay = 10

// The quick mode settles for any plan, and the cheapest finds one with the least total cost.
pub type Mode = quick | cheapest

// A plan is given as the numbers of its operators.
pub type Ending = found(List<Size>) | impossible | out_of_budget

// What's known of a state that has been visited.
data Node {
  cost: Int,              // The cost of the best way here so far.
  last_step: Step?,       // How that way ends, or none at the start.
  estimate: Int?,         // How far the goal seems, or none at a dead end.
  operators: List<Size>,  // Those that can run here, in the order to try them.
  favored: Size,          // How many of them, at the front, the estimate favored.
  tried: Size = 0,
}

data Step { from: Size, operator: Size }

// A node that's waiting in the queue, by its position among the nodes.
data Entry { priority: Int, estimate: Int, node: Size }

type Search { mode: Mode, guide: RelaxedPlan, nodes: Map<State, Node>, queue: Heap<Entry> }

// Searches for a plan, and takes one from the budget each time that it visits a state other than
// the start. A state is only visited again if the cheapest mode finds a cheaper way to it.
pub fn run(task: Task, mode: Mode, edit budget: Size) -> Ending {
  var search = Search { mode, guide: RelaxedPlan(task), nodes: Map(), queue: Heap() }
  var state = copy task.start
  search.visit(task, state, 0, none)
  while search.queue.peek() is some(entry) {
    from = entry.node
    if task.is_goal(search.nodes.key_at(from)) { return :found(search.path_to(from)) }

    edit node = search.nodes.value_at(from)
    if node.tried == node.operators.size {
      search.queue.pop(goes_before)
      continue
    }

    operator = node.operators[node.tried]
    node.tried += 1
    cost = node.cost + task.operators[operator].cost
    if mode == :quick and node.tried == node.favored {
      search.queue.replace_first(Entry { ..entry, priority: entry.priority + delay }, goes_before)
    }

    state.clear()
    state.extend(search.nodes.key_at(from))
    task.operators[operator].apply(edit state)
    if not search.is_worth_a_visit(state, cost) { continue }

    if budget == 0 { return :out_of_budget }
    budget -= 1
    search.visit(task, state, cost, Step { from, operator })
  }

  :impossible
}

fn Search.is_worth_a_visit(self, state: State, cost: Int) -> Bool {
  known = @nodes.get(state) else return true
  @mode == :cheapest and known.estimate is not none and cost < known.cost
}

// Records a way to a state, and queues the state.
fn Search.visit(edit self, task: Task, state: State, cost: Int, last_step: Step?) {
  position = @nodes.position(state) else {
    estimate = if @mode == :quick { @guide.estimate(task, state) } else { 0 }
    (favored, others) = if estimate is none { ([], []) } else { runnable(task, state, @guide) }
    @nodes[state] = Node {
      cost,
      last_step,
      estimate,
      favored: favored.size,
      operators: favored + others,
    }

    @nodes.size - 1
  }

  edit node = @nodes.value_at(position)
  node.cost = cost
  node.last_step = last_step
  node.tried = 0
  estimate = node.estimate else return
  priority = match @mode {
    :quick => estimate
    :cheapest => cost + estimate
  }

  @queue.push(Entry { priority, estimate, node: position }, goes_before)
}

// Lists the operators that can run in a state, as those that its estimate favored and the rest.
fn runnable(task: Task, state: State, guide: RelaxedPlan) -> (List<Size>, List<Size>) {
  var favored = List<Size>(), others = List<Size>()
  for number, operator in task.operators {
    if not operator.can_run(state) { continue }
    if guide.favors(number) { favored.push(number) } else { others.push(number) }
  }

  (favored, others)
}

fn goes_before(a: Entry, b: Entry) -> Bool {
  (a.priority, a.estimate, a.node) < (b.priority, b.estimate, b.node)
}

fn Search.path_to(self, node: Size) -> List<Size> {
  var path = List<Size>(), at = node
  while @nodes.value_at(at).last_step is some(step) {
    path.push(step.operator)
    at = step.from
  }

  path.reverse()
  path
}
