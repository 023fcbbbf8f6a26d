// A best-first search forward from the start.
//
// It tries one operator at a time, and not all of a state's at once. So if the first leads
// somewhere better, the states that the others lead to are never made or estimated.
import ./guide { Guide, Mode }
import ./states { State }
import ./task { Task }

// Once the quick mode has tried a state's favored operators, the rest wait as if the state were
// this many steps farther off. They seldom help, and on the benchmark's towers of blocks this
// visits 15 to 100 times fewer states.
const delay = 10

// A plan is given as the numbers of its operators.
pub type Ending = found(List<Size>) | impossible | out_of_budget

// What's known of a state that has been visited.
data Node {
  cost: Int,              // The cost of the best way here so far.
  last_step: Step?,       // How that way ends, or none at the start.
  estimate: Int?,         // How far the goal seems, or none at a dead end.
  operators: List<Size>,  // Those that can run here, in the order to try them.
  favored: Size,          // How many of them, at the front, the estimate favored.
  tried: Size = 0,
}

data Step { from: Size, operator: Size }

// A node that's waiting in the queue, by its position among the nodes.
data Entry { node: Size, priority: Int, tiebreak: (Int, Int) }

type Search { mode: Mode, guide: Guide, nodes: Map<State, Node>, queue: Heap<Entry> }

// Searches for a plan, and takes one from the budget each time that it visits a state other than
// the start. A state is only visited again if the cheapest mode finds a cheaper way to it.
pub fn run(task: Task, mode: Mode, edit budget: Size) -> Ending {
  var search = Search { mode, guide: Guide(task, mode), nodes: Map(), queue: Heap() }
  var state = copy task.start
  search.visit(task, state, 0, none)
  while search.queue.peek() is some(entry) {
    from = entry.node
    if task.is_goal(search.nodes.key_at(from)) { return :found(search.path_to(from)) }

    edit node = search.nodes.value_at(from)
    if node.tried == node.operators.size {
      search.queue.pop(goes_before)
      continue
    }

    operator = node.operators[node.tried]
    node.tried += 1
    cost = node.cost + task.operators[operator].cost
    if mode == :quick and node.tried == node.favored {
      search.queue.replace_first(Entry { ..entry, priority: entry.priority + delay }, goes_before)
    }

    state.clear()
    state.extend(search.nodes.key_at(from))
    task.operators[operator].apply(edit state)
    if not search.is_worth_a_visit(state, cost) { continue }

    if budget == 0 { return :out_of_budget }
    budget -= 1
    search.visit(task, state, cost, Step { from, operator })
  }

  :impossible
}

fn Search.is_worth_a_visit(self, state: State, cost: Int) -> Bool {
  known = @nodes.get(state) else return true
  @mode == :cheapest and known.estimate is not none and cost < known.cost
}

// Records a way to a state, and queues the state.
fn Search.visit(edit self, task: Task, state: State, cost: Int, last_step: Step?) {
  position = @nodes.position(state) else {
    estimate = @guide.estimate(task, state)
    (favored, others) = if estimate is none { ([], []) } else { @guide.choices(task, state) }
    @nodes[state] = Node {
      cost,
      last_step,
      estimate,
      favored: favored.size,
      operators: favored + others,
    }

    @nodes.size - 1
  }

  edit node = @nodes.value_at(position)
  node.cost = cost
  node.last_step = last_step
  node.tried = 0
  estimate = node.estimate else return
  entry = match @mode {
    // Taking the oldest of equals keeps plans short.
    :quick => Entry { node: position, priority: estimate, tiebreak: (0, position) }
    // Taking the oldest here would try the actions that cost nothing in every combination.
    :cheapest => Entry {
      node: position,
      priority: cost + estimate,
      tiebreak: (estimate, -position),
    }
  }

  @queue.push(entry, goes_before)
}

fn goes_before(a: Entry, b: Entry) -> Bool { (a.priority, a.tiebreak) < (b.priority, b.tiebreak) }

fn Search.path_to(self, node: Size) -> List<Size> {
  var path = List<Size>(), at = node
  while @nodes.value_at(at).last_step is some(step) {
    path.push(step.operator)
    at = step.from
  }

  path.reverse()
  path
}
