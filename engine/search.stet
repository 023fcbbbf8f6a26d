// A best-first search forward from the start.
//
// It tries one operator at a time, and not all of a state's at once. So if the first leads
// somewhere better, the states that the others lead to are never made or estimated.
part resumable, sweep, proofs/search

import ./detours
import ./forced { forced_step, is_forced }
import ./guide { Guide, Mode }
import ./states { State }
import ./task { Route, Task, a_step_lowers_a_bound, has_all }

// Once the quick mode has tried a state's favored operators, the rest wait as if the state were
// this many steps farther off. They seldom help, and on towers of 20 blocks this visits at least
// 15 times fewer states.
const delay = 10

// The cost of a way to a state. It leaves room in an Int to add an estimate.
type Cost = Int where 0 <= it < Int.max_value() - (1 << 56)

// No way that's found within this budget has enough steps to cost more than that.
pub const safe_budget: Size = 2_000_000_000

// The most that a plan found within a safe budget can cost. There's room in a Cost for another
// step.
pub type Price = Int where 0 <= it <= safe_budget * 0xffff_ffff

// A plan is given as the numbers of its operators.
pub type Ending = found(List<Size>) | impossible | out_of_budget

// What's known of a state that has been visited.
data Node {
  estimate: Size?,  // How far the goal seems, or none at a dead end.
  steps_left: Size? = none,  // Breaks the cheapest mode's ties among free actions.
  operators: List<Size>,  // Those that are worth trying here, in order.
  favored: Size,  // How many of them, at the front, the estimate favored.
  is_forced: Bool = false,  // Whether its one operator is a forced step.
  tried: Size = 0,  // How many have been tried since the last visit.
  cost: Cost = 0,  // The cost of the best way here so far.
  last_step: Step? = none,  // How that way ends, or none at the start.
  depth: ProofOnly<Depth> = proof_only(Depth { steps: 0 }),  // Shows that `path_to` ends.
}

data Step { from: Size, operator: Size }

// A step to a state that's worth a visit, with the cost of that way and its place in the queue.
data Move { step: Step, cost: Int, priority: Int }

type Next = move(Move) | found(List<Size>) | impossible

// A node that's waiting in the queue, by its position among the nodes.
data Entry { node: Size, priority: Int, tiebreak: (Int, Int, Int) }

type Search { mode: Mode, guide: Guide, nodes: Map<State, Node>, queue: Heap<Entry> }

// Searches for a plan, and takes one from the budget each time that it visits a state other than
// the start.
pub fn run(task: Task, mode: Mode, edit budget: Size) -> Ending {
  claim never panics except [too_costly]
  claim if old budget <= safe_budget { too_costly never called }
  claim terminates
  claim if result is :impossible { task.is_dead_end(task.start) }
  claim if result is :found(steps) {
    task.is_plan(task.start, steps)
      and task.cost_of(steps) <= min((old budget - budget) * u32.max_value(), Int.max_value())
  }

  claim if result is :found(steps) and mode == :cheapest {
    task.is_lower_bound(task.start, task.cost_of(steps))
  }

  claim budget <= old budget and (budget == 0 or result is not :out_of_budget)
  claim visits() == old budget - budget

  var guide = Guide(task, mode)
  if mode == :cheapest or task.has_equal_costs() {
    return best_first(task, mode, guide, edit budget)
  }

  // Following the cheap ways can lead the quick mode far astray, so that only gets a short try.
  // Then it starts again, and takes just the states that it would at equal costs.
  estimate = guide.estimate(task, task.start) else return :impossible
  allowed = Size(min(states_for_a_try(estimate), budget))
  var left = allowed
  var ending = best_first(task, mode, guide, edit left)
  budget -= allowed - left
  if ending is :out_of_budget and budget > 0 {
    ending = best_first(task, mode, Guide.ignoring_costs(task), edit budget)
  }

  if ending is :found(steps) { :found(detours.economize(task, steps)) } else { ending }
}

// A search that's going well takes a few states for each step that the goal seems to need.
fn states_for_a_try(estimate: Size) -> Size { Size(min(100 + 10 * estimate, 10_000)) }

// A state is only visited again if the cheapest mode finds a cheaper way to it.
fn best_first(task: Task, mode: Mode, take guide: Guide, edit budget: Size) -> Ending {
  proved require guide.fits(task) and (guide is :cheapest(_, _)) == (mode == :cheapest)
  claim never panics except [too_costly]
  claim if old budget <= safe_budget { too_costly never called }
  claim terminates
  claim if result is :impossible { task.is_dead_end(task.start) }
  claim if result is :found(steps) {
    task.is_plan(task.start, steps)
      and task.cost_of(steps) <= min((old budget - budget) * u32.max_value(), Int.max_value())
  }

  claim if result is :found(steps) and mode == :cheapest {
    task.is_lower_bound(task.start, task.cost_of(steps))
  }

  claim budget <= old budget and (budget == 0 or result is not :out_of_budget)
  claim visits() == old budget - budget

  var search = Search(task, mode, guide), state = State()
  loop {
    invariant search.costs_are_at_most((old budget - budget) * u32.max_value())
    decreases budget

    match search.next(task, edit state) {
      :move(move) => {
        cost = Cost.of(move.cost) else too_costly()
        if budget == 0 { return :out_of_budget }
        budget -= 1
        search.visit(task, state, cost, move.step)
      }
      :found(steps) => return :found(steps)
      :impossible => return :impossible
    }
  }
}

// Returns a search that has visited the start.
fn Search.new(task: Task, mode: Mode, take guide: Guide) -> Search {
  proved require guide.fits(task) and (guide is :cheapest(_, _)) == (mode == :cheapest)
  claim never panics
  claim terminates
  claim result.mode == mode and result.is_sound(task, none) and result.covers(task.start, 0)
  claim result.costs_are_at_most(0) and visits() == 0

  var search = Search { mode, guide, nodes: Map(), queue: Heap() }
  search.visit(task, task.start, 0, none)
  search
}

// Does all that it can without visiting a state. If it needs to visit one, that's left in `state`.
fn Search.next(edit self, task: Task, edit state: State) -> Next {
  proved require @is_sound(task, none) and @covers(task.start, 0)
  claim never panics
  claim terminates
  claim @mode == old @mode and @nodes.size == old @nodes.size and @covers_all_of(old self)
  claim @awaits(task, result, state)

  while @queue.peek() is some(entry) {
    // It follows that the queue always leads to a plan if there is one, at the least cost in the
    // cheapest mode.
    invariant @is_sound(task, none) and @covers(task.start, 0)
    decreases @work_left()

    proof no_plan_is_cheaper(self, task)
    from = entry.node
    if task.is_goal(@nodes.key_at(from)) { return :found(@path_to(task, from)) }

    operator = @next_operator(task, entry) else continue
    cost = @nodes.value_at(from).cost + task.operators[operator].cost
    state.clear()
    state.extend(@nodes.key_at(from))
    task.operators[operator].apply(edit state)
    if @is_worth_a_visit(state, cost) {
      return :move(Move { step: Step { from, operator }, cost, priority: entry.priority })
    }
  }

  proof there_is_no_plan(self, task)
  :impossible
}

// Returns what a plan costs, unless that's too much for a Price.
pub fn price(task: Task, steps: [Size]) -> Price? {
  proved require task.is_plan(task.start, steps)
  claim never panics
  claim if result is some(cost) {
    cost == task.cost_of(steps)
  } else {
    task.cost_of(steps) > safe_budget * u32.max_value()
  }

  proof detours.a_plan_uses_operators(task, task.start, steps)
  Price.of(task.total_cost(steps))
}

// This has a function of its own so that claims can allow this panic and no other.
pub fn too_costly() -> never { panic("a plan's cost doesn't fit in an Int") }

// How many times the call that a claim is about has visited a state, in all of its searches. Only
// the start is reached by no step, and it isn't counted.
pub spec fn visits() -> Int {
  Search.visit.calls.size - Search.visit(last_step: none).calls.size
}

// Returns the next operator to try at the front of the queue. If none is left, it drops that entry.
fn Search.next_operator(edit self, task: Task, entry: Entry) -> Size? {
  proved require @is_sound(task, none) and @queue.size > 0 and entry == @queue.items()[0]
  proved require entry.node < @nodes.size and not has_all(@nodes.key_at(entry.node), task.goal)
  claim never panics
  claim @mode == old @mode and @nodes.size == old @nodes.size and @covers_all_of(old self)
  claim 0 <= @work_left() < (old self).work_left()
  claim if result is some(operator) {
    @is_sound(task, Step { from: entry.node, operator })
      and task.can_all_run(@nodes.key_at(entry.node), [operator])
  } else {
    @is_sound(task, none)
  }

  edit node = @nodes.value_at(entry.node)
  if node.tried == node.operators.size {
    @queue.pop(goes_before)
    return none
  }

  node.tried += 1
  if node.tried == node.favored and (@mode == :quick or node.steps_left is not none) {
    @queue.replace_first(node.entry(@mode, entry.node, delay), goes_before)
  }

  node.operators[node.tried - 1]
}

fn Search.is_worth_a_visit(self, state: State, cost: Int) -> Bool {
  claim result == not @covers(state, cost)

  known = @nodes.get(state) else return true
  @mode == :cheapest and known.estimate is not none and cost < known.cost
}

// Records a way to a state, and queues the state unless it's a dead end.
fn Search.visit(edit self, task: Task, state: State, cost: Cost, last_step: Step?) {
  proved require @is_sound(task, last_step) and not @covers(state, cost)
  proved require if last_step is some(step) {
    @leads_to(task, step, state, cost)
  } else {
    state == task.start and cost == 0
  }

  claim never panics
  claim terminates
  claim @mode == old @mode and @is_sound(task, none)
  claim every at in old @nodes.size..@nodes.size { @nodes.value_at(at).cost == cost }
  claim @covers(state, cost) and @covers_all_of(old self)

  spec depth = if last_step is some(step) { @nodes.value_at(step.from).depth.steps + 1 } else { 0 }
  carried = if last_step is some(step) { @estimate_after(task, step) } else { none }
  position = @nodes.position(state) else {
    @nodes[state] = new_node(task, edit @guide, state, carried)
    @nodes.size - 1
  }

  edit node = @nodes.value_at(position)
  node.cost = cost
  node.last_step = last_step
  node.depth = proof_only(Depth { steps: depth })
  node.tried = 0
  if node.estimate is not none { @queue.push(node.entry(@mode, position, 0), goes_before) }
}

// A forced step takes just its own cost off that of the cheapest plan. So along a run of them, the
// cheapest mode can carry its estimate over, and only has to work one out at each end.
fn Search.estimate_after(self, task: Task, step: Step) -> Size? {
  proved require @nodes_describe_states(task) and step.from < @nodes.size
  proved require task.can_all_run(@nodes.key_at(step.from), [step.operator])
  claim never panics
  claim if result is some(bound) {
    task.is_lower_bound(task.operators[step.operator].after(@nodes.key_at(step.from)), bound)
  }

  node = @nodes.value_at(step.from)
  if @mode == :quick or not node.is_forced { return none }
  estimate = try node.estimate
  proof a_step_lowers_a_bound(task, @nodes.key_at(step.from), estimate, step.operator)
  Size(max(estimate - task.operators[step.operator].cost, 0))
}

fn new_node(task: Task, edit guide: Guide, state: State, carried: Size?) -> Node {
  proved require guide.fits(task) and state.size == task.start.size
  proved require if carried is some(bound) { task.is_lower_bound(state, bound) }
  claim never panics
  claim terminates
  claim guide.fits(task) and (guide is :cheapest(_, _)) == (old guide is :cheapest(_, _))
  claim result.describes(task, guide is :cheapest(_, _), state)

  // Where there's a choice of steps, only a new estimate can say which to favor.
  forced = forced_step(task, state)
  known = if forced is none { none } else { carried }
  estimate = known
    else guide.estimate(task, state)
    else return Node { estimate: none, operators: [], favored: 0 }
  steps_left = if known is none { guide.steps_left(task, state) } else { none }
  if forced is some(step) {
    return Node { estimate, steps_left, operators: [step], favored: 1, is_forced: true }
  }

  (favored, others) = guide.choices(task, state)
  Node { estimate, steps_left, favored: favored.size, operators: favored + others }
}

// Returns its entry for the queue, as if it were `extra_steps` farther from the goal.
fn Node.entry(self, mode: Mode, node: Size, extra_steps: u8) -> Entry {
  proved require @estimate is not none

  estimate = @estimate else never

  // Taking the oldest of equals keeps plans short.
  if mode == :quick {
    return Entry { node, priority: estimate + extra_steps, tiebreak: (0, 0, node) }
  }

  // With no count of steps to go by, it's better to carry on from the newest.
  (steps, age) = if @steps_left is some(left) {
    (left + extra_steps, Int(node))
  } else {
    (0, -node)
  }

  Entry { node, priority: @cost + estimate, tiebreak: (estimate, steps, age) }
}

fn goes_before(a: Entry, b: Entry) -> Bool { (a.priority, a.tiebreak) < (b.priority, b.tiebreak) }

fn Search.path_to(self, task: Task, node: Size) -> List<Size> {
  proved require @costs_add_up(task) and @steps_lead_back(task) and node < @nodes.size
  proved require has_all(@nodes.key_at(node), task.goal)
  claim never panics
  claim terminates
  claim task.is_plan(task.start, result)
  claim task.cost_of(result) <= @nodes.value_at(node).cost

  var path = List<Size>(), at = node
  while @nodes.value_at(at).last_step is some(step) {
    invariant at < @nodes.size
      and task.cost_of(path) + @nodes.value_at(at).cost <= @nodes.value_at(node).cost
    invariant task.is_plan(@nodes.key_at(at), path.reversed())
    decreases (@nodes.value_at(at).cost, @nodes.value_at(at).depth.steps)

    path.push(step.operator)
    at = step.from
  }

  path.reverse()
  path
}
