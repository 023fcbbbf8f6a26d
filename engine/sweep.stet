// Looks for cheaper plans long before the cheapest mode's search could end. It keeps a queue for
// each number of steps from the start, and sweeps through them again and again, taking one state
// from each. So the first sweep dives for the goal, and later ones try other ways at every depth.
// This is known as anytime column search.
part of search

pub type Sweep {
  search: Search,  // Keeps the states and the ways to them. Its own queue isn't used.
  layers: List<Heap<Candidate>>,
  depth: Size = 0,  // The layer to take from next.
  // The node that was taken last, its layer, and the operators that are still to be tried there.
  from: Size = 0,
  from_depth: Size = 0,
  untried: List<Size> = [],
}

// Either a node's favored operators, or its others, which wait for all of a layer's favored ones.
data Candidate { node: Size, is_favored: Bool, rank: (i128, Int, Int, Int) }

fn is_likelier(a: Candidate, b: Candidate) -> Bool {
  (not a.is_favored, a.rank) < (not b.is_favored, b.rank)
}

// What came of visiting a state. If there's none left to visit, it's `:exhausted`.
pub type Sighting = plan(List<Size>) | nothing | exhausted

pub fn Sweep.new(task: Task) -> Sweep {
  claim never panics
  claim terminates
  claim result.fits(task) and visits() == 0

  var sweep = Sweep { search: Search(task, :cheapest, Guide.favoring_a_plan(task)), layers: [] }
  sweep.enqueue(0, 0)
  sweep
}

// Visits one state on the way to a plan that costs less than `limit`.
pub fn Sweep.advance(edit self, task: Task, limit: Price) -> Sighting {
  proved require @fits(task)
  claim never panics
  claim terminates
  claim @fits(task) and visits() == if result is :exhausted { 0 } else { 1 }
  claim if result is :plan(steps) { task.is_plan(task.start, steps) }

  loop {
    invariant @fits(task) and visits() == 0
    decreases (@layers.sum(layer => layer.size), @untried.size)

    operator = @untried.pop() else {
      if not @take_candidate(task, limit) { return :exhausted }
      continue
    }

    cost = @search.nodes.value_at(@from).cost + task.operators[operator].cost
    var state = copy @search.nodes.key_at(@from)
    task.operators[operator].apply(edit state)
    if cost >= limit or not @search.is_worth_a_visit(state, cost) { continue }

    @search.visit(task, state, Cost(cost), Step { from: @from, operator })
    node = @search.nodes.position(state) else never
    if task.is_goal(state) { return :plan(@search.path_to(task, node)) }

    // It only goes deeper after a visit, so that a node with nothing new doesn't end the sweep.
    @depth = @from_depth + 1
    @enqueue(node, @depth)
    return :nothing
  }
}

// Takes the likeliest candidate of the next layer that has any, and starts again after the last.
// Returns false if there's none.
fn Sweep.take_candidate(edit self, task: Task, limit: Price) -> Bool {
  proved require @fits(task)
  claim never panics
  claim @fits(task)
  claim if result {
    @layers.sum(layer => layer.size) < (old @layers).sum(layer => layer.size)
  }

  @depth = if @layers[@depth..].find_where(layer => layer.size > 0) is some(ahead) {
    @depth + ahead
  } else {
    @layers.find_where(layer => layer.size > 0) else return false
  }

  candidate = @layers[@depth].pop(is_likelier) else never
  node = @search.nodes.value_at(candidate.node)
  if node.estimate is some(estimate) and node.cost + estimate < limit {
    @from = candidate.node
    @from_depth = @depth
    favored = min(node.favored, node.operators.size)
    choices = if candidate.is_favored {
      node.operators[..favored]
    } else {
      node.operators[favored..]
    }

    @untried = choices.reversed()
  }

  true
}

fn Sweep.enqueue(edit self, position: Size, depth: Size) {
  proved require position < @search.nodes.size and depth <= @layers.size and @has_known_candidates()
  claim never panics
  claim identical(self, Sweep { ..old self, layers: @layers })
  claim @layers.size == max(old @layers.size, depth + 1) and @has_known_candidates()

  if depth == @layers.size { @layers.push(Heap()) }
  node = @search.nodes.value_at(position)
  estimate = node.estimate else return

  // The estimate tends to be too low, so it counts for half as much again.
  rank = (2 * i128(node.cost) + 3 * estimate, Int(estimate), Int(node.steps_left else 0), -position)
  @layers[depth].push(Candidate { node: position, is_favored: true, rank }, is_likelier)
  if node.favored < node.operators.size {
    @layers[depth].push(Candidate { node: position, is_favored: false, rank }, is_likelier)
  }
}

// Whether it's a sweep of this task.
pub spec fn Sweep.fits(self, task: Task) -> Bool {
  @search.mode == :cheapest
    and @search.is_sound(task, none)
    and @depth <= @layers.size
    and @from_depth < @layers.size
    and @from < @search.nodes.size
    and task.can_all_run(@search.nodes.key_at(@from), @untried)
    and @has_known_candidates()
}

spec fn Sweep.has_known_candidates(self) -> Bool {
  every layer in @layers {
    every candidate in layer.items() { candidate.node < @search.nodes.size }
  }
}
