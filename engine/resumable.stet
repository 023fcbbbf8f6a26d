// The cheapest mode's search, taken a state at a time. However far it has got, it has ruled out
// every plan under some cost.
part of search

pub type Resumable { search: Search, next: Next, state: State }

pub fn Resumable.new(task: Task) -> Resumable {
  claim never panics
  claim terminates
  claim result.fits(task) and visits() == 0

  var search = Search(task, :cheapest, Guide(task, :cheapest)), state = State()
  next = search.next(task, edit state)
  Resumable { search, next, state }
}

// Returns a cost that no plan can go under, unless the search has ended.
pub fn Resumable.floor(self) -> Int? {
  if @next is :move(move) { move.priority } else { none }
}

// Returns a cheapest plan, if the search has ended with one.
pub fn Resumable.plan(self) -> List<Size>? {
  if @next is :found(steps) { steps } else { none }
}

// Visits one state, and then does all that it can without another.
pub fn Resumable.advance(edit self, task: Task) {
  proved require @fits(task) and @floor() is some(floor) and floor <= safe_budget * u32.max_value()
  claim never panics
  claim terminates
  claim @fits(task) and visits() == 1

  :move(move) = @next else never
  @search.visit(task, @state, Cost(move.cost), move.step)
  @next = @search.next(task, edit @state)
}

// Whether it's a search of this task.
pub spec fn Resumable.fits(self, task: Task) -> Bool {
  @search.mode == :cheapest
    and @search.covers(task.start, 0)
    and @search.awaits(task, @next, @state)
}
