// Goes through a goal's parts, both for the search in `in_parts` and for the split in `split`.
//
// Each goal fact that doesn't hold yet gets a turn, in which the caller finds a plan for its part.
// That plan may leave the part tied to other operators. In the first round the part is then put off
// if it can be, since another part may settle what they share. Otherwise it grows to take them in.
// The second round is the last, and nothing is put off in it.
import ./parts { Links, Part }
import ./states { State }
import ./task { Task }

// How much effort is worth spending on plans that are thrown away. A part's effort is the states
// that it has taken in this turn, plus its operators, which take time to set up.
const patience = 1000

pub type Walk {
  pub readonly links: Links,
  pub readonly turn_count: Int,
  pub readonly is_last_round: Bool = false,
  waiting: Set<Size> = Set(),  // The facts of the parts that have been put off.
  effort_left: Int,            // For putting off parts that mostly repeat those.
  // Lasting facts that the other parts can still get for themselves, such as a tool. A part doesn't
  // take in every operator that requires one of these when it grows. Only the quick mode has any.
  optional: Set<Size> = Set(),
}

// The operators that a part's plan leaves it tied to, and the world that the plan leads to.
pub data Tie { dependents: List<Size>, after: State }

pub type Resolution = put_off | grown

pub fn Walk.new(task: Task) -> Walk {
  claim never panics
  claim result.fits(task)

  Walk {
    links: Links(task),
    turn_count: 2 * task.goal.size,
    effort_left: task.operators.size + patience,
  }
}

// Begins a turn, and returns its goal fact, unless that holds already or is waiting for the last
// round.
pub fn Walk.begin_turn(edit self, task: Task, world: State, turn: Int) -> Size? {
  proved require @fits(task) and world.size == task.start.size and 0 <= turn < @turn_count
  claim never panics
  claim @fits(task) and @is_last_round == (turn >= task.goal.size)
  claim if result is some(fact) { task.goal.has(fact) }
  claim if @is_last_round {
    states.has(world, task.goal[turn - task.goal.size])
      or result == task.goal[turn - task.goal.size]
  }

  @is_last_round = turn >= task.goal.size
  fact = task.goal[if @is_last_round { turn - task.goal.size } else { turn }]
  if states.holds(world, fact) or (not @is_last_round and @waiting.has(fact)) { none } else { fact }
}

// Puts off a part if it can, and returns true if it did. One that's mostly new only adds its own
// states, but many that share one hard search would each repeat it, so their effort is limited.
pub fn Walk.put_off(edit self, piece: Part, effort: Int) -> Bool {
  proved require effort >= 0
  claim never panics
  claim @is_last_round == old @is_last_round and not (result and @is_last_round)

  if @is_last_round { return false }
  if 2 * piece.facts.count(fact => @waiting.has(fact)) > piece.facts.size {
    if effort >= @effort_left { return false }
    @effort_left -= effort
  }

  @waiting.add_all(piece.facts)
  true
}

// Puts off a part that's tied to other operators, or else has it take them in.
pub fn Walk.put_off_or_grow(
  edit self,
  task: Task,
  world: State,
  edit piece: Part,
  tie: Tie,
  effort: Int,
) -> Resolution {
  proved require @fits(task) and world.size == task.start.size and effort >= 0
  proved require piece.is_closed(task, world) and tie.binds(piece, task)
  claim never panics
  claim terminates
  claim @fits(task) and @is_last_round == old @is_last_round
  claim piece.is_closed(task, world) and piece.extends(old piece)
  claim match result {
    :put_off => not @is_last_round
    :grown => piece.operators.size > old piece.operators.size
  }

  if @put_off(piece, effort) { return :put_off }

  // Going further at once could take in unrelated parts, through a step that these will share with
  // them. But a long chain of dependents mustn't take a search for each link.
  prove not piece.operators.has(tie.dependents[0])
  piece.grow(task, @links, world, tie.dependents)
  if effort > patience { piece.grow_fully(task, @links, world, tie.after, @optional) }
  :grown
}

pub fn Walk.note_optional(edit self, facts: Set<Size>) {
  claim never panics

  @optional.add_all(facts)
}

// Whether it was made for this task.
pub spec fn Walk.fits(self, task: Task) -> Bool {
  @links.fits(task)
    and @turn_count == 2 * task.goal.size
    and every fact in @optional { fact < task.fact_count() }
}

// Whether it has dependents, none of which the part has yet.
pub spec fn Tie.binds(self, piece: Part, task: Task) -> Bool {
  @after.size == task.start.size and @dependents.size > 0 and every number in @dependents {
    number < task.operators.size and not piece.operators.has(number)
  }
}
