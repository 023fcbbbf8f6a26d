// Splits a task that has a plan into parts that can be improved apart. It takes the same walk as
// `in_parts`, but goes by each part's best known plan, so it needn't wait for a hard one.
part proofs/split

import ./detours
import ./jobs { Jobs, Turns }
import ./parts { Bound, Part, Subtask, carries_bounds }
import ./search { Price, visits }
import ./states { State }
import ./task { Route, Task, are_below }
import ./walk { Tie, Walk }

// When a part drops a shared step, the next one that has it often does too. So after the first
// split, a new part gets this many states before its plan is gone by. Otherwise each would take a
// split.
const head_start = 100

// A part's share of the whole plan and of its floor. Its steps settle what later parts require, so
// a shared step is counted by the first part that has it, and by no other.
pub data Share {
  job: Size,
  steps: List<Size>,
  cost: Price,
  floor: Price,
  // If it had to grow, the jobs that left its facts unsettled, with the first at the end. A cheaper
  // plan for one of those may settle more, and spare the search of so large a part.
  seeds: List<Size>,
  from: ProofOnly<State>,
  to: ProofOnly<State>,
}

type Splitter {
  walk: Walk,
  turns: Turns,
  is_first: Bool,  // Whether the task hasn't been split before.
  // For each shared fact, the jobs that have it but didn't stand alone.
  tried: Map<Size, List<Size>>,
}

// A share comes with the world that it leads to.
type Finding = found(Share, State) | put_off | no_split

// Returns the shares in the order of their steps, or none if the task is better taken whole or the
// budget ends.
pub fn into_shares(task: Task, plan: [Size], edit known: Jobs, edit budget: Size) -> List<Share>? {
  proved require task.is_plan(task.start, plan) and jobs.are_for(known, task)
  claim never panics
  claim terminates
  claim jobs.are_for(known, task)
  claim budget <= old budget and visits() == old budget - budget
  claim if result is some(shares) { are_sound(shares, task, known) }

  proof detours.a_plan_uses_operators(task, task.start, plan)
  var splitter = Splitter {
    walk: Walk(task),
    turns: jobs.turns_in(task, plan),
    is_first: known.is_empty(),
    tried: Map(),
  }

  var shares = List<Share>(), world = copy task.start
  for turn in 0..splitter.walk.turn_count {
    invariant splitter.fits(task, known) and world.size == task.start.size
    invariant budget <= old budget and visits() == old budget - budget
    invariant are_sound(shares, task, known) and world == world_before(shares, shares.size, task)

    fact = splitter.walk.begin_turn(task, world, turn) else continue
    match splitter.find_share(task, world, fact, edit known, edit budget) {
      :found(share, after) => {
        shares.push(share)
        world = after
      }
      :put_off => {}
      :no_split => return none
    }
  }

  shares
}

// Finds the part that a goal fact is in, and grows it until its plan leaves it no dependents.
fn Splitter.find_share(
  edit self,
  task: Task,
  world: State,
  fact: Size,
  edit known: Jobs,
  edit budget: Size,
) -> Finding {
  proved require @fits(task, known)
  proved require world.size == task.start.size and fact < task.fact_count()
  claim never panics
  claim terminates
  claim @fits(task, known) and jobs.extend(known, old known)
  claim budget <= old budget and visits() == old budget - budget
  claim if result is :found(share, after) {
    share.is_sound(task, known)
      and share.from == world
      and share.to == after
      and after.size == world.size
  }

  var piece = Part(task, @walk.links, world, fact), steps_tried: Size = 0, has_grown = false
  if known.is_empty() and piece.operators.size == task.operators.size { return :no_split }
  loop {
    invariant piece.is_closed(task, world)
    invariant @fits(task, known) and jobs.extend(known, old known)
    invariant budget <= old budget and visits() == old budget - budget
    decreases Size.largest() - piece.operators.size

    subtask = piece.subtask(task, @walk.links, world)
    known_before = known.size
    job = jobs.find(edit known, task, @turns, world, piece, subtask) else return :no_split
    if job == known_before and not @is_first {
      if not known.value_at(job).try_out(head_start, edit budget) { return :no_split }
    }

    refiner = known.value_at(job).refiner
    (steps, after) = subtask.carry_out(task, world, refiner.plan)
    dependents = piece.dependents(task, world, after)
    if dependents.is_empty() {
      proof a_part_passes_on(subtask, task, world, after)
      proof detours.a_way_uses_operators(task, world, steps, after)
      share = Share {
        job,
        steps,
        cost: refiner.cost,
        floor: refiner.floor,
        seeds: if has_grown { @seeds_of(piece) } else { [] },
        from: proof_only(world),
        to: proof_only(after),
      }

      return :found(share, after)
    }

    for shared in known.value_at(job).shared { @tried.get_or_insert(shared, []).push(job) }

    // A search would have taken at least a state for each step.
    steps_tried.add_capped(steps.size)
    effort = steps_tried + piece.operators.size
    tie = Tie { dependents, after }
    if @walk.put_off_or_grow(task, world, edit piece, tie, effort) is :put_off { return :put_off }
    has_grown = true
  }
}

fn Splitter.seeds_of(self, piece: Part) -> List<Size> {
  claim never panics
  claim every seed in result {
    any _, found in @tried { found.has(seed) }
  }

  var seeds = Set<Size>()
  for fact in piece.facts {
    if @tried.get(fact) is some(found) { seeds.extend(found) }
  }

  seeds.keys().sorted().reversed()
}
