// Shares the best mode's budget among a task's parts. They take a state each in turn, so a hard
// part doesn't hold up an easy one.
import ./detours
import ./jobs { Jobs }
import ./margins { Margin, is_good_enough }
import ./refiner { Refiner }
import ./search { Price, visits }
import ./split { Share }
import ./task { Task, are_below }

type Team {
  shares: List<Share>,
  // The shares' sums are kept, so that the margin can be checked after each state.
  cost: Price,
  floor: Price,
  is_seeds_round: Bool = false,  // Shares give every other turn to their seeds.
  is_outdated: Bool = false,     // Whether a new plan for some part calls for another split.
}
  claim @cost == @shares.sum(share => share.cost) and @floor == @shares.sum(share => share.floor)

// Improves the plan and the floor of a whole task, a part at a time.
pub fn improve(edit whole: Refiner, margin: Margin, edit budget: Size) {
  claim never panics
  claim terminates
  claim whole.is_no_worse_than(old whole)
  claim budget <= old budget and visits() == old budget - budget

  var known = Jobs()
  while not is_good_enough(whole.cost, whole.floor, margin) {
    decreases budget

    shares = split.into_shares(whole.task, whole.plan, edit known, edit budget) else return
    var team = Team.of(shares) else return
    needs_a_split = team.work(whole, edit known, margin, edit budget)
    proof split.floors_add_up(team.shares, whole.task, known, 0)
    team.report(edit whole)
    if not needs_a_split { return }
  }
}

fn Team.of(take shares: List<Share>) -> Team? {
  proved require every share in shares { share.floor <= share.cost }
  claim never panics
  claim if result is some(team) { identical(team.shares, old shares) and not team.is_outdated }

  cost = try Price.of(shares.sum(share => i128(share.cost)))
  floor = shares.sum(share => Int(share.floor))
  Team { shares, cost, floor }
}

// Gives turns to the shares that could still be cheaper. Returns true if it stopped for a new
// split. That takes time for every part, so it waits for the end of a round. It mustn't come any
// sooner when the budget ends, or a smaller budget could do better than a larger one.
fn Team.work(
  edit self,
  whole: Refiner,
  edit known: Jobs,
  margin: Margin,
  edit budget: Size,
) -> Bool {
  proved require @fits(whole.task, known) and not @is_outdated
  claim never panics
  claim terminates
  claim @fits(whole.task, known) and if result { budget < old budget }
  claim budget <= old budget and visits() == old budget - budget

  var open = List.filled_by(@shares.size, at => Size(at))
  while not @is_outdated and not open.is_empty() {
    invariant @fits(whole.task, known) and are_below(open, @shares.size)
    invariant budget <= old budget and visits() == old budget - budget
    decreases (budget, open.size)

    var next_round = List<Size>()
    for at in open {
      if not known.value_at(@shares[at].job).refiner.has_a_gap() { continue }
      if budget == 0 or is_good_enough(@cost, max(@floor, whole.floor), margin) { return false }
      budget -= 1
      if @is_seeds_round and @next_seed(whole.task, known, at) is some(seed) {
        @tend_seed(whole.task, edit known, seed)
      } else {
        @take_turn(whole.task, edit known, at)
      }

      next_round.push(at)
    }

    open = next_round
    @is_seeds_round = not @is_seeds_round
  }

  @is_outdated
}

// A share's seeds are searched to the end one after another, as the cheapest mode would.
fn Team.next_seed(edit self, task: Task, known: Jobs, at: Size) -> Size? {
  proved require @fits(task, known) and at < @shares.size
  claim never panics
  claim terminates
  claim @fits(task, known)
    and @shares.size == old @shares.size
    and @shares[at].job == (old @shares)[at].job
  claim if result is some(seed) {
    seed < known.size and not known.value_at(seed).refiner.is_finished()
  }

  edit seeds = @shares[at].seeds
  while seeds.last() is some(seed) {
    if not known.value_at(seed).refiner.is_finished() { return seed }
    seeds.pop()
  }

  none
}

// Visits one state for a seed.
fn Team.tend_seed(edit self, task: Task, edit known: Jobs, seed: Size) {
  proved require @fits(task, known)
    and seed < known.size
    and not known.value_at(seed).refiner.is_finished()
  claim never panics
  claim terminates
  claim @fits(task, known) and @shares.size == old @shares.size and visits() == 1

  edit job = known.value_at(seed)
  unsettled = job.unsettled(task)
  job.refiner.advance()
  if job.unsettled(task) != unsettled { @is_outdated = true }
}

// Visits one state for a share.
fn Team.take_turn(edit self, task: Task, edit known: Jobs, at: Size) {
  proved require @fits(task, known) and at < @shares.size
  proved require known.value_at(@shares[at].job).refiner.has_a_gap()
  claim never panics
  claim terminates
  claim @fits(task, known) and @shares.size == old @shares.size and visits() == 1

  edit job = known.value_at(@shares[at].job)
  job.refiner.advance()
  floor_before = replace(edit @shares[at].floor, job.refiner.floor)
  prove every share in @shares { share.floor <= share.cost }
  @floor += job.refiner.floor - floor_before

  edit share = @shares[at]
  if job.refiner.cost >= share.cost { return }

  // Later parts rely on its old steps, so those stay until the next split.
  if not job.stands_alone(task) {
    @is_outdated = true
    return
  }

  @cost -= share.cost - job.refiner.cost
  share.cost = job.refiner.cost
  share.steps = job.steps(task)
}

// The shares' steps should join up into a plan. That's checked and not proved.
fn Team.report(self, edit whole: Refiner) {
  proved require every share in @shares { are_below(share.steps, whole.task.operators.size) }
  proved require whole.task.is_lower_bound(whole.task.start, @floor)
  claim never panics
  claim whole.is_no_worse_than(old whole)

  steps = @shares.flat_map(share => share.steps)
  if detours.what_still_runs(whole.task, whole.task.start, steps) is some(plan) {
    whole.offer(plan)
  }

  whole.raise_floor(@floor)
}

spec fn Team.fits(self, task: Task, known: Jobs) -> Bool {
  jobs.are_for(known, task) and split.are_sound(@shares, task, known)
}
