// Shares the best mode's budget among a task's parts. They take a state each in turn, so a hard
// part doesn't hold up an easy one.
import ./detours
import ./jobs { Jobs }
import ./margins { Margin, is_good_enough }
import ./refiner { Refiner }
import ./search { Price, visits }
import ./split { Share }
import ./task { Task, are_below }

// The sums are kept so that the margin can be checked after each state.
type Team { known: Jobs, shares: List<Share>, cost: Price, floor: Price }

// Improves the plan and the floor of a whole task, a part at a time.
pub fn improve(edit whole: Refiner, margin: Margin, edit budget: Size) {
  claim never panics
  claim terminates
  claim whole.is_no_worse_than(old whole)
  claim budget <= old budget and visits() == old budget - budget

  if is_good_enough(whole.cost, whole.floor, margin) { return }
  var known = Jobs()
  shares = split.into_shares(whole.task, whole.plan, edit known) else return
  var team = Team.of(known, shares) else return
  team.work(whole, margin, edit budget)
  team.report(edit whole)
}

fn Team.of(take known: Jobs, take shares: List<Share>) -> Team? {
  cost = try Price.of(shares.sum(share => i128(share.cost)))
  floor = shares.sum(share => Int(share.floor))
  Team { known, shares, cost, floor }
}

fn Team.work(edit self, whole: Refiner, margin: Margin, edit budget: Size) {
  var open = List.filled_by(@shares.size, at => Size(at))
  loop {
    open.retain(at => @is_open(at))
    if open.is_empty() { return }
    for at in open {
      if budget == 0 or is_good_enough(@cost, max(@floor, whole.floor), margin) { return }
      budget -= 1
      @take_turn(whole.task, at)
    }
  }
}

fn Team.is_open(self, at: Size) -> Bool {
  refiner = @known.value_at(@shares[at].job).refiner
  refiner.floor < refiner.cost
}

// Visits one state for a share.
fn Team.take_turn(edit self, task: Task, at: Size) {
  edit share = @shares[at]
  edit job = @known.value_at(share.job)
  cost_before = job.refiner.cost
  job.refiner.advance()
  @floor += job.refiner.floor - share.floor
  share.floor = job.refiner.floor
  if job.refiner.cost < cost_before and job.stands_alone(task) {
    @cost -= share.cost - job.refiner.cost
    share.cost = job.refiner.cost
    share.steps = job.steps(task)
  }
}

// The shares' steps should join up into a plan. That's checked and not proved.
fn Team.report(self, edit whole: Refiner) {
  steps = @shares.flat_map(share => share.steps)
  if detours.what_still_runs(whole.task, whole.task.start, steps) is some(plan) {
    whole.offer(plan)
  }

  whole.raise_floor(@floor)
}
