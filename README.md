# planner
Finds a sequence of actions that reaches a goal, for a game character or a setup tool that knows what it wants and what it can do. You say what each action requires, adds and removes, and what it costs. The planner works out the order, and gets its guidance from those descriptions, so you write no heuristic.

Add it to a program with `stet add DIR me/planner`, where DIR is this folder.

```stet
import me/planner { Action, Planner }

fn main() {
  camp = Planner<Text, Text>.new([
    Action { name: "buy wood", requires: ["coin"], adds: ["wood"], removes: ["coin"], cost: 9 },
    Action { name: "fetch axe", adds: ["axe"], cost: 2 },
    Action { name: "chop", requires: ["axe"], adds: ["wood"], cost: 3 },
    Action { name: "burn", requires: ["wood"], adds: ["fire"], removes: ["wood"] },
  ])

  match camp.plan(["coin"], ["fire"], :cheapest) {
    :found(plan) => for step in plan.steps { Console.print(step.name) }
    :unreachable(facts, :exact) => Console.print("nothing leads to {facts}")
    :conflict(facts, :exact) => Console.print("can't have all of {facts}")
    :unreachable(_, :inexact) | :conflict(_, :inexact) => {
      Console.print("there's no plan, and a larger budget would say just why")
    }
    :out_of_budget => Console.print("don't know yet, so try a larger budget")
  }
}
```
This prints `fetch axe`, `chop` and `burn`. demo/main.stet is a longer example, with variants for its facts and names, that replans when the world changes.

## Choosing a mode
| Mode | What you get | Its floor | Use it when |
|-|-|-|-|
| `:quick` | Any plan, usually in the fewest states. It may cost many times the least. | 0 | Costs hardly matter. |
| `:best` | The cheapest plan that it finds within the budget. | Rises with the budget | Costs matter, but any plan is better than none. |
| `:cheapest` | A cheapest plan, or none if the budget ends first. | The cost | Nothing but the least cost will do. It gets there in about half the states of `:best`. |

No plan for your goal costs less than `plan.floor`. So the gap between that and `plan.cost` is the most that a larger budget could save, and if they're equal, your plan is a cheapest one.

```stet
// Spends up to 20,000 states, but stops once the cost is at most 50% over the floor.
if camp.plan(["coin"], ["fire"], :best, budget: 20_000, margin: 50) is :found(plan) {
  Console.print("This costs {plan.cost}, and no plan costs less than {plan.floor}.")
}
```
The best mode has a plan whenever the quick mode has, at no greater cost, and otherwise gives the same answer. So it can be out of budget where the cheapest mode isn't, and only keeps up with that mode once it has a first plan. It then goes on until the budget ends, or 100 × cost is at most (100 + margin) × floor. So with no margin, a hard goal takes the whole budget, and budget left over means a cheapest plan. A larger budget never gives a costlier plan or a lower floor.

These are costs and floors from bench/main.stet. In a round, a character fetches an item from each of several places and comes home.

| Mode and budget | A round of 10 | A round of 20 | Delivering 50 parcels |
|-|-|-|-|
| `:quick` | 788, in 75 states | 1,560, in 250 states | 292, in 445 states |
| `:best`, 1,000 | 196, floor 143 | 270, floor 149 | 292, floor 95 |
| `:best`, 5,000 | 168, floor 168, in 3,492 states | 244, floor 170 | 171, floor 95 |
| `:best`, 20,000 | The same | 232, floor 178 | 171, floor 95 |
| `:best`, 100,000 | The same | 232, floor 188, in 2.6 s | 171, floor 96, in 19 s |
| `:cheapest`, 100,000 | 168, in 1,709 states | Out of budget, in 2.3 s | Out of budget, in 21 s |

The floor rises far more slowly than the cost falls, so a plan is often better than its floor suggests. The least for a round of 20 is 232. With a margin of 50, that round stops at 246 after 3,725 states.

## Planning again
When the world changes, hand back the steps that you have left as `current`, with the world as it is now.

```stet
:found(first) = camp.plan([], ["fire"], :best) else return

// She has fetched the axe, and has just found a coin. There's only time for a few states.
left = first.steps[1..]
if camp.plan(["axe", "coin"], ["fire"], :best, budget: 100, current: left) is :found(plan) {
  for step in plan.steps { Console.print(step.name) }
}
```
This prints `chop` and `burn`. Names can't always be compared, so each step stands for the first of the planner's actions with the same cost and the same facts in each of its three lists, whatever their order or repeats. The steps *still work* if each has such an action, each can run at its turn from this call's start, and this call's goal holds at the end. Checking that takes nothing from the budget.

| Mode | If they still work |
|-|-|
| `:quick` | Gives them back in their order, less any that the plan works without, any that come back to an earlier world, and any after the goal first holds. It doesn't search, and `budget_used` is 0. |
| `:best` | Starts from that plan, and spends the whole budget on it as usual. It only turns to other steps, or another order, for a plan that's strictly cheaper as a whole. |
| `:cheapest` | Ignores them. |

If they don't work, every mode ignores them, so you needn't check first. If the goal already holds, you get no steps. Two steps into a round of 20, with 214 left to pay, the best mode keeps that plan with a budget of 100 or 500. Without `current`, it's out of budget at 100, and gives 1,542 at 500. But poor steps are kept too, until something cheaper is found, so ask without them if you'd rather start afresh.

## Calls
A `Planner<Name, Fact>` takes facts of any type that can be a Map's key, and names of any type that can be copied and doesn't borrow. A fact that isn't listed doesn't hold, and listing one twice changes nothing. A cost is a `u32`, which is 1 by default and may be 0.

| Call | What it does |
|-|-|
| `Planner(actions)` | Indexes the actions. Make one, and ask it for any number of plans. `actions()` gives them back. |
| `planner.plan(start, goal, mode, budget, margin, current)` | Looks for a plan. `budget` is how many states it may visit, and is 100,000 if it's left out. `margin` is a whole percentage from 0 up, and is 0 if it's left out. Only `:best` looks at it. `current` is the steps that you have left, and is empty if it's left out. |
| `reaches(steps, start, goal)` | Says whether some steps, such as the rest of a plan, work from a given world. |
| `action.can_run(world)`, `action.apply(edit world)` | Tests an action, or makes its changes, on a Set of facts. |

| Outcome | What it means |
|-|-|
| `:found(plan)` | `plan.steps` are the actions in order, `plan.cost` is their total, `plan.floor` is a cost that no plan can go under, and `plan.budget_used` helps you choose a budget. |
| `:unreachable(facts, precision)` | There's no plan, and each of these goal facts can never hold. |
| `:conflict(facts, precision)` | There's no plan, since these goal facts can never all hold at once. |
| `:out_of_budget` | There may or may not be a plan. |

Once a goal is known to be impossible, the rest of the budget goes to finding which facts are to blame. The precision says whether that was enough.
- `:exact` means that every unreachable goal fact is named. For a conflict, it means that no goal fact is unreachable alone, and no named fact could be left out.
- `:inexact` means that the budget ran out, so try a larger one. The blame is still true, but some unreachable facts may be missed, and a conflict may have too many, up to the whole goal. It may even be a `:conflict` when one of its facts is unreachable alone.

Beside unrelated parts, blame takes about three times the states of their plan. For a long setup whose steps build on each other, allow about 40 times. Exact blame can take far more behind a long shared step, since many of its searches repeat that step. If the step is impossible, each goal fact that needs it takes a search of its own: 200 apps behind one of 200 steps take about 120,000 states, which is 300 times those of a plan.

## How it searches, and how fast
It drops the actions that can't matter to the goal, and those that couldn't run from this start even if nothing were ever removed, just as if they weren't declared. It searches the goal's unrelated parts one at a time, so their states add up and don't multiply. Two parts are unrelated when no action that serves one adds or removes a fact that the other's actions or goal facts mention. They may all require the same facts, if nothing removes those, and each holds at the start or comes from one earlier step that they all need. Parts that turn out to be related are searched again together, which can take a few times their states, or far more if each is hard.

For a first plan, the quick and best modes also keep apart the parts that share only an optional tool which nothing removes, whatever it costs. Each is usually searched twice, in case another gets the tool meanwhile. So 500 services take 7,000 states with a dear tool, and 2,500 with none.

It estimates distances by pretending that nothing is ever removed.
- The quick mode follows the length of such a plan, made from the cheap ways. If that goes badly, it starts again as if all costs were equal, and then swaps steps for cheaper ones that would do. So uneven costs add at most 100 states to a search, and 10 for each step that it seems to need, up to 10,000. That's for each search of each part, and there's no such limit for a call: 400 towers of eight blocks take 16,000 states at equal costs, and can take 108,000 at uneven ones.
- The cheapest runs A* on a lower bound that counts no cost twice. Among free actions, it heads for the goal as the quick mode does.
- The best mode starts from the quick mode's plan for the whole goal. Then the parts that could be cheaper take a state each in turn, so a hard one doesn't hold up an easy one. Half of a part's states go to the cheapest mode's search, which raises the floor, and half to one that dives for cheaper plans. So beyond the quick mode's states, it shows a plan to be the cheapest in about twice the cheapest mode's, or about four times where parts might share a step.

Last, it takes detours and loops out of the plan.

| Problem, from bench/main.stet | Actions | Mode | Steps | States | Time |
|-|-:|-|-:|-:|-:|
| Restacking 20 blocks | 800 | quick | 92 | 1,429 | 35 ms |
| Delivering 200 parcels | 6,432 | quick | 380 | 1,350 | 0.3 s |
| Restacking 8 blocks | 128 | cheapest | 28 | 18,968 | 0.2 s |
| Installing 1,000 packages | 1,000 | cheapest | 1,000 | 1,000 | 5 ms |
| Crossing a 100 by 100 grid | 39,600 | cheapest | 198 | 198 | 0.9 s |

Some small problems outrun the default budget. Where that's only so in the cheapest mode, the best mode still gives a plan, with a floor under its cost.
- Where actions undo each other within one part, the cheapest mode's work grows exponentially, and ten blocks can be too many. That's so even if some of the actions are free. Such a part can also use up the budget before a later one is found to be impossible, which the quick mode would show.
- Showing that a part is impossible can mean visiting all of its states. A tower of eight blocks whose bottom one should also be on top isn't found out.
- An action that requires many facts makes them all one part. Upgrading nine services for one last step is too much for the cheapest mode, and two servers that want one port aren't found out if that step also requires 20 files that each have two mirrors. List those facts in the goal in place of that action.
- To weigh an optional tool, the cheapest mode searches all the parts that could use it as one, unless one of them alone would get it. Six such services can be too many. The best mode does the same once it has a plan, so it may spend its whole budget and save nothing.
- Every mode searches those parts as one if several can each make the tool, or if one part's plan uses up something on the way to it, such as a coin that could have bought it. A hundred services can then be too many.
- Hard parts can still be searched as one, if the planner doesn't see that they all need their shared step. That can happen when the need only shows once something is removed, or 16 other facts are as widely required, and much of each part could do without the step. Three towers of seven blocks can then be too much for the cheapest mode. List the shared fact in the goal.

The budget limits states, and not time or memory:
- A state takes longer when its part has more actions, so twice as long a part takes about four times as long. Installing 20,000 packages for one last step takes minutes in the quick mode, and 3 s if they're listed in the goal.
- In the cheapest mode it's eight times as long if one action requires thousands of facts that each have several ways to them: 12 s for 2,000.
- Each part that could use an optional tool takes time for all the actions that lead to it: 3 s for 3,000 apps and a tool that takes 3,000 steps.
- Each state keeps a list of its part's actions that can run there. With thousands of those, the default budget can take over 1 GB.
- Each pass that looks for detours grows with the square of the plan's length, to 40 s for 60,000 installs. Passes repeat until one finds nothing, and the best mode makes them again if it finds a cheaper plan. Current steps that still work get them too.
- A current step is only compared with the actions that add one of its facts, and a million take 0.6 s. One that adds nothing is compared with them all, which takes 10 ms if there are a million.

## What's proved
- **Calls end, and don't panic.** That's so of every call under "Calls", with a budget of up to two billion and up to two billion current steps. Beyond that, a call can only panic if a cost grows too large for an Int. But a negative budget or margin stops your program at the call, so check one that you work out.
- **A plan works.** Its steps are your own actions, each can run at its turn, and the goal holds at the end. Its cost is their total. If any one step is left out, it's no longer a plan, and it doesn't go on once the goal holds.
- **A goal that already holds gets a plan with no steps,** in every mode, at any budget and with any current steps. It visits no states.
- **The cheapest mode's plan is a cheapest one,** however many parts the goal has, and its estimate never overstates the remaining cost.
- **No plan costs less than the floor,** in any mode and at any budget. In the cheapest mode the floor is the cost.
- **If the best mode gives a plan with budget left over, its cost is within the margin of its floor.**
- **The best mode does no worse than the quick mode, with the same budget and current steps.** If the quick mode has a plan, the best mode has the same steps or strictly cheaper ones. If not, they give the same answer, even where the cheapest mode would find a plan.
- **If your current steps still work, the quick and best modes give a plan that costs no more than they do,** at any budget. The quick mode visits no states for it.
- **Steps that don't work change nothing in the answer,** and nor do any steps in the cheapest mode.
- **Running out of budget is never reported as an impossible goal.** `:unreachable` and `:conflict` are only returned if no plan exists. The facts that they name are from the goal, and each unreachable one can never hold, while those of a conflict can never hold together.
- **Blame that's marked exact is exact,** and it's only marked inexact once the whole budget is spent.
- **A whole call keeps to its budget,** including the searches for cheaper plans and for what's to blame. Each search visits the start for free. `budget_used` is the number of other visits, and `:out_of_budget` is only returned once the whole budget is spent. No search for what's to blame starts after that.
- `reaches` is true exactly when each step's preconditions hold at its turn and the goal holds at the end.

**Where the proofs stop.**
- They don't say that any budget is enough. Unless your current steps are used, a call may spend it all and give `:out_of_budget`, even for an easy goal.
- They say nothing about how long a call takes, or about running out of memory.
- They're checked for facts and names that are Ints, Texts and the demo's variants. Two rules are checked for Ints alone: that the best mode does no worse than the quick mode, and that ignored steps change nothing.
- With other types they also rely on your facts comparing and hashing properly, and on a recursive one not being so deep that it uses up the stack.

**Checked on every call.** Each plan also goes through `reaches` before it's returned, and the call would panic if it didn't pass. For the types above, it's proved to pass. The best mode also checks the plans that it cuts into parts or joins from them. If one didn't pass, it would go on with the goal as a single part. That they always pass is only tested.

**Only tested.**
- That the budget is spent well, so that a large enough one gives an answer. The guidance and the blame are tried on larger puzzles with tight budgets, and some large calls are timed.
- That unrelated parts only add to the states, that the quick mode copes with any costs and leans toward cheap actions, and that free actions don't hold up the cheapest mode.
- That an optional tool doesn't multiply the states of a first plan, and that a misspelled fact among thousands of easy ones is reported about as fast as they're planned.
- That repeats in a list, and actions that can never run, change neither the answer nor the states. Drawn problems are compared with and without them.
- That a larger budget never gives the best mode a costlier plan or a lower floor, and that it stops as soon as it's within the margin. Those are tried at every budget on hundreds of small problems.
- That the best mode improves its plan early, that its floor starts from the cheapest mode's estimate and rises, that after its first plan it keeps within a few times that mode's states, and that a hard part doesn't hold up an easy one.
- That the quick mode's plan is made of your current steps in their order, with only detours left out, and that each is the first action that it could stand for.
- That even a budget of 0 names every goal fact that would be out of reach if nothing were ever removed.
- That a plan has no longer detour: it stops working if one step is left out along with the later ones that then can't run. Nor does it come back to a world that it's been in. It may still have other steps that could only be left out together, such as a needless restart with a useful step in the middle of it.
- That blamed facts come in the goal's order, once each.

The answers are also compared with a brute-force planner's on thousands of small random problems, some with loosely related parts, and on hundreds of wider ones, whose states take several words. Current steps are tried there as random walks, some of them spoiled.
