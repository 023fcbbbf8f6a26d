# planner
This package finds a sequence of actions that reaches a goal. It's for a game character or a setup tool that knows what it wants and what it can do, but needs the order worked out. You say what each action requires, adds and removes, and what it costs. The planner gets its guidance from those descriptions, so you don't write a heuristic. If there's no plan, it tells you which facts of the goal are to blame.

## Making a plan
Add the package to your program with `stet add DIR me/planner`, where DIR is this folder. Then put this in src/main.stet, and run it with `stet run src/main.stet`.

```stet
import me/planner { Action, Planner }

fn main() {
  camp = Planner<Text, Text>.new([
    Action { name: "buy wood", requires: ["coin"], adds: ["wood"], removes: ["coin"], cost: 9 },
    Action { name: "fetch axe", adds: ["axe"], cost: 2 },
    Action { name: "chop", requires: ["axe"], adds: ["wood"], cost: 3 },
    Action { name: "burn", requires: ["wood"], adds: ["fire"], removes: ["wood"] },
  ])

  // She starts with a coin, and her goal is a fire.
  match camp.plan(["coin"], ["fire"], :cheapest) {
    :found(plan) => {
      for step in plan.steps { Console.print(step.name) }
      Console.print("That costs {plan.cost}.")
    }
    :unreachable(facts, :exact) => Console.print("Nothing leads to {facts}.")
    :conflict(facts, :exact) => Console.print("She can't have all of {facts}.")
    :unreachable(_, :inexact) | :conflict(_, :inexact) => {
      Console.print("There's no plan, and a larger budget would say just why.")
    }
    :out_of_budget => Console.print("There may be a plan, so try a larger budget.")
  }
}
```
It prints:
```
fetch axe
chop
burn
That costs 6.
```
demo/main.stet is a longer example, which uses variants for its facts and names. Run it from this folder with `stet run demo/main.stet`.

## The words that this page uses
- A **fact** is something that either holds or doesn't, such as `"coin"`. The start lists the facts that hold at first, and no others do. The goal lists those that must hold at the end.
- An **action** can run when all the facts that it requires hold. It then takes away those that it removes, and makes those that it adds hold, so a fact that's in both lists holds afterward. An action can't require a fact to be absent, so declare the opposite as a fact, such as `door_closed`.
- A **state** is one way that the world could be, which is the set of facts that hold after some steps. The planner searches by visiting one state after another.
- The **budget** is the number of states that one call may visit, not counting the start. It's 100,000 unless you give another. It doesn't limit time or memory.
- A plan's **floor** is a cost that no plan for your goal can go under. If the plan's cost equals its floor, it's a cheapest plan. Otherwise the gap is the most that a better plan could save.
- A **part** is some of the goal's facts, with the actions that serve them. Parts are unrelated if they don't affect each other, as when each of 30 services has to be upgraded. The planner searches those one at a time, so their states add up and don't multiply.
- An **optional tool** is a fact that several parts could use, but that each can do without.

## Choosing a mode
| Mode | What you get | Its floor | When to use it |
|-|-|-|-|
| `:quick` | You get any plan, usually in the fewest states. It may cost many times the least. | It's 0. | Costs hardly matter. |
| `:best` | You get the cheapest plan that it finds within the budget. | It rises with the budget. | Costs matter, but any plan is better than none. |
| `:cheapest` | You get a cheapest plan, or no plan if the budget ends first. | It's the plan's cost. | Only the least cost will do. |

The best mode first does what the quick mode does, and gives the same answer if that finds no plan. Once every part has a plan, it looks for cheaper ones until the budget ends, so a hard goal takes the whole budget. A larger budget never gives it a costlier plan or a lower floor.

To stop it sooner, give it a **margin**, which is a whole percentage. It then stops once 100 × cost is at most (100 + margin) × floor. The other modes ignore the margin. Add these lines to the end of `main` above:

```stet
  // This visits up to 20,000 states, but stops once the cost is at most 50% over the floor.
  if camp.plan(["coin"], ["fire"], :best, budget: 20_000, margin: 50) is :found(plan) {
    Console.print("This costs {plan.cost}, and no plan costs less than {plan.floor}.")
  }
```
They print:
```
This costs 6, and no plan costs less than 6.
```

## Reading the answer
| Outcome | What it means |
|-|-|
| `:found(plan)` | `plan.steps` are the actions in order, `plan.cost` is their total, and `plan.floor` is the floor. `plan.budget_used` says how many states it visited, which helps you choose a budget. |
| `:unreachable(facts, precision)` | There's no plan, and each of these goal facts can never hold. |
| `:conflict(facts, precision)` | There's no plan, since these goal facts can never all hold at once. |
| `:out_of_budget` | The budget ran out, and there may or may not be a plan. |

Once a goal is known to be impossible, the rest of the budget goes to finding which facts are to blame. The precision says whether that was enough.
- `:exact` means that every unreachable goal fact is named. For a conflict, it means that no goal fact is unreachable alone, and that no named fact could be left out.
- `:inexact` means that the budget ran out, so try a larger one. The blame is still true, but some unreachable facts may be missed, and a conflict may have too many, up to the whole goal. It may even be a `:conflict` when one of its facts is unreachable alone.

## Planning again
When the world changes, pass the steps that you have left as `current`, and the world as it is now as the start. Add these lines to `main` too:

```stet
  :found(first) = camp.plan([], ["fire"], :best) else return

  // She has fetched the axe, and has just found a coin. There's only time for a few states.
  left = first.steps[1..]
  if camp.plan(["axe", "coin"], ["fire"], :best, budget: 100, current: left) is :found(plan) {
    for step in plan.steps { Console.print(step.name) }
  }
```
They print:
```
chop
burn
```
Names can't always be compared. So each step stands for the first of the planner's actions that has the same cost and the same facts in each of its three lists, whatever their order or repeats. The steps *still work* if each has such an action, each can run at its turn, and the goal holds at the end. Checking that takes nothing from the budget. Steps that don't work are ignored, so you needn't check them first.

If they still work, what happens depends on the mode.
- The quick mode gives them back in their order, and visits no states. It leaves out any that the plan works without, any that come back to an earlier world, and any after the goal first holds.
- The best mode starts from that plan, and spends its budget on improving it. It only turns to other steps, or another order, for a plan that's strictly cheaper as a whole. So poor steps are kept until it finds better ones, and on a small budget a fresh plan may be cheaper.
- The cheapest mode ignores them.

## Calls
A `Planner<Name, Fact>` takes facts of any type that can be a Map's key, which rules out floats. Its names can be of any type that can be copied and doesn't borrow. An action's cost is a `u32`, which is 1 by default and may be 0.

| Call | What it does |
|-|-|
| `Planner(actions)` | It indexes the actions. Make one, and ask it for any number of plans. `actions()` gives them back. |
| `planner.plan(start, goal, mode, budget, margin, current)` | It looks for a plan. You can leave out the last three, which are then 100,000, 0 and no steps. |
| `reaches(steps, start, goal)` | It says whether some steps, such as the rest of a plan, work from a given world. |
| `action.can_run(world)` | It says whether an action can run in a Set of facts. |
| `action.apply(edit world)` | It makes an action's changes to a Set of facts, whether or not it can run there. |

## What's proved
The compiler proves these for every set of actions, start and goal.
- **Calls end, and don't panic.** That's so of every call under "Calls", with a budget of up to two billion and up to two billion current steps. Beyond that, a call can only panic if a cost grows too large for an Int. But a negative budget or margin stops your program at the call, so check one that you work out.
- **A plan works.** Its steps are your own actions, each can run at its turn, and the goal holds at the end. Its cost is their total. It doesn't go on once the goal holds, and it's no longer a plan if any one step is left out.
- **A goal that already holds gets a plan with no steps,** in every mode, at any budget and with any current steps. It visits no states.
- **The cheapest mode's plan is a cheapest one,** however many parts the goal has, and its estimate never overstates the remaining cost.
- **No plan costs less than the floor,** in any mode and at any budget. In the cheapest mode the floor is the cost.
- **If the best mode gives a plan with budget left over, its cost is within the margin of its floor.**
- **The best mode does no worse than the quick mode, with the same budget and current steps.** If the quick mode has a plan, the best mode has the same steps or strictly cheaper ones. If not, they give the same answer, even where the cheapest mode would find a plan.
- **If your current steps still work, the quick and best modes give a plan that costs no more than they do,** at any budget. The quick mode visits no states for it.
- **Steps that don't work change nothing in the answer,** and nor do any steps in the cheapest mode.
- **Running out of budget is never reported as an impossible goal.** `:unreachable` and `:conflict` are only returned if no plan exists. The facts that they name are from the goal, and each unreachable one can never hold, while those of a conflict can never hold together.
- **Blame that's marked exact is exact,** and it's only marked inexact once the whole budget is spent.
- **A whole call keeps to its budget,** including the searches for cheaper plans and for what's to blame. Each search visits the start for free. `budget_used` is the number of other visits, and `:out_of_budget` is only returned once the whole budget is spent. No search for what's to blame starts after that.
- `reaches` is true exactly when each step's preconditions hold at its turn and the goal holds at the end.

The proofs stop short in these ways.
- They don't say that any budget is enough. Unless your current steps are used, a call may spend it all and give `:out_of_budget`, even for an easy goal.
- They say nothing about how long a call takes, or about running out of memory.
- They're checked for facts and names that are Ints, Texts and the demo's variants. Two rules are checked for Ints alone: that the best mode does no worse than the quick mode, and that ignored steps change nothing.
- With other types they also rely on your facts comparing and hashing properly, and on a recursive one not being so deep that it uses up the stack.

Some things are also checked on every call. Each plan goes through `reaches` before it's returned, and the call would panic if it didn't pass. For the types above, it's proved to pass. The best mode also checks the plans that it cuts into parts or joins from them. If one didn't pass, it would go on with the goal as a single part. That they always pass is only tested.

## What's only tested
- The budget is spent well, so a large enough one gives an answer. The guidance and the blame are tried on larger puzzles with tight budgets, and some large calls are timed.
- Unrelated parts only add to the states. So do parts that share only an optional tool, up to the first plan of the quick and best modes.
- The quick mode copes with any costs and leans toward cheap actions, and free actions don't hold up the cheapest mode.
- A misspelled fact among thousands of easy ones is reported about as fast as they're planned.
- Repeats in a list, and actions that can never run, change neither the answer nor the states. Random problems are compared with and without them.
- A larger budget never gives the best mode a costlier plan or a lower floor, and it stops as soon as it's within the margin. Those are tried at every budget on hundreds of small problems.
- The best mode improves its plan early, and a hard part doesn't hold up an easy one. Its floor starts from the cheapest mode's estimate, and rises. After its first plan, it keeps within a few times that mode's states.
- The quick mode's plan is made of your current steps in their order, with only needless ones left out, and each is the first action that it could stand for.
- Even a budget of 0 names every goal fact that would be out of reach if nothing were ever removed.
- A plan has no detour of several steps. It stops working if one step is left out along with the later ones that then can't run. Nor does it come back to a world that it's been in. It may still have other steps that could only be left out together, such as a needless restart with a useful step in the middle of it.
- Blamed facts come in the goal's order, once each.

The answers are also compared with a brute-force planner's on thousands of small random problems, some with loosely related parts, and on hundreds that have many more facts. Current steps are tried there as random walks, some of them spoiled.

## Limits
Some small problems need more than the default budget, and some large ones take minutes. You're likeliest to meet these three.
- Where actions undo each other within one part, the cheapest mode's work grows exponentially, and restacking ten blocks can be too much. The best mode still gives a plan.
- An action that requires many facts makes them all one part. List those facts in the goal in place of that action.
- Parts that could share an optional tool may be searched as one, and their states then multiply. That can happen in the cheapest mode, and while the best mode improves its plan. It happens in every mode if several parts can each make the tool, or if one part's plan uses up something on the way to it, since they then share more than a tool.

[LIMITS.md](LIMITS.md) gives all the limits, with sizes and times. [SEARCH.md](SEARCH.md) says how the search works and how fast it is.
