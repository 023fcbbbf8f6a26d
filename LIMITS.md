# The planner's limits
[README.md](README.md) explains the words that this page uses, and [SEARCH.md](SEARCH.md) says how the search works. Most of the puzzles that are named here, such as blocks and services, are in bench/puzzles.stet.

## Problems that outrun the budget
Some small problems outrun the default budget. Where that's only so in the cheapest mode, the best mode still gives a plan, with a floor under its cost.
- Where actions undo each other within one part, the cheapest mode's work grows exponentially, and ten blocks can be too many. That's so even if some of the actions are free. Such a part can also use up the budget before a later one is found to be impossible, which the quick mode would show.
- Showing that a part is impossible can mean visiting all of its states. A tower of eight blocks whose bottom one should also be on top isn't found out.
- An action that requires many facts makes them all one part. Upgrading nine services for one last step is too much for the cheapest mode, and two servers that want one port aren't found out if that step also requires 20 files that each have two mirrors. List those facts in the goal in place of that action.
- To weigh an optional tool, the cheapest mode searches all the parts that could use it as one, unless one of them alone would get it. Six such services can be too many. The best mode does the same once it has a plan, so it may spend its whole budget and save nothing.
- Every mode searches those parts as one if several can each make the tool, or if one part's plan uses up something on the way to it, such as a coin that could have bought it. A hundred services can then be too many.
- Hard parts can still be searched as one, if the planner doesn't see that they all need their shared step. That can happen when the need only shows once something is removed, or 16 other facts are as widely required, and much of each part could do without the step. Three towers of seven blocks can then be too much for the cheapest mode. List the shared fact in the goal.

## How many states to allow
- Parts that turn out to be related are searched again together, which can take a few times their states, or far more if each is hard.
- In the quick mode, uneven costs add at most 100 states to a search, and 10 for each step that it seems to need, up to 10,000. That's for each search of each part, and there's no such limit for a call: 400 towers of eight blocks take 16,000 states at equal costs, and can take 108,000 at uneven ones.
- The best mode has no plan until the quick mode has one, so it can be out of budget where the cheapest mode isn't.
- Beyond its first plan, the best mode needs about twice the cheapest mode's states to show that a plan is the cheapest. Where parts might share a step it usually needs up to about four times, but it can be more. Seed 261 of `draw_parts_with_tools`, in tests/builders.tests, takes 1,119 states against the cheapest mode's 195.
- Beside unrelated parts, blame takes about three times the states of their plan. For a long setup whose steps build on each other, allow about 40 times.
- Exact blame can take far more behind a long shared step, since many of its searches repeat that step. If the step is impossible, each goal fact that needs it takes a search of its own: 200 apps behind one of 200 steps take about 120,000 states, which is 300 times those of a plan.

## Time and memory
The budget limits states, and not time or memory.
- A state takes longer when its part has more actions, so twice as long a part takes about four times as long. Installing 20,000 packages for one last step takes minutes in the quick mode, and 3 s if they're listed in the goal.
- In the cheapest mode it's eight times as long if one action requires thousands of facts that each have several ways to them: 12 s for 2,000.
- Each part that could use an optional tool takes time for all the actions that lead to it: 3 s for 3,000 apps and a tool that takes 3,000 steps.
- Each state keeps a list of its part's actions that can run there. With thousands of those, the default budget can take over 1 GB.
- Each pass that looks for detours grows with the square of the plan's length, to 40 s for 60,000 installs. Passes repeat until one finds nothing, and the best mode makes them again if it finds a cheaper plan. Current steps that still work get them too.
- A current step is only compared with the actions that add one of its facts, and a million take 0.6 s. One that adds nothing is compared with them all, which takes 10 ms if there are a million.
