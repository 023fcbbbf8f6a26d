# Notes

## Open questions about the spec
1. Do parts "share only an optional tool" if one of them uses up something on the way to it, such as a coin that could have bought it, or if several can each make it? For now they don't, so they're searched as one, and their states can multiply in every mode.

## Rules that must always hold
1. Every action in my plan can run when its turn comes, and my goal holds at the end.
2. The cheapest mode never uses an estimate that overstates the remaining cost, so no plan costs less than the one it gives me.
3. I'm never told that my goal is impossible when there's a plan for it, however small my budget.
4. A fact that's named as unreachable can never hold, and facts that are named as a conflict can never hold together.
5. A call never visits more states than my budget allows, even while it finds what's to blame, and with enough budget it always gives an answer.
6. My plan has no step that it would work without.
7. A call always ends, and never stops my program with a panic, unless a cost is too large for an Int.
8. Blame that's marked exact is exact, and with budget left over it's always marked exact.
9. Rules 1 to 3 hold however many parts my goal has.
10. No plan for my goal costs less than the floor that I'm given, in any mode and at any budget.
11. If the best mode gives a plan with budget left over, its cost is within my margin of its floor.
12. Given the same current steps, the best mode never does worse than the quick mode at the same budget, or than itself at a smaller one.
13. If my current steps still work, the quick and best modes give me a plan that costs no more than they do, at any budget.
14. Steps that don't work change nothing in the answer.
15. A goal that's empty or already holds gets a plan with no steps, in every mode, at any budget and with any current steps.
16. Repeating a fact in a list changes nothing in the answer.
17. An action that could never run, even if nothing were removed, doesn't make unrelated parts multiply their states.

## Other rules
- Facts are compared and hashed, so they can be of any type that can be a Map's key, and can't be floats.
- A fact that an action both removes and adds holds afterward.
- Nothing can require a fact to be absent. Declare its opposite as a fact, such as `door_closed`.
- An action that couldn't run from this call's start, even if nothing were ever removed, counts as if it weren't declared, in every mode and for blame.
- An action can be used any number of times. Two actions may share a name.
- Any list may repeat a fact. That adds no states, and no time beyond reading it.
- The budget counts states that the search visits, and not time, so that the same call always gives the same answer.
- The start state takes nothing from the budget. So even a budget of 0 names the goal facts that would be out of reach if nothing were ever removed.
- A state counts against the budget again each time that a search in the cheapest or the best mode finds a cheaper way to it, and each time that another search visits it.
- When each goal fact can be reached, but not all at once, the answer is `:conflict`, with facts that can't hold together.
- A misspelled goal fact takes about as long to report as a plan for the rest would take, however many actions are behind what they share. The exception is a long shared step, as below.
- Blamed facts come in the goal's order, once each. If there are several conflicts, one is named. If some facts are unreachable, conflicts among the rest aren't looked for.
- Unrelated parts of a goal add to the states that a call needs, and don't multiply them. That goes for plans in every mode, for showing that a goal is impossible, and for blame. One exception is exact blame behind a long shared step, which may repeat that step's search for each goal fact. The other is a shared step that the planner misses. It checks the 16 most widely required facts as if nothing were removed, and otherwise tries other parts first, within a limit. If both miss the step, the parts may be searched as one, and their states then multiply. Listing the shared fact in the goal avoids that.
- Where parts share only an optional tool that nothing removes, their states to a first plan add up too, in the quick and best modes, whatever the tool costs. They may still multiply in the cheapest mode, and while the best mode improves its plan.
- Parts that only might share a step are first tried apart, and the states of those tries count against the budget too.
- Each current step stands for the first action with the same cost and the same facts in each of its three lists, whatever their order or repeats, and the plan has that action, with its name. The steps still work if each has such an action, each can run at its turn, and the goal holds at the end. That goes even for a step that has nothing to do with the goal. Checking them takes nothing from the budget, and the cheapest mode ignores them.
- If my current steps still work, the quick mode doesn't search, and gives them back in their order. By rule 6 it leaves out any that the plan works without, even free ones.
- No plan goes on once the goal holds, or comes back to a world that it's been in, even one that's made of my current steps.
- When it searches, the quick mode leans toward cheap actions, but its plan may cost any amount more than the cheapest. Uneven costs add up to 10,000 states to each search of a part, so over many parts they can use up a budget that's plenty at equal costs.
- Where costs give the cheapest mode nothing to choose by, it heads for the goal as the quick mode does.
- The best mode first does just what the quick mode does. If that finds no plan, it gives the same answer, with the same blame, even where the cheapest mode would find one.
- It only leaves that plan for one that's strictly cheaper as a whole. So once one part gets cheaper, the others' steps may be regrouped, or swapped for equally cheap ones. If that plan came from my current steps, the whole budget goes to improving it, so a small budget may leave it costlier than a fresh plan would be.
- It improves the plan early, and not only once it can show which is cheapest. Once it has a first plan, what the cheapest mode solves, it solves as cheaply within a few times the states, and a state takes about as long.
- Once it has a plan, it only stops when the budget ends, or when 100 × cost is at most (100 + margin) × floor for the whole plan. The other modes ignore the margin.
- In the best mode, every part gets a plan before any is improved, and a hard part doesn't keep an easy one from getting its cheapest plan, wherever they come in the goal.
- The floor is the cost in the cheapest mode, and may be 0 in the quick mode. In the best mode it starts from the cheapest mode's estimate, and counts every part, and a shared step only once.
- The same call always gives the same answer, but which of two equally cheap new plans it picks isn't promised.
