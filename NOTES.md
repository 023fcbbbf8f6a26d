# Notes

## Rules that must always hold
1. Every action in my plan can run when its turn comes, and my goal holds at the end, however many parts it has.
2. The cheapest mode never uses an estimate that overstates the remaining cost, so no plan costs less than the one it gives me, however many parts my goal has.
3. I'm never told that my goal is impossible when there's a plan for it, however small my budget, and however many parts the goal has.
4. A fact that's named as unreachable can never hold, and facts that are named as a conflict can never hold together.
5. A call never visits more states than my budget allows, even while it finds what's to blame, and with enough budget it always gives an answer.
6. My plan has no step that it would work without, even a free one.
7. A call always ends, and never stops my program with a panic, unless a cost is too large for an Int.
8. Blame that's marked exact is exact, and with budget left over it's always marked exact.
9. No plan for my goal costs less than the floor that I'm given, in any mode and at any budget.
10. Once the best mode has a plan, it stops just when the budget ends or the whole plan's cost is within my margin of its floor.
11. Given the same current steps, the best mode never does worse than the quick mode at the same budget, or than itself at a smaller one.
12. If my current steps still work, the quick and best modes give me a plan that costs no more than they do, at any budget. Steps that don't work change nothing in the answer.
13. No plan goes on once my goal holds, or comes back to a world that it's been in. So a goal that's empty or already holds gets a plan with no steps. That's so in every mode, at any budget and with any current steps.
14. Repeating a fact in any list changes nothing in the answer. It adds no states, and no time beyond reading it.
15. An action that couldn't run from this call's start, even if nothing were ever removed, counts as if it weren't declared, in every mode and for blame. So it doesn't make unrelated parts multiply their states.

## Other rules
- An action can be used any number of times. Two actions may share a name.
- The same call always gives the same answer, but which of two equally cheap new plans it picks isn't promised.
- A state counts against the budget again each time that a search in the cheapest or the best mode finds a cheaper way to it, and each time that another search visits it. That includes the tries in which parts that only might share a step are first searched apart.
- Unrelated parts add to the states, and don't multiply them, in showing that a goal is impossible and in blame, just as they do in a plan.
- A misspelled goal fact takes about as long to report as a plan for the rest would take, however many actions are behind what they share. The exception is a long shared step, whose search may be repeated for each goal fact.
- If there are several conflicts, one is named. If some facts are unreachable, conflicts among the rest aren't looked for.
- A plan that's made of my current steps has the planner's own actions, with their names. The steps only still work if every one of them has an action and can run, even one that has nothing to do with the goal.
- Once the best mode makes one part cheaper, the others' steps may be regrouped, or swapped for equally cheap ones.
- A state takes about as long in the best mode as in the cheapest mode.
- The best mode's floor counts every part, and a shared step only once.
