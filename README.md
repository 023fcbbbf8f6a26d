# planner
Finds a sequence of actions that reaches a goal, from each action's declared preconditions and effects.
