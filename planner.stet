// Finds a sequence of actions that reaches a goal, from each action's preconditions and effects.

pub module

import ./engine/actions

pub type Action<Name: Copy + Owned, Fact: Key + Copy + Owned> = actions.Action<Name, Fact>
