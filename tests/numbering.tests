// Turns actions, a start and a goal into a numbered task, for the engine's own tests.
import /engine/actions { Action }
import /engine/catalog { Catalog, Scope }
import /engine/task { Task }

pub fn task_for<Name: Copy + Owned, Fact: Key + Copy + Owned>(
  actions: [Action<Name, Fact>],
  start: [Fact],
  goal: [Fact],
) -> Task {
  (catalog, world) = (Catalog(copy actions), Set.of(start))
  Scope(catalog, world, goal).task
}
