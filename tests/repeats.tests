// A repeat in any list of facts changes neither the answer nor the states.
import planner { Action, Mode, Planner }
import /bench/puzzles

test "a bundle is ruled out at once, though each added fact is listed twice" {
  servers = puzzles.downloads(30, 1).with_servers().wanting(["proxy", "wiki"])
  setup = servers.bundled().repeating_adds(2)
  expect Planner(setup.actions).plan(setup.start, setup.goal, each(Mode.all), 1000)
    == :unreachable(["bundle"], :exact)
}

test "a current step stands for an action with the same facts, whatever their order or repeats" {
  service = puzzles.services(1)
  [stop, start, upgrade] = service.actions else panic("a service has three actions")
  twin = Action { ..upgrade, name: "copy", requires: ["0 old", "0 down"], adds: ["0 new", "0 new"] }
  (planner, mode) = (Planner(service.actions), each(Mode.quick, Mode.best))
  expect planner.plan(service.start, service.goal, mode, 0, current: [stop, twin, start])
      is :found(plan)
    and plan.steps == [stop, upgrade, start]
    and plan.cost == 7
}
